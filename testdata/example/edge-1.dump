(*, 232.1.1.1) in eth0 out eth1
(198.51.100.7, 232.1.1.1) in eth0 out eth1
(*, 232.7.0.0/16) in eth0
(*, 239.1.1.1) in eth0 out eth2
end
