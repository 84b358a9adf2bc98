! London
anycast-rp (10.255.0.1)
(*, 239.1.1.1) in lo0 out eth1
(192.0.2.9, 239.1.1.1) in eth0 out eth1
(192.0.2.10, 239.1.1.1) in eth0 out eth1,eth2
end
