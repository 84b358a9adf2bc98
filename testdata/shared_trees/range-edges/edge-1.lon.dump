! The range's edges
(*, 231.255.255.255)
(*, 232.255.255.255) in eth0 out eth1,eth2
(192.0.2.9, 232.1.1.1) in eth0

  ( * ,232.0.0.0/24 ) out eth1  ! spaced oddly
(*, 233.0.0.0)
(*, 232.255.255.255)
end
