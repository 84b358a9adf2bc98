anycast-rp (10.255.0.1)
(192.0.2.9, 239.1.1.1)
(10.2.0.5, 239.255.255.250)
(10.2.0.5, 239.255.255.250) in eth0
end
