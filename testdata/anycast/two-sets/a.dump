anycast-rp (10.255.0.10)
anycast-rp (10.255.0.9)
(192.0.2.10, 239.1.1.1)
(192.0.2.9, 239.1.1.1)
(192.0.2.10, 232.1.1.1)
end
