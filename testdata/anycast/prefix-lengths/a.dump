anycast-rp (10.255.0.1)
(192.0.2.1, 239.1.1.0/24)
(192.0.2.1, 239.2.2.0/24)
end
