(192.0.2.9, 239.1.1.1)
(192.0.2.10, 239.1.1.1)
anycast-rp (10.255.0.9)
end
