anycast-rp (10.255.0.10)
anycast-rp (10.255.0.2)
anycast-rp (9.0.0.1)
anycast-rp (10.255.0.2)
(192.0.2.9, 239.1.1.1)
end
