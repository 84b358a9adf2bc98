anycast-rp (10.255.0.1)
(10.1.0.5, 239.255.0.1)
(0.0.0.0, 239.255.0.1)
end
