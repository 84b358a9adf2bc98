anycast-rp (10.255.0.1)
(10.2.0.5, 239.255.0.1)
end
