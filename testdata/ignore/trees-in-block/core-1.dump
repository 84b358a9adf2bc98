anycast-rp (10.255.0.1)
(192.0.2.9, 232.1.1.1)
(*, 232.1.1.1)
(*, 239.255.0.1/4)
(*, 239.255.0.1/8)
end
