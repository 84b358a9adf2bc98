anycast-rp (10.255.0.1)
(*, 232.1.1.0)
(*, 232.1.1.2/30)
end
