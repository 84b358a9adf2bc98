anycast-rp (10.255.0.1)
(*, 232.1.1.1)
end
