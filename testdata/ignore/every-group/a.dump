(*, 232.1.1.1)
(*, 224.0.0.0/4)
(*, 239.1.1.1)
(192.0.2.9, 232.1.1.1)
end
