(10.1.0.5, 239.255.255.250)
(*, 232.1.1.1)
(*, 224.0.0.0/4)
(10.1.0.5, 239.255.255.251)
end
