(*, 233.9.9.9/7)
(*, 233.9.9.9/8)
(*, 232.0.0.0/5)
(*, 231.255.255.255/5)
(*, 231.255.255.255/4)
(192.0.2.9, 224.0.0.0/4)
(*, 239.1.1.1/0)
end
