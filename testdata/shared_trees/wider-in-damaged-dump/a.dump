anycast-rp (10.255.0.1)
(*, 232.1.1.0/31)
(*, 232.1.1.2/31)
(192.0.2.9, 239.1.1.1)
(*, 232.1.1.0/31)
