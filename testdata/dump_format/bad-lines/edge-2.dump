(*, 10.1.1.1)
(*, 232.1.1.1/33)
(232.1.1.2, 232.1.1.1)
(*, 232.2.2.2)
(192.0.2.9, 239.1.
