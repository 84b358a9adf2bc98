(192.0.2.9, 239.1.1.1)
