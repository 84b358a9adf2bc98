(*, 239.1.1.1)
