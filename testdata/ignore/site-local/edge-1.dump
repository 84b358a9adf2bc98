(*, 239.255.255.250)
(10.1.0.5, 239.255.255.250)
! (10.1.0.6, 239.255.255.250)
end
