anycast-rp (10.255.0.1)
(192.0.2.1, 239.1.1.1)
end
! saved on Windows
