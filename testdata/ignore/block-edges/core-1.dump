anycast-rp (10.255.0.1)
(192.0.2.9, 239.191.255.255)
(192.0.2.9, 239.192.0.0)
(192.0.2.9, 239.195.255.255)
(192.0.2.9, 239.196.0.0)
(192.0.2.9, 239.193.0.1/8)
(192.0.2.9, 239.0.0.0/8)
end
