anycast-rp (10.255.0.11)
anycast-rp (9.0.0.1)
end
