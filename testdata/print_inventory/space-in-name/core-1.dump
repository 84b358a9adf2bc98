anycast-rp (10.255.0.1)
end
