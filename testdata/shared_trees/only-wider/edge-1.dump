(*, 232.0.0.0/8)
end
