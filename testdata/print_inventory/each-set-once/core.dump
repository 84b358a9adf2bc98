(*, 232.1.1.1)
end
