(*, 232.1.1.1)
end
(*, 232.2.2.2)
