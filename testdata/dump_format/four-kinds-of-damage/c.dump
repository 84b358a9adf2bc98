(*, 232.04.4.4)
(*, 232.5.5.5/33)
(*, 232.6.6.6)
end
