! saved by hand(*, 232.3.3.3)
end
