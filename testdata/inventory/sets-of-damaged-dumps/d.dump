hello
end
