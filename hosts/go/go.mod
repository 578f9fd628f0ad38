module trays

go 1.24
