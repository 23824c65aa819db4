module bookdrift

go 1.24
