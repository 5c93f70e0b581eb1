module yogurtshelf

go 1.22
