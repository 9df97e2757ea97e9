module dispatcher

go 1.22
