# A sequential read that readahead keeps up with, apart from its first page.
10.000100 /data/orders.db fault 0
10.000100 /data/orders.db window 1 4
10.000250 /data/orders.db fault 1
10.000300 /data/orders.db fault 2
10.000310 /data/orders.db window 4 8
10.000400 /data/orders.db fault 3
10.000450 /data/orders.db fault 4
10.000500 /data/orders.db fault 5
10.000900 /data/orders.db fault 5

# Random reads, for which every window is a waste.
11.2 /data/orders.idx fault 700
11.2 /data/orders.idx window 701 32
11.5 /data/orders.idx fault 90
11.5 /data/orders.idx window 91 32
