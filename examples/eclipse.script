# The feed splits as the traffic rises, and merges as it falls. Meanwhile one reader crashes, and
# one log goes missing from the listings.
3s   split all at M into early late
8s   split late at S into middle sunny
8s   hide middle
12s  crash r1
13s  merge early middle into front
14s  merge front sunny into calm
16s  show
21s  unhide middle
24s  restart r1
