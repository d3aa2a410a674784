2s  split all at M into early late
6s  crash r2
7s  merge early late into calm
10s show
