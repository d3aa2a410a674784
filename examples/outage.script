# Every reader is down for longer than the feed keeps its edits. Run it with --retention 15s.
3s   split all at M into early late
8s   crash r1
8s   crash r2
8s   crash r3
12s  merge early late into calm
28s  show
28s  restart r2
