# Every reader is down for longer than the feed keeps its edits, and then fetches are slow to come
# back. Run it with --retention 10s --batch 2 --repair.
8s   crash r1
8s   crash r2
8s   crash r3
8s   pause fetches
21s  restart r1
23s  split all at M into early late
24s  show
25s  resume fetches
