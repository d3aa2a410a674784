# Every reader is down for longer than the feed keeps its edits, and then fetches are slow to come
# back. Run it with --retention 10s --batch 2 --repair.
8s   crash r1
8s   crash r2
8s   crash r3
8s   pause fetches
21s  split all at M into early late
21s  restart r1
24s  show
24s  resume fetches
