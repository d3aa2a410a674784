# Reviews

## 2027-01-07, at 16fb811
**No bug was found.**

### What was tried
- 20,000 random runs of the built program, with and without `--repair`, against a checker written for
  this review. They mixed every script line with ties, odd titles, a retention down to 0s, and loss,
  repeats, lag and omissions. It checked each event, each jump, the last drawing's counts and waits for
  parents, the summary and the exit code.
- Odd input: empty files, a byte-order mark, mixed line ends, control characters, bad UTF-8, logs named
  `into` and `at`, a 10 MB title, pipes, links, swapped files, and times and options at and past their
  limits.
- Size: two million edits, spread out or all at once, up to 4,096 open logs, an ancestry 2,000 deep,
  and a day of edits. None took a minute.

### For the owner to decide
None of these breaks a rule in README.md or NOTES.md, but each could hurt a user. The worst is first.

1. **On a busy log, one gap can lead to repair after repair, for as long as edits keep coming.** This is
   the open question in NOTES.md, which speaks only of "a second gap and a second repair". Make an hour
   of ten edits a second to 3,000 pages:

       python3 -c "for i in range(36000): print(f'{i*100}ms P{i*7919%3000}')" > edits

   Run the script `200s crash r1`, `280s restart r1` with `--readers 1 --retention 60s`. Without
   `--repair`, there's one gap, 207 edits are lost and 35,793 are applied. With it, there are 45 gaps,
   5,863 are lost and just 2,098 are applied, and the log is under repair nearly all the time until the
   edits stop. No page is stale at the end. With 2,500 pages, or `--batch 20`, one repair is enough.
   NOTES.md rejects fetching missed pages again because a repair might never end, but this is much the
   same.
2. **The ticket's complaint comes back if the pause begins after the repair's first answer.** Take the
   same edits with 2,000 pages, add `290s pause fetches` and `590s resume fetches`, and use `--repair`.
   At 632.988s, the repair jumps to position 2827, though the log ends at about 6330, which is where
   the ticket would have it go. A second gap calls 2,904 edits lost, and a second repair holds the log
   up for 49s. If the pause begins before the first answer, there's one gap, as the ticket asks.
3. **A long `--delay` can take five times the memory that README.md gives.** Its 1.4 GB for
   `--delay 1h --readers 200` is right for one edit and no script. The two eclipse examples take 7.2 GB.
4. **A comment after a split can be taken as part of it.** `1s split all at M into a b # cut it into two
   halves` splits at the title `M into a b # cut it`, into logs named `two` and `halves`. Only the
   timeline and the drawing show that. Comments are only promised on lines of their own.
5. **A very lossy run is called stuck, though it would finish,** as NOTES.md says. With `--loss 80`,
   the eclipse examples exit with 1 for 15 of the seeds 1 to 20, and for none with `--patience 1d`.
   With `--loss 70`, they all finish.

### What's called proved
Three slips were made together in a scratch copy, and all 172 claims were still proved. README.md now
says that these jobs are only tested.

- The answer to a fetch never moves the jump on, which undoes the last ticket. Tests catch it.
- A read's answer gives the end of its batch as the end of the log. Alone that does no harm, since the
  first fetch moves the jump on. With the slip above, a repair jumps over nothing, against rule 12.
- Only the first three lines of EDITS become edits. Tests catch it.

## 2027-01-07, a second review, at ba862a5
**One bug was found.**

### Bug: a reader that keeps crashing keeps its log, and edits expire while healthy readers sit idle
Make an edit each second for ten minutes. From 20s on, have r1 restart every 4s and crash 0.2s later:

    python3 -c "for i in range(600): print(f'{i}s P{i%10}')" > edits
    python3 -c "for t in range(20,600,4): print(f'{t}s restart r1\n{t}.2s crash r1')" > script
    tmp/main edits script --retention 60s --loss 0

- **The right answer** is that r2 or r3 inherits the log, all 600 edits are applied, and it exits with
  0. Both are running and reachable throughout, and no message is lost. SPEC.md has readers "inherit
  work from crashed peers", and rule 6 in NOTES.md is "While a reader is running and can be reached,
  the work gets done". That's what happens if r1 crashes at 20s and stays down.
- **The program** applies nothing from 19.299s to 472.294s. A `show` at 303s says `held by r1, crashed;
  224 expired unread`. It ends with `600 edits: 88 applied, 512 lost in gaps, 0 unread`, and exits with
  1. Each of the seeds 1 to 20 loses over 500 edits. With the default `--loss`, 12 of them lose some, up
  to 206. With `--repair`, the run above loses 393, and no page ends stale.

The loss is reported, and the run agrees with README.md's account of taking over after 5s of silence.
It's rule 6 that it breaks.

### What else was tried
- 4,000 random runs, with up to 20 readers, delays on both sides of 500ms and up to 9s, and seeds from
  the whole range. A new checker followed all 38,255 drawings, in mid-run as well as at the end: their
  lines, marks, titles, counts, holders and waits for parents. It checked each takeover too.
- In those runs, `show` and `--applied` changed no other event. The 2,025 with no loss or omissions
  weren't called stuck with `--patience 0s`, and settled on even shares. The 2,032 without `--repair`,
  less their lines about fetches, printed just what builds of 3edd4d9 and 14f7355 do.
- The owner's cases, with turns.jsonl in place of the two that it replaces. All pass.
- 27 ways to write a time, wide and right-to-left titles, a log merged with itself, a name used twice,
  and the program's output as its input.
- Costs: 5,000 drawings, 1,000 readers with 1,024 open logs, huge batches with long delays, every
  message repeated, and `--lag` and `--patience` at their limits. Only item 2 below took over a minute.

### For the owner to decide
1. **The ticket's complaint also comes back if the log splits while fetches are paused.** Take the
   first review's edits with 2,000 pages, and `--readers 1 --retention 60s --repair`. The script
   `200s crash r1`, `200s pause fetches`, `280s restart r1`, `580s resume fetches` gives one gap. Add
   `300s split all at P2 into a b`, and two more gaps call 2,672 edits lost, though their pages were
   just refreshed. Fetching them again takes 30s. The ticket does say that only the log under repair
   jumps, but README.md's "A wait before the first answer does no such harm" doesn't warn of this.
2. **A quiet month takes minutes.** One edit, with a split or a merge each hour for 30 days, took 285s,
   and nothing is printed until the end. README.md warns of this cost, and an earlier ticket says that
   idle time needn't be skipped.
3. **Some slips in EDITS silently become part of a title.** `1m 30s Moon` is an edit at 60s to the page
   `30s Moon`. A summary after a tab, or a trailing `# note`, makes another page too.
4. **Just after a restart, a drawing can say `waits for a live reader` though one is running.** Use the
   edit `1s Ant`, the script `1.1s crash r1`, `10s restart r1`, `10s show`, and
   `--readers 1 --delay 0s --loss 0 --lag 0s --omit 0`. r1 begins the log half a second later.
