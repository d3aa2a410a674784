# Reviews

## 2027-01-07, at 16fb811
**No bug was found.**

### What was tried
- 20,000 random runs of the built program, with and without `--repair`, against a checker written for
  this review. They mixed every script line with ties, odd titles, a retention down to 0s, and loss,
  repeats, lag and omissions. It checked each event, each jump, the last drawing's counts and waits for
  parents, the summary and the exit code.
- Odd input: empty files, a byte-order mark, mixed line ends, control characters, bad UTF-8, logs named
  `into` and `at`, a 10 MB title, pipes, links, swapped files, and times and options at and past their
  limits.
- Size: two million edits, spread out or all at once, up to 4,096 open logs, an ancestry 2,000 deep,
  and a day of edits. None took a minute.

### For the owner to decide
None of these breaks a rule in README.md or NOTES.md, but each could hurt a user. The worst is first.

1. **On a busy log, one gap can lead to repair after repair, for as long as edits keep coming.** This is
   the open question in NOTES.md, which speaks only of "a second gap and a second repair". Make an hour
   of ten edits a second to 3,000 pages:

       python3 -c "for i in range(36000): print(f'{i*100}ms P{i*7919%3000}')" > edits

   Run the script `200s crash r1`, `280s restart r1` with `--readers 1 --retention 60s`. Without
   `--repair`, there's one gap, 207 edits are lost and 35,793 are applied. With it, there are 45 gaps,
   5,863 are lost and just 2,098 are applied, and the log is under repair nearly all the time until the
   edits stop. No page is stale at the end. With 2,500 pages, or `--batch 20`, one repair is enough.
   NOTES.md rejects fetching missed pages again because a repair might never end, but this is much the
   same.
2. **The ticket's complaint comes back if the pause begins after the repair's first answer.** Take the
   same edits with 2,000 pages, add `290s pause fetches` and `590s resume fetches`, and use `--repair`.
   At 632.988s, the repair jumps to position 2827, though the log ends at about 6330, which is where
   the ticket would have it go. A second gap calls 2,904 edits lost, and a second repair holds the log
   up for 49s. If the pause begins before the first answer, there's one gap, as the ticket asks.
3. **A long `--delay` can take five times the memory that README.md gives.** Its 1.4 GB for
   `--delay 1h --readers 200` is right for one edit and no script. The two eclipse examples take 7.2 GB.
4. **A comment after a split can be taken as part of it.** `1s split all at M into a b # cut it into two
   halves` splits at the title `M into a b # cut it`, into logs named `two` and `halves`. Only the
   timeline and the drawing show that. Comments are only promised on lines of their own.
5. **A very lossy run is called stuck, though it would finish,** as NOTES.md says. With `--loss 80`,
   the eclipse examples exit with 1 for 15 of the seeds 1 to 20, and for none with `--patience 1d`.
   With `--loss 70`, they all finish.

### What's called proved
Three slips were made together in a scratch copy, and all 172 claims were still proved. README.md now
says that these jobs are only tested.

- The answer to a fetch never moves the jump on, which undoes the last ticket. Tests catch it.
- A read's answer gives the end of its batch as the end of the log. Alone that does no harm, since the
  first fetch moves the jump on. With the slip above, a repair jumps over nothing, against rule 12.
- Only the first three lines of EDITS become edits. Tests catch it.
