# Notes

## Open questions about the spec
- **How often is "keeps dropping out"?** The ticket has a reader get its share back once it stays up,
  and doesn't say for how long. It's taken to be 20s (README.md has the rule). So one that crashes every
  minute, and is back within 5s each time, keeps its logs and reads them in between.

## Rules that must always hold
1. A page's edits are applied in the order in which they were made, and none is applied twice.
2. A log isn't started until all of its parents are finished. A merged log waits for both.
3. A log is finished only when it's closed, its position is at its end and it isn't under repair.
   Being absent from a listing never finishes it.
4. No edit goes missing silently. Each one that the readers pass is just one of applied, skipped or
   reported in one gap. It's skipped only if its page's copy is that edit or a later one, and a gap
   holds only edits that had expired. When a run ends, every edit that has expired and wasn't applied
   or skipped is in a gap, even if no reader got to it.
5. A saved position never goes back, and a reader that has lost a log can't save a batch or a fetch
   to it.
6. While a reader stays running and can be reached, the work gets done: a crashed reader's logs are
   inherited, and the ready logs are shared evenly, each to exactly one live reader. One that keeps
   dropping out has a share only if no steady peer is live.
7. The report is true. Exit code 0 means that every edit was applied, a gap names just the pages that
   lost an edit in it, just the stale pages are called stale, and a waiting log is shown with just
   what's blocking it.
8. Each line of either file that isn't blank or a comment is used as a line of its own, or the file
   is refused.
9. A time or an option past its limit is refused before anything runs, and nothing is refused for
   being at its limit.
10. With `--repair`, no page is stale once the readers have caught up, whatever was lost, delayed or
    repeated, and whoever crashed.
11. A page's copy never goes back to an older edit.
12. A repair always jumps at least to where its log ended when the gap was read.
13. An edit that a repair jumped over is never reported in a gap, even if it had expired.
14. A reader that keeps crashing or losing its connection can't keep a log from a healthy peer for good.
15. A drawing says that a log waits for a live reader only when every reader is crashed or disconnected.

## Other rules
- Nothing is replayed after a crash, since readers save edits and their position in one step. The
  store and the feed never crash. Only readers do.
- A page carries on after a gap. Its later edits are applied, still in order.
- A parent that has expired and left the listings isn't assumed finished. A reader asks for it by
  name, and finishes it like any other log, with a gap for any edits that it lost.
- There's no limit on logs or edits, or on `--retention` or `--batch`. Each limit stands alone, so a
  run within all of them may still be too large.
- Titles are compared byte by byte, so `Zebra` comes before `ant`. A title that equals a split's
  boundary goes to the second log. A boundary's words are joined by single spaces.
- Only ASCII white space parts words, so a `#` after a no-break space is part of its word. In SCRIPT,
  `|` means nothing, so a word after it can't begin with `#` either.
- Edits with the same time are made in the file's order, and before any script line with that time.
- A time in a file is rounded down to the microsecond before it's compared with the limit.
- An edit expires when it's exactly as old as the retention.
- A drawing counts an expired edit as "expired unread" until it's saved, even if a copy is on its way
  to the store. The summary has the last word.
- A gap is reported by the reader that reaches it. The summary counts and lists the gaps that no
  reader reached too, after the others.
- A fetch is saved only in the repair that asked for it, so a late one can't end a later repair.
- A repair jumps to where its log ended when its last fetch was answered, whoever ends it, unless it
  missed an edit before that. Then it jumps to the first that it missed. It misses an edit, even a new
  page's first, that's made after the answer to the fetch that went through that title.
- A repair doesn't finish a closed log. The next read does, as usual.
- Until a repair ends, the edits that it would jump over aren't skipped. If the run is stuck there,
  they're unread, or in a gap if they've expired.
- An edit that a fetch has refreshed is still in a gap if it expires before it's read or jumped over.
- `pause fetches` drops the fetches that reach the encyclopedia. An answer that's already on its way
  still arrives, and may be saved.
- A closed log drops out of the listings once it has been closed for as long as the retention.
- Hiding a log doesn't make a reader forget it, and a log that's started needs no listing.
- Restarting a running reader wipes its memory. It resumes any logs that nobody has taken from it.
- Reconnecting a reader that's connected does nothing. Restarts and reconnections count as one comeback
  if the store doesn't hear from the reader between them, and as none at 0s.
- An unsteady reader still starts the logs that are ready, and reads its own until a peer takes them.
- A log's name can't be used again. A mistake in either file is refused before the run begins.
- After the last line of both files, the run goes on until the readers catch up. It's called stuck if
  no log is discovered, started, read further or finished, and no fetch is saved, for `--patience`,
  plus `--lag` and twice the time that a lease lasts. So a very lossy run may be called stuck, though
  it could still finish.
