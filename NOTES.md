# Notes

## Rules that must always hold
1. A page's edits are applied in the order in which they were made, and none is applied twice.
2. A log isn't started until all of its parents are finished. A merged log waits for both.
3. A log is finished only when it's closed, its position is at its end and it isn't under repair.
   Being absent from a listing never finishes it.
4. No edit goes missing silently. Each one that the readers pass is just one of applied, skipped or
   reported in one gap. It's skipped only if its page's copy is that edit or a later one. A gap holds
   only edits that had expired, and never one that a repair jumped over. When a run ends, every edit
   that has expired and wasn't applied or skipped is in a gap, even if no reader got to it.
5. A saved position never goes back, and nor does a page's copy. A reader that has lost a log can't
   save a batch or a fetch to it.
6. While a reader stays running and can be reached, the work gets done: a crashed reader's logs are
   inherited, and the ready logs are shared evenly, each to exactly one live reader. One that keeps
   crashing or losing its connection has a share only if no steady peer is live, so it can't keep a
   log from a healthy peer for good.
7. With `--repair`, no page is stale once the readers have caught up, whatever was lost, delayed or
   repeated, and whoever crashed.
8. A repair always jumps at least to where its log ended when the gap was read.
9. The report is true. Exit code 0 means that every edit was applied, a gap names just the pages that
   lost an edit in it, and just the stale pages are called stale. A waiting log is shown with just
   what's blocking it, and is said to wait for a live reader only when every reader is crashed or
   disconnected.
10. Each line of either file that isn't blank or a comment is used as a line of its own, or the file
    is refused.
11. A time or an option past its limit is refused before anything runs, and nothing is refused for
    being at its limit.

## Other rules
### Input
- A mistake in either file is refused before the run begins. A log's name can't be used again.
- There's no limit on logs or edits, or on `--retention` or `--batch`. Each limit stands alone, so a
  run within all of them may still be too large.
- A time in a file is rounded down to the microsecond before it's compared with the limit.
- Edits with the same time are made in the file's order, and before any script line with that time.
- Titles are compared byte by byte, so `Zebra` comes before `ant`. The words of a split's boundary are
  joined by single spaces.
- Only ASCII white space parts words, so a `#` after a no-break space is part of its word.

### Expiry and listings
- An edit expires when it's exactly as old as the retention.
- A page carries on after a gap. Its later edits are applied, in order.
- A gap is reported by the reader that reaches it. The summary lists those that no reader reached
  after the others.
- A closed log drops out of the listings once it has been closed for as long as the retention. A reader
  that needs it asks for it by name, and finishes it like any other log, with a gap for any edits that
  it lost.
- Hiding a log doesn't make a reader forget it, and a log that's started needs no listing.

### Repairs
- An edit that expires before it's read or jumped over is in a gap, even if a fetch has refreshed it.
  So if a run is stuck in a repair, the edits that it would have jumped over are unread, or in a gap if
  they've expired.
- A fetch is saved only in the repair that asked for it, so a late one can't end a later repair.
- A repair can miss a new page's first edit, just as it can any other.
- A closed log is finished by the first read after its repair, and not by the repair.
- `pause fetches` drops the fetches that reach the encyclopedia. An answer that's already on its way
  arrives, and may be saved.

### Readers
- Only readers crash. The store and the feed never do.
- Restarting a running reader wipes its memory, and reconnecting one that's connected does nothing.
- Restarts and reconnections count as one comeback if the store doesn't hear from the reader between
  them, and as none at 0s.
- An unsteady reader starts the logs that are ready, and reads its own until a peer takes them.
- After the last line of both files, the run goes on until the readers catch up. It's called stuck if
  no log is discovered, started, read further or finished, and no fetch is saved, for `--patience`,
  plus `--lag` and twice the time that a lease lasts. So a very lossy run may be called stuck, though
  it could still finish.
