# Following a feed through splits

An encyclopedia publishes its edits through several logs, which split and merge as traffic shifts.
`follow` simulates readers that follow those logs over a faulty network. They piece the ancestry
together from late, incomplete listings, share out the logs that are ready, and inherit the work of
crashed peers, while each page's edits stay in order.

    stet build -o tmp/follow
    tmp/follow examples/eclipse.edits examples/eclipse.script
    tmp/follow examples/eclipse.edits examples/outage.script --retention 15s
    tmp/follow examples/eclipse.edits examples/eclipse.script --applied --loss 40 --seed 7

It prints a timeline, and draws the ancestry at each `show` and at the end. In the drawing, `*` is a
finished log, `@` is one that a reader holds, and `o` is one that's waiting. From the first run:

```
 12.000s  r1 crashes
 13.000s  early and middle merge into front
 13.481s  r2 finishes early
 14.000s  front and sunny merge into calm
 16.000s  the logs so far:

       log     titles  applied  status
*      all     ..          4/4  finished
|\
* |    early   ..M         2/2  finished
| *    late    M..         4/4  finished
| |\
| o |  middle  M..S        0/2  waits for a listing that shows it (it's hidden)
| | @  sunny   S..         2/3  held by r1, crashed
|/ /
o |    front   ..S         0/0  waits for middle (not listed)
|/
o      calm    ..          0/2  waits for front (not started) and sunny (r1, crashed)

 16.998s  r2 takes over sunny from r1 at position 2
 17.233s  r2 finishes sunny
```

A drawing counts an expired edit as "expired unread" until it's saved, even if a reader fetched it in
time and a copy is on its way to the store. That edit may still be applied, so the summary at the end
has the last word.

`--help` lists the options for the readers, the network, the listings and the retention. `--readers`
may be 1,000 at most, `--delay` one hour, and `--lag` and `--patience` 30 days each. The same seed
gives the same run.

The exit code is 0 if the readers caught up with every edit applied, 1 if there was a gap or they got
stuck, 2 for bad input, 3 if a run's output couldn't be written, and 141 if the output's pipe was
closed. `--help` exits with 0, or with 101 if it couldn't be written.

## The two files
Each line begins with a time, such as `200ms`, `1.5s` or `2m`. Times count from the start of the run,
can't go back, and may be 30 days (`30d`) at most, though a run may go on past that while the readers
catch up. Blank lines and those that begin with `#` are skipped. A line ends with LF, CR LF or a CR
alone, and a file may mix them.

A line of EDITS is `TIME TITLE`, or `TIME TITLE | SUMMARY`.

The feed begins with one log, named `all`, and the readers are `r1`, `r2` and so on. In SCRIPT:

| After the time | What happens |
|-|-|
| `split LOG at TITLE into A B` | LOG closes. A gets its titles before TITLE, and B the rest. |
| `merge A B into LOG` | Two neighbors close, and LOG gets the titles of both. |
| `hide LOG`, `unhide LOG` | The log is left out of every listing, or no longer is. |
| `crash READER`, `restart READER` | It stops, or starts again knowing nothing. |
| `disconnect READER`, `reconnect READER` | It keeps running with all its messages lost, or is back. |
| `show` | The ancestry is drawn. |

## How it works
Readers talk only to the feed and to a store, which holds a lease and a position for each started
log. Neither of those enforces the ancestry. Twice a second, each reader (src/reader.stet):

1. Asks for a listing, and adds it to what it knows. It asks for missing parents by name.
2. Checks in with the store, and starts each listed log whose parents the store says are finished.
3. Works out everyone's even share of the started logs, and claims its own. That takes over the logs
   of any peer that has been silent for 5s, or for ten times `--delay` if that's longer.
4. Reads its logs. The store applies a batch, records any gap and moves the position in one step,
   and only for the log's current owner.

A run's cost grows with its simulated time, even when nothing happens. An idle 30 days take about 15s.
Two million edits through some 4,400 logs with 8 readers take about 8s and 530 MB. Each tick goes
through every log that there has been, so twice as long a script takes four times as long: with a
split or a merge every 2s, 6,000 logs take about 10s, and 12,000 about 50s. Each reader hears of
every other, so the cost also grows with the square of `--readers`. 1,000 take about 4s for each
simulated minute. A long `--delay` keeps more messages in memory: at one hour, 200 readers take
1.4 GB, and 1,000 take over 17 GB. Running out of memory ends the run with 102.

## What's proved
These hold after any sequence of edits, splits, merges, crashes and restarts, however messages are
lost, repeated or reordered, and whatever listings leave out (src/promises.stet, src/cluster.stet):

- A page's edits are applied in their original order. None is applied twice, and none is made up.
- No log is started until all of its parents are finished. A split gives both new logs the old one as
  their parent, and a merge gives the new log both parents, and the titles of both.
- A log is finished only if it's closed and its saved position is at its end.
- Every edit before a saved position was applied or is in a recorded gap, and never both. A gap holds
  only edits that had expired, and no edit is in two gaps.
- A saved position never goes back, and a finished log stays finished. A message moves a log on only
  if it's from the log's owner at the time.

These are proved of what the command concludes. Putting it into words and printing it is only tested.

- Exit code 0, other than for `--help`, means that every edit parsed from EDITS was applied. So does
  having caught up with no gap. That a run with nothing wrong does exit with 0 is only tested.
- An edit is in one of the summary's gaps exactly when it has expired and wasn't applied, even if the
  readers got stuck before it.
- The summary's counts of applied, lost and unread edits are right, and add up to the edits made.
- The pages named for a gap are exactly those that lost an edit in it.
- A waiting log's blockers are exactly its unfinished parents, and the lack of a working reader or
  else of one that has seen it listed. What a crashed or disconnected reader saw doesn't count.
- A started, unfinished log is called held exactly when it has an owner. Its holder is that owner, and
  is called crashed or disconnected exactly when it's out of action. Which reader an unclaimed log
  is waiting for is only tested.
- Each option's value is copied into the run's plan. What it then does is only tested.
- No run begins with a time or an option that's past its limit. That the limits themselves are
  allowed, and what a refusal says, are only tested.
- Unless a file is refused, each of its lines that isn't blank or a comment is taken as a line of its
  own, with no CR or LF in it. That cutting the file into lines drops nothing and numbers them rightly
  is only tested, and so is what each line is taken to mean.

And these are proved of single steps:

- In the shares that a reader works out from a roster, each live reader has one share. If there is
  one, each started, unfinished log is in exactly one share, and no other log is in any. The shares
  differ by at most one log, and a reader claims only logs from its own. Working them out ends,
  and never panics.
- A reader believes that a log is finished only on the store's word. Its list of logs to start has
  every one that it knows to be ready and doesn't know to have been started.
- The feed lists any log that's open or asked for by name, unless the network leaves it out. A read
  never returns an edit that has expired.

## What's only tested
The proofs don't say that the readers get anywhere. It's only tested that they catch up once faults
stop, inherit a crashed peer's logs and settle on even shares, that only one of two rival claims
wins, and when a run is called stuck. So are the simulated clock and network, including that each
edit is made at its time. Random runs check that, even with no patience, a run isn't called stuck if
a reader is working, no message is lost, and no log is hidden or omitted.

Besides fixed cases, random runs check each printed event, the last picture's rows and the summary
against the spec (src/report.tests). Others take away a waiting log's blockers, and check that it
starts just then (src/status.tests). The lines of the drawing are checked only on fixed cases.

Indexes and arithmetic that aren't proved safe are checked at run time, and so is that some open log
holds each edit's title. The proofs don't rule out a panic there, or a run that never ends.
