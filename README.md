# Following a feed through splits

An encyclopedia publishes its edits in a *feed*, which is made of *logs*. Each log takes the edits to a
range of page titles. As traffic shifts, a log is split in two, or two are merged. The old logs close,
and are the *parents* of the new ones. A page's edits can thus be spread over several logs, and they stay
in order only if each log's parents are read to their ends first.

`follow` simulates *readers* that do this over a faulty network. They piece the ancestry together from
the feed's *listings* of its logs, which are late and incomplete. They share out the logs that are ready,
and inherit the work of crashed peers. You give it the edits, and a script of splits, merges and faults.
It prints what the readers did, and draws the ancestry with what's blocking each log that has to wait.

## A first run
The command takes two files. The first has the edits, each with a time, a page's title and perhaps a
summary. This is examples/moon.edits:

```
1s  Moon | add the date of the eclipse
4s  Aardvark
6s  Moon | correct the date
9s  Moon | cite a source
```

The second is the script. The feed begins with one log, named `all`, and there are three readers, named
`r1`, `r2` and `r3`. This script, examples/moon.script, splits that log, crashes a reader, merges the
halves again and asks for a drawing:

```
2s  split all at M into early late
6s  crash r2
7s  merge early late into calm
10s show
```

Build the program and run it. With `--applied`, it prints each edit as a reader applies it.

    stet build -o tmp/follow
    tmp/follow examples/moon.edits examples/moon.script --applied

```
  0.836s  r1 begins all
  1.342s  r1 applies from all: #1 Moon | add the date of the eclipse
  2.000s  all splits at M into early and late
  2.347s  r1 finishes all
  3.223s  r1 begins late
  3.502s  r2 begins early
  4.497s  r2 applies from early: #2 Aardvark
  6.000s  r2 crashes
  6.321s  r1 applies from late: #3 Moon | correct the date
  7.000s  early and late merge into calm
  7.838s  r1 finishes late
 10.000s  the logs so far:

     log    titles  applied  status
*    all    ..          1/1  finished
|\
@ |  early  ..M         1/1  held by r2, crashed
| *  late   M..         1/1  finished
|/
o    calm   ..          0/1  waits for early (r2, crashed)

 11.233s  r1 takes over early from r2 at position 1
 11.454s  r1 finishes early
 11.824s  r1 begins calm
 11.909s  r1 applies from calm: #4 Moon | cite a source
 12.000s  the readers have caught up:

     log    titles  applied  status
*    all    ..          1/1  finished
|\
* |  early  ..M         1/1  finished
| *  late   M..         1/1  finished
|/
@    calm   ..          1/1  read by r1

4 edits: 4 applied, 0 lost in gaps, 0 unread
```

Edit #4 is made at 9s, and goes into `calm`. That log has to wait for both of its parents, and r2 crashed
while it held one of them. So the edit isn't applied until r1 has taken `early` over and finished it.

## Reading the output
The readers share a *store*, which keeps their work when they crash. A reader *starts* a log by entering
it in the store, and *claims* it to become its one owner. The timeline says that the first owner *begins*
it. The owner reads a batch of edits, and *saves* it by sending it to the store. That *applies* the edits,
and moves the log's *position*, which counts the edits that the readers have got past. So r1 could carry
on above from position 1, where r2 had left off. A log is *finished* once it's closed and has been saved
to its end.

The feed keeps an edit only for a time called the *retention*, and then the edit *expires*. Edits that
expire unread are reported as a *gap*.

The ancestry is drawn at each `show`, and at the end. In a drawing, `*` is a finished log, `@` is one that
a reader holds, and `o` is one that's waiting. The titles `..M` are those before M, and `M..` are the
rest. `0/1` says that the log has one edit, and that none has been applied.

- A drawing counts an expired edit as "expired unread" until it's saved, even if a reader read it in time
  and it's on its way to the store. That edit may still be applied, so the summary at the end has the
  last word.
- A log `waits for a live reader` only if every reader is crashed or disconnected. If one is back but has
  yet to check in with the store, the log `waits to be claimed`.

After the last line of both files, the run goes on until the readers have *caught up* with every log, or
have got nowhere for so long that they're called *stuck*. The exit code says how it went:

| Code | What it means |
|-|-|
| 0 | The readers caught up, and every edit was applied. |
| 1 | They got stuck, or there was a gap without `--repair`. |
| 2 | A file or an option was refused. |
| 3 | The run's output couldn't be written. |
| 4 | The readers caught up after a gap, with `--repair` (see "Repairing gaps"). |
| 102 | The run ran out of memory. |
| 141 | The output's pipe was closed. |

`--help` exits with 0, or with 101 if it couldn't be written.

## The two files
The command is `follow [options] EDITS SCRIPT`.

Each line begins with a time, such as `200ms`, `1.5s` or `2m`. Times count from the start of the run,
can't go back, and may be 30 days (`30d`) at most, though a run may go on past that while the readers
catch up. Blank lines and those that begin with `#` are ignored. A line ends with LF, CR LF or a CR
alone, and a file may mix them.

A line of EDITS is `TIME TITLE`, or `TIME TITLE | SUMMARY`.

A comment needs a line of its own. A word that begins with `#` is refused in a title, and anywhere in a
line of SCRIPT, and so is a tab inside a title in EDITS. A title such as `C#`, tabs around a title, and
anything in a summary are allowed. Only a line's first word is its time, since `1990s music` is a fair
title. So `1m 30s Moon` is an edit at 1m to `30s Moon`, and `1m30s Moon` is one to `Moon`.

A line of SCRIPT is a time and then one of these:

| After the time | What happens |
|-|-|
| `split LOG at TITLE into A B` | LOG closes. A gets its titles before TITLE, and B the rest. |
| `merge A B into LOG` | Two neighbors close, and LOG gets the titles of both. |
| `hide LOG`, `unhide LOG` | The log is left out of every listing, or no longer is. |
| `crash READER`, `restart READER` | It stops, or starts again knowing nothing. |
| `disconnect READER`, `reconnect READER` | It keeps running with all its messages lost, or is back. |
| `pause fetches`, `resume fetches` | A repair's fetches (see "Repairing gaps") get no answer, or do again. Both are allowed without `--repair`. |
| `show` | The ancestry is drawn. |

## Options
`--help` lists the options for the readers, the network, the listings and the retention, with their
defaults. `--readers` may be 1,000 at most, `--delay` one hour, and `--lag` and `--patience` 30 days each.
The network's faults are chosen by `--seed`, and the same seed gives the same run.

Here are three larger runs to try. In the first, a log goes missing from the listings. The second is the
same on a network that loses 40% of its messages. In the third, every reader is down for longer than the
retention, which leaves gaps.

    tmp/follow examples/eclipse.edits examples/eclipse.script
    tmp/follow examples/eclipse.edits examples/eclipse.script --applied --loss 40 --seed 7
    tmp/follow examples/eclipse.edits examples/outage.script --retention 15s

## Repairing gaps
An edit holds its whole page. A page's *copy* is the last edit that was applied or refreshed for it,
and the page is *stale* unless that's its latest edit. A gap can leave pages stale, so with `--repair`
each gap puts its log under repair. The owner stops reading it, and fetches all the pages within its
titles from the encyclopedia, `--batch` at a time. That *refreshes* each copy that's older or missing.
Then the position jumps to where the log ended when the last fetch was answered. The edits that it jumps
over are *skipped*, even if they've expired, and so is any that's read later if its page's copy is
already that edit or a later one.

    tmp/follow examples/eclipse.edits examples/repair.script --retention 10s --batch 2 --repair --applied

Here #21 is made during the repair, and is jumped over too. From the gap on, that prints:

```
 21.797s  r1 reports a GAP in all: 4 edits expired unread, from position 8
 21.797s  r1 applies from all: #13 Corona | a better photo
 21.797s  r1 applies from all: #14 Moon | trim the introduction
 23.000s  all splits at M into early and late
 24.000s  the logs so far:

     log    titles  applied  status
@    all    ..        10/21  under repair by r1; 4 lost in a gap; 1 expired unread
|\
o |  early  ..M         0/0  waits for all (under repair) and a listing that shows it
| o  late   M..         0/0  waits for all (under repair) and a listing that shows it

 25.000s  fetches are resumed
 25.304s  r1 refreshes in all: #18 Baily's beads | add a video
 25.456s  r1 refreshes in all: #21 Corona | copy edit
 25.456s  r1 refreshes in all: #19 Moon | update the infobox
 25.622s  r1 refreshes in all: #22 Solar eclipse | put it in the past tense
 25.622s  r1 refreshes in all: #16 Sun | protect the page
 25.865s  r1 refreshes in all: #17 Umbra | label the diagram
 25.865s  r1 repairs all up to position 21
 26.349s  r1 finishes all
 27.265s  r1 begins late
 27.284s  r1 begins early
 27.451s  r1 skips from late: #22 Solar eclipse | put it in the past tense
 28.373s  r1 applies from early: #23 Aardvark | they slept through it
 28.500s  the readers have caught up:

     log    titles  applied  status
*    all    ..        10/21  finished; 4 lost in a gap; 7 skipped
|\
@ |  early  ..M         1/1  read by r1
| @  late   M..         0/1  read by r1; 1 skipped

23 edits: 11 applied, 8 skipped, 4 lost in gaps, 0 unread
gap in all: 4 edits expired unread, from position 8, to Sun | Moon | Solar eclipse | Umbra
7 pages: 7 up to date, 0 stale
```

A reader that takes the log over, or restarts, carries on from the last fetch that was saved. If the
readers get stuck, a last line names any stale pages, as in `stale: Cat | Dog`.

A repair *misses* an edit that's made after it has fetched its way past that title. To jump over one
would leave its page stale, so the jump stops at the first, and the log is read from there. A repair
never fetches a missed page again, since each repair must end. So one repair isn't always enough:

- **Gaps and repairs can follow each other until the edits stop.** If the fetching, from its first answer
  on, takes as long as the retention, the first missed edit may have expired. That's another gap, whose
  repair can go the same way. An hour of ten edits a second to 3,000 pages, with `--readers 1
  --retention 60s --repair` and r1 down from 200s to 280s, has 45 gaps. It helps to have a larger
  `--batch` or a longer `--retention`, so that the fetching ends well within it. With `--batch 20`,
  that run has one gap.
- **A log's children can have gaps of their own,** if it splits or merges before its repair ends. They
  wait for it while their edits expire, even before the first answer, and only the log under repair
  jumps. With 2,000 pages in that run, fetches paused from 200s to 580s and a split at 300s, each child
  has a gap and a repair too, though its pages were just refreshed. It helps to put off the split or
  merge until the repair has ended, or to have a `--retention` that outlasts the children's wait. A
  larger `--batch` can't make up for a long pause.

## Readers that drop out
A reader *comes back* when it restarts or is reconnected, and its next check-in tells the store so. **One
that comes back twice, without staying up for 20s in between, is *unsteady* until it has stayed up for
20s. It gets no share of the logs while a steady peer is live.** A reader is *live* until the store has
heard nothing from it for 5s. If `--delay` is over 500ms, those waits are 40 and 10 times the delay.
(A drawing's `waits for a live reader` uses the word in another sense, for one that's running and
connected.)

So a reader that restarts just once resumes any logs that nobody has taken. If it drops out again
within 20s, a peer takes them at its second comeback or after 5s of silence, whichever is first. With no
steady peer, it reads what it can. Once it has stayed up, it gets its even share again.

The rule has limits:
- The 20s run between two check-ins that reach the store, and a comeback that it never hears of isn't
  counted. Lost messages alone never make a reader unsteady.
- A log can go unread for about 10s before a peer takes it, and as long again for each other reader
  that begins to drop out just then. With a short `--retention`, edits can expire meanwhile.
- A reader that stays up for 20s each time counts as steady, however often it drops out, and each
  outage can hold its logs up for 5s.
- Unsteady readers aren't ranked. If all the live ones are unsteady, they share evenly, even if one is
  up far more than another.

## What a run costs
A run's cost grows with its simulated time, even when nothing happens. An idle 30 days take about 15s.
Two million edits through some 4,400 logs with 8 readers take about 8s and 530 MB. Twice a simulated
second, each reader goes through every log that there has been, so twice as long a script takes four times
as long: with a split or a merge every 2s, 6,000 logs take about 10s, and 12,000 about 50s.

Each reader hears of every other, so the cost also grows with the square of `--readers`. 1,000 take about
4s for each simulated minute. A long `--delay` keeps more messages in memory, and how many depends on the
input. With one edit and no script, `--delay 1h --readers 200` takes about 1.4 GB, and 1,000 readers take
over 17 GB. With the eclipse examples, those 200 take over 7 GB. Running out of memory ends the run with
exit code 102.

`--repair` keeps track of every page, and each gap fetches all of its log's pages. Two million edits to
as many pages take about 9s and 1.2 GB with it, and under 2s and 500 MB without.

## How it works
Readers talk only to the feed, the encyclopedia and the store, and none of those enforces the ancestry.
For each started log, the store holds a *lease*, which has its owner, its position and any repair. Twice a
second, each reader does four things:

1. It asks for a listing, and adds it to what it knows. It asks for missing parents by name.
2. It checks in with the store, and starts each listed log whose parents the store says are finished.
3. It works out everyone's even share of the started logs, and claims its own. That takes over the logs
   of any peer that has been silent for 5s, or for ten times `--delay` if that's longer, or that has
   lost its share by being unsteady.
4. It reads its logs. The store applies a batch, records any gap and moves the position in one step,
   and only for the log's current owner, so nothing is replayed after a crash. For a log that's under
   repair, the reader fetches and saves the next pages instead.

Those rules are in src/reader.stet. src/cluster.stet says what each message does, src/simulation.stet
chooses when it arrives, and src/report.stet plays the script and writes the output. Each module's tests
are beside it, and those of the whole command are in src/command, by topic.

## What's proved
`stet prove` checks the proofs, and `stet test --scripts` runs the tests.

These hold after any sequence of edits, splits, merges, crashes and restarts, however messages are
lost, repeated or reordered, and whatever listings leave out (src/promises.stet, src/cluster.stet):

- A page's edits are applied in their original order. None is applied twice, and none is made up.
- No log is started until all of its parents are finished. A split gives both new logs the old one as
  their parent, and a merge gives the new log both parents, and the titles of both.
- A log is finished only if it's closed, its saved position is at its end and it isn't under repair.
- Every edit before a saved position is just one of applied, skipped or in a recorded gap. A gap holds
  only edits that had expired, and no edit is in two gaps or skipped twice.
- An edit is skipped only if its page's copy is that edit or a later one. Nothing is skipped or
  refreshed before the first gap, or in a run that doesn't repair.
- In a run that repairs, a page's copy is the newest edit that was applied or refreshed for it, is never
  made up and never goes back. Once the readers have caught up, no page is stale.
- A repair jumps over nothing until it ends. An edit that it jumps over is skipped, and is never in a
  gap. How far it jumps is only partly proved (see the last rule below).
- A saved position never goes back, and a finished log stays finished. Only the reader that owns a log
  at the time can move its position or its repair on.

These are proved of what the command concludes. Putting it into words and printing it is only tested.

- If the readers catch up with no gap, or a run exits with 0, every edit taken from EDITS was applied.
  That a run with nothing wrong does exit with 0 is only tested.
- Exit code 4 means that the readers caught up, there was a gap, and no page is stale.
  That every such run with `--repair` exits with 4 is only tested.
- An edit is in one of the summary's gaps exactly when it has expired and wasn't applied or skipped,
  even if the readers got stuck before it.
- The summary's counts of applied, skipped, lost and unread edits are right, and add up to the edits
  made.
- The pages that are called stale are exactly those that are, in title order. The count of all the
  pages is only tested.
- The pages named for a gap are exactly those that lost an edit in it.
- A waiting log is shown with exactly what's blocking it: each unfinished parent, and that no reader is
  working, or that no working reader has seen it listed. A crashed or disconnected one isn't working.
- A started, unfinished log is called held exactly when it has an owner. Its holder is that owner, and
  is called crashed or disconnected exactly when it's out of action. Which reader an unclaimed log
  is waiting for is only tested.
- A log is said to wait for a live reader only when every reader is crashed or disconnected.
- Each option's value is copied into the run's plan. What it then does is only tested.
- No run begins with a time or an option that's past its limit. That the limits themselves are
  allowed, and what a refusal says, are only tested.
- Each line that isn't blank or a comment is used as a line of its own, or the file is refused. It's
  proved that no line runs on into the next, and that none is dropped along with the blanks and
  comments. The rest is only tested: that every line is found and rightly numbered, and that each
  becomes the edit or the step of the script that it describes.

And these are proved of single steps:

- When a reader shares out the logs, each started, unfinished log goes to exactly one live reader, if
  any is live, and no other log goes to anyone. The shares differ by at most one log, and a reader
  claims only logs from its own. Working them out ends, and never panics.
- Every live reader has a share, except that one that the store calls unsteady has none while a steady
  one is live. Which readers the store calls unsteady is only tested.
- A reader believes that a log is finished only on the store's word. Its list of logs to start has
  every one that it knows to be ready and doesn't know to have been started.
- The feed lists any log that's open or asked for by name, unless the network leaves it out. A read
  never returns an edit that has expired.
- A fetch returns the next pages within the titles that it's given, in order and with none passed over,
  each with its latest edit, and no more than it's asked for. That it fills its batch is only tested.
- A repair jumps to where its log ended at the last fetch, or else to the first edit that it missed,
  and always at least to where the log ended when the gap was read. It's proved that a read gives the
  log's true end, that the search for a missed edit finds the first, and that a repair never stops
  short of a position that it was given. That it's given the right ones is only tested.

## What's only tested
The proofs don't say that the readers get anywhere. It's only tested that they catch up once faults
stop, end their repairs, inherit a crashed peer's logs and settle on even shares, that only one of two
rival claims wins, and when a run is called stuck. So are the simulated clock and network, including
that each edit is made at its time and that paused fetches get no answer. Random runs check that, even
with no patience, a run isn't called stuck if a reader is working, no message is lost, no log is hidden
or omitted, and fetches aren't paused. Others check that a healthy reader takes over from peers that
keep dropping out, at many rhythms, and that they get their shares back once they stay up.

Besides fixed cases, random runs check each printed event, the last picture's rows and the summary
against a model of the spec, with and without repairs (src/report.tests, src/onlooker.tests). Others take
away a waiting log's blockers, and check that it starts just then (src/status.tests). The lines of the
drawing are checked only on fixed cases.

Indexes and arithmetic that aren't proved safe are checked at run time, and so is that some open log
holds each edit's title. The proofs don't rule out a panic there, or a run that never ends.
