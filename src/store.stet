// What the readers share, and what outlives them. For each log that has been started, it has a
// lease with the owner, the position and any repair. It records which edits were applied, skipped,
// refreshed or lost in gaps and, in a run that repairs, each page's copy. From the check-ins, it
// knows when each reader was last heard, and which are unsteady. It knows nothing of ancestry, or
// of fair shares.
part store_spec

import ./feed { Batch, Edit, LogId }
import ./leases { Lease, ReaderId, Roster }
import ./promises
import ./repairs { Fetch, Repair }
import ./steadiness { Steadiness }

// The edits at the positions `from..to` of a log, which expired unread.
pub data Gap { log: LogId, from: Size, to: Size }

// The edit at this position of a log, which wasn't applied since its page's copy had got that far.
pub data Skip { log: LogId, at: Size }

pub type Store {
  pub readonly repairs_gaps: Bool,
  pub readonly leases: Map<LogId, Lease> = Map(),
  pub readonly last_heard: Map<ReaderId, Duration> = Map(),
  steadiness: Steadiness,
  pub readonly applied: List<Edit> = [],
  pub readonly gaps: List<Gap> = [],
  pub readonly refreshed: List<Edit> = [],
  pub readonly skipped: List<Skip> = [],
  pub readonly fetch_count: Size = 0,  // How many fetches have been saved.
  // The number of the edit that's each page's copy. Only repairs need these, so only they keep
  // them.
  pub readonly copies: Map<Text, Size> = Map(),
}
  claim @repairs_gaps or (@copies.is_empty() and every log: LogId { not @is_under_repair(log) })

  // A page's copy is the newest edit that was applied or refreshed for it.
  claim if @repairs_gaps {
    every made in @applied { @has_copy(made) }
  }
  claim every made in @refreshed { @has_copy(made) }
  claim every page, number in @copies {
    is_among(@applied, page, number) or is_among(@refreshed, page, number)
  }

pub fn Store.new(lease_time: Duration, repairs_gaps: Bool = false) -> Store {
  Store { repairs_gaps, steadiness: Steadiness(lease_time) }
}

pub fn Store.is_finished(self, log: LogId) -> Bool {
  @leases.get(log) is some(lease) and lease.is_finished
}

pub fn Store.position(self, log: LogId) -> Size { @leases.get(log)?.position else 0 }

pub fn Store.is_under_repair(self, log: LogId) -> Bool {
  @leases.get(log) is some(lease) and lease.repair is not none
}

// Whether the copy of this edit's page is that edit or a later one.
pub fn Store.has_copy(self, made: Edit) -> Bool {
  @copies.get(made.page) is some(number) and number >= made.number
}

pub fn Store.roster(self, now: Duration) -> Roster {
  Roster { taken_at: now, leases: @leases, last_heard: @last_heard, unsteady: @steadiness.unsteady }
}

pub fn Store.check_in(edit self, reader: ReaderId, connected_at: Duration, now: Duration) {
  claim @is_same_progress_as(old self) and identical(@leases, old @leases)

  @last_heard[reader] = now
  @steadiness.hear(reader, connected_at, now)
}

// Starts a log, by giving it a lease that anyone may claim. Doing so again changes nothing.
pub fn Store.start(edit self, log: LogId) {
  claim @is_same_progress_as(old self)
  claim every other: LogId {
    @leases.has(other) == (other == log or (old @leases).has(other))
  }

  if not @leases.has(log) { @leases[log] = Lease {} }
}

// Gives the log to `reader`, unless it has finished or changed hands since the reader saw `term`.
pub fn Store.claim_lease(edit self, reader: ReaderId, log: LogId, term: Size) {
  claim @is_same_progress_as(old self)
  claim every other: LogId { @leases.has(other) == (old @leases).has(other) }

  edit lease = @leases.get(log) else return
  if lease.is_finished or lease.term != term { return }
  lease.owner = reader
  lease.term += 1
}

// Only a log's owner may save, and only from where the last save ended.
pub fn Store.accepts(self, reader: ReaderId, batch: Batch) -> Bool {
  lease = @leases.get(batch.log) else return false
  lease.owner == reader
    and not lease.is_finished
    and lease.repair is none
    and lease.position == batch.from
}

// Applies the edits, reports any gap before them and moves the position, all in one step. So no
// crash can fall between applying an edit and saving the position after it, or between a gap and
// the start of its repair.
pub fn Store.save(edit self, reader: ReaderId, batch: Batch) {
  proved require promises.pages_are_in_order(batch.edits)

  // A reader that has lost the log changes nothing.
  claim if (old @leases).get(batch.log)?.owner != reader { identical(self, old self) }
  claim if (old self).accepts(reader, batch) {
    @is_after_saving(old self, batch)
  } else {
    identical(self, old self)
  }

  if not @accepts(reader, batch) { return }
  has_gap = batch.from < batch.start
  if has_gap {
    @gaps.push(Gap { log: batch.log, from: batch.from, to: batch.start })
  }

  @apply_or_skip(batch)

  edit lease = @leases[batch.log]
  lease.position = batch.end()
  if has_gap and @repairs_gaps {
    lease.repair = Box.of(Repair { up_to: batch.log_size })
  } else {
    lease.is_finished = batch.is_last
  }
}

fn Store.apply_or_skip(edit self, batch: Batch) {
  proved require promises.pages_are_in_order(batch.edits)
  claim @has_passed_edits(old self, batch)
  claim identical(@leases, old @leases) and @gaps == old @gaps and @refreshed == old @refreshed

  for index, made in batch.edits {
    invariant @applied
      == old @applied + batch.edits[..index].filter(passed => not (old self).has_copy(passed))
    invariant @has_skipped(old self, batch.log, batch.start, batch.start + index)
    invariant every skip: Skip {
      if skip.log == batch.log and batch.start <= skip.at < batch.start + index {
        @skipped[(old @skipped).size..].has(skip)
          == (old self).has_copy(batch.edits[skip.at - batch.start])
      }
    }

    invariant @applied.size + @skipped.size == (old @applied).size + (old @skipped).size + index
    invariant every later in index..batch.edits.size {
      @copies.get(batch.edits[later].page) == (old @copies).get(batch.edits[later].page)
        or not (old self).has_copy(batch.edits[later]) and not @has_copy(batch.edits[later])
    }

    invariant promises.copies_are_kept(old self, self)
    invariant if @repairs_gaps {
      every passed in batch.edits[..index] { @has_copy(passed) }
    }

    if @has_copy(made) {
      @skipped.push(Skip { log: batch.log, at: batch.start + index })
    } else {
      @applied.push(made)
      if @repairs_gaps { @copies[made.page] = made.number }
    }
  }
}

// Only a log's owner may save a fetch, and only the next one of the repair that's under way. One
// that's left over from an earlier repair may be older than the edits that this one will jump over.
// It can't pass for this one's, since no two repairs of a log have the same `up_to` (see Repair).
pub fn Store.accepts_fetch(self, reader: ReaderId, fetch: Fetch) -> Bool {
  lease = @leases.get(fetch.log) else return false
  lease.owner == reader and lease.repair?.value == fetch.repair
}

// Refreshes the pages and moves the repair on, in one step. The last fetch ends the repair.
pub fn Store.save_fetch(edit self, reader: ReaderId, fetch: Fetch) {
  // A reader that has lost the log changes nothing.
  claim if (old @leases).get(fetch.log)?.owner != reader { identical(self, old self) }
  claim if (old self).accepts_fetch(reader, fetch) {
    @is_after_fetching(old self, fetch)
  } else {
    identical(self, old self)
  }

  if not @accepts_fetch(reader, fetch) { return }
  @refresh(fetch.pages.edits)
  @fetch_count += 1

  edit lease = @leases[fetch.log]
  up_to = fetch.next_up_to
  if fetch.pages.more_after is some(title) {
    lease.repair = Box.of(Repair { up_to, after: title })
  } else {
    for at in lease.position..up_to { @skipped.push(Skip { log: fetch.log, at }) }
    lease.position = up_to
    lease.repair = none
  }
}

fn Store.refresh(edit self, edits: [Edit]) {
  proved require @repairs_gaps
  claim @has_refreshed(old self, edits)

  for made in edits {
    if @has_copy(made) { continue }
    @refreshed.push(made)
    @copies[made.page] = made.number
  }
}
