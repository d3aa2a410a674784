// What the readers share, and what outlives them: a lease and a position for each log that has been
// started, and the edits that they've applied. It knows nothing of ancestry, or of fair shares.
import ./feed { Batch, Edit, LogId }

pub type ReaderId = Size

pub data Lease {
  owner: ReaderId? = none,
  term: Size = 0,      // Counts the changes of owner, so that only one of two rival claims wins.
  position: Size = 0,  // The edits before this one have been applied, or reported in a gap.
  is_finished: Bool = false,
}

// Whether this is a later state of a log's lease than `other`. None of these fields goes back.
pub fn Lease.is_newer_than(self, other: Lease) -> Bool {
  @term > other.term or @position > other.position or (@is_finished and not other.is_finished)
}

// The edits at the positions `from..to` of a log, which expired unread.
pub data Gap { log: LogId, from: Size, to: Size }

// What a reader is told when it checks in. Its times are the store's, so clocks needn't agree.
pub data Roster {
  taken_at: Duration,
  leases: Map<LogId, Lease>,
  last_heard: Map<ReaderId, Duration>,
}

pub type Store {
  pub readonly leases: Map<LogId, Lease> = Map(),
  pub readonly last_heard: Map<ReaderId, Duration> = Map(),
  pub readonly applied: List<Edit> = [],
  pub readonly gaps: List<Gap> = [],
}

pub fn Store.new() -> Store { Store {} }

pub fn Store.is_finished(self, log: LogId) -> Bool {
  @leases.get(log) is some(lease) and lease.is_finished
}

pub fn Store.position(self, log: LogId) -> Size { @leases.get(log)?.position else 0 }

pub fn Store.roster(self, now: Duration) -> Roster {
  Roster { taken_at: now, leases: @leases, last_heard: @last_heard }
}

pub fn Store.check_in(edit self, reader: ReaderId, now: Duration) {
  claim @is_same_progress_as(old self) and identical(@leases, old @leases)

  @last_heard[reader] = now
}

// Starts a log, by giving it a lease that anyone may claim. Doing so again changes nothing.
pub fn Store.start(edit self, log: LogId) {
  claim @is_same_progress_as(old self)
  claim every other: LogId {
    @leases.has(other) == (other == log or (old @leases).has(other))
  }

  if not @leases.has(log) { @leases[log] = Lease {} }
}

// Gives the log to `reader`, unless it has finished or changed hands since the reader saw `term`.
pub fn Store.claim_lease(edit self, reader: ReaderId, log: LogId, term: Size) {
  claim @is_same_progress_as(old self)
  claim every other: LogId { @leases.has(other) == (old @leases).has(other) }

  edit lease = @leases.get(log) else return
  if lease.is_finished or lease.term != term { return }
  lease.owner = reader
  lease.term += 1
}

// Only a log's owner may save, and only from where the last save ended.
pub fn Store.accepts(self, reader: ReaderId, batch: Batch) -> Bool {
  lease = @leases.get(batch.log) else return false
  lease.owner == reader and not lease.is_finished and lease.position == batch.from
}

// Applies the edits, reports any gap before them and moves the position, all in one step. So no
// crash can fall between applying an edit and saving the position after it.
pub fn Store.save(edit self, reader: ReaderId, batch: Batch) {
  // A reader that has lost the log changes nothing.
  claim if (old @leases).get(batch.log)?.owner != reader { identical(self, old self) }
  claim if (old self).accepts(reader, batch) {
    @is_after_saving(old self, batch)
  } else {
    identical(self, old self)
  }

  if not @accepts(reader, batch) { return }
  if batch.from < batch.start {
    @gaps.push(Gap { log: batch.log, from: batch.from, to: batch.start })
  }

  @applied.extend(batch.edits)
  edit lease = @leases[batch.log]
  lease.position = batch.end()
  lease.is_finished = batch.is_last
}

pub spec fn Store.is_same_progress_as(self, before: Store) -> Bool {
  @applied == before.applied and @gaps == before.gaps and every log: LogId {
    @position(log) == before.position(log) and @is_finished(log) == before.is_finished(log)
  }
}

pub spec fn Store.is_after_saving(self, before: Store, batch: Batch) -> Bool {
  gap = Gap { log: batch.log, from: batch.from, to: batch.start }
  before.leases.has(batch.log)
    and not before.is_finished(batch.log)
    and before.position(batch.log) == batch.from
    and @applied == before.applied + batch.edits
    and @gaps == (if batch.from < batch.start { before.gaps + [gap] } else { before.gaps })
    and @position(batch.log) == batch.start + batch.edits.size
    and @is_finished(batch.log) == batch.is_last
    and every log: LogId {
      @leases.has(log) == before.leases.has(log)
        and (log == batch.log
          or (@position(log) == before.position(log)
            and @is_finished(log) == before.is_finished(log)))
    }
}
