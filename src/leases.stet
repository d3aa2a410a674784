// What the store tells the readers: who holds each log, how far it has got, and who has been heard
// from. These records cross the network, so a reader's copy may be out of date.
import ./feed { LogId }
import ./repairs { Repair }

pub type ReaderId = Size

pub data Lease {
  owner: ReaderId? = none,
  term: Size = 0,      // Counts the changes of owner, so that only one of two rival claims wins.
  position: Size = 0,  // The edits before this one have been applied, skipped or reported in a gap.
  is_finished: Bool = false,
  // It's boxed to keep leases small, since each roster copies them all.
  repair: Box<Repair>? = none,
}

// Whether this is a later state of a log's lease than `other`. None of these fields goes back.
pub fn Lease.is_newer_than(self, other: Lease) -> Bool {
  @term > other.term
    or @position > other.position
    or (@position == other.position and @has_repaired_more_than(other))
    or (@is_finished and not other.is_finished)
}

// A repair begins as the position moves. So at one position, a lease with no repair has ended it.
fn Lease.has_repaired_more_than(self, other: Lease) -> Bool {
  theirs = other.repair else return false
  ours = @repair else return true
  ours.after is some(title) and (if theirs.after is some(earlier) { title > earlier } else { true })
}

// What a reader is told when it checks in. Its times are the store's, so clocks needn't agree.
pub data Roster {
  taken_at: Duration,
  leases: Map<LogId, Lease>,
  last_heard: Map<ReaderId, Duration>,
  unsteady: Set<ReaderId>,
}
