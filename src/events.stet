// What the readers did, as seen from the store.
import ./feed { LogId }
import ./store { Gap, Lease, ReaderId, Store }

pub data Event { at: Duration, reader: ReaderId, log: LogId, change: Change }

pub type Change =
  | began
  | took_over(from: ReaderId, position: Size)
  | found_gap(Gap)
  | applied(from: Size, to: Size)  // A range of the store's applied edits.
  | finished

// The little that has to be kept of the store, to tell later what a request changed for a log.
pub data Bookmark { log: LogId, lease: Lease, applied_count: Size, gap_count: Size }

pub fn Bookmark.new(shared_store: Store, log: LogId) -> Bookmark {
  Bookmark {
    log,
    lease: shared_store.leases[log],
    applied_count: shared_store.applied.size,
    gap_count: shared_store.gaps.size,
  }
}

pub fn Bookmark.changes_in(self, later: Store) -> List<Change> {
  lease = later.leases[@log]
  var changes = List<Change>()
  if lease.term != @lease.term {
    changes.push(if @lease.owner is some(from) { :took_over(from, lease.position) } else { :began })
  }

  for gap in later.gaps[@gap_count..] { changes.push(:found_gap(gap)) }
  if later.applied.size > @applied_count {
    changes.push(:applied(@applied_count, later.applied.size))
  }

  if lease.is_finished and not @lease.is_finished { changes.push(:finished) }
  changes
}
