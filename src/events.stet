// What the readers did, as seen from the store.
import ./feed { LogId }
import ./leases { Lease, ReaderId }
import ./store { Gap, Skip, Store }

pub data Event { at: Duration, reader: ReaderId, log: LogId, change: Change }

pub type Change =
  | began
  | took_over(from: ReaderId, position: Size)
  | found_gap(Gap)
  | applied(from: Size, to: Size)  // A range of the store's applied edits.
  | skipped(Skip)  // An edit that was read, and not one that a repair jumped over.
  | refreshed(from: Size, to: Size)  // A range of the store's refreshed edits.
  | repaired(position: Size)
  | finished

// The little that has to be kept of the store, to tell later what a request changed for a log.
pub data Bookmark {
  log: LogId,
  lease: Lease,
  applied_count: Size,
  gap_count: Size,
  skipped_count: Size,
  refreshed_count: Size,
}

pub fn Bookmark.new(shared_store: Store, log: LogId) -> Bookmark {
  Bookmark {
    log,
    lease: shared_store.leases[log],
    applied_count: shared_store.applied.size,
    gap_count: shared_store.gaps.size,
    skipped_count: shared_store.skipped.size,
    refreshed_count: shared_store.refreshed.size,
  }
}

pub fn Bookmark.changes_in(self, later: Store) -> List<Change> {
  lease = later.leases[@log]
  var changes = List<Change>()
  if lease.term != @lease.term {
    changes.push(if @lease.owner is some(from) { :took_over(from, lease.position) } else { :began })
  }

  for gap in later.gaps[@gap_count..] { changes.push(:found_gap(gap)) }
  if later.refreshed.size > @refreshed_count {
    changes.push(:refreshed(@refreshed_count, later.refreshed.size))
  }

  if @lease.repair is not none and lease.repair is none {
    changes.push(:repaired(lease.position))
  } else {
    @add_edits_read(later, edit changes)
  }

  if lease.is_finished and not @lease.is_finished { changes.push(:finished) }
  changes
}

// The edits of a batch, in the log's order: runs of applied ones, with any skipped ones between.
fn Bookmark.add_edits_read(self, later: Store, edit changes: List<Change>) {
  skips = later.skipped[@skipped_count..]
  var from = @applied_count
  var position = later.position(@log) - skips.size - (later.applied.size - from)
  for skip in skips {
    to = from + skip.at - position
    if from < to { changes.push(:applied(from, to)) }
    changes.push(:skipped(skip))
    from = to
    position = skip.at + 1
  }

  if from < later.applied.size { changes.push(:applied(from, later.applied.size)) }
}
