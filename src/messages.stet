// All that crosses the network. Readers never talk to each other.
import ./feed { Batch, Listed, LogId }
import ./leases { Lease, Roster }
import ./repairs { Fetch, Repair }

pub type Request =
  | list(wanted: Set<LogId>)             // To the feed, which answers with a listing.
  | read_log(log: LogId, from: Size)     // To the feed, which answers with a batch.
  | fetch(LogId, Repair)                 // To the encyclopedia and the feed, which answer as one.
  | check_in(connected_at: Duration)     // To the store, which answers with its roster.
  | start(LogId)                         // To the store, which doesn't answer.
  | claim_lease(log: LogId, term: Size)  // To the store, which answers with the log's lease.
  | save(Batch)                          // To the store, which answers with the log's lease.
  | save_fetch(Fetch)                    // To the store, which answers with the log's lease.

pub type Reply =
  | listing(List<Listed>)
  | batch(Batch)
  | fetched(Fetch)  // Some pages, from the encyclopedia, and how far to jump, from the feed.
  | roster(Roster)
  | lease(LogId, Lease)
