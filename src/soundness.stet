// Why a Cluster keeps its promises. Every message, and all that a reader believes, is true. Since
// the feed only grows and the store only moves on, it stays true however late it's acted on. And a
// true request can't make the store break a promise.
import ./feed { Edit, Feed, LogId }
import ./knowledge { Knowledge }
import ./messages { Reply, Request }
import ./promises
import ./store { Store }

pub spec fn is_true_request(source: Feed, saved: Store, request: Request) -> Bool {
  match request {
    :start(log) => promises.may_start(source, saved, log)
    :save(batch) => source.is_true_batch(batch)
    :list(_) | :read_log(_, _) | :check_in | :claim_lease(_, _) => true
    :fetch(_, _) | :save_fetch(_) => true
  }
}

pub spec fn is_true_reply(source: Feed, saved: Store, reply: Reply) -> Bool {
  match reply {
    :listing(listing) => every entry in listing { source.is_true_entry(entry) }
    :batch(batch) => source.is_true_batch(batch)
    :fetched(_) => true
    :roster(roster) => every log, lease in roster.leases {
      if lease.is_finished { saved.is_finished(log) }
    }
    :lease(log, lease) => if lease.is_finished { saved.is_finished(log) } else { true }
  }
}

pub spec fn is_true_knowledge(source: Feed, saved: Store, known: Knowledge) -> Bool {
  (every log, parents in known.parents {
    log < source.logs.size and parents == source.logs[log].parents
  })
    and every log: LogId {
      if known.is_finished(log) { saved.is_finished(log) }
    }
}

// Readers only look at parents, but that finishes every older log that shares a title.
pub spec fn ancestors_are_finished(source: Feed, saved: Store) -> Bool {
  every newer in 0..source.logs.size {
    every older in 0..newer {
      every title: Text {
        if saved.leases.has(newer)
            and source.logs[older].titles.has(title)
            and source.logs[newer].titles.has(title) {
          saved.is_finished(older)
        }
      }
    }
  }
}

// Each edit that has been applied is older than all of its page's edits that are still to come.
pub spec fn applied_edits_come_first(source: Feed, saved: Store) -> Bool {
  every done in saved.applied {
    done.number < source.edit_count and every log in 0..source.logs.size {
      every at, unread in source.logs[log].edits {
        if at >= saved.position(log) and unread.page == done.page { done.number < unread.number }
      }
    }
  }
}

// The edits that the readers have passed, in the first `log_count` logs.
pub spec fn passed_count(saved: Store, log_count: Size) -> Int {
  if log_count == 0 { return 0 }
  passed_count(saved, log_count - 1) + saved.position(log_count - 1)
}

pub proof fn passed_count_moves(before: Store, after: Store, moved: LogId, log_count: Size) {
  require every log: LogId { log == moved or after.position(log) == before.position(log) }
  claim passed_count(after, log_count) - passed_count(before, log_count)
    == if moved < log_count { after.position(moved) - before.position(moved) } else { 0 }
}

pub proof fn expired_edits_are_counted(source: Feed, edits: [Edit], expired: Int) {
  require 0 <= expired <= edits.size
  require every at, made in edits { (at < expired) == (source.now - made.at >= source.retention) }
  claim edits.count(made => source.now - made.at >= source.retention) == expired

  if edits.size > 0 {
    expired_edits_are_counted(source, edits[..edits.size - 1], min(expired, edits.size - 1))
  }
}
