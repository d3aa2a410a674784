// Why a Cluster keeps its promises. Every message, and all that a reader believes, is true. Since
// the feed only grows and the store only moves on, it stays true however late it's acted on. And a
// true request can't make the store break a promise.
import ./encyclopedia { Encyclopedia, is_covered }
import ./feed { Batch, Edit, Feed, LogId }
import ./knowledge { Knowledge }
import ./leases { Lease }
import ./messages { Reply, Request }
import ./promises
import ./repairs { Fetch, Repair }
import ./store { Skip, Store }

pub spec fn is_true_request(source: Feed, saved: Store, request: Request) -> Bool {
  match request {
    :start(log) => promises.may_start(source, saved, log)
    :save(batch) => source.is_true_batch(batch)
    :fetch(log, repair) => is_true_repair(source, saved, log, repair)
    :save_fetch(fetch) => is_true_fetch(source, fetch)
    :list(_) | :read_log(_, _) | :check_in(_) | :claim_lease(_, _) => true
  }
}

pub spec fn is_true_reply(source: Feed, saved: Store, reply: Reply) -> Bool {
  match reply {
    :listing(listing) => every entry in listing { source.is_true_entry(entry) }
    :batch(batch) => source.is_true_batch(batch)
    :fetched(fetch) => is_true_fetch(source, fetch)
    :roster(roster) => every log, lease in roster.leases {
      is_true_lease(source, saved, log, lease)
    }
    :lease(log, lease) => is_true_lease(source, saved, log, lease)
  }
}

pub spec fn is_true_lease(source: Feed, saved: Store, log: LogId, lease: Lease) -> Bool {
  (saved.is_finished(log) or not lease.is_finished)
    and if lease.repair is some(repair) { is_true_repair(source, saved, log, repair.value) }
}

// The edits that a repair will jump over have been made, so any fetch from now on makes up for
// them.
pub spec fn is_true_repair(source: Feed, saved: Store, log: LogId, repair: Repair) -> Bool {
  saved.repairs_gaps and log < source.logs.size and repair.up_to <= source.logs[log].edits.size
}

// For the pages that it goes through, a fetch makes up for all of the log's edits before
// `next_up_to`. It takes the jump over no more edits to the pages that earlier fetches went
// through.
pub spec fn is_true_fetch(source: Feed, fetch: Fetch) -> Bool {
  fetch.log < source.logs.size
    and fetch.repair.up_to <= fetch.next_up_to <= source.logs[fetch.log].edits.size
    and (every at in fetch.repair.up_to..fetch.next_up_to {
      not is_covered(source.logs[fetch.log].edits[at].page, fetch.repair.after)
    })
    and (every made in fetch.pages.edits { source.has_edit(made) })
    and every at in 0..fetch.next_up_to {
      made = source.logs[fetch.log].edits[at]
      if fetch.pages.reach(made.page) and not is_covered(made.page, fetch.repair.after) {
        any latest in fetch.pages.edits {
          latest.page == made.page and latest.number >= made.number
        }
      }
    }
}

pub spec fn is_true_knowledge(source: Feed, saved: Store, known: Knowledge) -> Bool {
  (every log, parents in known.parents {
    log < source.logs.size and parents == source.logs[log].parents
  })
    and every log: LogId {
      if known.leases.get(log) is some(lease) { is_true_lease(source, saved, log, lease) }
    }
}

pub spec fn has_latest_edits(source: Feed, pages: Encyclopedia) -> Bool {
  (every page: Text {
    if pages.latest.get(page) is some(latest) { source.has_edit(latest) }
  })
    and every log in 0..source.logs.size {
      every made in source.logs[log].edits {
        pages.latest.get(made.page) is some(latest) and latest.number >= made.number
      }
    }
}

// The copies make up for every edit that has been passed, but for those that a repair has yet to.
pub spec fn copies_keep_up(source: Feed, saved: Store) -> Bool {
  every log in 0..source.logs.size {
    every at, made in source.logs[log].edits {
      is_due = if saved.repair(log) is some(repair) {
        at < repair.up_to and is_covered(made.page, repair.after)
      } else {
        at < saved.position(log)
      }

      if saved.repairs_gaps and is_due { saved.has_copy(made) }
    }
  }
}

pub spec fn repairs_lie_ahead(source: Feed, saved: Store) -> Bool {
  every log: LogId {
    if saved.repair(log) is some(repair) {
      is_true_repair(source, saved, log, repair)
        and saved.position(log) <= repair.up_to
        and not saved.is_finished(log)
    }
  }
}

// Readers only look at parents, but that finishes every older log that shares a title.
pub spec fn ancestors_are_finished(source: Feed, saved: Store) -> Bool {
  every newer in 0..source.logs.size {
    every older in 0..newer {
      every title: Text {
        if saved.leases.has(newer)
            and source.logs[older].titles.has(title)
            and source.logs[newer].titles.has(title) {
          saved.is_finished(older)
        }
      }
    }
  }
}

// Each edit that has been applied is older than all of its page's edits that are still to come.
pub spec fn applied_edits_come_first(source: Feed, saved: Store) -> Bool {
  every done in saved.applied {
    done.number < source.edit_count and every log in 0..source.logs.size {
      every at, unread in source.logs[log].edits {
        if at >= saved.position(log) and unread.page == done.page { done.number < unread.number }
      }
    }
  }
}

// The edits that the readers have passed, in the first `log_count` logs.
pub spec fn passed_count(saved: Store, log_count: Size) -> Int {
  range_list(0, log_count).sum(log => saved.position(log))
}

proof fn passed_count_moves(before: Store, after: Store, moved: LogId, log_count: Size) {
  require every log: LogId { log == moved or after.position(log) == before.position(log) }
  claim passed_count(after, log_count) - passed_count(before, log_count)
    == if moved < log_count { after.position(moved) - before.position(moved) } else { 0 }
}

pub proof fn expired_edits_are_counted(source: Feed, edits: [Edit], expired: Int) {
  require 0 <= expired <= edits.size
  require every at, made in edits { (at < expired) == (source.now - made.at >= source.retention) }
  claim edits.count(made => source.now - made.at >= source.retention) == expired

  if edits.size > 0 {
    expired_edits_are_counted(source, edits[..edits.size - 1], min(expired, edits.size - 1))
  }
}

// Whether or not the store accepted the batch.
pub proof fn saving_keeps_accounts(source: Feed, before: Store, after: Store, batch: Batch) {
  require source.is_true_batch(batch)
  require identical(after, before) or after.is_after_saving(before, batch)
  require promises.passed_edits_are_accounted_for(source, before)
  require promises.only_gaps_are_repaired(before), applied_edits_come_first(source, before)
  require ancestors_are_finished(source, before), promises.logs_finish_at_their_end(source, before)
  claim promises.passed_edits_are_accounted_for(source, after)
  claim promises.only_gaps_are_repaired(after) and applied_edits_come_first(source, after)
  claim passed_count(after, source.logs.size) - passed_count(before, source.logs.size)
    == after.position(batch.log) - before.position(batch.log)

  passed_count_moves(before, after, batch.log, source.logs.size)
  if after.is_after_saving(before, batch) {
    saving_accounts_for_edits(source, before, after, batch)
    only_gaps_lead_to_skips(source, before, after, batch)
  }
}

// Whether or not the store accepted the fetch.
pub proof fn fetching_keeps_accounts(source: Feed, before: Store, after: Store, fetch: Fetch) {
  require fetch.log < source.logs.size
  require identical(after, before) or after.is_after_fetching(before, fetch)
  require promises.passed_edits_are_accounted_for(source, before)
  claim promises.passed_edits_are_accounted_for(source, after)
  claim passed_count(after, source.logs.size) - passed_count(before, source.logs.size)
    == after.position(fetch.log) - before.position(fetch.log)

  passed_count_moves(before, after, fetch.log, source.logs.size)
  if after.is_after_fetching(before, fetch) {
    fetching_accounts_for_edits(source, before, after, fetch)
  }
}

proof fn saving_accounts_for_edits(source: Feed, before: Store, after: Store, batch: Batch) {
  require source.is_true_batch(batch), after.is_after_saving(before, batch)
  require promises.passed_edits_are_accounted_for(source, before)
  claim promises.passed_edits_are_accounted_for(source, after)

  prove every at: Size {
    if batch.start <= at < batch.start + batch.edits.size {
      after.applied.has(batch.edits[at - batch.start])
        or after.skipped.has(Skip { log: batch.log, at })
    }
  }
}

proof fn fetching_accounts_for_edits(source: Feed, before: Store, after: Store, fetch: Fetch) {
  require after.is_after_fetching(before, fetch)
  require promises.passed_edits_are_accounted_for(source, before)
  claim promises.passed_edits_are_accounted_for(source, after)

  prove every skip in before.skipped { after.skipped.has(skip) }
}

// Without a gap, every copy is an edit that was applied, and so is older than those still to come.
proof fn only_gaps_lead_to_skips(source: Feed, before: Store, after: Store, batch: Batch) {
  require source.is_true_batch(batch), after.is_after_saving(before, batch)
  require promises.only_gaps_are_repaired(before), applied_edits_come_first(source, before)
  claim promises.only_gaps_are_repaired(after)

  if after.gaps.is_empty() or not after.repairs_gaps {
    prove every made in batch.edits { not before.has_copy(made) }
  }
}
