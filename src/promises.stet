// The spec's rules, as statements about the feed and the store. A Cluster is proved to keep them.
import ./edits { PlannedEdit }
import ./feed { Edit, Feed, LogId }
import ./store { Gap, Store }

// The numbers rise strictly, so no edit is applied twice either.
pub spec fn pages_are_in_order(applied: [Edit]) -> Bool {
  every later in 0..applied.size {
    every earlier in 0..later {
      if applied[earlier].page == applied[later].page {
        applied[earlier].number < applied[later].number
      }
    }
  }
}

pub spec fn may_start(source: Feed, saved: Store, log: LogId) -> Bool {
  log < source.logs.size and every parent in source.logs[log].parents { saved.is_finished(parent) }
}

// A log has a lease from the moment that it's started.
pub spec fn parents_finish_first(source: Feed, saved: Store) -> Bool {
  every log: LogId {
    if saved.leases.has(log) { may_start(source, saved, log) }
  }
}

pub spec fn logs_finish_at_their_end(source: Feed, saved: Store) -> Bool {
  every log in 0..source.logs.size {
    saved.position(log) <= source.logs[log].edits.size
      and if saved.is_finished(log) {
        source.logs[log].is_closed() and saved.position(log) == source.logs[log].edits.size
      }
  }
}

pub spec fn is_in_a_gap(gaps: [Gap], log: Int, at: Int) -> Bool {
  any gap in gaps { gap.log == log and gap.from <= at < gap.to }
}

// So no edit goes missing silently.
pub spec fn passed_edits_are_accounted_for(source: Feed, saved: Store) -> Bool {
  every log in 0..source.logs.size {
    every at, made in source.logs[log].edits {
      if at < saved.position(log) {
        saved.applied.has(made) or is_skipped(saved, log, at) or is_in_a_gap(saved.gaps, log, at)
      }
    }
  }
}

pub spec fn is_skipped(saved: Store, log: Int, at: Int) -> Bool {
  any skip in saved.skipped { skip.log == log and skip.at == at }
}

// A skipped edit lies behind its log's position, and its page's copy is that edit or a later one.
pub spec fn skips_have_copies(source: Feed, saved: Store) -> Bool {
  every skip in saved.skipped {
    skip.log < source.logs.size
      and skip.at < saved.position(skip.log) <= source.logs[skip.log].edits.size
      and has_reached(saved, source.logs[skip.log].edits[skip.at])
  }
}

pub spec fn has_reached(saved: Store, made: Edit) -> Bool {
  saved.copies.has(made.page) and saved.copies[made.page] >= made.number
}

pub spec fn skips_are_nothing_else(source: Feed, saved: Store) -> Bool {
  every skip in saved.skipped {
    skip.log < source.logs.size
      and skip.at < source.logs[skip.log].edits.size
      and not saved.applied.has(source.logs[skip.log].edits[skip.at])
      and not is_in_a_gap(saved.gaps, skip.log, skip.at)
  }
}

// So no edit is skipped twice.
pub spec fn skips_are_apart(saved: Store) -> Bool {
  every later in 0..saved.skipped.size {
    every earlier in 0..later { saved.skipped[earlier] != saved.skipped[later] }
  }
}

// Until there's a gap, every edit that's passed is applied.
pub spec fn only_gaps_are_repaired(saved: Store) -> Bool {
  if saved.gaps.is_empty() or not saved.repairs_gaps {
    saved.skipped.is_empty()
      and saved.refreshed.is_empty()
      and every log: LogId { not saved.is_under_repair(log) }
  } else {
    true
  }
}

pub spec fn only_real_edits_are_refreshed(source: Feed, saved: Store) -> Bool {
  every made in saved.refreshed { source.has_edit(made) }
}

pub spec fn copies_are_kept(before: Store, after: Store) -> Bool {
  every page: Text {
    if before.copies.has(page) {
      after.copies.has(page) and after.copies[page] >= before.copies[page]
    }
  }
}

// The page has an edit that's newer than its copy, or has an edit and no copy.
pub spec fn is_stale(source: Feed, saved: Store, page: Str) -> Bool {
  any log in 0..source.logs.size {
    any made in source.logs[log].edits { made.page == page and not has_reached(saved, made) }
  }
}

pub spec fn no_page_is_stale(source: Feed, saved: Store) -> Bool {
  every page: Text { not is_stale(source, saved, page) }
}

pub spec fn gaps_have_expired(source: Feed, saved: Store) -> Bool {
  every gap in saved.gaps {
    gap.log < source.logs.size
      and gap.to <= source.logs[gap.log].edits.size
      and every at in gap.from..gap.to {
        source.now - source.logs[gap.log].edits[at].at >= source.retention
      }
  }
}

// A gap is never empty, lies behind its log's position, and holds no edit that was applied.
pub spec fn gaps_were_not_applied(source: Feed, saved: Store) -> Bool {
  every gap in saved.gaps {
    gap.log < source.logs.size
      and gap.from < gap.to <= saved.position(gap.log) <= source.logs[gap.log].edits.size
      and every at in gap.from..gap.to { not saved.applied.has(source.logs[gap.log].edits[at]) }
  }
}

// So no edit is reported lost twice.
pub spec fn gaps_are_apart(saved: Store) -> Bool {
  every later in 0..saved.gaps.size {
    every earlier in 0..later {
      if saved.gaps[earlier].log == saved.gaps[later].log {
        saved.gaps[earlier].to <= saved.gaps[later].from
      }
    }
  }
}

pub spec fn only_real_edits_are_applied(source: Feed, saved: Store) -> Bool {
  every done in saved.applied {
    any log in 0..source.logs.size {
      any at, made in source.logs[log].edits { at < saved.position(log) and made == done }
    }
  }
}

pub spec fn lost_count(saved: Store) -> Int { saved.gaps.sum(gap => gap.to - gap.from) }

// The edits that no reader has passed yet.
pub spec fn unread_count(source: Feed, saved: Store) -> Int {
  range_list(0, source.logs.size).sum(log => source.logs[log].edits.size - saved.position(log))
}

// Those of them that have expired.
pub spec fn expired_ahead_count(source: Feed, saved: Store) -> Int {
  range_list(0, source.logs.size).sum(log => expired_ahead_in(source, saved, log))
}

pub spec fn expired_ahead_in(source: Feed, saved: Store, log: Int) -> Int {
  source.logs[log].edits[saved.position(log)..].count(
    made => source.now - made.at >= source.retention
  )
}

pub spec fn progress_is_kept(before: Store, after: Store) -> Bool {
  every log: LogId {
    after.position(log) >= before.position(log)
      and (after.is_finished(log) or not before.is_finished(log))
  }
}

// A repair jumps over nothing until it ends, and then goes at least as far as it ever meant to. It
// begins by meaning to go to where the log ended when the gap was read (Store.is_after_saving).
pub spec fn repairs_jump_far_enough(before: Store, after: Store) -> Bool {
  every log: LogId {
    if before.repair(log) is some(earlier) {
      if after.repair(log) is some(later) {
        later.up_to >= earlier.up_to and after.position(log) == before.position(log)
      } else {
        after.position(log) >= earlier.up_to
      }
    }
  }
}

pub spec fn is_made_from(made: Edit, planned: [PlannedEdit], number: Int) -> Bool {
  0 <= number < planned.size
    and made.number == number
    and made.page == planned[number].page
    and made.summary == planned[number].summary
}

pub spec fn all_are_applied(planned: [PlannedEdit], saved: Store) -> Bool {
  every number in 0..planned.size {
    any done in saved.applied { is_made_from(done, planned, number) }
  }
}
