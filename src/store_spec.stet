// The terms in which the store's claims say what each of its methods changes. None of this runs,
// and it's written apart from the methods so that one slip can't change both.
part of store

pub spec fn is_among(edits: [Edit], page: Str, number: Int) -> Bool {
  any made in edits { made.page == page and made.number == number }
}

pub spec fn Store.repair(self, log: LogId) -> Repair? {
  if @leases.get(log) is some(lease) and lease.repair is some(boxed) { boxed.value } else { none }
}

pub spec fn Store.is_same_progress_as(self, before: Store) -> Bool {
  @repairs_gaps == before.repairs_gaps
    and @applied == before.applied
    and @gaps == before.gaps
    and @refreshed == before.refreshed
    and @skipped == before.skipped
    and identical(@copies, before.copies)
    and every log: LogId { @is_same_in(before, log) }
}

pub spec fn Store.is_same_in(self, before: Store, log: LogId) -> Bool {
  @position(log) == before.position(log)
    and @is_finished(log) == before.is_finished(log)
    and @repair(log) == before.repair(log)
}

pub spec fn Store.has_moved_only(self, before: Store, moved: LogId) -> Bool {
  @repairs_gaps == before.repairs_gaps and before.leases.has(moved) and every log: LogId {
    @leases.has(log) == before.leases.has(log) and (log == moved or @is_same_in(before, log))
  }
}

pub spec fn Store.is_after_saving(self, before: Store, batch: Batch) -> Bool {
  gap = Gap { log: batch.log, from: batch.from, to: batch.start }
  needs_repair = @repairs_gaps and batch.from < batch.start
  @has_moved_only(before, batch.log)
    and not before.is_finished(batch.log)
    and not before.is_under_repair(batch.log)
    and before.position(batch.log) == batch.from
    and @has_passed_edits(before, batch)
    and @refreshed == before.refreshed
    and @gaps == (if batch.from < batch.start { before.gaps + [gap] } else { before.gaps })
    and @position(batch.log) == batch.start + batch.edits.size
    and @is_finished(batch.log) == (batch.is_last and not needs_repair)
    and @repair(batch.log) == if needs_repair { Repair { up_to: batch.log_size } } else { none }
}

// Each of the batch's edits was skipped if its page's copy had got that far, and otherwise applied.
pub spec fn Store.has_passed_edits(self, before: Store, batch: Batch) -> Bool {
  end = batch.start + batch.edits.size
  @applied == before.applied + batch.edits.filter(made => not before.has_copy(made))
    and @has_skipped(before, batch.log, batch.start, end)
    and (every skip: Skip {
      if skip.log == batch.log and batch.start <= skip.at < end {
        @skipped[before.skipped.size..].has(skip)
          == before.has_copy(batch.edits[skip.at - batch.start])
      }
    })
    and @applied.size + @skipped.size
      == before.applied.size + before.skipped.size + batch.edits.size
    and promises.copies_are_kept(before, self)
    and if @repairs_gaps {
      every made in batch.edits { @has_copy(made) }
    }
}

// Any new skips are at rising positions in `from..to` of the log.
pub spec fn Store.has_skipped(self, before: Store, log: LogId, from: Int, to: Int) -> Bool {
  first = before.skipped.size
  first <= @skipped.size
    and @skipped[..first] == before.skipped
    and every i in first..@skipped.size {
      @skipped[i].log == log
        and from <= @skipped[i].at < to
        and every earlier in first..i { @skipped[earlier].at < @skipped[i].at }
    }
}

pub spec fn Store.is_after_fetching(self, before: Store, fetch: Fetch) -> Bool {
  (from, up_to) = (before.position(fetch.log), fetch.next_up_to)
  @has_moved_only(before, fetch.log)
    and before.repair(fetch.log) == fetch.repair
    and @has_refreshed(before, fetch.pages.edits)
    and @applied == before.applied
    and @gaps == before.gaps
    and @is_finished(fetch.log) == before.is_finished(fetch.log)
    and if fetch.pages.more_after is some(title) {
      @repair(fetch.log) == Repair { up_to, after: title }
        and @position(fetch.log) == from
        and @skipped == before.skipped
    } else {
      not @is_under_repair(fetch.log)
        and @position(fetch.log) == up_to
        and @has_skipped(before, fetch.log, from, up_to)
        and @skipped.size == before.skipped.size + max(0, up_to - from)
        and every at: Size {
          if from <= at < up_to { @skipped.has(Skip { log: fetch.log, at }) }
        }
    }
}

// Each page's copy has got as far as these edits, and only one that hadn't was refreshed.
pub spec fn Store.has_refreshed(self, before: Store, edits: [Edit]) -> Bool {
  promises.copies_are_kept(before, self)
    and (every made in edits { @has_copy(made) })
    and every made in @refreshed {
      before.refreshed.has(made) or (edits.has(made) and not before.has_copy(made))
    }
}
