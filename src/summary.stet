// What became of the edits and the pages, if the run ends now. This is the view from outside, which
// sees the feed, the encyclopedia and the store at once. report.stet puts it into words.
import ./cluster { Cluster }
import ./promises
import ./soundness
import ./store { Gap }

// The gaps that the readers reported, and then any that they have yet to reach.
pub fn final_gaps(nodes: Cluster) -> List<Gap> {
  // An edit is in a gap exactly when it has expired, and wasn't applied or skipped.
  claim every log in 0..nodes.feed.logs.size {
    every at, made in nodes.feed.logs[log].edits {
      promises.is_in_a_gap(result, log, at)
        == (nodes.feed.now - made.at >= nodes.feed.retention
          and not nodes.store.applied.has(made)
          and not promises.is_skipped(nodes.store, log, at))
    }
  }

  claim result.sum(gap => gap.to - gap.from)
    == promises.lost_count(nodes.store) + promises.expired_ahead_count(nodes.feed, nodes.store)

  var gaps = copy nodes.store.gaps
  for log in 0..nodes.feed.logs.size {
    invariant every other in 0..nodes.feed.logs.size {
      every at, made in nodes.feed.logs[other].edits {
        promises.is_in_a_gap(gaps, other, at)
          == (promises.is_in_a_gap(nodes.store.gaps, other, at)
            or (other < log
              and at >= nodes.store.position(other)
              and nodes.feed.has_expired(made.at)))
      }
    }

    invariant gaps.sum(gap => gap.to - gap.from)
      == promises.lost_count(nodes.store)
        + range_list(0, log).sum(other => promises.expired_ahead_in(nodes.feed, nodes.store, other))

    from = nodes.store.position(log)
    to = nodes.feed.first_kept(log, from)
    proof soundness.expired_edits_are_counted(
      nodes.feed,
      nodes.feed.logs[log].edits[from..],
      to - from,
    )
    if from < to { gaps.push(Gap { log, from, to }) }
  }

  gaps
}

pub data Tally { applied: Int, skipped: Int, lost: Int, unread: Int }

// Only an edit that could still be read is `unread`.
pub fn tally(nodes: Cluster) -> Tally {
  claim result.applied == nodes.store.applied.size
  claim result.skipped == nodes.store.skipped.size
  claim result.lost
    == promises.lost_count(nodes.store) + promises.expired_ahead_count(nodes.feed, nodes.store)
  claim result.unread
    == promises.unread_count(nodes.feed, nodes.store)
      - promises.expired_ahead_count(nodes.feed, nodes.store)
  claim result.applied + result.skipped + result.lost + result.unread == nodes.feed.edit_count

  (applied, lost) = (nodes.store.applied.size, final_gaps(nodes).sum(gap => gap.to - gap.from))
  skipped = nodes.store.skipped.size
  Tally { applied, skipped, lost, unread: nodes.feed.edit_count - applied - skipped - lost }
}

// The pages whose copy isn't their latest edit, in title order.
pub fn stale_pages(nodes: Cluster) -> List<Text> {
  require nodes.store.repairs_gaps
  claim every page: Text {
    result.has(page) == promises.is_stale(nodes.feed, nodes.store, page)
  }

  claim every i in 1..result.size { result[i - 1] < result[i] }

  prove every page: Text {
    promises.is_stale(nodes.feed, nodes.store, page)
      == (nodes.encyclopedia.latest.get(page) is some(latest) and not nodes.store.has_copy(latest))
  }

  proof nodes.encyclopedia.latest.is_ascending_when_valid()
  latest = nodes.encyclopedia.latest.values()
  prove every j in 0..latest.size {
    every i in 0..j { latest[i].page < latest[j].page }
  }

  prove every page: Text {
    if nodes.encyclopedia.latest.get(page) is some(made) { made.page == page and latest.has(made) }
  }

  prove every made in latest { nodes.encyclopedia.latest.get(made.page) == made }
  latest.filter(made => not nodes.store.has_copy(made)).map(made => made.page)
}
