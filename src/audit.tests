// The spec's rules, as checks on a whole cluster. They use only its data, and none of its logic.
import ./cluster { Cluster }
import ./feed { Edit }

pub fn expect_rules_hold(cluster: Cluster) {
  expect_pages_in_order(cluster)
  expect_parents_first(cluster)
  expect_every_edit_accounted_for(cluster)
  expect_copies_are_the_newest_saved(cluster)
}

fn expect_pages_in_order(cluster: Cluster) {
  var latest = Map<Text, Int>()
  for applied in cluster.store.applied {
    expect applied.number > (latest.get(applied.page) else -1)
    latest[applied.page] = applied.number
  }
}

fn expect_parents_first(cluster: Cluster) {
  for id, lease in cluster.store.leases {
    log = cluster.feed.logs[id]
    expect log.parents.all(parent => cluster.store.leases.get(parent)?.is_finished == true)
    expect not lease.is_finished or (log.closed_at is not none and lease.position == log.edits.size)
  }
}

// Each edit before a saved position is applied, skipped or in one gap, and no other edit is.
fn expect_every_edit_accounted_for(cluster: Cluster) {
  var passed = List<Int>(), accounted = cluster.store.applied.map(e => Int(e.number))
  for id, lease in cluster.store.leases {
    for read_past in cluster.feed.logs[id].edits[..lease.position] { passed.push(read_past.number) }
  }

  for gap in cluster.store.gaps {
    expect gap.from < gap.to
    for lost in cluster.feed.logs[gap.log].edits[gap.from..gap.to] {
      expect lost.at + cluster.feed.retention <= cluster.feed.now
      accounted.push(lost.number)
    }
  }

  for skip in cluster.store.skipped {
    skipped = cluster.feed.logs[skip.log].edits[skip.at]
    expect cluster.store.copies[skipped.page] >= skipped.number
    accounted.push(skipped.number)
  }

  expect accounted.sorted() == passed.sorted()
}

fn newest_by_page(edits: [Edit]) -> Map<Text, Size> {
  Map.of(edits.sorted_by(made => made.number), made => (made.page, made.number))
}

fn expect_copies_are_the_newest_saved(cluster: Cluster) {
  saved = cluster.store.applied + cluster.store.refreshed
  expect Set.of(saved.map(made => made.number)).size == saved.size
  if cluster.store.repairs_gaps {
    expect cluster.store.copies == newest_by_page(saved)
  } else {
    expect cluster.store.refreshed.is_empty() and cluster.store.skipped.is_empty()
  }
}

pub fn expect_no_page_is_stale(cluster: Cluster) {
  expect cluster.store.copies == newest_by_page(cluster.feed.logs.flat_map(log => log.edits))
}
