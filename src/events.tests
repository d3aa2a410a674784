import ./encyclopedia
import ./repairs { Fetch, Repair }

test "a batch's applied and skipped edits are told in the log's order" {
  made = List.filled_by(6, number => feed.Edit {
    number,
    at: 0s,
    page: "ABABBB"[number..number + 1],
    summary: "",
  })

  var saved = Store.new(lease_time: 5s, repairs_gaps: true)
  saved.start(0)
  saved.claim_lease(0, 0, term: 0)
  saved.save(0, feed.Batch { log: 0, from: 0, start: 1, edits: [], is_last: false, log_size: 1 })
  pages = encyclopedia.Pages { edits: [made[4]], more_after: none }
  saved.save_fetch(0, Fetch { log: 0, repair: Repair { up_to: 1 }, pages, next_up_to: 1 })

  before = Bookmark(saved, 0)
  saved.save(0, feed.Batch {
    log: 0,
    from: 1,
    start: 1,
    edits: made[1..],
    is_last: false,
    log_size: 6,
  })

  skip = [1, 3, 4].map(at => Change.skipped(Skip { log: 0, at }))
  expect before.changes_in(saved) == [skip[0], :applied(0, 1), skip[1], skip[2], :applied(1, 2)]
}
