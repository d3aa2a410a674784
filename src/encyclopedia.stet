// The pages themselves. Unlike the feed, the encyclopedia never forgets a page's latest edit.
import sorted { SortedMap }
import ./feed { Edit }
import ./titles { Titles }

// The answer to a fetch: the latest edit of each of some pages, in title order.
pub data Pages {
  edits: List<Edit>,
  more_after: Text?,  // The last of their titles, or none if no page is left to fetch.
}

pub type Encyclopedia { pub readonly latest: SortedMap<Text, Edit> }

pub fn Encyclopedia.new() -> Encyclopedia { Encyclopedia { latest: SortedMap.new() } }

pub fn Encyclopedia.record(edit self, take made: Edit) { _ = @latest.put(made.page, made) }

// Returns the first pages within the titles, or the next ones `after` a title.
pub fn Encyclopedia.fetch(self, within: Titles, after: Text?, max_pages: Int) -> Pages {
  require max_pages >= 1

  var rest = @latest.iter().at_least(within.from)
  if within.to is some(end) { rest = rest.less_than(end) }
  if after is some(title) { rest = rest.greater_than(title) }

  var edits = List<Edit>()
  for entry in copy rest {
    if edits.size == max_pages {
      more_after = copy edits[max_pages - 1].page
      return Pages { edits, more_after }
    }

    edits.push(entry.value)
  }

  Pages { edits, more_after: none }
}
