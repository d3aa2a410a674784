// The pages themselves. Unlike the feed, the encyclopedia never forgets a page's latest edit.
import sorted { SortedMap }
import ./feed { Edit }
import ./titles { Titles }

// The answer to a fetch: the latest edit of each of some pages, in title order.
pub data Pages {
  edits: List<Edit>,
  more_after: Text?,  // The last of their titles, or none if no page is left to fetch.
}

pub type Encyclopedia { pub readonly latest: SortedMap<Text, Edit> }
  claim @latest.is_valid()
  claim every entry in @latest.entries() { entry.key == entry.value.page }

pub fn Encyclopedia.new() -> Encyclopedia { Encyclopedia { latest: SortedMap.new() } }

pub fn Encyclopedia.record(edit self, take made: Edit) {
  claim every page: Text {
    @latest.get(page) == if page == (old made).page { old made } else { (old @latest).get(page) }
  }

  _ = @latest.put(made.page, made)
}

// Whether fetching that has got as far as the title `after` has covered this page.
pub spec fn is_covered(page: Str, after: Text?) -> Bool { after is some(last) and page <= last }

// Whether these pages go as far as this one.
pub spec fn Pages.reach(self, page: Str) -> Bool {
  @more_after is none or is_covered(page, @more_after)
}

// Returns the first pages within the titles, or the next ones `after` a title.
pub fn Encyclopedia.fetch(self, within: Titles, after: Text?, max_pages: Int) -> Pages {
  require max_pages >= 1
  claim result.edits.size <= max_pages
  claim every made in result.edits {
    @latest.get(made.page) == made and within.has(made.page) and not is_covered(made.page, after)
  }

  claim every i in 1..result.edits.size { result.edits[i - 1].page < result.edits[i].page }

  // No page is passed over.
  claim every page: Text {
    if @latest.get(page) is some(made) and within.has(page) and result.reach(page) {
      is_covered(page, after) or result.edits.has(made)
    }
  }

  var rest = @latest.iter().at_least(within.from)
  if within.to is some(end) { rest = rest.less_than(end) }
  if after is some(title) { rest = rest.greater_than(title) }

  var edits = List<Edit>()
  proof rest.is_ascending_when_valid()
  spec wanted = rest.entries()
  prove every j in 0..wanted.size {
    every i in 0..j { wanted[i].key < wanted[j].key }
  }

  prove every entry in wanted { entry.key == entry.value.page }
  prove every page: Text {
    if @latest.get(page) is some(made) and within.has(page) and not is_covered(page, after) {
      any entry in wanted { entry.key == page and entry.value == made }
    }
  }

  for entry in copy rest {
    invariant edits.size <= max_pages and edits.size + _rest.entries().size == rest.entries().size
    invariant _rest.entries() == rest.entries()[edits.size..]
    invariant every i, made in edits { made == rest.entries()[i].value }

    if edits.size == max_pages {
      more_after = copy edits[max_pages - 1].page
      return Pages { edits, more_after }
    }

    edits.push(entry.value)
  }

  Pages { edits, more_after: none }
}
