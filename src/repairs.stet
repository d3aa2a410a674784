// A repair makes up for a gap. It fetches all of a log's pages, a few at a time and in title order,
// and then the log's position jumps over the edits that those pages have made up for.
import ./encyclopedia { Pages, is_covered }
import ./feed { Edit, LogId }

// How far a repair has got.
//
// No two repairs of a log have the same `up_to`. One ends with the position at or past every
// `up_to` that it had. The next takes a gap of at least one edit after that position, and its
// `up_to` begins at the log's end. `Store.accepts_fetch` rests on this to tell which repair a fetch
// was for.
pub data Repair {
  up_to: Size,          // The position will jump at least this far. Each fetch may move it on.
  after: Text? = none,  // The last title that has been fetched and saved.
}

// The answer to a repair's request for its next pages.
pub data Fetch {
  log: LogId,
  repair: Repair,  // As it stood when it asked.
  pages: Pages,
  next_up_to: Size,  // What the repair's `up_to` becomes once these pages are saved.
}

// Fetching has got as far as the title `after`, and the log's edits since then begin at `from`.
// Returns the position of the first one to a title that it has passed, or else the log's end.
pub fn first_missed(edits: [Edit], from: Size, after: Text?) -> Size {
  require from <= edits.size
  claim from <= result <= edits.size
  claim every at in from..result { not is_covered(edits[at].page, after) }
  claim result == edits.size or is_covered(edits[result].page, after)

  last = after else return edits.size
  missed = edits[from..].find_where(made => made.page <= last) else return edits.size
  from + missed
}
