// Reads the file of edits, whose lines look like `1.5s Moon landing | fix the date`.
import ./lines

pub data PlannedEdit { at: lines.Time, page: Text, summary: Text }

pub fn parse(text: Str) -> List<PlannedEdit> {
  lines.timed_lines(text).map(line => {
    (untrimmed, summary) = line.rest.cut('|')
    page = untrimmed.trim()
    if page.is_blank() { fail line.error("expected the title of a page") }
    if lines.has_note(page) {
      fail line.error(
        "a word of a title can't begin with #. Put a note after |, or on a line of its own"
      )
    }

    if page.has('\t') {
      fail line.error("a title can't have a tab inside it. Put a summary after |")
    }

    PlannedEdit { at: line.at, page, summary: (summary else "").trim() }
  })
}

test "a title may have spaces, and the summary is optional" {
  expect parse("1s Talk:Moon landing | a | b\n2s Élan") == [
    PlannedEdit { at: 1s, page: "Talk:Moon landing", summary: "a | b" },
    PlannedEdit { at: 2s, page: "Élan", summary: "" },
  ]
  expect parse(each("1s", "1s | no title")) fails lines.BadLine { number: 1, .. }
}
