// Reads the file of edits, whose lines look like `1.5s Moon landing | fix the date`.
import ./lines

pub data PlannedEdit { at: lines.Time, page: Text, summary: Text }

pub fn parse(text: Str) -> List<PlannedEdit> {
  lines.timed_lines(text).map(line => {
    (page, summary) = line.rest.cut('|')
    if page.is_blank() { fail line.error("expected the title of a page") }
    PlannedEdit { at: line.at, page: page.trim(), summary: (summary else "").trim() }
  })
}

test "a title may have spaces, and the summary is optional" {
  expect parse("1s Talk:Moon landing | a | b\n2s Élan") == [
    PlannedEdit { at: 1s, page: "Talk:Moon landing", summary: "a | b" },
    PlannedEdit { at: 2s, page: "Élan", summary: "" },
  ]
  expect parse(each("1s", "1s | no title")) fails lines.BadLine { number: 1, .. }
}
