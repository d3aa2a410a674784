table Word | text: Str {
  plain    | "Moon"
  time     | "30s"
  sharp    | "C#"
  hash     | "#"
  note     | "#note"
}

table Space | text: Str {
  one       | " "
  two       | "  "
  tab       | "\t"
  mixed     | " \t "
}

test "a title is taken as it's written, or refused if part of it may be a note or a summary" (
  first: (Space, Word),
  others: List<(Space, Word)>,
  last_space: Space,
) {
  for count in 0..=min(others.size, 4) {
    rest = others[..count]
    page = first.1.text + rest.map(((space, word)) => space.text + word.text).join("")
    is_doubtful = first.1 is :hash | :note
      or rest.any(((space, word)) => space is :tab | :mixed or word is :hash | :note)
    for (ending, summary) in [("", ""), ("|#3\t# twice", "#3\t# twice")] {
      text = "# a comment\n1s{first.0.text}{page}{last_space.text}{ending}"
      if is_doubtful {
        expect parse(text) fails lines.BadLine { number: 2, .. }
      } else {
        expect parse(text) == [PlannedEdit { at: 1s, page, summary }]
      }
    }
  }
}
