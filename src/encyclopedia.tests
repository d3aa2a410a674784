fn with_edits(pages: [Str]) -> Encyclopedia {
  var encyclopedia = Encyclopedia.new()
  for number, page in pages {
    encyclopedia.record(Edit { number, at: 0s, page, summary: "" })
  }

  encyclopedia
}

fn Pages.outline(self) -> Text {
  @edits.map(made => "{made.page}{made.number}").join(" ")
    + if @more_after is some(title) { ", more after {title}" } else { "" }
}

test "a fetch returns the next pages in title order, each with its latest edit" {
  pages = with_edits(["ant", "Cat", "Zebra", "Bee", "Cat"])
  expect pages.fetch(Titles {}, none, 3).outline() == "Bee3 Cat4 Zebra2, more after Zebra"
  expect pages.fetch(Titles {}, "Bee", 2).outline() == "Cat4 Zebra2, more after Zebra"
  expect pages.fetch(Titles {}, "Zebra", 3).outline() == "ant0"
  expect pages.fetch(Titles {}, none, each(4, Int.max_value())).outline() == "Bee3 Cat4 Zebra2 ant0"
}

test "a fetch stays within the titles, and is the last when it reaches their end" {
  pages = with_edits(["Ant", "Bee", "Cat", "Dog"])
  middle = Titles { from: "Bee", to: "Dog" }
  expect pages.fetch(middle, none, 1).outline() == "Bee1, more after Bee"
  expect pages.fetch(middle, "Bee", 1).outline() == "Cat2"
  expect pages.fetch(Titles { from: "E" }, none, 1).outline() == ""
}

test "fetching on from each answer gets every page once" (drawn: List<u8>, size: u8) {
  names = drawn.map(number => "{number % 40}")
  pages = with_edits(names.map(name => name[..]))
  (within, max_pages) = (Titles { from: "13", to: "5" }, 1 + Int(size % 5))

  var fetched = List<(Text, Int)>(), after: Text? = none
  loop {
    answer = pages.fetch(within, after, max_pages)
    expect answer.edits.size <= max_pages
    for made in answer.edits { fetched.push((made.page, made.number)) }
    after = answer.more_after
    if after is none { break }
  }

  wanted = Set.of(names).keys().filter(name => "13" <= name < "5").sorted()
  expect fetched == wanted.map(page => (page, names.find_last_where(name => name == page) else -1))
}
