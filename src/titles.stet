// Stretches of the alphabet. Each log holds the pages of one, like a volume of an encyclopedia.

// The titles from `from` up to, but not including, `to`. With no `to`, it runs to the end.
pub data Titles { from: Text = "", to: Text? = none }

pub fn Titles.has(self, title: Str) -> Bool {
  @from <= title and (if @to is some(end) { title < end } else { true })
}

// Returns none unless the boundary leaves room for titles on both sides.
pub fn Titles.split(self, boundary: Str) -> (Titles, Titles)? {
  // Each title goes to exactly one side.
  claim if result is some((left, right)) {
    every title: Text {
      @has(title) == (left.has(title) or right.has(title))
        and not (left.has(title) and right.has(title))
    }
  }

  // Neither side is empty.
  claim if result is some((left, right)) { left.has(left.from) and right.has(right.from) }

  if boundary == @from or not @has(boundary) { return none }
  (Titles { from: @from, to: boundary }, Titles { from: boundary, to: @to })
}

// Returns none unless `next` begins where this stretch ends.
pub fn Titles.join(self, next: Titles) -> Titles? {
  // No title comes from outside the two, and unless one is empty, none is dropped.
  claim if result is some(both) {
    every title: Text {
      if both.has(title) { @has(title) or next.has(title) }
    }
  }

  claim if result is some(both) and @has(@from) and next.has(next.from) {
    every title: Text {
      if @has(title) or next.has(title) { both.has(title) }
    }
  }

  if (try @to) != next.from { return none }
  Titles { from: @from, to: next.to }
}

test "a boundary belongs to the right side" {
  (left, right) = Titles {}.split("M") else panic("M is inside")
  expect left.has("Lynx") and not left.has("M") and right.has("M") and right.has("Élan")
  expect left.split("M") is none and right.split("M") is none and right.split("A") is none
  expect left.join(right) == Titles {} and right.join(left) is none
}

test "titles are compared byte by byte, so capitals come first" {
  (left, right) = Titles {}.split("ant") else panic("ant is inside")
  expect left.has("Zebra") and not right.has("Zebra") and right.has("ants")
}
