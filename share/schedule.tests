// A session on that day of March, which covers the story days from `first` to `last`.
fn slot(evening: Int, first: Day, last: Day) -> Slot {
  Slot {
    evening: time.Date { year: 2027, month: 3, day: evening },
    span: Span { first, days: last - first + 1 },
  }
}

// Gives the clash, after checking that it doesn't matter which session is asked about.
fn either_way(a: Slot, b: Slot) -> StoryClash? {
  expect story_clash(a, b) == story_clash(b, a)
  story_clash(a, b)
}

test "a sequel may start on the day after, but not on the last day" {
  expect either_way(slot(1, 10, 14), slot(2, 15, 15)) is none
  expect either_way(slot(1, 10, 14), slot(2, 14, 20)) is some(:two_places)
}

test "one session inside another is two places, whichever is played first" {
  expect either_way(slot(2, 10, 20), slot(each(1, 2, 3), 12, 13)) is some(:two_places)
}

test "a later evening can't be earlier in the story" {
  expect either_way(slot(1, 10, 14), slot(2, 5, 9)) is some(:backward)
}

test "evenings are compared by their whole dates" {
  next_year = Slot { ..slot(1, 5, 9), evening: time.Date { year: 9999, month: 1, day: 1 } }
  expect either_way(slot(31, 10, 14), next_year) is some(:backward)
  expect either_way(slot(31, 1, 4), next_year) is none
}
