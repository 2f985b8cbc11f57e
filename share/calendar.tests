// A year of nine days, with a festival of one day in the middle.
fn tiny() -> Calendar {
  Calendar {
    months: [
      Month { id: 1, name: "Sun", days: 3 },
      Month { id: 2, name: "Feast", days: 1 },
      Month { id: 3, name: "Moon", days: 5 },
    ],
  }
}

test "days are numbered in the order that a wall calendar has them" {
  var expected = 0
  for year in 0..3 {
    for (month, length) in [(1, 3), (2, 1), (3, 5)] {
      for day in 1..=length {
        date = StoryDate { year, month, day }
        expect tiny().day_of(date) == some(expected) and tiny().date_of(expected) == date
        expected += 1
      }
    }
  }
}

test "a date that the calendar has comes back as it was" (calendar: Calendar, year: u16, at: u16) {
  month = Int(at) % calendar.months.size
  date = StoryDate { year, month: month + 1, day: Int(at) % calendar.months[month].days + 1 }
  expect calendar.day_of(date) is some(day) and calendar.date_of(day) == date
}

test "the last date of the longest calendar has a number" {
  longest = Calendar {
    months: List.filled_by(max_months, id => Month { id, name: "M", days: 999 }),
  }

  expect longest.day_of(StoryDate { year: max_year, month: 40, day: 999 }) == some(3_995_999_999)
}

test "a date that the calendar lacks has no number" {
  (year, month, day) = each((1, 2, 2), (1, 1, 0), (1, 0, 1), (1, 4, 1), (-1, 1, 1), (100_000, 1, 1))
  expect tiny().day_of(StoryDate { year, month, day }) is none
}

test "a range says each month and year once" {
  expect tiny().range_text(9, 9) == "1 Sun 1"
  expect tiny().range_text(9, 11) == "1–3 Sun 1"
  expect tiny().range_text(10, 13) == "2 Sun – 1 Moon 1"
  expect tiny().range_text(9, 18) == "1 Sun 1 – 1 Sun 2"
}
