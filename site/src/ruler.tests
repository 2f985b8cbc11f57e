import ../../share/calendar

fn periods_of(first: Int, days: Int) -> List<(Text, F64, F64)> {
  Ruler { first, days }.periods(calendar.standard())
    .map(it => (it.label, it.extent.left, it.extent.width))
}

test "a span is as wide as its days, and is cut off at the ends" {
  ruler = Ruler { first: 100, days: 20 }
  expect ruler.extent(105, 105) == Extent { left: 25.0, width: 5.0 }
  expect ruler.extent(90, 101) == Extent { left: 0.0, width: 10.0 }
  expect ruler.extent(119, 500) == Extent { left: 95.0, width: 5.0 }
  expect ruler.shows(Span { first: 99, days: 2 }) and not ruler.shows(Span { first: 99, days: 1 })
  expect ruler.shows(Span { first: 119, days: 2 }) and not ruler.shows(Span { first: 120, days: 1 })
}

test "a short line is divided into months, and a long one into years" {
  expect periods_of(350, 50)
    == [("Longnight 0", 0.0, 20.0), ("Deepfrost 1", 20.0, 60.0), ("Thaw 1", 80.0, 20.0)]
  expect periods_of(720, 1440).map(it => it.0) == ["2", "3", "4", "5"]
}

test "the periods are few, and fill any line" (months: Calendar, first: u32, days: u32) {
  periods = Ruler { first, days: Int(days) + 1 }.periods(months)
  expect periods.size <= max_periods + 1
  expect (periods.sum(it => it.extent.width) - 100.0).abs() < 0.001
}

test "a step is half of the line, but skips empty centuries and stops at the ends" {
  spans = [Span { first: 5, days: 2 }, Span { first: 90_000, days: 40 }]
  expect Ruler { first: 0, days: 30 }.earlier(spans) is none
  expect Ruler { first: 0, days: 30 }.later(spans) == some(89_985)
  expect Ruler { first: 89_985, days: 30 }.later(spans) == some(90_000)
  expect Ruler { first: 90_010, days: 30 }.later(spans) is none
  expect Ruler { first: 90_010, days: 30 }.earlier(spans) == some(89_995)
  expect Ruler { first: 89_995, days: 30 }.earlier(spans) == some(0)
}

test "no bar hides another" (starts: List<(u8, u8)>) {
  spans = each(starts.sorted(), starts).map(((first, days)) => Span { first, days: Int(days) + 1 })
  chosen = lanes(spans)
  for later in 0..spans.size {
    for sooner in 0..later {
      expect chosen[sooner] != chosen[later] or spans[sooner].last() < spans[later].first
    }
  }
}

expect lanes([Span { first: 1, days: 3 }, Span { first: 3, days: 2 }, Span { first: 4, days: 1 }])
  == [0, 1, 0]

test "a title has its days on the line, and doesn't share them with a short bar" {
  (ruler, days) = (Ruler { first: each(0, 5), days: 30 }, each(4, 6, 10))
  for first in 0..=ruler.last() {
    for last in max(first, ruler.first)..40 {
      place = ruler.place_title(Span { first, days: last - first + 1 }, days)
      (from, to) = (max(first, ruler.first), min(last, ruler.last()))
      expect ruler.first <= place.room.first and place.room.last() <= ruler.last()
      expect (place.side is :inside) == (to - from + 1 >= days)
      expect place.room.first == if place.side is :before { from - days } else { from }
      expect place.room.last() == if place.side is :after { to + days } else { to }
    }
  }
}
