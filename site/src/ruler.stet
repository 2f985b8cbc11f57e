// Lays story days out along a line. Positions are percentages of its width.
import ../../share/calendar { Calendar }
import ../../share/schedule { Span }

// The story days that a drawing shows.
pub data Ruler { first: Int, days: Int } where days >= 1

pub fn Ruler.last(self) -> Int { @first + @days - 1 }

// Shows all of the spans, with a little room on each side.
pub fn Ruler.around(spans: [Span]) -> Ruler? {
  (first, last) = (try spans.map(it => Int(it.first)).min(), try spans.map(it => it.last()).max())
  margin = 1 + (last - first) / 20
  start = max(0, first - margin)
  Ruler { first: start, days: last + margin - start + 1 }
}

pub fn Ruler.shows(self, span: Span) -> Bool { span.first <= @last() and @first <= span.last() }

// Returns where the line starts after a step back, or none if no span has a day before it. A step
// is half of the line, unless that would show nothing new, when it skips the empty days.
pub fn Ruler.earlier(self, spans: [Span]) -> Int? {
  nearest = try spans.filter(it => it.first < @first).map(it => min(it.last(), @first - 1)).max()
  step = @days.ceil_div(2)
  max(0, if nearest >= @first - step { @first - step } else { nearest - step })
}

// The same for a step forward.
pub fn Ruler.later(self, spans: [Span]) -> Int? {
  nearest = try spans.filter(it => it.last() > @last()).map(it => max(it.first, @last() + 1)).min()
  step = @days.ceil_div(2)
  if nearest <= @last() + step { @first + step } else { nearest - step }
}

// Gives each span the first lane, from 0, in which it starts after all of the others have ended.
pub fn lanes(spans: [Span]) -> List<Int> {
  var last_days = List<Int>(), chosen = List<Int>()
  for span in spans {
    lane = last_days.find_where(last => last < span.first) else last_days.size
    if lane == last_days.size { last_days.push(span.last()) } else { last_days[lane] = span.last() }
    chosen.push(lane)
  }

  chosen
}

pub type Side = inside | after | before

// Where a title goes. `width` is a percentage of its bar's, and `room` is the days that the two
// take up.
pub data TitlePlace { side: Side, width: F64, room: Span }

// Finds that many days of the line for the title of a span that it shows. Up to a third of the line
// always fits, in the bar or on one side of it.
pub fn Ruler.place_title(self, span: Span, days: Int) -> TitlePlace {
  first = max(span.first, @first)
  bar = Span { first, days: min(span.last(), @last()) - first + 1 }
  if bar.days >= days { return TitlePlace { side: :inside, width: 100.0, room: bar } }

  fits_after = bar.last() + days <= @last()
  TitlePlace {
    side: if fits_after { :after } else { :before },
    width: 100.0 * F64(days) / F64(bar.days),
    room: Span { first: if fits_after { first } else { first - days }, days: bar.days + days },
  }
}

pub data Extent { left: F64, width: F64 }

// Where the days from `first` to `last` go. What's beyond either end is cut off.
pub fn Ruler.extent(self, first: Int, last: Int) -> Extent {
  (left, right) = (@position(first), @position(last + 1))
  Extent { left, width: right - left }
}

fn Ruler.position(self, day: Int) -> F64 {
  100.0 * F64((day - @first).clamp(0, @days)) / F64(@days)
}

pub data Mark { key day: Int, label: Text, extent: Extent }

const max_periods = 6

// Divides the line into months, or into runs of months or years if there would be too many.
pub fn Ruler.periods(self, calendar: Calendar) -> List<Mark> {
  (first, last) = (calendar.months_before(@first), calendar.months_before(@last()))
  per_year = calendar.months.size
  needed = (last - first + 1).ceil_div(max_periods)
  is_by_year = needed > 1 and needed * 2 > per_year
  step = if is_by_year { needed.ceil_div(per_year) * per_year } else { needed }

  var marks = List<Mark>(), month = first - first % step
  while month <= last {
    day = calendar.start_of_month(month)
    date = calendar.date_of(max(day, @first))
    label = if is_by_year { "{date.year}" } else { "{calendar.month_of(date).name} {date.year}" }
    marks.push(Mark { day, label, extent: @extent(day, calendar.start_of_month(month + step) - 1) })
    month += step
  }

  marks
}

// Numbers the days of the month, or as many of them as there's room for.
pub fn Ruler.day_marks(self, calendar: Calendar) -> List<Mark> {
  if @days > 120 { return [] }
  step = if @days <= 32 { 1 } else { 5 }
  List
    .filled_by(@days, i => @first + i)
    .filter(day => calendar.date_of(day).day % step == 0)
    .map(day => Mark { day, label: "{calendar.date_of(day).day}", extent: @extent(day, day) })
}
