// The fictional world's calendar. The rules only ever compare story days, which are plain numbers.
// A calendar gives each of those a date that people can read.
part calendar_claims

pub const max_months = 40
pub const max_year = 99_999

// Day 0 is the first day of the year 0.
pub type Day = Int where 0 <= it <= 4_000_000_000

pub type MonthName = Text
  where not it.is_blank() and it.char_count() <= 24, "Enter a name of up to 24 characters."

pub type MonthLength = Int where 1 <= it <= 999, "A month has from 1 to 999 days."
pub data Month { key id: Int, name: MonthName, days: MonthLength = 30 }
pub type Months = List<Month> where 1 <= it.size <= max_months, "A year has from 1 to 40 months."

// Every year is alike.
pub data Calendar { months: Months }

// Months and days count from 1. This may be a date that a calendar doesn't have.
pub data StoryDate { year: Int, month: Int, day: Int }

const standard_names: List<Text> = [
  "Deepfrost", "Thaw", "Seedtime", "Rains", "Blossom", "Highsun",
  "Haymaking", "Harvest", "Leaffall", "Mists", "Embers", "Longnight",
]

// A world has this until an admin gives it another.
pub fn standard() -> Calendar {
  months = List.filled_by(standard_names.size, id => Month { id, name: standard_names[id] })
  Calendar { months }
}

pub fn Calendar.month_lengths(self) -> List<Int> { @months.map(month => Int(month.days)) }
pub fn Calendar.year_length(self) -> Int { @month_lengths().sum() }

// Returns none if the calendar has no such date.
pub fn Calendar.day_of(self, date: StoryDate) -> Day? {
  claim (result is not none) == (@has(date) and 0 <= date.year <= max_year)
  claim if result is some(day) { day == @days_before(date) }

  if not (0 <= date.year <= max_year and 1 <= date.month <= @months.size) { return none }
  if not (1 <= date.day <= @months[date.month - 1].days) { return none }
  Day.of(@start_of_month(date.year * @months.size + date.month - 1) + date.day - 1)
}

// The last day of the last year. A session can run on past it, but can't start later.
pub fn Calendar.last_day(self) -> Day { (max_year + 1) * @year_length() - 1 }

// Returns the first day of the month that comes after this many whole months.
pub fn Calendar.start_of_month(self, months: Int) -> Int {
  (year, month) = (months.floor_div(@months.size), months.floor_mod(@months.size))
  year * @year_length() + @month_lengths()[..month].sum()
}

// Returns how many whole months come before this day's.
pub fn Calendar.months_before(self, day: Int) -> Int {
  date = @date_of(day)
  date.year * @months.size + date.month - 1
}

// Explains a date for which `day_of` is none.
pub fn Calendar.why_not(self, date: StoryDate) -> Text {
  if not (0 <= date.year <= max_year) { return "Enter a year from 0 to {max_year.with_commas()}." }
  if not (1 <= date.month <= @months.size) { return "Choose one of the world's months." }
  month = @month_of(date)
  "{month.name} has {month.days.with_noun("day", "days")}."
}

pub fn Calendar.date_of(self, day: Int) -> StoryDate {
  claim @has(result) and @days_before(result) == day

  year = day.floor_div(@year_length())
  var rest = day.floor_mod(@year_length())
  for index, month in @months {
    invariant 0 <= rest and rest + @month_lengths()[..index].sum() == day.floor_mod(@year_length())

    if rest < month.days { return StoryDate { year, month: index + 1, day: rest + 1 } }
    rest -= month.days
  }

  panic("the months add up to a year")
}

pub fn Calendar.month_of(self, date: StoryDate) -> Month { @months[date.month - 1] }

// Gives "3 Thaw 412".
pub fn Calendar.day_text(self, day: Int) -> Text {
  date = @date_of(day)
  "{date.day} {@month_of(date).name} {date.year}"
}

// Gives "3–7 Thaw 412", and only repeats the month or the year if it changes.
pub fn Calendar.range_text(self, first: Int, last: Int) -> Text {
  (from, to) = (@date_of(first), @date_of(last))
  if first == last { return @day_text(last) }
  if from.year != to.year { return "{@day_text(first)} – {@day_text(last)}" }
  if from.month != to.month {
    return "{from.day} {@month_of(from).name} – {@day_text(last)}"
  }

  "{from.day}–{@day_text(last)}"
}
