// The rules compare day numbers, while people type and read dates. This proves that the two agree,
// for every calendar. Only proofs use this file.
part of calendar

pub spec fn Calendar.has(self, date: StoryDate) -> Bool {
  1 <= date.month <= @months.size and 1 <= date.day <= @months[date.month - 1].days
}

// The days in the whole years, the whole months and the part of a month that come before the date.
pub spec fn Calendar.days_before(self, date: StoryDate) -> Int {
  require @has(date)

  date.year * @days_in_months(@months.size) + @days_in_months(date.month - 1) + date.day - 1
}

spec fn Calendar.days_in_months(self, count: Int) -> Int {
  require 0 <= count <= @months.size

  @months[..count].sum(month => month.days)
}

spec fn is_before(a: StoryDate, b: StoryDate) -> Bool {
  a.year < b.year
    or (a.year == b.year and (a.month < b.month or (a.month == b.month and a.day < b.day)))
}

// Whether `next` is what a wall calendar has after `date`.
spec fn Calendar.follows(self, date: StoryDate, next: StoryDate) -> Bool {
  require @has(date)

  if date.day < @months[date.month - 1].days {
    next.year == date.year and next.month == date.month and next.day == date.day + 1
  } else if date.month < @months.size {
    next.year == date.year and next.month == date.month + 1 and next.day == 1
  } else {
    next.year == date.year + 1 and next.month == 1 and next.day == 1
  }
}

proof fn earlier_date_has_fewer_days(calendar: Calendar, a: StoryDate, b: StoryDate) {
  require calendar.has(a) and calendar.has(b)
  claim if is_before(a, b) { calendar.days_before(a) < calendar.days_before(b) }
}

pub proof fn typed_dates_keep_their_order(calendar: Calendar, a: StoryDate, b: StoryDate) {
  claim if calendar.day_of(a) is some(first) and calendar.day_of(b) is some(second) {
    (first < second) == is_before(a, b) and (first == second) == (a == b)
  }
}

pub proof fn typed_date_reads_back(calendar: Calendar, date: StoryDate) {
  claim if calendar.day_of(date) is some(day) { calendar.date_of(day) == date }

  if calendar.day_of(date) is some(day) {
    earlier_date_has_fewer_days(calendar, date, calendar.date_of(day))
  }
}

// A session can run on past the last year that can be typed.
pub proof fn shown_date_can_be_typed(calendar: Calendar, day: Day) {
  claim calendar.date_of(day).year > max_year or calendar.day_of(calendar.date_of(day)) == some(day)
}

// No date is skipped or repeated, so a session of five days is shown as covering five dates.
pub proof fn next_day_has_next_date(calendar: Calendar, day: Int) {
  require 0 <= day < Int.max_value()
  claim calendar.follows(calendar.date_of(day), calendar.date_of(day + 1))
}

// Once there's a session, the rules only let a calendar change in this way.
pub proof fn renaming_shifts_no_date(a: Calendar, b: Calendar, day: Int) {
  require a.month_lengths() == b.month_lengths()
  claim a.date_of(day) == b.date_of(day)

  earlier_date_has_fewer_days(a, a.date_of(day), b.date_of(day))
  earlier_date_has_fewer_days(a, b.date_of(day), a.date_of(day))
}

pub proof fn last_day_ends_the_last_year(calendar: Calendar, day: Int) {
  claim (day <= calendar.last_day()) == (calendar.date_of(day).year <= 99_999)
}
