// Where a session is on the two calendars, and whether one character can be in two sessions.
import time
import ./calendar { Calendar, Day, StoryDate }

pub const max_days = 9_999

pub type DayCount = Int where 1 <= it <= max_days, "Enter a number of days from 1 to 9,999."

// The story days that a session covers. Its first and its last both count.
pub data Span { first: Day, days: DayCount }

pub fn Span.last(self) -> Int { @first + @days - 1 }

pub data Slot { evening: time.Date, span: Span }

// A session's place on both calendars, as a form has it.
pub data Dates {
  evening: time.Date,
  starts_at: time.TimeOfDay,
  first_day: StoryDate,
  days: DayCount,
}

// Returns none if the calendar has no such first day.
pub fn Dates.slot(self, calendar: Calendar) -> Slot? {
  Slot { evening: @evening, span: Span { first: try calendar.day_of(@first_day), days: @days } }
}

pub type StoryClash = two_places | backward

// Returns why one character can't be in both, or none if they can.
pub fn story_clash(a: Slot, b: Slot) -> StoryClash? {
  // These say what the brief does, day by day, and don't use the code's arithmetic.
  claim (result == some(:two_places)) == shares_a_day(a.span, b.span)
  claim (result is none)
    == (not shares_a_day(a.span, b.span) and not goes_backward(a, b) and not goes_backward(b, a))

  // The harm: a character plays a story day that's no later than one that they've already played.
  claim if result is none and a.evening < b.evening { a.span.first + a.span.days <= b.span.first }
  claim if result is none and b.evening < a.evening { b.span.first + b.span.days <= a.span.first }

  if a.span.first <= b.span.last() and b.span.first <= a.span.last() {
    spec shared_day = max(a.span.first, b.span.first)
    prove covers(a.span, shared_day) and covers(b.span, shared_day)
    return :two_places
  }

  prove covers(a.span, a.span.first) and covers(b.span, b.span.first)
  (sooner, later) = if a.span.first < b.span.first { (a, b) } else { (b, a) }
  if later.evening < sooner.evening { :backward } else { none }
}

spec fn covers(span: Span, day: Int) -> Bool { span.first <= day < span.first + span.days }

spec fn shares_a_day(a: Span, b: Span) -> Bool {
  any day: Int { covers(a, day) and covers(b, day) }
}

// Whether `next` is played after `previous`, and has a story day that's before one of its days.
spec fn goes_backward(previous: Slot, next: Slot) -> Bool {
  previous.evening < next.evening and any played: Int {
    any day: Int {
      covers(previous.span, played) and covers(next.span, day) and day < played
    }
  }
}
