// Real evenings, story days, and waiting for a time to come.
import time
import server/scenarios { wait }
import ../../share/calendar { StoryDate }
import ../../share/schedule { Dates }

// Scenes start on March 1.
pub fn march(day: Int) -> time.Date { time.Date { year: 2027, month: 3, day } }
pub fn april(day: Int) -> time.Date { time.Date { year: 2027, month: 4, day } }

// A session on that day of March, which covers the days from `first` to `last` of Thaw 412.
pub fn dates(evening: Int, first: Int, last: Int) -> Dates {
  Dates {
    evening: march(evening),
    starts_at: time.TimeOfDay { hour: 19, minute: 0, second: 0, ms: 0 },
    first_day: StoryDate { year: 412, month: 2, day: first },
    days: last - first + 1,
  }
}

pub fn in_seedtime(evening: Int, first: Int, last: Int) -> Dates {
  var when = dates(evening, first, last)
  when.first_day.month = 3
  when
}

// That time of day in UTC, on that day of March.
pub fn in_utc(day: Int, time_of_day: Duration) -> Moment { march(day).start_of_day() + time_of_day }

// The same in New York, whose clocks go forward on the 14th.
pub fn in_new_york(day: Int, time_of_day: Duration) -> Moment {
  in_utc(day, time_of_day) + if day < 14 { 5h } else { 4h }
}

pub fn wait_until(moment: Moment) { wait(moment - Clock.now()) }
