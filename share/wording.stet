// Words that both the server's messages and the screens use.
import time
import zone

// Gives "Fri, Mar 5".
pub fn evening_text(evening: time.Date) -> Text {
  zone.format("%a, %b %-d", evening.start_of_day())
}

pub fn days_text(days: Int) -> Text { days.with_noun("day", "days") }

pub fn countdown_text(evening: time.Date, today: time.Date) -> Text {
  match time.days_between(today, evening) {
    0 => "tonight"
    1 => "tomorrow"
    -1 => "yesterday"
    days if days > 0 => "in {days} days"
    days => "{-days} days ago"
  }
}

test "a countdown is exact to the day" {
  march = time.Date { year: 2027, month: 3, day: 10 }
  expect [8, 9, 10, 11, 21].map(day => countdown_text(march.with_day(day), march))
    == ["2 days ago", "yesterday", "tonight", "tomorrow", "in 11 days"]
}
