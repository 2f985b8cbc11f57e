// Words that both the server's messages and the screens use.
import time
import zone

// Gives "Fri, Mar 5".
pub fn evening_text(evening: time.Date) -> Text {
  zone.format("%a, %b %-d", evening.start_of_day())
}

pub fn days_text(days: Int) -> Text { days.with_noun("day", "days") }
