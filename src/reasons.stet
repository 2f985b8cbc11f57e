// The sentences that say why someone doesn't fit in a session.
import ../share/calendar { Calendar }
import ../share/schedule { story_clash }
import ../share/wording { evening_text }
import ./itineraries { Stop }
import ./state { Session }

// Says why the character can't be in both sessions, which have to clash.
pub fn story_reason(calendar: Calendar, name: Str, stop: Stop, other: Stop) -> Text {
  match story_clash(stop.slot, other.slot) else panic("the two sessions clash") {
    :two_places => two_places(calendar, name, stop, other)
    :backward if other.slot.evening < stop.slot.evening => backward(calendar, name, other, stop)
    :backward => backward(calendar, name, stop, other)
  }
}

fn two_places(calendar: Calendar, name: Str, stop: Stop, other: Stop) -> Text {
  (a, b) = (stop.slot.span, other.slot.span)
  shared_days = calendar.range_text(max(a.first, b.first), min(a.last(), b.last()))
  "{name} would be in two places on {shared_days}, which “{other.title}” also covers."
}

fn backward(calendar: Calendar, name: Str, previous: Stop, next: Stop) -> Text {
  from = "“{previous.title}” ends on {calendar.day_text(previous.slot.span.last())}"
  to = "“{next.title}” is played later and starts on {calendar.day_text(next.slot.span.first)}"
  "{name} would go backward in time: {from}, but {to}."
}

// `subject` is such as "You're" or "Ann is".
pub fn evening_reason(subject: Str, other: Session) -> Text {
  "{subject} already at “{other.posting.title}” on {evening_text(other.slot.evening)}."
}
