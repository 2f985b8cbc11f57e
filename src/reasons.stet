// The sentences that say why someone doesn't fit in a session.
import ../share/calendar { Calendar }
import ../share/schedule { story_clash }
import ../share/wording { evening_text }
import ./state { Session }

// Says why the character can't be in both sessions, which have to clash.
pub fn story_reason(calendar: Calendar, name: Str, session: Session, other: Session) -> Text {
  match story_clash(session.slot, other.slot) else panic("the two sessions clash") {
    :two_places => two_places(calendar, name, session, other)
    :backward if other.slot.evening < session.slot.evening =>
      backward(calendar, name, other, session)
    :backward => backward(calendar, name, session, other)
  }
}

fn two_places(calendar: Calendar, name: Str, session: Session, other: Session) -> Text {
  (a, b) = (session.slot.span, other.slot.span)
  shared_days = calendar.range_text(max(a.first, b.first), min(a.last(), b.last()))
  "{name} would be in two places on {shared_days}, which “{other.posting.title}” also covers."
}

fn backward(calendar: Calendar, name: Str, previous: Session, next: Session) -> Text {
  from = "“{previous.posting.title}” ends on {calendar.day_text(previous.slot.span.last())}"
  to =
    "“{next.posting.title}” is played later and starts on {calendar.day_text(next.slot.span.first)}"
  "{name} would go backward in time: {from}, but {to}."
}

// `subject` is such as "You're" or "Ann is".
pub fn evening_reason(subject: Str, other: Session) -> Text {
  "{subject} already at “{other.posting.title}” on {evening_text(other.slot.evening)}."
}
