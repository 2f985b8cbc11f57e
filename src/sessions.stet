// What a game master does with their sessions.
import calls
import time
import server/backend { Staff, Tx }
import ../share/calendar { Calendar, StoryDate }
import ../share/schedule { DayCount, Slot, Span }
import ./reasons
import ./state { Session, State }

pub type Posting = state.Posting

// A session's place on both calendars, as a form has it.
pub data Dates {
  evening: time.Date,
  starts_at: time.TimeOfDay,
  first_day: StoryDate,
  days: DayCount,
}

pub data NewSession { posting: Posting, dates: Dates }

// Returns the new session's id.
export mutation post(_staff: Staff, edit db: State, edit tx: Tx, new: NewSession) -> Text {
  NewSession { posting, dates } = new
  (id, slot) = (tx.new_id(), dates.slot(db.world.calendar))
  check_evening(db, tx, id, slot.evening)
  db.sessions.insert(id, Session {
    game_master_id: tx.user_id,
    posting,
    slot,
    starts_at: dates.starts_at,
    planned_days: dates.days,
  })

  id
}

fn Dates.slot(self, calendar: Calendar) -> Slot {
  first = calendar.day_of(@first_day) else fail calls.invalid(calendar.why_not(@first_day))
  Slot { evening: @evening, span: Span { first, days: @days } }
}

// Fails unless the caller can run that session on that evening.
fn check_evening(db: State, tx: Tx, session_id: Str, evening: time.Date) {
  if evening < db.world.today(tx.now) { fail calls.invalid("That evening has already passed.") }
  if db.other_table(tx.user_id, evening, session_id) is some(other_id) {
    fail calls.invalid(reasons.evening_reason("You're", db.session(other_id)))
  }
}
