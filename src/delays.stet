// Works out the plan, which puts each session off until its party is back from their earlier ones.
import time
import zone { LocalTime }
import ../share/calendar { Day }
import ./state { State }

// A session's planned first day, and the characters who wouldn't be back by its present one.
pub data Delay { first: Day, character_ids: List<Text> }

// By session. One that stays where it is has none.
pub type Delays = Map<Text, Delay>

// By character, the day after the last of their planned days so far.
type Returns = Map<Text, Int>

pub fn find_delays(db: State, clock: LocalTime) -> Delays {
  var delays: Delays = Map(), back_on: Returns = Map()
  for evening in evenings(db) {
    // Sessions on one evening don't push each other, so all are planned before any party sets out.
    ids = db.sessions.all_with_key(it => it.evening, evening).keys()
    for id in ids {
      if delay_of(db, clock, id, back_on) is some(delay) { delays[id] = delay }
    }

    for id in ids { set_out(db, delays, id, edit back_on) }
  }

  delays
}

// Each evening that has a session, in order.
fn evenings(db: State) -> List<time.Date> {
  Set.of(db.sessions.all().map(row => row.value().slot.evening)).keys().sorted()
}

fn delay_of(db: State, clock: LocalTime, id: Str, back_on: Returns) -> Delay? {
  session = db.session(id)
  if session.is_canceled or session.is_fixed or session.has_started(clock) { return none }
  late = db.party(id).filter(it => back_on.get(it) is some(day) and session.slot.span.first < day)
  first = try late.map(it => back_on[it]).max()
  if first > db.world.calendar.last_day() { return none }
  Delay { first, character_ids: late }
}

// Keeps the session's party away until its planned days are over.
fn set_out(db: State, delays: Delays, id: Str, edit back_on: Returns) {
  session = db.session(id)
  if session.is_canceled { return }
  span = session.slot.span
  day = (delays.get(id)?.first else span.first) + span.days
  for character_id in db.party(id) {
    back_on[character_id] = max(day, back_on.get(character_id) else day)
  }
}
