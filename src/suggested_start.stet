// The day that "Start it then…" offers for a session that isn't in the plan. It goes by the saved
// dates.
import ./itineraries { is_stop_of, itinerary }
import ./state { Session, State }

// If the session starts too early in the story for some of its party, this gives the first day on
// which they're all back from the sessions that are played before it.
pub fn earliest_start(db: State, session_id: Str, session: Session) -> Int? {
  claim is_earliest_start(db, session_id, session, result)

  last_day = try last_days_away(db, session_id, session).max()
  if session.slot.span.first <= last_day { last_day + 1 } else { none }
}

// The last story day of each session that one of the party plays before this one.
fn last_days_away(db: State, session_id: Str, session: Session) -> List<Int> {
  claim every key: (Text, Text) {
    if last_day_away(db, session_id, session, key) is some(last) { result.has(last) }
  }

  claim if db.is_valid() {
    every last in result {
      any key: (Text, Text) { last_day_away(db, session_id, session, key) == some(last) }
    }
  }

  party = db.party(session_id)
  stops = party.flat_map(id => itinerary(db, id))

  // Each of those sessions is a stop of someone in the party.
  prove every key: (Text, Text) {
    if last_day_away(db, session_id, session, key) is not none {
      db.sessions.row(key.0) is some(other) and any stop in stops { stop.slot == other.slot }
    }
  } by {
    prove db.sign_ups.row(key) is some(sign_up) and party.has(sign_up.character_id)
  }

  // And each earlier stop is one of those sessions.
  prove every stop in stops {
    any id in party { is_stop_of(db, id, stop) }
  }

  prove every stop in stops {
    if db.is_valid() and stop.slot.evening < session.slot.evening {
      any key: (Text, Text) {
        last_day_away(db, session_id, session, key) == some(stop.slot.span.last())
      }
    }
  }

  stops.filter(stop => stop.slot.evening < session.slot.evening).map(stop => stop.slot.span.last())
}

// ## What the claims mean

pub spec fn is_earliest_start(
  db: State,
  session_id: Str,
  session: Session,
  suggested: Int?,
) -> Bool {
  // Nobody is still away on that day, or on the session's own first day if none is suggested.
  all_are_back = every key: (Text, Text) {
    if last_day_away(db, session_id, session, key) is some(last) {
      last < (suggested else session.slot.span.first)
    }
  }

  // It's later than the session starts now, and no later than it has to be.
  is_needed = if db.is_valid() and suggested is some(day) {
    session.slot.span.first < day
      and any key: (Text, Text) { last_day_away(db, session_id, session, key) == some(day - 1) }
  } else {
    true
  }

  all_are_back and is_needed
}

// If that sign-up has one of the party in a session that's played earlier, this is its last day.
spec fn last_day_away(db: State, session_id: Str, session: Session, key: (Text, Text)) -> Int? {
  sign_up = try db.sign_ups.row(key)
  other = try db.sessions.row(key.0)
  is_in_party = db.sign_ups.row((session_id, key.1))?.character_id == sign_up.character_id
  if not is_in_party or other.is_canceled or session.slot.evening <= other.slot.evening {
    return none
  }

  other.slot.span.first + other.slot.span.days - 1
}
