// The sessions that one character is signed up for, and which of those clash in the story.
import ../share/schedule { Slot, story_clash }
import ./state { Session, State }

pub data Stop { session_id: Text, title: Text, slot: Slot }

fn Stop.new(session_id: Str, session: Session) -> Stop {
  Stop { session_id, title: session.posting.title, slot: session.slot }
}

pub fn stop(db: State, session_id: Str) -> Stop { Stop(session_id, db.session(session_id)) }

// Leaves out canceled sessions. They're in no particular order.
pub fn itinerary(db: State, character_id: Str) -> List<Stop> {
  claim misses_none(db, character_id, result)
  claim every found in result { is_stop_of(db, character_id, found) }

  // No session is in it twice.
  claim if db.is_valid() {
    every i in 0..result.size {
      every j in 0..i { result[i].session_id != result[j].session_id }
    }
  }

  var stops = List<Stop>()
  keys = db.sign_ups.all_with_key(it => it.character, character_id).keys()
  prove if db.is_valid() {
    every i in 0..keys.size {
      every j in 0..i { keys[i].0 != keys[j].0 }
    }
  }

  for done, (session_id, _) in keys {
    invariant every it in stops { is_stop_of(db, character_id, it) }
    invariant if db.is_valid() {
      every it in stops {
        every i in done..keys.size { keys[i].0 != it.session_id }
      }
    }

    invariant if db.is_valid() {
      every i in 0..stops.size {
        every j in 0..i { stops[i].session_id != stops[j].session_id }
      }
    }

    session = db.session(session_id)
    if session.is_canceled { continue }
    stops.push(Stop(session_id, session))
  }

  stops
}

// No session of the character's is missed, or given the wrong dates.
pub spec fn misses_none(db: State, character_id: Str, stops: [Stop]) -> Bool {
  every key: (Text, Text) {
    if db.sign_ups.row(key)?.character_id == character_id
        and db.sessions.row(key.0) is some(saved)
        and not saved.is_canceled {
      any found in stops { found.session_id == key.0 and found.slot == saved.slot }
    }
  }
}

// It's a session that they're signed up for and that isn't canceled, just as it's saved.
pub spec fn is_stop_of(db: State, character_id: Str, stop: Stop) -> Bool {
  db.sessions.row(stop.session_id) is some(saved)
    and not saved.is_canceled
    and stop.slot == saved.slot
    and stop.title == saved.posting.title
    and any player_id: Text {
      db.sign_ups.row((stop.session_id, player_id))?.character_id == character_id
    }
}

// Returns the stops that keep `later` from fitting. The story is told in the order of the evenings,
// so only a session that's played no later than it can be to blame.
pub fn in_the_way(stops: [Stop], later: Stop) -> List<Stop> {
  stops.filter(other => {
    other.session_id != later.session_id
      and other.slot.evening <= later.slot.evening
      and story_clash(other.slot, later.slot) is not none
  })
}
