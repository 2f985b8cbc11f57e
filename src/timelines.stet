// The sessions that the timelines draw.
import server/backend { Now, User }
import ./access
import ./board { Summary, summary }
import ./itineraries { itinerary }
import ./state { State }

// One character's sessions, in the order that they're played.
export query of_character(user: User, db: State, now: Now, id: Text) -> List<Summary> {
  _ = access.character(db, user, id)
  clock = db.world.clock(now)
  itinerary(db, id)
    .map(stop => summary(db, stop.session_id, db.session(stop.session_id), clock))
    .sorted_by(it => (it.slot.evening, it.slot.span.first))
}

// A session, and the ids of the characters in its party.
pub data Outing { session: Summary, party: List<Text> }

// Every session that isn't canceled.
export query of_world(user: User, db: State, now: Now) -> List<Outing> {
  clock = db.world.clock(now)
  access.sessions(db, user)
    .filter(((_, saved)) => not saved.is_canceled)
    .map(((id, saved)) => Outing { session: summary(db, id, saved, clock), party: db.party(id) })
}
