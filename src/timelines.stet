// The sessions that the timelines draw.
import server/backend { Now, User }
import ./access
import ./board { Summary, summary }
import ./itineraries { itinerary }
import ./state { State }

// One character's sessions, in the order that they're played.
export query of_character(user: User, db: State, now: Now, id: Text) -> List<Summary> {
  _ = access.character(db, user, id)
  today = db.world.today(now)
  itinerary(db, id)
    .map(stop => summary(db, stop.session_id, db.session(stop.session_id), today))
    .sorted_by(it => (it.slot.evening, it.slot.span.first))
}
