// Whatever no longer fits since a session's dates changed. Flags aren't saved, but are worked out
// from the sign-ups each time, so one goes as soon as its cause does.
import server/backend { Now, User }
import ../share/schedule { Slot }
import ./access
import ./account
import ./itineraries { Stop, in_the_way, itinerary }
import ./reasons
import ./state { Session, State }

// A character who doesn't fit in `session`, because of the session whose id is `cause_id`.
// `is_mine` says that the user can mend it, if only by taking the character out.
pub data Flag {
  session: Stop,
  cause_id: Text,
  character_id: Text,
  character: Text,
  reason: Text,
  is_mine: Bool,
}

// The part of a flag that's the same for every user.
data Misfit { character_id: Text, stop: Stop, cause_id: Text, reason: Text }

export query all(user: User, db: State, now: Now) -> List<Flag> {
  var misfits = List<Misfit>()
  for (character_id, _) in access.characters(db, user) {
    stops = itinerary(db, character_id)
    for stop in stops {
      misfits.append(story_misfits(db, character_id, stop, stops))
      if evening_misfit(db, character_id, stop) is some(misfit) { misfits.push(misfit) }
    }
  }

  as_flags(db, user, now, misfits)
}

// The flags that this session would have if it were in that slot, and those that it would cause in
// later ones.
export query preview(user: User, db: State, now: Now, session_id: Text, slot: Slot) -> List<Flag> {
  moved = Stop { session_id, title: access.session(db, user, session_id).posting.title, slot }
  var misfits = List<Misfit>()
  for character_id in db.party(session_id) {
    others = itinerary(db, character_id).filter(stop => stop.session_id != session_id)
    misfits.append(story_misfits(db, character_id, moved, others))
    if evening_misfit(db, character_id, moved) is some(misfit) { misfits.push(misfit) }
    for later in others.filter(stop => slot.evening < stop.slot.evening) {
      misfits.append(story_misfits(db, character_id, later, [copy moved]))
    }
  }

  as_flags(db, user, now, misfits)
}

fn story_misfits(db: State, character_id: Str, stop: Stop, others: [Stop]) -> List<Misfit> {
  in_the_way(others, stop).map(cause => {
    name = db.character(character_id).profile.name
    reason = reasons.story_reason(db.world.calendar, name, stop, cause)
    Misfit { character_id, stop, cause_id: cause.session_id, reason }
  })
}

fn evening_misfit(db: State, character_id: Str, stop: Stop) -> Misfit? {
  character = db.character(character_id)
  cause_id = try db.other_table(character.player_id, stop.slot.evening, stop.session_id)
  subject = "{character.profile.name}'s player, {account.name_of(db, character.player_id)}, is"
  reason = reasons.evening_reason(subject, db.session(cause_id))
  Misfit { character_id, stop, cause_id, reason }
}

// They're in the order of their evenings.
fn as_flags(db: State, user: User, now: Moment, misfits: [Misfit]) -> List<Flag> {
  today = db.world.today(now)
  flags = misfits.map(misfit => {
    Misfit { character_id, stop, cause_id, reason } = misfit
    (character, session) = (db.character(character_id), db.session(stop.session_id))
    is_mine = access.leaving_refusal(user.id, session, character.player_id, today) is none
    Flag {
      session: stop,
      cause_id,
      character_id,
      character: character.profile.name,
      reason,
      is_mine,
    }
  })

  flags.sorted_by(it => (it.session.slot.evening, it.session.session_id[..], it.character[..]))
}

// If the session starts too early in the story for some of its party, this gives the first day on
// which they're all back from the sessions that are played before it.
pub fn earliest_start(db: State, session_id: Str, session: Session) -> Int? {
  last_day = try db.party(session_id)
    .flat_map(id => itinerary(db, id))
    .filter(stop => stop.slot.evening < session.slot.evening)
    .map(stop => stop.slot.span.last())
    .max()

  if session.slot.span.first <= last_day { last_day + 1 } else { none }
}
