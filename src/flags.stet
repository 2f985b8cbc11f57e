// Whatever no longer fits since a session's dates changed. Flags aren't saved, but are worked out
// from the sign-ups each time, so one goes as soon as its cause does.
import server/backend { Now, User }
import ../share/schedule { Slot }
import ./access
import ./account
import ./itineraries { Stop, in_the_way, itinerary }
import ./reasons
import ./state { Character, Session, State }

// A character who doesn't fit in `session`, because of the session whose id is `cause_id`.
// `is_mine` says that the user can mend it, if only by taking the character out.
pub data Flag {
  session: Stop,
  cause_id: Text,
  character_id: Text,
  character: Text,
  reason: Text,
  is_mine: Bool,
}

// A flag before it's put into words.
data Misfit { character_id: Text, stop: Stop, cause_id: Text, kind: Kind }
type Kind = story | evening

export query all(user: User, db: State, now: Now) -> List<Flag> {
  var misfits = List<Misfit>()
  for (character_id, _) in access.characters(db, user) {
    misfits.append(misfits_of(db, character_id))
  }

  as_flags(db, user, now, misfits)
}

// The flags that this session would have if it were in that slot, and those that it would cause in
// others. They're found as the real ones are, in a copy of the campaign that's never saved.
export query preview(user: User, db: State, now: Now, session_id: Text, slot: Slot) -> List<Flag> {
  moved = with_session(db, session_id, Session { ..access.session(db, user, session_id), slot })
  var misfits = List<Misfit>()
  for (character_id, character) in access.characters(moved, user) {
    // A session only gets in the way of the people at its table, but of any character of theirs.
    if not moved.is_at_table(character.player_id, session_id) { continue }
    misfits.append(misfits_of(moved, character_id))
  }

  misfits.retain(misfit => misfit.stop.session_id == session_id or misfit.cause_id == session_id)
  as_flags(moved, user, now, misfits)
}

fn with_session(db: State, id: Str, session: Session) -> State {
  var changed = copy db
  changed.sessions.put(id, session)
  changed
}

fn misfits_of(db: State, character_id: Str) -> List<Misfit> {
  (player_id, stops) = (db.character(character_id).player_id, itinerary(db, character_id))
  var misfits = List<Misfit>()
  for stop in stops {
    for cause in in_the_way(stops, stop) {
      misfits.push(Misfit { character_id, stop, cause_id: cause.session_id, kind: :story })
    }

    for cause_id in db.other_tables(player_id, stop.slot.evening, stop.session_id) {
      misfits.push(Misfit { character_id, stop, cause_id, kind: :evening })
    }
  }

  misfits
}

// They're in the order of their evenings.
fn as_flags(db: State, user: User, now: Moment, misfits: [Misfit]) -> List<Flag> {
  today = db.world.today(now)
  flags = misfits.map(misfit => {
    Misfit { character_id, stop, cause_id, .. } = misfit
    (character, session) = (db.character(character_id), db.session(stop.session_id))
    is_mine = access.leaving_refusal(user.id, session, character.player_id, today) is none
    Flag {
      session: stop,
      cause_id,
      character_id,
      character: character.profile.name,
      reason: reason(db, misfit, character),
      is_mine,
    }
  })

  flags.sorted_by(it => (it.session.slot.evening, it.session.session_id[..], it.character[..]))
}

fn reason(db: State, misfit: Misfit, character: Character) -> Text {
  name = character.profile.name
  match misfit.kind {
    :story => {
      cause = itineraries.stop(db, misfit.cause_id)
      reasons.story_reason(db.world.calendar, name, misfit.stop, cause)
    }
    :evening => {
      subject = "{name}'s player, {account.name_of(db, character.player_id)}, is"
      reasons.evening_reason(subject, db.session(misfit.cause_id))
    }
  }
}

// If the session starts too early in the story for some of its party, this gives the first day on
// which they're all back from the sessions that are played before it.
pub fn earliest_start(db: State, session_id: Str, session: Session) -> Int? {
  last_day = try db.party(session_id)
    .flat_map(id => itinerary(db, id))
    .filter(stop => stop.slot.evening < session.slot.evening)
    .map(stop => stop.slot.span.last())
    .max()

  if session.slot.span.first <= last_day { last_day + 1 } else { none }
}
