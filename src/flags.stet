// Whatever no longer fits since a session's dates changed. Flags aren't saved, but are worked out
// from the sign-ups each time, so one goes as soon as its cause does.
import server/backend { User }
import ../share/schedule { Slot }
import ./access
import ./account
import ./itineraries { Stop, in_the_way, itinerary }
import ./reasons
import ./state { Session, State }

// A character who doesn't fit in `session`, because of the session whose id is `cause_id`.
// `is_mine` says that the user can mend it, as their player or as that session's game master.
pub data Flag {
  session: Stop,
  cause_id: Text,
  character_id: Text,
  character: Text,
  reason: Text,
  is_mine: Bool,
}

// In the order of their evenings.
export query all(user: User, db: State) -> List<Flag> {
  var flags = List<Flag>()
  for (character_id, _) in access.characters(db, user) {
    stops = itinerary(db, character_id)
    for stop in stops {
      flags.append(story_flags(db, user, character_id, stop, stops))
      if evening_flag(db, user, character_id, stop) is some(flag) { flags.push(flag) }
    }
  }

  in_order(flags)
}

// The flags that this session would have if it were in that slot, and those that it would cause in
// later ones.
export query preview(user: User, db: State, session_id: Text, slot: Slot) -> List<Flag> {
  moved = Stop { session_id, title: access.session(db, user, session_id).posting.title, slot }
  var flags = List<Flag>()
  for character_id in db.party(session_id) {
    others = itinerary(db, character_id).filter(stop => stop.session_id != session_id)
    flags.append(story_flags(db, user, character_id, moved, others))
    if evening_flag(db, user, character_id, moved) is some(flag) { flags.push(flag) }
    for later in others.filter(stop => slot.evening < stop.slot.evening) {
      flags.append(story_flags(db, user, character_id, later, [copy moved]))
    }
  }

  in_order(flags)
}

fn story_flags(db: State, user: User, character_id: Str, stop: Stop, others: [Stop]) -> List<Flag> {
  in_the_way(others, stop).map(cause => {
    name = db.character(character_id).profile.name
    reason = reasons.story_reason(db.world.calendar, name, stop, cause)
    Flag(db, user, character_id, stop, cause.session_id, reason)
  })
}

fn evening_flag(db: State, user: User, character_id: Str, stop: Stop) -> Flag? {
  character = db.character(character_id)
  cause_id = try db.other_table(character.player_id, stop.slot.evening, stop.session_id)
  subject = "{character.profile.name}'s player, {account.name_of(db, character.player_id)}, is"
  Flag(
    db,
    user,
    character_id,
    stop,
    cause_id,
    reasons.evening_reason(subject, db.session(cause_id)),
  )
}

fn Flag.new(
  db: State,
  user: User,
  character_id: Str,
  stop: Stop,
  cause_id: Str,
  reason: Str,
) -> Flag {
  character = db.character(character_id)
  is_mine = access.plays(user, character) or access.runs(user, db.session(stop.session_id))
  Flag { session: stop, cause_id, character_id, character: character.profile.name, reason, is_mine }
}

fn in_order(flags: [Flag]) -> List<Flag> {
  flags.sorted_by(
    flag => (flag.session.slot.evening, flag.session.session_id[..], flag.character[..])
  )
}

// If the session starts too early in the story for some of its party, this gives the first day on
// which they're all back from the sessions that are played before it.
pub fn earliest_start(db: State, session_id: Str, session: Session) -> Int? {
  last_day = try db.party(session_id)
    .flat_map(id => itinerary(db, id))
    .filter(stop => stop.slot.evening < session.slot.evening)
    .map(stop => stop.slot.span.last())
    .max()

  if session.slot.span.first <= last_day { last_day + 1 } else { none }
}
