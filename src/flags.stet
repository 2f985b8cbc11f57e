// Whatever no longer fits since a session's dates changed. Flags aren't saved, but are worked out
// from the sign-ups each time, so one goes as soon as its cause does.
part flag_claims

import calls { Edit, Seen }
import time
import zone { LocalTime }
import extra/text_order
import server/backend { Now, Tx, User }
import ../share/schedule { Dates, DayCount, Slot }
import ./access
import ./account
import ./itineraries { Stop, in_the_way, is_stop_of, itinerary, misses_none }
import ./reasons
import ./sessions
import ./sign_ups { Booking }
import ./state { Character, Session, State }

// A character who doesn't fit in `session`, because of the session whose id is `cause_id`. If
// that's none, it's because they've retired. `is_mine` says that the user can mend it, if only by
// taking the character out.
pub data Flag {
  session: Stop,
  cause_id: Text?,
  character_id: Text,
  character: Text,
  reason: Text,
  is_mine: Bool,
}

// What keeps a character out of a session: another of theirs that it clashes with in the story,
// another table that their player is at on that evening, or having retired.
type Cause = story(Stop) | evening(session_id: Text) | retirement

fn Cause.session_id(self) -> Text? {
  match self {
    :story(other) => other.session_id
    :evening(session_id) => session_id
    :retirement => none
  }
}

export query all(user: User, db: State, now: Now) -> List<Flag> {
  spec clock = db.world.clock(now)

  // Every flag that's due is in the list, and nothing else is.
  claim succeeds
    and if db.is_valid() {
      every which: FlagKey { lists(result, which) == is_due(db, clock, which) }
    }

  claim succeeds and every flag in result { is_told_truly(db, user.id, clock, flag) }

  // A character with no flag can be at each of their sessions.
  claim succeeds
    and if db.is_valid() {
      every key: (Text, Text) { fits_or_is_flagged(db, clock, key, result) }
    }

  flags = find_flags(db, user, db.world.clock(now), access.character_ids(db, user), none)
  prove every key: (Text, Text) {
    if db.is_valid() { fits_or_is_flagged(db, clock, key, flags) }
  } by {
    if db.is_valid() { unflagged_seat_fits(db, clock, key, flags) }
  }

  flags
}

// The flags that this session would have if it were in that slot, and those that it would cause in
// others. They're found as the real ones are, in a copy of the campaign that's never saved.
export query preview(user: User, db: State, now: Now, session_id: Text, slot: Slot) -> List<Flag> {
  claim succeeds == (db.sessions.row(session_id) is not none)
  claim if succeeds and db.is_valid() and db.sessions.row(session_id) is some(saved) {
    moved = db.with_session(session_id, Session { ..saved, slot })
    every which: FlagKey {
      lists(result, which)
        == (which.names(session_id) and is_due(moved, db.world.clock(now), which))
    }
  }

  redated = Session { ..access.session(db, user, session_id), slot }
  flags_naming(db.with_session(session_id, redated), user, db.world.clock(now), session_id)
}

// The flags that are on this session, or that it causes.
fn flags_naming(db: State, user: User, clock: LocalTime, session_id: Str) -> List<Flag> {
  claim if db.is_valid() {
    every which: FlagKey {
      lists(result, which) == (which.names(session_id) and is_due(db, clock, which))
    }
  }

  // A session only gets in the way of the people at its table, but of any character of theirs.
  affected = access.character_ids(db, user)
    .filter(id => db.characters.get(id) is some(it) and db.is_at_table(it.player_id, session_id))

  // So leaving out the other characters loses no flag.
  prove every which: FlagKey {
    if db.is_valid() and which.names(session_id) and is_due(db, clock, which) {
      affected.has(which.character_id)
    }
  } by {
    prove db.characters.row(which.character_id) is some(it)
      and db.is_at_table(it.player_id, session_id)
  }

  find_flags(db, user, clock, affected, session_id)
}

// Those characters' flags, in the order of their evenings. If `naming` is a session's id, only the
// flags that name it are put into words.
fn find_flags(
  db: State,
  user: User,
  clock: LocalTime,
  character_ids: [Text],
  naming: Str?,
) -> List<Flag> {
  claim if db.is_valid() {
    every which: FlagKey {
      lists(result, which)
        == (character_ids.has(which.character_id) and is_sought(db, clock, naming, which))
    }
  }

  claim every flag in result { is_told_truly(db, user.id, clock, flag) }

  // The flags can take most of a request's memory, so the list gives back its spare room.
  var flags = character_ids.flat_map(id => flags_of(db, user, clock, id, naming))
  flags.shrink_to_fit()
  flags.sorted_by(
    it => (it.session.slot.evening, it.session.session_id[..], text_order.sort_key(it.character))
  )
}

fn flags_of(
  db: State,
  user: User,
  clock: LocalTime,
  character_id: Str,
  naming: Str?,
) -> List<Flag> {
  claim if db.is_valid() {
    every which: FlagKey {
      lists(result, which)
        == (which.character_id == character_id and is_sought(db, clock, naming, which))
    }
  }

  claim every flag in result { is_told_truly(db, user.id, clock, flag) }

  stops = itinerary(db, character_id)
  stops.flat_map(stop => flags_at(db, user, clock, character_id, stop, stops, naming))
}

// The character's flags on `stop`, which is one of their `stops`.
fn flags_at(
  db: State,
  user: User,
  clock: LocalTime,
  character_id: Str,
  stop: Stop,
  stops: [Stop],
  naming: Str?,
) -> List<Flag> {
  spec is_sound = db.is_valid()
    and misses_none(db, character_id, stops)
    and stops.has(stop)
    and every it in stops { is_stop_of(db, character_id, it) }
  claim if is_sound {
    every which: FlagKey {
      lists(result, which)
        == (which.character_id == character_id
          and which.session_id == stop.session_id
          and is_sought(db, clock, naming, which))
    }
  }

  claim if is_stop_of(db, character_id, stop) {
    every flag in result { is_told_truly(db, user.id, clock, flag) }
  }

  character = db.character(character_id)
  in_story = in_the_way(stops, stop).map(other => Cause.story(other))
  at_table = db.other_tables(character.player_id, stop.slot.evening, stop.session_id)
    .map(id => Cause.evening(id))
  var causes = in_story + at_table

  // They can retire once an evening has passed, and the session may then be given a new one.
  if character.is_retired and clock.date <= stop.slot.evening { causes.push(:retirement) }

  // Those are the causes of just the flags that are due here.
  prove every id: Text {
    if is_sound {
      has_cause(causes, id)
        == is_due(db, clock, FlagKey { character_id, session_id: stop.session_id, cause_id: id })
    }
  }

  prove if is_sound {
    has_cause(causes, none)
      == is_due(db, clock, FlagKey { character_id, session_id: stop.session_id, cause_id: none })
  }

  sought =
    causes.filter(it => naming is none or stop.session_id == naming or it.session_id() == naming)
  prove every which: FlagKey {
    if is_sound and which.character_id == character_id and which.session_id == stop.session_id {
      has_cause(sought, which.cause_id) == is_sought(db, clock, naming, which)
    }
  }

  sought.map(cause => new_flag(db, user, clock, character_id, stop, cause))
}

fn new_flag(
  db: State,
  user: User,
  clock: LocalTime,
  character_id: Str,
  stop: Stop,
  cause: Cause,
) -> Flag {
  claim result.character_id == character_id
    and result.session == stop
    and result.cause_id == cause.session_id()

  (character, session) = (db.character(character_id), db.session(stop.session_id))
  Flag {
    session: stop,
    cause_id: cause.session_id(),
    character_id,
    character: character.profile.name,
    reason: reason(db, character, stop, cause),
    is_mine: access.leaving_refusal(user.id, session, character.player_id, clock) is none,
  }
}

fn reason(db: State, character: Character, stop: Stop, cause: Cause) -> Text {
  name = character.profile.name
  match cause {
    :story(other) => reasons.story_reason(db.world.calendar, name, stop, other)
    :evening(other_id) => {
      subject = "{name}'s player, {account.name_of(db, character.player_id)}, is"
      reasons.evening_reason(subject, db.session(other_id))
    }
    :retirement => "{name} has retired."
  }
}
