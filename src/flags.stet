// Whatever no longer fits since a session's dates changed. Flags aren't saved, but are worked out
// from the sign-ups each time, so one goes as soon as its cause does.
part flag_claims

import calls { Edit, Seen }
import time
import zone { LocalTime }
import extra/text_order
import server/backend { Now, Tx, User }
import ../share/schedule { Dates, DayCount, Slot }
import ./access
import ./account
import ./itineraries { Stop, in_the_way, is_stop_of, itinerary, misses_none }
import ./reasons
import ./sessions
import ./sign_ups { Booking }
import ./state { Character, Session, State }

// A character who doesn't fit in `session`, because of the session whose id is `cause_id`. If
// that's none, it's because they've retired. `is_mine` says that the user can mend it, if only by
// taking the character out.
pub data Flag {
  session: Stop,
  cause_id: Text?,
  character_id: Text,
  character: Text,
  reason: Text,
  is_mine: Bool,
}

// What a flag says: that a character is kept out of a session, by another or by having retired.
pub data Clash { character_id: Text, session_id: Text, cause_id: Text? }

// A flag before it's put into words.
data Misfit { clash: Clash, is_in_story: Bool = false }

export query all(user: User, db: State, now: Now) -> List<Flag> {
  spec clock = db.world.clock(now)

  // Every clash is in the list, and nothing else is.
  claim succeeds
    and if db.is_valid() {
      every clash: Clash { lists(result, clash) == is_due(db, clock, clash) }
    }

  claim succeeds and every flag in result { is_told_truly(db, user.id, clock, flag) }

  // A character with no flag can be at each of their sessions.
  claim succeeds
    and if db.is_valid() {
      every key: (Text, Text) { fits_or_is_flagged(db, clock, key, result) }
    }

  flags =
    as_flags(db, user, now, misfits_among(db, db.world.clock(now), access.character_ids(db, user)))
  prove every key: (Text, Text) {
    if db.is_valid() { fits_or_is_flagged(db, clock, key, flags) }
  } by {
    if db.is_valid() { unflagged_seat_fits(db, clock, key, flags) }
  }

  flags
}

// The flags that this session would have if it were in that slot, and those that it would cause in
// others. They're found as the real ones are, in a copy of the campaign that's never saved.
export query preview(user: User, db: State, now: Now, session_id: Text, slot: Slot) -> List<Flag> {
  claim succeeds == (db.sessions.row(session_id) is not none)
  claim if succeeds and db.is_valid() and db.sessions.row(session_id) is some(saved) {
    moved = db.with_session(session_id, Session { ..saved, slot })
    every clash: Clash {
      lists(result, clash)
        == (clash.names(session_id) and is_due(moved, db.world.clock(now), clash))
    }
  }

  redated = Session { ..access.session(db, user, session_id), slot }
  flags_naming(db.with_session(session_id, redated), user, now, session_id)
}

// The flags that are on this session, or that it causes.
fn flags_naming(db: State, user: User, now: Moment, session_id: Str) -> List<Flag> {
  claim if db.is_valid() {
    every clash: Clash {
      lists(result, clash) == (clash.names(session_id) and is_due(db, db.world.clock(now), clash))
    }
  }

  // A session only gets in the way of the people at its table, but of any character of theirs.
  affected = access.character_ids(db, user)
    .filter(id => db.characters.get(id) is some(it) and db.is_at_table(it.player_id, session_id))
  clock = db.world.clock(now)
  misfits = misfits_among(db, clock, affected)

  // So leaving out the other characters loses no flag.
  prove every clash: Clash {
    if db.is_valid() and clash.names(session_id) and is_due(db, clock, clash) {
      has_misfit(misfits, clash)
    }
  } by {
    prove db.characters.row(clash.character_id) is some(it)
      and db.is_at_table(it.player_id, session_id)
  }

  as_flags(db, user, now, misfits.filter(it => it.clash.names(session_id)))
}

fn Clash.names(self, session_id: Str) -> Bool {
  @session_id == session_id or @cause_id == session_id
}

fn misfits_among(db: State, clock: LocalTime, character_ids: [Text]) -> List<Misfit> {
  claim are_all_due(db, clock, result)
  claim every id in character_ids { miss_none_of(db, clock, id, result) }

  var misfits = List<Misfit>()
  for id in character_ids { misfits.append(misfits_of(db, clock, id)) }

  misfits
}

fn misfits_of(db: State, clock: LocalTime, character_id: Str) -> List<Misfit> {
  claim are_all_due(db, clock, result) and miss_none_of(db, clock, character_id, result)

  stops = itinerary(db, character_id)
  stops.flat_map(stop => misfits_at(db, clock, character_id, stop, stops))
}

fn misfits_at(
  db: State,
  clock: LocalTime,
  character_id: Str,
  stop: Stop,
  stops: [Stop],
) -> List<Misfit> {
  spec is_sound = db.is_valid()
    and misses_none(db, character_id, stops)
    and stops.has(stop)
    and every it in stops { is_stop_of(db, character_id, it) }
  claim if is_sound {
    every it in result { is_due(db, clock, it.clash) }
  }

  claim if is_sound {
    every clash: Clash {
      if clash.character_id == character_id
          and clash.session_id == stop.session_id
          and is_due(db, clock, clash) {
        has_misfit(result, clash)
      }
    }
  }

  (session_id, character) = (stop.session_id, db.character(character_id))
  in_story = in_the_way(stops, stop).map(cause => Misfit {
    clash: Clash { character_id, session_id, cause_id: cause.session_id },
    is_in_story: true,
  })

  at_table = db.other_tables(character.player_id, stop.slot.evening, session_id)
    .map(cause_id => Misfit { clash: Clash { character_id, session_id, cause_id } })
  var misfits = in_story + at_table

  // They can retire once an evening has passed, and the session may then be given a new one.
  if character.is_retired and clock.date <= stop.slot.evening {
    misfits.push(Misfit { clash: Clash { character_id, session_id, cause_id: none } })
  }

  misfits
}

// They're in the order of their evenings.
fn as_flags(db: State, user: User, now: Moment, misfits: [Misfit]) -> List<Flag> {
  claim every clash: Clash { lists(result, clash) == has_misfit(misfits, clash) }
  claim every flag in result { is_told_truly(db, user.id, db.world.clock(now), flag) }

  clock = db.world.clock(now)
  flags = misfits.map(misfit => {
    Clash { character_id, session_id, cause_id } = misfit.clash
    (character, session) = (db.character(character_id), db.session(session_id))
    is_mine = access.leaving_refusal(user.id, session, character.player_id, clock) is none
    Flag {
      session: Stop { session_id, title: session.posting.title, slot: session.slot },
      cause_id,
      character_id,
      character: character.profile.name,
      reason: reason(db, misfit, character),
      is_mine,
    }
  })

  flags.sorted_by(
    it => (it.session.slot.evening, it.session.session_id[..], text_order.sort_key(it.character))
  )
}

fn reason(db: State, misfit: Misfit, character: Character) -> Text {
  name = character.profile.name
  cause_id = misfit.clash.cause_id else return "{name} has retired."
  if misfit.is_in_story {
    (stop, cause) = (itineraries.stop(db, misfit.clash.session_id), itineraries.stop(db, cause_id))
    return reasons.story_reason(db.world.calendar, name, stop, cause)
  }

  subject = "{name}'s player, {account.name_of(db, character.player_id)}, is"
  reasons.evening_reason(subject, db.session(cause_id))
}
