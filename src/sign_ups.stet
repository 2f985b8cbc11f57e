// Taking a seat in a session's party, bringing another character to it, and giving it up.
import calls { Seen }
import zone { LocalTime }
import server/backend { Tx, User }
import ../share/schedule { Slot }
import ./access
import ./itineraries { stop }
import ./reasons
import ./state { SignUp, State }

// A session's dates as a person saw them when they decided something.
pub data Booking { session_id: Text, slot: Slot }

// What keeps a character out of a session. The last two have the id of the session that's in the
// way.
pub type Obstacle = canceled | played | own_session | seated | full | evening(Text) | story(Text)

// The session screen asks this too, so it offers just the sign-ups that the server would accept.
pub fn obstacle(
  db: State,
  session_id: Str,
  player_id: Str,
  character_id: Str,
  clock: LocalTime,
) -> Obstacle? {
  // The rules would all hold if every sign-up were refused, so this claims exactly when one isn't.
  claim db.sessions.row(session_id) is some(wanted)
    and (result is none)
      == (not wanted.is_canceled
        and clock.date <= wanted.slot.evening
        and wanted.game_master_id != player_id
        and db.sign_ups.row((session_id, player_id)) is none
        and db.sign_ups.count_in(:under(session_id)) < wanted.posting.seats
        and db.is_free(player_id, wanted.slot.evening, session_id)
        and db.fits_story(character_id, wanted.slot, session_id))

  session = db.session(session_id)
  if session.is_canceled { return :canceled }
  if session.has_passed(clock) { return :played }
  if session.game_master_id == player_id { return :own_session }
  if db.sign_ups.has((session_id, player_id)) { return :seated }
  if db.sign_ups.count_under(session_id) >= session.posting.seats { return :full }
  if db.other_table(player_id, session.slot.evening, session_id) is some(id) { return :evening(id) }
  if db.other_story(character_id, session.slot, session_id) is some(id) { return :story(id) }
  none
}

pub fn explain(db: State, obstacle: Obstacle, session_id: Str, name: Str) -> Text {
  match obstacle {
    :canceled => "This session has been canceled."
    :played => "This session's evening has passed."
    :own_session => "You're running this session, so you can't also play in it."
    :seated => "You already have a character in this party."
    :full => "Every seat at this table is taken."
    :evening(id) => reasons.evening_reason("You're", db.session(id))
    :story(id) => reasons.story_reason(db.world.calendar, name, stop(db, session_id), stop(db, id))
  }
}

export mutation join(
  user: User,
  edit db: State,
  edit tx: Tx,
  seen: Seen<Booking>,
  character_id: Text,
) {
  // A sign-up that nothing stands in the way of is accepted, and saved.
  claim if (old db).characters.row(character_id) is some(hero)
      and (old db).sessions.row(seen.value.session_id) is some(wanted) {
    succeeds
      == (hero.player_id == tx.user_id
        and not hero.is_retired
        and seen.check_unchanged(Booking {
          session_id: seen.value.session_id,
          slot: wanted.slot,
        }) succeeds
        and obstacle(
          old db,
          seen.value.session_id,
          tx.user_id,
          character_id,
          (old db).world.clock(tx.now),
        ) is none)
  }

  claim if succeeds {
    db.sign_ups.row((seen.value.session_id, tx.user_id))?.character_id == character_id
  }

  claim keeps_other_seats(old db, db, (seen.value.session_id, tx.user_id))

  check_sign_up(db, user, tx, seen, character_id)
  db.sign_ups.insert((seen.value.session_id, tx.user_id), SignUp { character_id })
}

fn check_sign_up(db: State, user: User, tx: Tx, seen: Seen<Booking>, character_id: Str) {
  session_id = seen.value.session_id
  character = access.own_character(db, tx, character_id)
  if character.is_retired { fail calls.invalid("{character.profile.name} has retired.") }
  seen.check_unchanged(Booking { session_id, slot: access.session(db, user, session_id).slot })
  if obstacle(db, session_id, tx.user_id, character_id, db.world.clock(tx.now)) is some(found) {
    fail calls.invalid(explain(db, found, session_id, character.profile.name))
  }
}

// Gives the seat of one of the caller's characters to another of them.
export mutation swap(
  user: User,
  edit db: State,
  edit tx: Tx,
  seen: Seen<Booking>,
  replaced_id: Text,
  newcomer_id: Text,
) {
  spec key = (seen.value.session_id, (old tx).user_id)
  claim succeeds == may_swap(old db, old tx, seen.value, replaced_id, newcomer_id)

  // The seat passes from the one who was shown to the one who was chosen, or nothing changes.
  claim if succeeds {
    (old db).sign_ups.row(key)?.character_id == replaced_id
      and db.sign_ups.row(key)?.character_id == newcomer_id
      and keeps_other_seats(old db, db, key)
  } else {
    identical(db, old db)
  }

  // The harm: a seat is lost, or comes free for someone else to take.
  claim every it: (Text, Text) {
    (db.sign_ups.row(it) is none) == ((old db).sign_ups.row(it) is none)
  }

  session_id = seen.value.session_id
  name = access.own_character(db, tx, replaced_id).profile.name
  if db.sign_ups.get((session_id, tx.user_id))?.character_id != replaced_id {
    fail calls.invalid("{name} no longer has a seat in this party.")
  }

  if newcomer_id == replaced_id { fail calls.invalid("{name} already has the seat.") }
  check_sign_up(with_empty_seat(db, session_id, tx.user_id), user, tx, seen, newcomer_id)

  // A swap takes a character out, so it closes when withdrawing does, ahead of sign-ups.
  (session, clock) = (db.session(session_id), db.world.clock(tx.now))
  if access.leaving_refusal(tx.user_id, session, tx.user_id, clock) is some(reason) {
    fail calls.forbidden(reason)
  }

  db.sign_ups.put((session_id, tx.user_id), SignUp { character_id: newcomer_id })
}

// The party only has to fit its table as it is, so a full one is no bar.
spec fn may_swap(db: State, tx: Tx, shown: Booking, replaced_id: Text, newcomer_id: Text) -> Bool {
  id = shown.session_id
  db.sessions.row(id) is some(wanted)
    and wanted.slot == shown.slot
    and not wanted.is_canceled
    and not wanted.has_started(db.world.clock(tx.now))
    and wanted.game_master_id != tx.user_id
    and db.sign_ups.count_in(:under(id)) <= wanted.posting.seats
    and db.sign_ups.row((id, tx.user_id))?.character_id == replaced_id
    and db.characters.row(replaced_id)?.player_id == tx.user_id
    and newcomer_id != replaced_id
    and db.characters.row(newcomer_id) is some(hero)
    and hero.player_id == tx.user_id
    and not hero.is_retired
    and db.is_free(tx.user_id, wanted.slot.evening, id)
    and db.fits_story(newcomer_id, wanted.slot, id)
}

// The campaign that a swap's newcomer is checked against. It's a copy, which is never saved.
pub fn with_empty_seat(db: State, session_id: Str, player_id: Str) -> State {
  var emptied = copy db
  emptied.sign_ups.remove((session_id, player_id))
  emptied
}

// Takes a character out of a party. It does nothing if they've already left.
export mutation leave(
  user: User,
  edit db: State,
  edit tx: Tx,
  session_id: Text,
  character_id: Text,
) {
  // Its game master is never refused, and nor is the character's player until it starts.
  claim if (old db).sessions.row(session_id) is some(saved)
      and (old db).characters.row(character_id) is some(hero) {
    succeeds
      == (saved.game_master_id == tx.user_id
        or (hero.player_id == tx.user_id and not saved.has_started((old db).world.clock(tx.now))))
  }

  // That character goes, and nobody else does.
  claim if succeeds and (old db).characters.row(character_id) is some(hero) {
    key = (session_id, hero.player_id)
    (was, now) = ((old db).sign_ups.row(key), db.sign_ups.row(key))
    keeps_other_seats(old db, db, key)
      and if was?.character_id == character_id { now is none } else { now == was }
  }

  session = access.session(db, user, session_id)
  player_id = access.character(db, user, character_id).player_id
  clock = db.world.clock(tx.now)
  if access.leaving_refusal(tx.user_id, session, player_id, clock) is some(reason) {
    fail calls.forbidden(reason)
  }

  if db.sign_ups.get((session_id, player_id))?.character_id == character_id {
    db.sign_ups.remove((session_id, player_id))
  }
}

// Whether nothing has changed but that player's seat at that session.
spec fn keeps_other_seats(before: State, after: State, key: (Text, Text)) -> Bool {
  identical(after, State { ..before, sign_ups: after.sign_ups })
    and after.sign_ups.differs_only_at(before.sign_ups, key)
}
