// What the claims in flags.stet mean. Only proofs use this file.
part of flags

// Says which flag a claim is about, whether or not there is one. Its fields are as in a Flag.
pub data FlagKey { character_id: Text, session_id: Text, cause_id: Text? }

spec fn FlagKey.names(self, session_id: Str) -> Bool {
  @session_id == session_id or @cause_id == session_id
}

// When a flag is due, as NOTES.md has it. This shares no code with the search.
pub spec fn is_due(db: State, clock: LocalTime, which: FlagKey) -> Bool {
  (character_id, session_id) = (which.character_id, which.session_id)
  character = db.characters.row(character_id) else return false
  session = db.sessions.row(session_id) else return false
  seat = db.sign_ups.row((session_id, character.player_id))
  if session.is_canceled or seat?.character_id != character_id { return false }

  cause_id = which.cause_id else return character.is_retired and clock.date <= session.slot.evening
  cause = db.sessions.row(cause_id) else return false
  if session_id == cause_id or cause.is_canceled { return false }
  other_seat = db.sign_ups.row((cause_id, character.player_id))
  if cause.slot.evening == session.slot.evening {
    other_seat is not none or cause.game_master_id == character.player_id
  } else {
    cause.slot.evening < session.slot.evening
      and other_seat?.character_id == character_id
      and session.slot.span.first < cause.slot.span.first + cause.slot.span.days
  }
}

pub spec fn lists(flags: [Flag], which: FlagKey) -> Bool {
  any flag in flags {
    flag.character_id == which.character_id
      and flag.session.session_id == which.session_id
      and flag.cause_id == which.cause_id
  }
}

// The flag has its session's own dates, and counts as the user's just when NOTES.md says so.
pub spec fn is_told_truly(db: State, user_id: Str, clock: LocalTime, flag: Flag) -> Bool {
  session = db.sessions.row(flag.session.session_id) else return false
  character = db.characters.row(flag.character_id) else return false
  is_still_to_start = clock.date < session.slot.evening
    or (clock.date == session.slot.evening and clock.time < session.starts_at)
  can_withdraw = character.player_id == user_id and is_still_to_start
  flag.session.slot == session.slot
    and flag.session.title == session.posting.title
    and flag.character == character.profile.name
    and flag.is_mine == (session.game_master_id == user_id or can_withdraw)
}

// The harm is a seat that a character can't take, with nobody told. This doesn't go by `is_due`,
// but by what the rules ask of a character and their player when they sign up.
pub spec fn fits_or_is_flagged(
  db: State,
  clock: LocalTime,
  key: (Text, Text),
  flags: [Flag],
) -> Bool {
  (session_id, player_id) = key
  sign_up = db.sign_ups.row(key) else return true
  session = db.sessions.row(session_id) else return true
  is_flagged = any flag in flags { flag.character_id == sign_up.character_id }
  fits = db.is_free(player_id, session.slot.evening, session_id)
    and db.fits_story(sign_up.character_id, session.slot, session_id)
    and (session.slot.evening < clock.date
      or db.characters.row(sign_up.character_id)?.is_retired == false)
  session.is_canceled or fits or is_flagged
}

proof fn unflagged_seat_fits(db: State, clock: LocalTime, key: (Text, Text), flags: [Flag]) {
  require db.is_valid()
  require every which: FlagKey { lists(flags, which) == is_due(db, clock, which) }
  claim fits_or_is_flagged(db, clock, key, flags)

  if db.sign_ups.row(key) is some(sign_up)
      and db.sessions.row(key.0) is some(session)
      and not session.is_canceled
      and not any flag in flags { flag.character_id == sign_up.character_id } {
    // No flag is due on this session or because of it, and none for having retired.
    (character_id, session_id) = (sign_up.character_id, key.0)
    prove every id: Text {
      not is_due(db, clock, FlagKey { character_id, session_id, cause_id: id })
    }

    prove every id: Text {
      not is_due(db, clock, FlagKey { character_id, session_id: id, cause_id: session_id })
    }

    prove not is_due(db, clock, FlagKey { character_id, session_id, cause_id: none })
  }
}

// ## The preview

pub type Redating = extend(Seen<Booking>, DayCount) | reschedule(Text, Edit<Dates>)

// The harm is a game master who is surprised by a flag, or warned of one that never comes. Nothing
// calls this. It saves new dates by the real mutation, and compares the flags before and after with
// the preview of those dates.
pub fn preview_comes_true(
  user: User,
  edit db: State,
  edit tx: Tx,
  now: Now,
  redating: Redating,
) -> ProofOnly<Bool> {
  claim if succeeds and (old db).is_valid() { result }

  earlier = copy db
  id = match redating {
    :extend(seen, days) => {
      sessions.extend(edit db, edit tx, seen, days)
      copy seen.value.session_id
    }
    :reschedule(session_id, change) => {
      _ = sessions.reschedule(edit db, edit tx, session_id, change)
      copy session_id
    }
  }

  foreseen = preview(user, earlier, now, id, db.session(id).slot)
  (before, after) = (all(user, earlier, now), all(user, db, now))
  proof_only(
    every which: FlagKey {
      if which.session_id == id or which.cause_id == id {
        lists(after, which) == lists(foreseen, which)
      } else {
        lists(after, which) == lists(before, which) and not lists(foreseen, which)
      }
    }
  )
}

// ## For the steps of the search

spec fn is_sought(db: State, clock: LocalTime, naming: Str?, which: FlagKey) -> Bool {
  is_due(db, clock, which)
    and if naming is some(session_id) { which.names(session_id) } else { true }
}

spec fn has_cause(causes: [Cause], cause_id: Text?) -> Bool {
  any cause in causes { cause.session_id() == cause_id }
}
