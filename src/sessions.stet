// What a game master does with their sessions.
import calls { Edit, Seen }
import time
import zone { LocalTime }
import server/backend { Staff, Tx, User }
import ../share/calendar { Calendar }
import ../share/schedule { Dates, DayCount, Slot, max_days }
import ./access
import ./reasons
import ./roles { Role }
import ./sign_ups { Booking }
import ./state { Session, State }

pub type Posting = state.Posting

pub data NewSession { posting: Posting, dates: Dates, is_fixed: Bool = false }

// Returns the new session's id.
export mutation post(_staff: Staff, edit db: State, edit tx: Tx, new: NewSession) -> Text {
  claim if succeeds {
    db.sessions.row(result) is some(saved)
      and has_dates(db, saved, new.dates)
      and saved.posting == new.posting
      and saved.is_fixed == new.is_fixed
      and not saved.is_canceled
      and keeps_the_rest(old db, db, result)
  }

  claim if (old db).world.calendar.day_of(new.dates.first_day) is not none
      and is_open(old db, old tx, new.dates.evening) {
    succeeds
  }

  NewSession { posting, dates, is_fixed } = new
  (id, slot) = (tx.new_id(), checked_slot(dates, db.world.calendar))
  check_evening(db, tx, id, slot.evening)
  db.sessions.insert(id, Session {
    game_master_id: tx.user_id,
    posting,
    slot,
    starts_at: dates.starts_at,
    posted_days: dates.days,
    is_fixed,
  })

  id
}

// Adds days to the end of a session. `seen` keeps two tabs from both adding them.
export mutation extend(edit db: State, edit tx: Tx, seen: Seen<Booking>, extra_days: DayCount) {
  // Its game master is never refused for the players' sake, and only its length changes.
  claim if (old db).sessions.row(seen.value.session_id) is some(was) {
    succeeds
      == (was.game_master_id == tx.user_id
        and not was.is_canceled
        and seen.check_unchanged(Booking {
          session_id: seen.value.session_id,
          slot: was.slot,
        }) succeeds
        and was.slot.span.days + extra_days <= max_days)
  }

  claim if succeeds {
    (old db).sessions.row(seen.value.session_id) is some(was)
      and db.sessions.row(seen.value.session_id) is some(saved)
      and saved == Session { ..was, slot: saved.slot }
      and saved.slot.evening == was.slot.evening
      and saved.slot.span.first == was.slot.span.first
      and saved.slot.span.days == was.slot.span.days + extra_days
  }

  claim keeps_the_rest(old db, db, seen.value.session_id)

  id = seen.value.session_id
  var session = access.session_to_change(db, tx, id)
  seen.check_unchanged(Booking { session_id: id, slot: session.slot })
  session.slot.span.days = DayCount.of(session.slot.span.days + extra_days)
    else fail calls.invalid("A session can't cover more than {max_days.with_commas()} days.")
  db.sessions.put(id, session)
}

export mutation reschedule(edit db: State, edit tx: Tx, id: Text, change: Edit<Dates>) -> Dates {
  claim if (old db).sessions.row(id) is some(was)
      and change.over(dates_of(was, (old db).world.calendar)) returns typed {
    if succeeds {
      db.sessions.row(id) is some(saved)
        and has_dates(db, saved, typed)
        and saved == Session { ..was, slot: saved.slot, starts_at: saved.starts_at }
    } else {
      was.game_master_id != tx.user_id
        or was.is_canceled
        or (old db).world.calendar.day_of(typed.first_day) is none
        or (typed.evening != was.slot.evening
          and (not is_open(old db, old tx, typed.evening)
            or (not was.recap.is_blank() and was.slot.evening <= (old db).world.clock(tx.now).date)
            or (tx.role < Role.game_master.rank()
              and was.slot.evening < (old db).world.clock(tx.now).date)))
    }
  }

  claim keeps_the_rest(old db, db, id)

  saved = access.session_to_change(db, tx, id)
  dates = change.over(dates_of(saved, db.world.calendar))
  slot = checked_slot(dates, db.world.calendar)
  if slot.evening != saved.slot.evening {
    clock = db.world.clock(tx.now)
    access.check_may_move(tx, saved, clock)
    if is_history(saved, clock) {
      fail calls.invalid("This session has a recap. If it's still to be played, erase that first.")
    }

    check_evening(db, tx, id, slot.evening)
  }

  db.sessions.put(id, Session { ..saved, slot, starts_at: dates.starts_at })
  dates
}

// Marks a session's story days as fixed, or undoes that.
export mutation set_fixed(edit db: State, edit tx: Tx, seen: Seen<Booking>, is_fixed: Bool) {
  claim if (old db).sessions.row(seen.value.session_id) is some(was) {
    succeeds
      == (was.game_master_id == tx.user_id
        and not was.is_canceled
        and seen.check_unchanged(Booking {
          session_id: seen.value.session_id,
          slot: was.slot,
        }) succeeds)
  }

  claim if succeeds {
    (old db).sessions.row(seen.value.session_id) is some(was)
      and db.sessions.row(seen.value.session_id) == some(Session { ..was, is_fixed })
  }

  claim keeps_the_rest(old db, db, seen.value.session_id)

  id = seen.value.session_id
  saved = access.session_to_change(db, tx, id)
  seen.check_unchanged(Booking { session_id: id, slot: saved.slot })
  db.sessions.put(id, Session { ..saved, is_fixed })
}

export mutation describe(edit db: State, edit tx: Tx, id: Text, change: Edit<Posting>) -> Posting {
  claim if succeeds {
    (old db).sessions.row(id) is some(was)
      and db.sessions.row(id) == some(Session { ..was, posting: result })
  }

  claim keeps_the_rest(old db, db, id)

  saved = access.session_to_change(db, tx, id)
  posting = change.over(saved.posting)
  party_size = db.sign_ups.count_under(id)
  if posting.seats < party_size {
    fail calls.invalid("{party_size} have signed up, so take someone out first.", field: "seats")
  }

  db.sessions.put(id, Session { ..saved, posting })
  posting
}

// Its sign-ups stay, so that its players can see what became of it.
export mutation cancel(user: User, edit db: State, edit tx: Tx, seen: Seen<Booking>) {
  // Nothing but a recap stops its game master or an admin.
  claim if (old db).sessions.row(seen.value.session_id) is some(was)
      and (was.game_master_id == tx.user_id or tx.role >= Role.admin.rank())
      and seen.check_unchanged(Booking {
        session_id: seen.value.session_id,
        slot: was.slot,
      }) succeeds {
    fails
      == (not was.is_canceled
        and not was.recap.is_blank()
        and was.slot.evening <= (old db).world.clock(tx.now).date)
  }

  claim if succeeds {
    (old db).sessions.row(seen.value.session_id) is some(was)
      and db.sessions.row(seen.value.session_id) == some(Session { ..was, is_canceled: true })
  }

  claim keeps_the_rest(old db, db, seen.value.session_id)

  id = seen.value.session_id
  saved = access.session(db, user, id)
  if not access.may_cancel(tx.user_id, tx.role, saved) {
    fail calls.forbidden("Only its game master or an admin can cancel a session.")
  }

  seen.check_unchanged(Booking { session_id: id, slot: saved.slot })
  if is_history(saved, db.world.clock(tx.now)) {
    fail calls.invalid(
      "This session has a recap. To cancel it, its game master has to erase the recap first."
    )
  }

  db.sessions.put(id, Session { ..saved, is_canceled: true })
}

// Whether its recap holds it to its evening. An earlier release may have left a recap on a session
// that's canceled or still to come, where nobody can erase it.
fn is_history(session: Session, clock: LocalTime) -> Bool {
  not session.recap.is_blank() and not session.is_canceled and session.slot.evening <= clock.date
}

pub fn dates_of(session: Session, calendar: Calendar) -> Dates {
  Slot { evening, span } = session.slot
  Dates {
    evening,
    starts_at: session.starts_at,
    first_day: calendar.date_of(span.first),
    days: span.days,
  }
}

fn checked_slot(dates: Dates, calendar: Calendar) -> Slot {
  dates.slot(calendar) else fail calls.invalid(calendar.why_not(dates.first_day))
}

// Fails unless the caller can run that session on that evening.
fn check_evening(db: State, tx: Tx, session_id: Str, evening: time.Date) {
  if evening < db.world.clock(tx.now).date {
    fail calls.invalid("That evening has already passed.")
  }

  if db.other_table(tx.user_id, evening, session_id) is some(other_id) {
    fail calls.invalid(reasons.evening_reason("You're", db.session(other_id)))
  }
}

// Whether nothing has changed but that one session. The rules would let its game master's call drop
// its party, or change another session of theirs.
pub spec fn keeps_the_rest(before: State, after: State, session_id: Text) -> Bool {
  identical(after, State { ..before, sessions: after.sessions })
    and after.sessions.differs_only_at(before.sessions, session_id)
}

// Whether the session is saved with just those dates.
spec fn has_dates(db: State, saved: Session, typed: Dates) -> Bool {
  saved.slot.evening == typed.evening
    and saved.starts_at == typed.starts_at
    and db.world.calendar.day_of(typed.first_day) == some(saved.slot.span.first)
    and saved.slot.span.days == typed.days
}

// Whether the evening is still to come, and the caller is at no table on it.
spec fn is_open(db: State, tx: Tx, evening: time.Date) -> Bool {
  db.world.clock(tx.now).date <= evening and every id: Text {
    db.sessions.row(id)?.slot.evening != evening or not db.is_at_table(tx.user_id, id)
  }
}
