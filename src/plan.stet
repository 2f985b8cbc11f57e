// The plan that mends a chain of sessions. Like the flags, it isn't saved, but is worked out each
// time.
part plan_claims

import calls { Seen }
import time
import zone { LocalTime }
import server/backend { Now, Tx, User }
import ../share/calendar { Day }
import ../share/schedule { Slot }
import ./access
import ./account
import ./delays { Delays, as_planned, find_delays, starting_on }
import ./flags { Flag, FlagKey, is_due, lists }
import ./state { Session, Sessions, State }

// Where a session is now, and the first story day that's planned for it.
pub data Shift { slot: Slot, first: Day }

// By session.
pub type Shifts = Map<Text, Shift>

// `characters` has the names of those who wouldn't be back by its present start.
pub data Move {
  key session_id: Text,
  shift: Shift,
  title: Text,
  game_master: Text,
  starts_at: time.TimeOfDay,
  characters: List<Text>,
  is_mine: Bool,
}

// `flags_left` are those that there would be once every move is made.
pub data Plan { moves: List<Move>, flags_left: List<Flag> }

// They're in the order of their evenings and starting times.
export query moves(user: User, db: State, now: Now) -> List<Move> {
  spec clock = db.world.clock(now)
  claim succeeds and are_moves_of(db, user.id, find_delays(db, clock), result)
  claim succeeds and every move in result { is_harmless(db, clock, move) }

  due = find_delays(db, db.world.clock(now))
  found = due.keys().map(session_id => {
    (session, delay) = (db.session(session_id), due[session_id])
    Move {
      session_id,
      shift: Shift { slot: session.slot, first: delay.first },
      title: session.posting.title,
      game_master: account.name_of(db, session.game_master_id),
      starts_at: session.starts_at,
      characters: db.names_in_order(delay.character_ids),
      is_mine: access.runs(user, session),
    }
  })

  prove are_moves_of(db, user.id, due, found)
  prove every move in found { is_harmless(db, clock, move) } by {
    prove delays.is_planned(db, clock, due, move.session_id)
  }

  found.sorted_by(it => (it.shift.slot.evening, it.starts_at))
}

// There's no plan if no session has to move.
export query whole(user: User, db: State, now: Now) -> Plan? {
  spec due = find_delays(db, db.world.clock(now))
  claim succeeds and (result is none) == due.is_empty()
  claim succeeds
    and if result is some(found) {
      are_moves_of(db, user.id, due, found.moves)
        and are_left(db, db.world.clock(now), due, found.flags_left)
    }

  planned = moves(user, db, now)
  if planned.is_empty() { return none }
  mended = with_moves(db, planned)
  prove is_carried_out(db, due, mended) and if db.is_valid() { mended.is_valid() }
  Plan { moves: planned, flags_left: flags.all(user, mended, now) }
}

// A copy of the campaign, which is never saved.
fn with_moves(db: State, planned: [Move]) -> State {
  claim every due: Delays {
    every user_id: Text {
      if are_moves_of(db, user_id, due, planned) { is_carried_out(db, due, result) }
    }
  }

  var mended = copy db
  make_shifts(edit mended.sessions, Map.of(planned, it => (it.session_id, it.shift)))
  mended
}

// The plan as it would be if the session had those dates. Its starting time matters too, since that
// decides whether it has started.
export query preview(
  user: User,
  db: State,
  now: Now,
  session_id: Text,
  slot: Slot,
  starts_at: time.TimeOfDay,
) -> Plan? {
  redated = Session { ..access.session(db, user, session_id), slot, starts_at }
  whole(user, db.with_session(session_id, redated), now)
}

// Makes all of the caller's moves. `seen` has those that they were shown.
export mutation accept(edit db: State, edit tx: Tx, seen: Seen<Shifts>) {
  // It goes through just when they were shown all of their moves, as those are now.
  spec planned = find_delays(old db, (old db).world.clock((old tx).now))
  claim succeeds == every id: Text {
    seen.value.get(id) == own_shift(old db, tx.user_id, planned, id)
  }

  claim if succeeds { is_shifted(old db, db, seen.value) } else { identical(db, old db) }

  own = own_shifts(db, tx)
  seen.check_unchanged(own, message: "Your part of the plan has changed, so nothing was moved.")
  make_shifts(edit db.sessions, own)
}

fn own_shifts(db: State, tx: Tx) -> Shifts {
  spec planned = find_delays(db, db.world.clock(tx.now))
  claim every id: Text { result.get(id) == own_shift(db, tx.user_id, planned, id) }

  var own: Shifts = Map()
  due = find_delays(db, db.world.clock(tx.now))
  for id, delay in due {
    invariant every it: Text {
      own.get(it) == if _rest.has(it) { none } else { own_shift(db, tx.user_id, planned, it) }
    }

    prove delays.is_planned(db, db.world.clock(tx.now), planned, id)
    session = db.session(id)
    if access.change_refusal(tx.user_id, session) is none {
      own[id] = Shift { slot: session.slot, first: delay.first }
    }
  }

  own
}

// This takes just the one table, so that privacy.stet can prove that no note affects it.
fn make_shifts(edit sessions: Sessions, shifts: Shifts) {
  claim every id: Text { sessions.row(id) == shifted(old sessions, shifts, id) }

  for id, shift in shifts {
    invariant every it: Text {
      sessions.row(it)
        == if _rest.has(it) { (old sessions).row(it) } else { shifted(old sessions, shifts, it) }
    }

    var session = sessions.get(id) else panic("a session is never deleted")
    session.slot.span.first = shift.first
    sessions.put(id, session)
  }
}
