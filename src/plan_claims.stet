// What the claims in plan.stet mean. Only proofs use this file.
part of plan

// There's a move for each delay and for nothing else, with its session's own dates and game master.
pub spec fn are_moves_of(db: State, user_id: Str, planned: Delays, found: [Move]) -> Bool {
  misses_none = every id: Text {
    planned.get(id) is none or any move in found { move.session_id == id }
  }

  misses_none and every move in found {
    db.sessions.row(move.session_id) is some(session)
      and planned.get(move.session_id)?.first == move.shift.first
      and move.shift.slot == session.slot
      and move.is_mine == (session.game_master_id == user_id)
  }
}

// The harm is a wedding that slips, a story that's rewritten as it's played, or one that goes
// backward or off the calendar.
pub spec fn is_harmless(db: State, clock: LocalTime, move: Move) -> Bool {
  db.sessions.row(move.session_id) is some(session)
    and not (session.is_fixed or session.is_canceled or session.has_started(clock))
    and session.slot.span.first < move.shift.first <= db.world.calendar.last_day()
}

pub spec fn own_shift(db: State, user_id: Str, planned: Delays, id: Text) -> Shift? {
  (session, delay) = (try db.sessions.row(id), try planned.get(id))
  if session.game_master_id != user_id { return none }
  Shift { slot: session.slot, first: delay.first }
}

// Whether those sessions start on those days, and nothing else has changed.
pub spec fn is_shifted(before: State, after: State, shifts: Shifts) -> Bool {
  identical(after, State { ..before, sessions: after.sessions }) and every id: Text {
    after.sessions.row(id) == shifted(before.sessions, shifts, id)
  }
}

spec fn shifted(sessions: Sessions, shifts: Shifts, id: Text) -> Session? {
  session = try sessions.row(id)
  starting_on(session, shifts.get(id)?.first else session.slot.span.first)
}

// The harm is a plan that changes as it's accepted, or leaves other flags than it said. Nothing
// calls this. It accepts by the real mutation, and compares what anyone is shown before and after.
// Since only the caller's moves go, and the rest stays, game masters can accept in any order.
pub fn plan_comes_true(
  user: User,
  edit db: State,
  edit tx: Tx,
  now: Now,
  seen: Seen<Shifts>,
) -> ProofOnly<Bool> {
  claim if succeeds and (old db).is_valid() and now == tx.now { result }

  earlier = copy db
  accept(edit db, edit tx, seen)
  (before, after) = (outlook(user, earlier, now), outlook(user, db, now))

  clock = db.world.clock(tx.now)
  (was, rest) = (find_delays(earlier, clock), find_delays(db, clock))
  prove delays.is_partly_moved(earlier, was, db)
  proof delays.plan_keeps_its_goal(earlier, db, clock, was, rest)
  prove every id: Text {
    if db.sessions.row(id)?.game_master_id == tx.user_id {
      rest.get(id) is none
    } else {
      rest.get(id)?.first == was.get(id)?.first and db.sessions.row(id) == earlier.sessions.row(id)
    }
  } by {
    prove delays.is_planned(earlier, clock, was, id) and delays.is_planned(db, clock, rest, id)
    prove as_planned(db, rest, id) == as_planned(earlier, was, id)
  }

  spec keeps_other_moves = every id: Text {
    every shift: Shift {
      has_move(after.moves, id, shift)
        == (has_move(before.moves, id, shift) and db.sessions.row(id)?.game_master_id != tx.user_id)
    }
  }

  spec leaves_same_flags = every which: FlagKey {
    lists(after.flags_left, which) == lists(before.flags_left, which)
  }

  proof_only(keeps_other_moves and leaves_same_flags)
}

// If there's no plan, the flags that are left are those that there are now.
fn outlook(user: User, db: State, now: Now) -> Plan {
  spec planned = find_delays(db, db.world.clock(now))
  claim succeeds and are_moves_of(db, user.id, planned, result.moves)
  claim succeeds and are_left(db, db.world.clock(now), planned, result.flags_left)

  if whole(user, db, now) is some(found) { return found }
  prove is_carried_out(db, planned, db)
  Plan { moves: [], flags_left: flags.all(user, db, now) }
}

// They're just the flags that would be due, were every session on its planned days.
pub spec fn are_left(db: State, clock: LocalTime, planned: Delays, left: [Flag]) -> Bool {
  any mended: State {
    is_carried_out(db, planned, mended)
      and if db.is_valid() {
        every which: FlagKey { lists(left, which) == is_due(mended, clock, which) }
      } else {
        true
      }
  }
}

spec fn is_carried_out(db: State, planned: Delays, mended: State) -> Bool {
  identical(mended, State { ..db, sessions: mended.sessions })
    and every id: Text { mended.sessions.row(id) == as_planned(db, planned, id) }
}

spec fn has_move(found: [Move], id: Text, shift: Shift) -> Bool {
  any move in found { move.session_id == id and move.shift == shift }
}
