// What the claims in delays.stet mean. Only proofs use this file.
part of delays

// The plan, as NOTES.md has it. This shares no code with the search.
pub spec fn is_plan(db: State, clock: LocalTime, delays: Delays) -> Bool {
  every id: Text { is_planned(db, clock, delays, id) }
}

pub spec fn is_planned(db: State, clock: LocalTime, delays: Delays, id: Text) -> Bool {
  session = db.sessions.row(id) else return delays.get(id) is none
  Slot { evening, span } = session.slot
  is_still_to_start =
    clock.date < evening or (clock.date == evening and clock.time < session.starts_at)
  must_move = is_still_to_start
    and not session.is_fixed
    and is_party_away(db, delays, id, evening, span.first)
    and not is_party_away(db, delays, id, evening, db.world.calendar.last_day())

  delay = delays.get(id) else return not must_move
  must_move
    and span.first < delay.first
    and is_party_away(db, delays, id, evening, delay.first - 1)
    and not is_party_away(db, delays, id, evening, delay.first)
    and every who: Text {
      delay.character_ids.has(who)
        == (is_in(db, who, id) and is_away(db, delays, who, evening, span.first))
    }
}

spec fn is_party_away(db: State, delays: Delays, id: Text, evening: time.Date, day: Int) -> Bool {
  any who: Text {
    is_in(db, who, id) and is_away(db, delays, who, evening, day)
  }
}

// Whether the character has a session before that evening which is planned to end on or after that
// story day.
spec fn is_away(db: State, delays: Delays, who: Text, evening: time.Date, day: Int) -> Bool {
  any id: Text {
    is_in(db, who, id) and is_before(db, id, evening) and day < day_after(db, delays, id)
  }
}

// Nobody is in a session that's canceled.
spec fn is_in(db: State, who: Text, id: Text) -> Bool {
  db.sessions.row(id)?.is_canceled == false
    and any player_id: Text { db.sign_ups.row((id, player_id))?.character_id == who }
}

spec fn is_before(db: State, id: Text, evening: time.Date) -> Bool {
  db.sessions.row(id) is some(session) and session.slot.evening < evening
}

// The story day after the session's planned days.
spec fn day_after(db: State, delays: Delays, id: Text) -> Int {
  span = db.sessions.row(id)?.slot.span else return 0
  (delays.get(id)?.first else span.first) + span.days
}

// ## Making some of the moves

pub spec fn starting_on(session: Session, first: Day) -> Session {
  Session { ..session, slot: Slot { ..session.slot, span: Span { ..session.slot.span, first } } }
}

// The session as it would be once every move is made.
pub spec fn as_planned(db: State, delays: Delays, id: Text) -> Session? {
  session = try db.sessions.row(id)
  starting_on(session, delays.get(id)?.first else session.slot.span.first)
}

// Whether nothing has changed, except that some sessions have gone to their planned days.
pub spec fn is_partly_moved(before: State, delays: Delays, after: State) -> Bool {
  identical(after, State { ..before, sessions: after.sessions }) and every id: Text {
    after.sessions.row(id) == before.sessions.row(id)
      or after.sessions.row(id) == as_planned(before, delays, id)
  }
}

// Whichever moves are made first, each session is still planned for the same days.
pub proof fn plan_keeps_its_goal(
  before: State,
  after: State,
  clock: LocalTime,
  was: Delays,
  now: Delays,
) {
  require is_plan(before, clock, was) and is_plan(after, clock, now)
  require is_partly_moved(before, was, after)
  claim every id: Text { as_planned(after, now, id) == as_planned(before, was, id) }

  prove every id: Text { as_planned(after, now, id) == as_planned(before, was, id) } by {
    ends_alike(before, after, clock, was, now, id, rank(before, id))
  }
}

// A number that's smaller for a session on an earlier evening.
spec fn rank(db: State, id: Text) -> Int {
  claim 0 <= result

  evening = db.sessions.row(id)?.slot.evening else return 0
  (Int(evening.year) * 13 + Int(evening.month)) * 32 + Int(evening.day)
}

// This goes by induction on the evenings.
proof fn ends_alike(
  before: State,
  after: State,
  clock: LocalTime,
  was: Delays,
  now: Delays,
  id: Text,
  bound: Int,
) {
  require is_plan(before, clock, was) and is_plan(after, clock, now)
  require is_partly_moved(before, was, after) and rank(before, id) <= bound
  claim day_after(after, now, id) == day_after(before, was, id)

  if before.sessions.row(id) is some(session) {
    evening = session.slot.evening
    prove every other: Text {
      if is_before(before, other, evening) {
        day_after(after, now, other) == day_after(before, was, other)
      }
    } by {
      if bound > 0 { ends_alike(before, after, clock, was, now, other, bound - 1) }
    }

    prove every other: Text {
      is_before(after, other, evening) == is_before(before, other, evening)
    }

    prove every who: Text {
      every other: Text { is_in(after, who, other) == is_in(before, who, other) }
    }

    prove every who: Text {
      every day: Int {
        is_away(after, now, who, evening, day) == is_away(before, was, who, evening, day)
      }
    }

    prove every day: Int {
      is_party_away(after, now, id, evening, day) == is_party_away(before, was, id, evening, day)
    }

    prove is_planned(before, clock, was, id) and is_planned(after, clock, now, id)
  }
}

// ## For the steps of the search

spec fn says_away(back_on: Returns, who: Text, day: Int) -> Bool {
  back_on.get(who) is some(back) and day < back
}

// Whether `back_on` covers just the sessions before that evening.
spec fn is_ready_for(db: State, delays: Delays, back_on: Returns, evening: time.Date) -> Bool {
  every who: Text {
    every day: Int {
      says_away(back_on, who, day) == is_away(db, delays, who, evening, day)
    }
  }
}

// Whether the session is on one of the first `count` evenings.
spec fn is_done(db: State, id: Text, in_order: [time.Date], count: Int) -> Bool {
  db.sessions.row(id) is some(session)
    and (count >= in_order.size or (0 <= count and session.slot.evening < in_order[count]))
}

spec fn is_planned_so_far(
  db: State,
  clock: LocalTime,
  delays: Delays,
  in_order: [time.Date],
  count: Int,
) -> Bool {
  every id: Text {
    if is_done(db, id, in_order, count) {
      is_planned(db, clock, delays, id)
    } else {
      delays.get(id) is none
    }
  }
}

spec fn has_returns_so_far(
  db: State,
  delays: Delays,
  back_on: Returns,
  in_order: [time.Date],
  count: Int,
) -> Bool {
  every who: Text {
    every day: Int {
      says_away(back_on, who, day) == any id: Text {
        is_in(db, who, id) and is_done(db, id, in_order, count) and day < day_after(db, delays, id)
      }
    }
  }
}

// `done` has the sessions of that evening which are planned too.
spec fn is_planned_up_to(
  db: State,
  clock: LocalTime,
  delays: Delays,
  evening: time.Date,
  done: [Text],
) -> Bool {
  every id: Text {
    if is_before(db, id, evening) or done.has(id) {
      is_planned(db, clock, delays, id)
    } else {
      delays.get(id) is none
    }
  }
}

spec fn says_party_away(db: State, back_on: Returns, id: Text, day: Int) -> Bool {
  any who: Text { is_in(db, who, id) and says_away(back_on, who, day) }
}

// This is `is_planned`, but it takes the word of `back_on` for who is away.
spec fn follows_returns(
  db: State,
  clock: LocalTime,
  back_on: Returns,
  id: Text,
  found: Delay?,
) -> Bool {
  session = db.sessions.row(id) else return false
  first = session.slot.span.first
  must_move = not session.has_started(clock)
    and not session.is_fixed
    and says_party_away(db, back_on, id, first)
    and not says_party_away(db, back_on, id, db.world.calendar.last_day())

  delay = found else return not must_move
  must_move
    and first < delay.first
    and says_party_away(db, back_on, id, delay.first - 1)
    and not says_party_away(db, back_on, id, delay.first)
    and every who: Text {
      delay.character_ids.has(who) == (is_in(db, who, id) and says_away(back_on, who, first))
    }
}

// A session's plan only depends on those of earlier evenings.
proof fn later_delays_dont_matter(db: State, a: Delays, b: Delays, evening: time.Date) {
  require every id: Text {
    if is_before(db, id, evening) { a.get(id) == b.get(id) }
  }

  claim every who: Text {
    every day: Int {
      is_away(db, a, who, evening, day) == is_away(db, b, who, evening, day)
    }
  }
}

proof fn stays_planned(
  db: State,
  clock: LocalTime,
  a: Delays,
  b: Delays,
  id: Text,
  evening: time.Date,
) {
  require is_planned(db, clock, a, id) and a.get(id) == b.get(id)
  require db.sessions.row(id) is some(session) and session.slot.evening <= evening
  require every other: Text {
    if is_before(db, other, evening) { a.get(other) == b.get(other) }
  }

  claim is_planned(db, clock, b, id)

  if db.sessions.row(id) is some(session) {
    later_delays_dont_matter(db, a, b, session.slot.evening)
  }
}

proof fn one_more_is_planned(
  db: State,
  clock: LocalTime,
  a: Delays,
  b: Delays,
  back_on: Returns,
  evening: time.Date,
  done: [Text],
  id: Text,
) {
  require is_ready_for(db, a, back_on, evening) and is_planned_up_to(db, clock, a, evening, done)
  require db.sessions.row(id)?.slot.evening == evening
  require every other in done { db.sessions.row(other)?.slot.evening == evening }
  require follows_returns(db, clock, back_on, id, b.get(id))
  require every other: Text { other == id or a.get(other) == b.get(other) }
  claim is_ready_for(db, b, back_on, evening)
  claim every other: Text {
    if other == id or is_before(db, other, evening) or done.has(other) {
      is_planned(db, clock, b, other)
    }
  }

  later_delays_dont_matter(db, a, b, evening)
  prove is_ready_for(db, b, back_on, evening)
  prove every day: Int {
    says_party_away(db, back_on, id, day) == is_party_away(db, b, id, evening, day)
  }

  prove is_planned(db, clock, b, id)
  prove every other: Text {
    if other != id and (is_before(db, other, evening) or done.has(other)) {
      is_planned(db, clock, b, other)
    }
  } by {
    stays_planned(db, clock, a, b, other, evening)
  }
}
