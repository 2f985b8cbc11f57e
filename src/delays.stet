// Works out the plan, which puts each session off until its party is back from their earlier ones.
part delay_claims

import time
import zone { LocalTime }
import ../share/calendar { Day }
import ../share/schedule { Slot, Span }
import ./state { Session, State }

// A session's planned first day, and the characters who wouldn't be back by its present one.
pub data Delay { first: Day, character_ids: List<Text> }

// By session. One that stays where it is has none.
pub type Delays = Map<Text, Delay>

// By character, the day after the last of their planned days so far.
type Returns = Map<Text, Int>

pub fn find_delays(db: State, clock: LocalTime) -> Delays {
  claim is_plan(db, clock, result)

  var delays: Delays = Map(), back_on: Returns = Map()
  in_order = evenings(db)
  for at, evening in in_order {
    invariant is_planned_so_far(db, clock, delays, in_order, at)
    invariant has_returns_so_far(db, delays, back_on, in_order, at)

    ids = db.sessions.all_with_key(it => it.evening, evening).keys()
    prove every id: Text {
      ids.has(id) == (db.sessions.row(id)?.slot.evening == evening)
    }

    prove every id: Text { is_done(db, id, in_order, at) == is_before(db, id, evening) }
    prove every id: Text {
      is_done(db, id, in_order, at + 1) == (is_before(db, id, evening) or ids.has(id))
    }

    prove is_ready_for(db, delays, back_on, evening)

    // Sessions on one evening don't push each other, so all are planned before any party sets out.
    for done, id in ids {
      invariant is_ready_for(db, delays, back_on, evening)
      invariant is_planned_up_to(db, clock, delays, evening, ids[..done])

      spec earlier = delays
      if delay_of(db, clock, id, back_on) is some(delay) { delays[id] = delay }
      proof one_more_is_planned(db, clock, earlier, delays, back_on, evening, ids[..done], id)
    }

    set_out(db, delays, ids, edit back_on)
  }

  delays
}

// Each evening that has a session, in order.
fn evenings(db: State) -> List<time.Date> {
  claim every id: Text {
    if db.sessions.row(id) is some(session) { result.has(session.slot.evening) }
  }

  claim every i in 0..result.size {
    every j in 0..i { result[j] < result[i] }
  }

  Set.of(db.sessions.all().map(row => row.value().slot.evening)).keys().sorted()
}

// Returns none if the session needn't move, or can't.
fn delay_of(db: State, clock: LocalTime, id: Text, back_on: Returns) -> Delay? {
  claim follows_returns(db, clock, back_on, id, result)

  session = db.session(id)
  if session.is_canceled or session.is_fixed or session.has_started(clock) { return none }
  late = db.party(id).filter(it => back_on.get(it) is some(day) and session.slot.span.first < day)
  prove every who: Text {
    late.has(who) == (is_in(db, who, id) and says_away(back_on, who, session.slot.span.first))
  }

  first = try late.map(it => back_on[it]).max()
  prove every who in late { not says_away(back_on, who, first) }
  prove any who in late { back_on.get(who) == some(first) }
  if first > db.world.calendar.last_day() { return none }
  Delay { first, character_ids: late }
}

// Keeps each session's party away until its planned days are over.
fn set_out(db: State, delays: Delays, ids: [Text], edit back_on: Returns) {
  claim every who: Text {
    every day: Int {
      says_away(back_on, who, day)
        == (says_away(old back_on, who, day)
          or any id in ids { is_in(db, who, id) and day < day_after(db, delays, id) })
    }
  }

  for at, id in ids {
    invariant every who: Text {
      every day: Int {
        says_away(back_on, who, day)
          == (says_away(old back_on, who, day)
            or any it in ids[..at] { is_in(db, who, it) and day < day_after(db, delays, it) })
      }
    }

    session = db.session(id)
    if session.is_canceled { continue }
    span = session.slot.span
    keep_away(db.party(id), (delays.get(id)?.first else span.first) + span.days, edit back_on)
  }
}

fn keep_away(party: [Text], until: Int, edit back_on: Returns) {
  claim every who: Text {
    every day: Int {
      says_away(back_on, who, day)
        == (says_away(old back_on, who, day) or (party.has(who) and day < until))
    }
  }

  for who in party { back_on[who] = max(until, back_on.get(who) else until) }
}
