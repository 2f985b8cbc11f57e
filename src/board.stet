// What the board and a session's own screen show.
import time
import zone { LocalTime }
import server/backend { Now, User }
import ../share/schedule { Dates, Slot }
import ./access
import ./account
import ./chronicle { Prose }
import ./parties { Member, Offer }
import ./sessions { Posting, dates_of }
import ./sign_ups { Booking }
import ./state { Session, State }
import ./suggested_start { earliest_start, is_earliest_start }

pub type Status = upcoming | played | canceled

// What every list says about a session.
pub data Summary {
  key id: Text,
  title: Text,
  destination: Text,
  game_master: Text,
  slot: Slot,
  starts_at: time.TimeOfDay,
  status: Status,
  extra_days: Int,  // how much longer it is than when it was posted
  is_fixed: Bool,
}

pub fn summary(db: State, id: Str, saved: Session, clock: LocalTime) -> Summary {
  Summary {
    id,
    title: saved.posting.title,
    destination: saved.posting.destination,
    game_master: account.name_of(db, saved.game_master_id),
    slot: saved.slot,
    starts_at: saved.starts_at,
    status: status(saved.is_canceled, has_passed: saved.has_passed(clock)),
    extra_days: max(0, saved.slot.span.days - saved.posted_days),
    is_fixed: saved.is_fixed,
  }
}

table status(is_canceled: Bool, has_passed: Bool) -> Status {
  true  | _     => :canceled
  false | true  => :played
  false | false => :upcoming
}

// A session with its party, as one user sees it. `is_open_to_me` says that it's still to come, and
// that they aren't at its table yet. Only then does it have `offers`.
pub data Listing {
  summary: Summary,
  seats: Int,
  party: List<Member>,
  is_run_by_me: Bool,
  is_open_to_me: Bool,
  offers: List<Offer>,
}

fn listing(db: State, user: User, id: Str, saved: Session, clock: LocalTime) -> Listing {
  about = summary(db, id, saved, clock)
  party = parties.members(db, user, id, saved, clock)
  is_run_by_me = access.runs(user, saved)
  is_open_to_me = about.status is :upcoming and not is_run_by_me and not party.any(it => it.is_mine)
  offers: List<Offer> = if is_open_to_me { parties.offers(db, user, id, clock) } else { [] }
  Listing { summary: about, seats: saved.posting.seats, party, is_run_by_me, is_open_to_me, offers }
}

// The sessions from tonight on, soonest first.
export query upcoming(user: User, db: State, now: Now) -> List<Listing> {
  clock = db.world.clock(now)
  access.sessions_from(db, user, clock.date)
    .map(((id, saved)) => listing(db, user, id, saved, clock))
    .sorted_by(it => (it.summary.slot.evening, it.summary.starts_at))
}

const just_played_count = 3

// The latest first.
export query just_played(user: User, db: State, now: Now) -> List<Summary> {
  clock = db.world.clock(now)
  var played =
    access.sessions_before(db, user, clock.date).filter(((_, saved)) => not saved.is_canceled)
  played.reverse()
  played.truncate(just_played_count)
  played.map(((id, saved)) => summary(db, id, saved, clock))
}

// `posting` and `dates` are what the game master's forms start from. `swaps` are those whom the
// user could bring in place of their character.
pub data SessionDetails {
  listing: Listing,
  booking: Booking,
  swaps: List<Offer>,
  posting: Posting,
  dates: Dates,
  recap: Prose,
  earliest_start: Int?,
  may_change: Bool,
  may_cancel: Bool,
}

export query session(user: User, db: State, now: Now, id: Text) -> SessionDetails {
  claim if succeeds {
    db.sessions.row(id) is some(row) and is_earliest_start(db, id, row, result.earliest_start)
  }

  saved = access.session(db, user, id)
  clock = db.world.clock(now)
  SessionDetails {
    listing: listing(db, user, id, saved, clock),
    booking: Booking { session_id: id, slot: saved.slot },
    swaps: parties.swaps(db, user, id, saved, clock),
    posting: saved.posting,
    dates: dates_of(saved, db.world.calendar),
    recap: saved.recap,
    earliest_start: earliest_start(db, id, saved),
    may_change: access.change_refusal(user.id, saved) is none,
    may_cancel: access.may_cancel(user.id, user.role, saved) and not saved.is_canceled,
  }
}

// The last story day that any session covers, which is where a new one is likely to follow on.
export query last_story_day(user: User, db: State) -> Int? {
  live_sessions = access.sessions(db, user).filter(((_, saved)) => not saved.is_canceled)
  live_sessions.map(((_, saved)) => saved.slot.span.last()).max()
}
