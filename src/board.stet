// The lists of sessions.
import time
import server/backend { Now, User }
import ../share/schedule { Slot }
import ./access
import ./account
import ./state { Session, State }

pub type Status = upcoming | played | canceled

// What every list says about a session.
pub data Summary {
  key id: Text,
  title: Text,
  destination: Text,
  game_master: Text,
  slot: Slot,
  starts_at: time.TimeOfDay,
  status: Status,
}

pub fn summary(db: State, id: Str, session: Session, today: time.Date) -> Summary {
  Summary {
    id,
    title: session.posting.title,
    destination: session.posting.destination,
    game_master: account.name_of(db, session.game_master_id),
    slot: session.slot,
    starts_at: session.starts_at,
    status: status(session.is_canceled, has_passed: session.slot.evening < today),
  }
}

table status(is_canceled: Bool, has_passed: Bool) -> Status {
  true  | _     => :canceled
  false | true  => :played
  false | false => :upcoming
}

pub data Listing { summary: Summary, seats: Int, is_run_by_me: Bool }

// The sessions from tonight on, soonest first.
export query upcoming(user: User, db: State, now: Now) -> List<Listing> {
  today = db.world.today(now)
  listings = access.sessions_from(db, user, today).map(((id, session)) => Listing {
    summary: summary(db, id, session, today),
    seats: session.posting.seats,
    is_run_by_me: access.runs(user, session),
  })

  listings.sorted_by(listing => (listing.summary.slot.evening, listing.summary.starts_at))
}

// The last story day that any session covers, which is where a new one is likely to follow on.
export query last_story_day(user: User, db: State) -> Int? {
  live_sessions = access.sessions(db, user).filter(((_, session)) => not session.is_canceled)
  live_sessions.map(((_, session)) => session.slot.span.last()).max()
}
