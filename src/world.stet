// The shared world: its name, its calendar, and the time zone that its real evenings are in.
import calls { Edit }
import time
import tzdata
import server/backend { Now, Staff, User }
import ./roles
import ./state { State }

pub type Phrase = state.Phrase
pub type World = state.World

// What the screens need in order to write dates.
pub data Setting { world: World, today: time.Date, has_sessions: Bool }

export query setting(_user: User, db: State, now: Now) -> Setting {
  today = db.world.clock(now).date
  Setting { world: db.world, today, has_sessions: db.sessions.size() > 0 }
}

// The world's screen awaits this, so only an admin gets to its form.
export query time_zones(staff: Staff) -> List<Text> {
  roles.check_at_least(staff.role, :admin)
  tzdata.names().sorted()
}

// allow(mass-assignment): An admin sets every part of the world.
export mutation update(staff: Staff, edit db: State, change: Edit<World>) -> World {
  roles.check_at_least(staff.role, :admin)
  world = change.over(db.world)
  if tzdata.load(world.time_zone) is none {
    fail calls.invalid("Choose a time zone from the list.", field: "time_zone")
  }

  is_resized = world.calendar.month_lengths() != db.world.calendar.month_lengths()
  if is_resized and db.sessions.size() > 0 {
    fail calls.invalid(
      "Sessions have been posted, and new month lengths would shift their story dates."
    )
  }

  db.world = world
  world
}
