// These tests break each rule on purpose. The mutations never do, so nothing else would notice if a
// rule were weakened or removed.
import ../share/schedule { Span }

// Ann plays Wren. Gia runs "tower" on March 5, which covers the story days from 10 to 14.
fn sample() -> State {
  var db = State {}
  db.characters.put("wren", played_by("ann"))
  db.sessions.put("tower", run_by("gia", 5, 10))
  db
}

// A session of five story days.
fn run_by(game_master_id: Str, evening: Int, first: Int) -> Session {
  Session {
    game_master_id,
    posting: Posting { title: "A", destination: "B" },
    slot: Slot {
      evening: time.Date { year: 2027, month: 3, day: evening },
      span: Span { first, days: 5 },
    },
    starts_at: time.TimeOfDay.from_ms_since_midnight(0),
    planned_days: 5,
  }
}

fn played_by(player_id: Str) -> Character {
  Character { player_id, profile: Profile { name: "A" } }
}

// Returns whether the rules let `user_id` make this edit to the sample.
fn is_allowed(user_id: Str, role: Role = :player, make_edit: fn(edit State)) -> Bool {
  before = sample()
  var after = copy before, tx = saved_state.fake_tx(user_id, Moment.epoch(), role.rank())
  make_edit(edit after)
  saved_state.run_rules(before, after, edit tx)
  tx.broken_rule is none
}

test "only staff can set someone else's name" {
  expect is_allowed("ann", db => db.names.put("ann", "Ann"))
  expect not is_allowed("bo", db => db.names.put("ann", "Ann"))
  expect is_allowed("bo", :game_master, db => db.names.put("ann", "Ann"))
}

test "only its player makes or changes a character, and nobody deletes one" {
  expect is_allowed("bo", db => db.characters.put("new", played_by("bo")))
  expect not is_allowed("bo", :admin, db => db.characters.put("new", played_by("ann")))
  expect not is_allowed(each("ann", "bo"), db => db.characters.put("wren", played_by("bo")))
  expect not is_allowed(each("ann", "bo"), db => db.characters.remove("wren"))
}

test "only an admin changes the world" {
  expect is_allowed("bo", :admin, db => { db.world.name = "Mine" })
  expect not is_allowed("bo", :game_master, db => { db.world.name = "Mine" })
}

test "once there's a session, the months keep their lengths" {
  expect is_allowed("bo", :admin, db => { db.world.calendar.months[0].name = "Ice" })
  expect not is_allowed("bo", :admin, db => { db.world.calendar.months[0].days = 31 })
}

test "only a game master posts a session, only they change it, and nobody deletes one" {
  expect is_allowed("hal", :game_master, db => db.sessions.put("new", run_by("hal", 5, 10)))
  expect not is_allowed("bo", db => db.sessions.put("new", run_by("bo", 5, 10)))
  expect not is_allowed("hal", :admin, db => db.sessions.put("new", run_by("gia", 6, 10)))

  expect is_allowed("gia", db => db.sessions.put("tower", run_by("gia", 6, 11)))
  expect not is_allowed("hal", :admin, db => db.sessions.put("tower", run_by("gia", 5, 11)))
  expect not is_allowed(
    each("gia", "hal"),
    :admin,
    db => db.sessions.put("tower", run_by("hal", 5, 10)),
  )
  expect not is_allowed("gia", :admin, db => db.sessions.remove("tower"))
}

test "a session only goes where its game master is free" {
  expect is_allowed("gia", :game_master, db => db.sessions.put("new", run_by("gia", 6, 10)))
  expect not is_allowed("gia", :game_master, db => db.sessions.put("new", run_by("gia", 5, 20)))
}
