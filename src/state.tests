// These tests break each rule on purpose. The mutations never do, so nothing else would notice if a
// rule were weakened or removed.
import ../share/schedule { Span }

// Ann plays Wren. Gia runs "tower" on March 5 at 19:00, which covers the story days from 10 to 14,
// and Wren is in its party.
fn sample() -> State {
  var db = State {}
  db.characters.put("wren", played_by("ann"))
  db.sessions.put("tower", run_by("gia", 5, 10))
  db.sign_ups.put(("tower", "ann"), SignUp { character_id: "wren" })
  db
}

// A session of five story days.
fn run_by(game_master_id: Str, evening: Int, first: Int) -> Session {
  Session {
    game_master_id,
    posting: Posting { title: "A", destination: "B" },
    slot: Slot {
      evening: time.Date { year: 2027, month: 3, day: evening },
      span: Span { first, days: 5 },
    },
    starts_at: time.TimeOfDay { hour: 19, minute: 0, second: 0, ms: 0 },
    posted_days: 5,
  }
}

fn played_by(player_id: Str) -> Character {
  Character { player_id, profile: Profile { name: "A" } }
}

const now = Moment.from_ms(1_803_891_600_000)  // March 1, 2027

// Returns whether the rules let `user_id` make this edit to the sample.
fn is_allowed(user_id: Str, role: Role = :player, make_edit: fn(edit State)) -> Bool {
  allows(sample(), user_id, role, make_edit)
}

fn allows(before: State, user_id: Str, role: Role, make_edit: fn(edit State)) -> Bool {
  allows_at(now, before, user_id, role, make_edit)
}

fn allows_at(
  at: Moment,
  before: State,
  user_id: Str,
  role: Role,
  make_edit: fn(edit State),
) -> Bool {
  var after = copy before, tx = saved_state.fake_tx(user_id, at, role.rank())
  make_edit(edit after)
  saved_state.run_rules(before, after, edit tx)
  tx.broken_rule is none
}

// The evening of "tower" begins and ends at these moments.
const tower_begins = Moment.from_ms(1_804_204_800_000)
const tower_ends = Moment.from_ms(1_804_291_200_000)

test "only staff can set someone else's name" {
  expect is_allowed("ann", db => db.names.put("ann", "Ann"))
  expect not is_allowed("bo", db => db.names.put("ann", "Ann"))
  expect is_allowed("bo", :game_master, db => db.names.put("ann", "Ann"))
}

test "only staff send or end an invitation, and nobody sends one as someone else" {
  expect is_allowed("gia", :game_master, db => db.inviters.put("gus", "gia"))
  expect not is_allowed("gia", :admin, db => db.inviters.put("gus", "hal"))
  expect not is_allowed("ann", db => db.inviters.put("gus", "ann"))

  var before = sample()
  before.inviters.put("gus", "gia")
  expect allows(before, "hal", :game_master, db => db.inviters.remove("gus"))
  expect not allows(before, "ann", :player, db => db.inviters.remove("gus"))
}

test "only its player makes or changes a character, and nobody deletes one" {
  expect is_allowed("bo", db => db.characters.put("new", played_by("bo")))
  expect not is_allowed("bo", :admin, db => db.characters.put("new", played_by("ann")))
  expect not is_allowed(each("ann", "bo"), db => db.characters.put("wren", played_by("bo")))
  expect not is_allowed(each("ann", "bo"), db => db.characters.remove("wren"))
}

test "no player adds characters without end" {
  var before = sample()
  count = each(199, 200, 201)
  for i in 0..count {
    before.characters.put("{i}", Character { ..played_by("bo"), is_retired: true })
  }

  expect allows(before, "bo", :admin, db => db.characters.put("new", played_by("bo")))
    == (count == 199)

  // It doesn't stop them from changing one that they have, or anyone else from adding one.
  expect allows(before, "bo", :player, db => db.characters.put("0", played_by("bo")))
  expect allows(before, "ann", :player, db => db.characters.put("new", played_by("ann")))
}

fn retire_wren(edit db: State) {
  db.characters.put("wren", Character { ..played_by("ann"), is_retired: true })
}

test "a character only retires once they have no session to come" {
  expect not allows_at(tower_ends - 1ms, sample(), "ann", :player, retire_wren)
  expect allows_at(tower_ends, sample(), "ann", :player, retire_wren)

  var called_off = sample()
  called_off.sessions.put("tower", canceled(10))
  expect allows(called_off, "ann", :player, retire_wren)
}

test "only an admin changes the world" {
  expect is_allowed("bo", :admin, db => { db.world.name = "Mine" })
  expect not is_allowed("bo", :game_master, db => { db.world.name = "Mine" })
}

test "once there's a session, the months keep their lengths" {
  expect is_allowed("bo", :admin, db => { db.world.calendar.months[0].name = "Ice" })
  expect not is_allowed("bo", :admin, db => { db.world.calendar.months[0].days = 31 })
}

test "only its game master posts or changes a session, though an admin may cancel it" {
  expect is_allowed("hal", :game_master, db => db.sessions.put("new", run_by("hal", 5, 10)))
  expect not is_allowed("bo", db => db.sessions.put("new", run_by("bo", 5, 10)))
  expect not is_allowed("hal", :admin, db => db.sessions.put("new", run_by("gia", 6, 10)))

  expect is_allowed("gia", db => db.sessions.put("tower", run_by("gia", 6, 11)))
  expect not is_allowed("hal", :admin, db => db.sessions.put("tower", run_by("gia", 5, 11)))
  expect not is_allowed(
    each("gia", "hal"),
    :admin,
    db => db.sessions.put("tower", run_by("hal", 5, 10)),
  )
  expect not is_allowed("gia", :admin, db => db.sessions.remove("tower"))

  expect is_allowed("hal", :admin, db => db.sessions.put("tower", canceled(10)))
  expect not is_allowed("hal", :admin, db => db.sessions.put("tower", canceled(11)))
  expect not is_allowed("hal", :game_master, db => db.sessions.put("tower", canceled(10)))
}

fn canceled(first: Int) -> Session { Session { ..run_by("gia", 5, first), is_canceled: true } }

test "only a game master or an admin puts a past session back on the board" {
  (role, moved) = (each(Role.player, Role.game_master, Role.admin), run_by("gia", each(6, 20), 10))
  expect allows_at(tower_ends - 1ms, sample(), "gia", role, db => db.sessions.put("tower", moved))
  expect allows_at(tower_ends, sample(), "gia", role, db => db.sessions.put("tower", moved))
    == (role != :player)
}

test "a canceled session stays as it is" {
  var before = sample()
  before.sessions.put("tower", canceled(10))
  expect not allows(before, "gia", :admin, db => db.sessions.put("tower", run_by("gia", 5, 10)))
}

test "a session only goes where its game master is free" {
  expect is_allowed("gia", :game_master, db => db.sessions.put("new", run_by("gia", 6, 10)))
  expect not is_allowed("gia", :game_master, db => db.sessions.put("new", run_by("gia", 5, 20)))
}

test "no session is put on an evening that has passed" {
  (id, session) = (each("new", "tower"), run_by("gia", 4, 10))
  expect allows_at(tower_begins - 1ms, sample(), "gia", :admin, db => db.sessions.put(id, session))
  expect not allows_at(tower_begins, sample(), "gia", :admin, db => db.sessions.put(id, session))

  // One that's already there can still change its story days.
  retold = run_by("gia", 5, 11)
  expect allows_at(tower_ends, sample(), "gia", :player, db => db.sessions.put("tower", retold))
}

test "an evening passes at midnight in the world's time zone" {
  var before = sample()
  (time_zone, offset) = each(("America/Chicago", -6h), ("Pacific/Kiritimati", 14h))
  before.world.time_zone = time_zone
  expect not allows_at(tower_ends - offset - 1ms, before, "ann", :player, retire_wren)
  expect allows_at(tower_ends - offset, before, "ann", :player, retire_wren)
}

test "a recap waits for its session's evening" {
  told = Session { ..run_by("gia", 5, 10), recap: "They won." }
  expect allows_at(tower_begins, sample(), "gia", :player, db => db.sessions.put("tower", told))
  expect not allows_at(
    tower_begins - 1ms,
    sample(),
    "gia",
    :admin,
    db => db.sessions.put("tower", told),
  )

  foretold = Session { ..run_by("gia", 6, 15), recap: "They won." }
  expect not is_allowed("gia", :admin, db => db.sessions.put("new", foretold))
}

test "a recap doesn't get ahead of its evening by a move" {
  var before = sample()
  before.sessions.put("tower", Session { ..run_by("gia", 5, 10), recap: "They won." })
  moved = Session { ..run_by("gia", 9, 10), recap: "They won." }
  expect not allows_at(tower_begins, before, "gia", :admin, db => db.sessions.put("tower", moved))

  // One that's already ahead can still be moved.
  expect allows_at(
    tower_begins - 1ms,
    before,
    "gia",
    :player,
    db => db.sessions.put("tower", moved),
  )
}

test "once its evening has come, a session with a recap keeps that evening and isn't canceled" {
  var before = sample()
  recap: Prose = each("", " ", "They won.")
  told = Session { ..run_by("gia", 5, 10), recap }
  before.sessions.put("tower", told)
  (at, user_id, lost) = each(
    (tower_begins, "gia", Session { ..told, is_canceled: true }),
    (tower_ends, "hal", Session { ..told, is_canceled: true }),
    (tower_ends, "gia", Session { ..run_by("gia", 6, 10), recap }),
    (tower_ends, "gia", run_by("gia", 6, 10)),
  )
  expect allows_at(at, before, user_id, :admin, db => db.sessions.put("tower", lost))
    == (recap != "They won.")

  retold = Session { ..run_by("gia", 5, 11), recap }
  expect allows_at(at, before, "gia", :player, db => db.sessions.put("tower", retold))
}

// Returns whether the rules let `user_id` sign Ann's Wren up for this session too.
fn may_also_join(session: Session, user_id: Str = "ann", player_id: Str = "ann") -> Bool {
  var before = sample()
  before.sessions.put("crypt", session)
  allows(before, user_id, :admin, db => db.sign_ups.put(("crypt", player_id), SignUp {
    character_id: "wren",
  }))
}

test "players sign up only their own characters" {
  expect may_also_join(run_by("hal", 6, 15))
  expect not may_also_join(
    run_by("hal", 6, 15),
    user_id: each("bo", "hal"),
    player_id: each("ann", "bo"),
  )
}

test "a retired character isn't signed up" {
  var before = sample()
  is_retired = each(false, true)
  before.characters.put("pell", Character { ..played_by("ann"), is_retired })
  before.sessions.put("crypt", run_by("hal", 6, 15))

  // Pell takes a new seat, or Wren's.
  (id, pell) = (each("crypt", "tower"), SignUp { character_id: "pell" })
  expect allows(before, "ann", :admin, db => db.sign_ups.put((id, "ann"), pell)) != is_retired
}

test "no sign-up puts a character in two places, or sends them backward" {
  (evening, first) = each((6, 14), (4, 6), (6, 1), (4, 20))
  expect not may_also_join(run_by("hal", evening, first))
}

test "no sign-up puts a person at two tables on one evening" {
  expect not may_also_join(run_by("hal", 5, 15))
  expect not may_also_join(run_by("ann", 6, 15))
}

test "nobody signs up for a session that's canceled or past" {
  expect not may_also_join(Session { ..run_by("hal", 6, 15), is_canceled: true })
  var past = run_by("hal", 1, 1)
  expect may_also_join(past)
  past.slot.evening = time.Date { year: 2027, month: 2, day: 28 }
  expect not may_also_join(past)
}

test "only its player or the game master takes a character out of a party" {
  expect is_allowed(each("ann", "gia"), db => db.sign_ups.remove(("tower", "ann")))
  expect not is_allowed("hal", :admin, db => db.sign_ups.remove(("tower", "ann")))
}

fn take_out_wren(edit db: State) { db.sign_ups.remove(("tower", "ann")) }

test "once a session has started, only its game master takes a character out" {
  var before = sample()
  (time_zone, offset) = each(("UTC", 0h), ("America/New_York", -5h), ("Pacific/Kiritimati", 14h))
  before.world.time_zone = time_zone
  start = tower_begins + 19h - offset
  expect allows_at(start - 1ms, before, "ann", :player, take_out_wren)

  later = start + each(0h, 5h - 1ms, 5h, 20h)
  expect not allows_at(later, before, "ann", :admin, take_out_wren)
  expect allows_at(later, before, "gia", :player, take_out_wren)
}

test "once a session has started, a player can't give the seat to another of their characters" {
  var before = sample()
  before.characters.put("pell", played_by("ann"))
  (is_late, pell) = (each(false, true), SignUp { character_id: "pell" })
  at = tower_begins + if is_late { 19h } else { 18h }
  expect allows_at(at, before, "ann", :player, db => db.sign_ups.put(("tower", "ann"), pell))
    != is_late
}

test "a session starts when the clocks first reach its time, even on a night when they change" {
  // New York skips from 02:00 to 03:00 on March 14, and goes back from 02:00 to 01:00 on
  // November 7.
  (month, day, hour, starts_in_utc) =
    each((3, 14, 1, 390m), (3, 14, 2, 7h), (3, 14, 3, 450m), (11, 7, 1, 330m), (11, 7, 2, 450m))
  var session = run_by("gia", 5, 10)
  session.slot.evening = time.Date { year: 2027, month, day }
  session.starts_at = time.TimeOfDay { hour, minute: 30, second: 0, ms: 0 }
  world = World { time_zone: "America/New_York" }
  start = session.slot.evening.start_of_day() + starts_in_utc
  for minutes in 0..180 {
    expect not session.has_started(world.clock(start - 1ms - 1m * minutes))
    expect session.has_started(world.clock(start + 1m * minutes))
  }
}

test "in every time zone, today is the local date even while the clocks repeat an hour" {
  for time_zone in tzdata.names() {
    local = tzdata.load(time_zone) else panic("it's listed")
    var at = now
    while local.next_change(at) is some(change) and time.date(change).year < 2040 {
      expect World { time_zone }.clock(change).date == local.to_local(change).date
      at = change
    }
  }
}

test "no party is larger than its session has seats" {
  var before = sample()
  before.characters.put("bram", played_by("bo"))
  var tower = run_by("gia", 5, 10)
  tower.posting.seats = each(1, 2)
  before.sessions.put("tower", tower)
  bram = SignUp { character_id: "bram" }
  expect allows(before, "bo", :player, db => db.sign_ups.put(("tower", "bo"), bram))
    == (tower.posting.seats == 2)

  before.sign_ups.put(("tower", "bo"), bram)
  before.sessions.put("tower", run_by("gia", 5, 10))
  expect allows(before, "gia", :player, db => db.sessions.put("tower", tower))
    == (tower.posting.seats == 2)
}

test "only its game master writes a session's notes" {
  expect is_allowed("gia", db => db.notes.put("tower", Private("gia", "A goose")))
  expect not is_allowed("gia", db => db.notes.put("tower", Private("ann", "A goose")))
  expect not is_allowed(
    "hal",
    :admin,
    db => db.notes.put("tower", Private(each("gia", "hal"), "A")),
  )
}
