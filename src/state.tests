// These tests break each rule on purpose. The mutations never do, so nothing else would notice if a
// rule were weakened or removed.

// Ann plays Wren.
fn sample() -> State {
  var db = State {}
  db.characters.put("wren", played_by("ann"))
  db
}

fn played_by(player_id: Str) -> Character {
  Character { player_id, profile: Profile { name: "A" } }
}

// Returns whether the rules let `user_id` make this edit to the sample.
fn is_allowed(user_id: Str, role: Role = :player, make_edit: fn(edit State)) -> Bool {
  before = sample()
  var after = copy before, tx = saved_state.fake_tx(user_id, Moment.epoch(), role.rank())
  make_edit(edit after)
  saved_state.run_rules(before, after, edit tx)
  tx.broken_rule is none
}

test "only staff can set someone else's name" {
  expect is_allowed("ann", db => db.names.put("ann", "Ann"))
  expect not is_allowed("bo", db => db.names.put("ann", "Ann"))
  expect is_allowed("bo", :game_master, db => db.names.put("ann", "Ann"))
}

test "only its player makes or changes a character, and nobody deletes one" {
  expect is_allowed("bo", db => db.characters.put("new", played_by("bo")))
  expect not is_allowed("bo", :admin, db => db.characters.put("new", played_by("ann")))
  expect not is_allowed(each("ann", "bo"), db => db.characters.put("wren", played_by("bo")))
  expect not is_allowed(each("ann", "bo"), db => db.characters.remove("wren"))
}

test "only an admin changes the world" {
  expect is_allowed("bo", :admin, db => { db.world.name = "Mine" })
  expect not is_allowed("bo", :game_master, db => { db.world.name = "Mine" })
}
