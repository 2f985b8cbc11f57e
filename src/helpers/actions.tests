// What people do in a scene, by the calls that the page would make. A helper whose name ends in
// "ing" returns its call unsent, so that it can go late, twice or from someone else.
import calls { Edit, ExportCall, Seen }
import tasks
import server/scenarios { Call, Reply, TestClient }
import ../../share/schedule { Dates }
import ../board
import ../characters { Profile }
import ../chronicle
import ../plan
import ../sessions { NewSession, Posting }
import ../sign_ups { Booking }
import ../world { World }

pub fn change_world(admin: TestClient, make_edit: fn(edit World)) {
  before = admin.send(Server.world.setting()).world
  var after = copy before
  make_edit(edit after)
  _ = admin.send(Server.world.update(Edit.of(before, after)))
}

// Returns the new character's id.
pub fn new_character(player: TestClient, name: Str, calling: Str = "") -> Text {
  player.send(Server.characters.create(Profile { name, calling }))
}

// The session's dates, as they are now.
pub fn booking(viewer: TestClient, session_id: Str) -> Seen<Booking> {
  Seen.of(viewer.send(Server.board.session(session_id)).booking)
}

// Returns the new session's id.
pub fn new_session(game_master: TestClient, title: Str, when: Dates, seats: Int = 5) -> Text {
  posting = Posting { title, destination: "The {title}", seats }
  game_master.send(Server.sessions.post(NewSession { posting, dates: when }))
}

pub fn extend_by(game_master: TestClient, id: Str, days: Int) {
  game_master.send(Server.sessions.extend(booking(game_master, id), days))
}

pub fn move_to(game_master: TestClient, id: Str, when: Dates) {
  before = game_master.send(Server.board.session(id)).dates
  _ = game_master.send(Server.sessions.reschedule(id, Edit.of(before, when)))
}

pub fn fix_days(game_master: TestClient, id: Str, is_fixed: Bool = true) {
  game_master.send(Server.sessions.set_fixed(booking(game_master, id), is_fixed))
}

pub fn call_off(someone: TestClient, id: Str) {
  someone.send(Server.sessions.cancel(booking(someone, id)))
}

pub fn set_seats(game_master: TestClient, id: Str, seats: Int) {
  before = game_master.send(Server.board.session(id)).posting
  _ = game_master.send(Server.sessions.describe(id, Edit.of(before, Posting { ..before, seats })))
}

pub fn first_recap(someone: TestClient, session_id: Str, recap: Str) {
  _ = someone.send(Server.chronicle.write_recap(session_id, Edit.of("", recap)))
}

pub fn joining(player: TestClient, session_id: Str, character_id: Str) -> ExportCall<()> {
  Server.sign_ups.join(booking(player, session_id), character_id)
}

pub fn sign_up(player: TestClient, session_id: Str, character_id: Str) {
  player.send(joining(player, session_id, character_id))
}

// The call that swaps them, for the dates that the session has now.
pub fn swapping(
  viewer: TestClient,
  session_id: Str,
  replaced_id: Str,
  newcomer_id: Str,
) -> ExportCall<()> {
  Server.sign_ups.swap(booking(viewer, session_id), replaced_id, newcomer_id)
}

// The call that accepts the moves which they're shown now.
pub fn accepting(someone: TestClient) -> ExportCall<()> {
  own = someone.send(Server.plan.moves()).filter(move => move.is_mine)
  Server.plan.accept(Seen.of(Map.of(own, move => (move.session_id, move.shift))))
}

pub fn accept_moves(someone: TestClient) { someone.send(accepting(someone)) }

// Sends the calls at once, and returns their replies in the calls' order. Each comes from a
// client's `new_call`. Inside `simulate`, the shorter the scene, the more orders are tried.
pub fn race(rivals: [Call]) -> List<Reply> { tasks.map_index(rivals.size, i => rivals[i].send()) }
