// Who may do what. Queries and mutations get their rows from these functions, and don't test the
// user themselves. Everyone who is signed in may read the whole campaign, apart from a game
// master's notes.
import calls
import time
import zone { LocalTime }
import server/backend { Tx, User }
import server/private_rows
import ./roles { Role }
import ./state { Character, Prose, Session, State }

// ## Characters

pub fn plays(user: User, character: Character) -> Bool { character.player_id == user.id }

// Only the ids, since everyone's stories at once could take more memory than a request may have.
pub fn character_ids(db: State, _user: User) -> List<Text> {
  claim every id: Text { result.has(id) == (db.characters.row(id) is not none) }

  db.characters.all().keys()
}

pub fn own_characters(db: State, user: User) -> List<(Text, Character)> {
  db.characters.all_with_key(it => it.player, user.id).to_list()
}

pub fn character(db: State, _user: User, id: Str) -> Character {
  db.characters.get(id) else fail calls.not_found("There's no such character.")
}

pub fn own_character(db: State, tx: Tx, id: Str) -> Character {
  saved = db.characters.get(id) else fail calls.not_found("There's no such character.")
  if saved.player_id != tx.user_id { fail calls.forbidden("That isn't your character.") }
  saved
}

// ## Sessions

pub fn runs(user: User, session: Session) -> Bool { session.game_master_id == user.id }

pub fn sessions(db: State, _user: User) -> List<(Text, Session)> { db.sessions.all().to_list() }

pub fn sessions_from(db: State, _user: User, evening: time.Date) -> List<(Text, Session)> {
  db.sessions.all_by(it => it.evening).from(evening).to_list()
}

pub fn sessions_before(db: State, _user: User, evening: time.Date) -> List<(Text, Session)> {
  db.sessions.all_by(it => it.evening).before(evening).to_list()
}

pub fn session(db: State, _user: User, id: Str) -> Session {
  db.sessions.get(id) else fail calls.not_found("There's no such session.")
}

// Returns why the user may not change the session, or none if they may.
pub fn change_refusal(user_id: Str, saved: Session) -> Str? {
  if saved.game_master_id != user_id { return "Only this session's game master can change it." }
  if saved.is_canceled { return "This session has been canceled." }
  none
}

pub fn session_to_change(db: State, tx: Tx, id: Str) -> Session {
  saved = db.sessions.get(id) else fail calls.not_found("There's no such session.")
  if change_refusal(tx.user_id, saved) is some(reason) { fail calls.forbidden(reason) }
  saved
}

// A new evening puts a past session back on the board, which is as good as posting it.
pub fn check_may_move(tx: Tx, saved: Session, clock: LocalTime) {
  if saved.has_passed(clock) and tx.role < Role.game_master.rank() {
    fail calls.forbidden("Only a game master or an admin can give a past session a new evening.")
  }
}

// An admin may, in case the game master has left.
pub fn may_cancel(user_id: Str, rank: Int, saved: Session) -> Bool {
  saved.game_master_id == user_id or rank >= Role.admin.rank()
}

// ## Sign-ups

// Returns why the user may not take that player's character out of the party, or none if they may.
pub fn leaving_refusal(user_id: Str, saved: Session, player_id: Str, clock: LocalTime) -> Str? {
  if saved.game_master_id == user_id { return none }
  if player_id != user_id {
    return "Only their player or the game master can take a character out."
  }

  if saved.has_passed(clock) {
    return "This session has been played, so ask its game master."
  }

  if saved.has_started(clock) { return "This session has started, so ask its game master." }
  none
}

// ## Notes

// This is the only function that can look inside a saved note, as main.stet claims.
pub fn notes(db: State, user_id: Str, session_id: Str) -> Prose {
  claim if succeeds { db.sessions.row(session_id)?.game_master_id == user_id }

  if db.sessions.get(session_id)?.game_master_id != user_id {
    fail calls.forbidden("Only this session's game master can see their notes.")
  }

  stored = db.notes.get(session_id) else return ""
  stored.read(private_rows.read_as(user_id)) else panic("a session's game master never changes")
}
