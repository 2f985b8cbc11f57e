// Who may do what. Queries and mutations get their rows from these functions, and don't test the
// user themselves. Everyone who is signed in may read the whole campaign.
import time
import server/backend { User }
import ./state { Character, Session, State }

// ## Characters

pub fn plays(user: User, character: Character) -> Bool { character.player_id == user.id }

pub fn characters(db: State, _user: User) -> List<(Text, Character)> {
  db.characters.all().to_list()
}

// ## Sessions

pub fn runs(user: User, session: Session) -> Bool { session.game_master_id == user.id }

pub fn sessions(db: State, _user: User) -> List<(Text, Session)> { db.sessions.all().to_list() }

pub fn sessions_from(db: State, _user: User, evening: time.Date) -> List<(Text, Session)> {
  db.sessions.all_by(it => it.evening).from(evening).to_list()
}
