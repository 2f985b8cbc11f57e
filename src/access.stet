// Who may do what. Queries and mutations get their rows from these functions, and don't test the
// user themselves. Everyone who is signed in may read the whole campaign.
import server/backend { User }
import ./state { Character, State }

// ## Characters

pub fn plays(user: User, character: Character) -> Bool { character.player_id == user.id }

pub fn characters(db: State, _user: User) -> List<(Text, Character)> {
  db.characters.all().to_list()
}
