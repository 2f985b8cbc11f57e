// The players' characters.
import fields
import server/backend { Tx, User }
import ./access
import ./account
import ./state { Character, State }

pub type Profile = state.Profile

pub data ListedCharacter { key id: Text, name: Text, calling: Text, player: Text, is_mine: Bool }

pub ListedCharacter is fields.Fields

export query list(user: User, db: State) -> List<ListedCharacter> {
  access.characters(db, user).map(((id, character)) => ListedCharacter {
    id,
    name: character.profile.name,
    calling: character.profile.calling,
    player: account.name_of(db, character.player_id),
    is_mine: access.plays(user, character),
  })
}

// Returns the new character's id.
export mutation create(user: User, edit db: State, edit tx: Tx, profile: Profile) -> Text {
  id = tx.new_id()
  db.characters.insert(id, Character { player_id: user.id, profile })
  id
}
