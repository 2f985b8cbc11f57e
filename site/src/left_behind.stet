// How the screens show the characters whose players are disabled. `left` has their ids.
import ../../src/characters { ListedCharacter }

// Leaves out those of them who are in no session.
pub fn still_listed(everyone: [ListedCharacter], left: Set<Text>) -> List<ListedCharacter> {
  everyone.filter(character => character.session_count > 0 or not left.has(character.id))
}

pub view LeftMark() { " " <span class="badge warning">"player has left"</span> }
