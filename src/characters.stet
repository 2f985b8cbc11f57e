// The players' characters.
import calls { Edit }
import fields
import server/backend { Tx, User }
import ./access
import ./account
import ./itineraries { itinerary }
import ./state { Character, State, database, max_characters }

pub type Profile = state.Profile

// `free_from` is the story day after all of their sessions, if they have any.
pub data ListedCharacter {
  key id: Text,
  name: Text,
  calling: Text,
  player: Text,
  is_mine: Bool,
  is_retired: Bool,
  session_count: Int,
  free_from: Int?,
}

pub ListedCharacter is fields.Fields

export query list(user: User, db: State) -> List<ListedCharacter> {
  access.character_ids(db, user).map(id => {
    (character, stops) = (db.character(id), itinerary(db, id))
    ListedCharacter {
      id,
      name: character.profile.name,
      calling: character.profile.calling,
      player: account.name_of(db, character.player_id),
      is_mine: access.plays(user, character),
      is_retired: character.is_retired,
      session_count: stops.size,
      free_from: stops.map(stop => stop.slot.span.last() + 1).max(),
    }
  })
}

// The ids of the characters whose players are disabled. Only the accounts say who is, and a query
// that takes the State can't read those, so this one stands apart from the lists that it's for.
export query left_behind(_user: User) -> List<Text> {
  disabled = database.members().list().items.filter(member => member.disabled)
  played_by(database.state(), disabled.map(member => copy member.id))
}

pub fn played_by(db: State, player_ids: [Text]) -> List<Text> {
  player_ids.flat_map(id => db.characters.all_with_key(it => it.player, id).keys())
}

pub data Sheet { profile: Profile, player: Text, is_mine: Bool, is_retired: Bool }

export query sheet(user: User, db: State, id: Text) -> Sheet {
  character = access.character(db, user, id)
  Sheet {
    profile: character.profile,
    player: account.name_of(db, character.player_id),
    is_mine: access.plays(user, character),
    is_retired: character.is_retired,
  }
}

// Returns the new character's id.
export mutation create(edit db: State, edit tx: Tx, profile: Profile) -> Text {
  if db.characters.count_by(it => it.player, tx.user_id) >= max_characters {
    fail calls.invalid(
      "You have {max_characters} characters, which is the most. Edit one that you don't play."
    )
  }

  id = tx.new_id()
  db.characters.insert(id, Character { player_id: tx.user_id, profile })
  id
}

export mutation update(edit db: State, edit tx: Tx, id: Text, change: Edit<Profile>) -> Profile {
  saved = access.own_character(db, tx, id)
  profile = change.over(saved.profile)
  db.characters.put(id, Character { ..saved, profile })
  profile
}

export mutation set_retired(edit db: State, edit tx: Tx, id: Text, is_retired: Bool) {
  saved = access.own_character(db, tx, id)
  clock = db.world.clock(tx.now)
  if is_retired and db.session_from(id, clock.date) is some(session_id) {
    session = db.session(session_id)
    (name, title) = (saved.profile.name, session.posting.title)
    if session.has_started(clock) {
      fail calls.invalid("{name} can't retire until the evening of “{title}” has passed.")
    }

    fail calls.invalid("Withdraw {name} from “{title}” first.")
  }

  db.characters.put(id, Character { ..saved, is_retired })
}
