// Who is in a session's party, and whom the user could add to it or swap in.
import zone { LocalTime }
import extra/text_order
import server/backend { User }
import ./access
import ./account
import ./sign_ups
import ./state { Session, State }

pub data Member {
  key character_id: Text,
  name: Text,
  calling: Text,
  player: Text,
  is_mine: Bool,
  may_take_out: Bool,
}

// In the order of their names.
pub fn members(
  db: State,
  user: User,
  session_id: Str,
  session: Session,
  clock: LocalTime,
) -> List<Member> {
  party = db.party(session_id).map(character_id => {
    character = db.character(character_id)
    Member {
      character_id,
      name: character.profile.name,
      calling: character.profile.calling,
      player: account.name_of(db, character.player_id),
      is_mine: access.plays(user, character),
      may_take_out: access.leaving_refusal(user.id, session, character.player_id, clock) is none,
    }
  })

  party.sorted_by(member => text_order.sort_key(member.name))
}

// One of the user's characters, and why they can't go, if they can't.
pub data Offer { key character_id: Text, name: Text, refusal: Text? }

// In the order of their names.
pub fn offers(db: State, user: User, session_id: Str, clock: LocalTime) -> List<Offer> {
  active = access.own_characters(db, user).filter(((_, character)) => not character.is_retired)
  found = active.map(((character_id, character)) => {
    name = character.profile.name
    obstacle = sign_ups.obstacle(db, session_id, user.id, character_id, clock)
    Offer {
      character_id,
      name,
      refusal: obstacle.map(it => sign_ups.explain(db, it, session_id, name)),
    }
  })

  found.sorted_by(offer => text_order.sort_key(offer.name))
}

// The user's other characters, in the order of their names. There are none unless the user has a
// seat that they can still swap.
pub fn swaps(
  db: State,
  user: User,
  session_id: Str,
  session: Session,
  clock: LocalTime,
) -> List<Offer> {
  seat = db.sign_ups.get((session_id, user.id)) else return []
  if session.is_canceled or access.leaving_refusal(user.id, session, user.id, clock) is not none {
    return []
  }

  offers(sign_ups.with_empty_seat(db, session_id, user.id), user, session_id, clock)
    .filter(offer => offer.character_id != seat.character_id)
}
