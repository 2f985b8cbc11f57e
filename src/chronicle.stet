// The sessions that have been played, and what their game masters wrote of them.
import calls { Edit }
import fields
import time
import server/backend { Now, Tx, User }
import ./access
import ./account
import ./sessions { keeps_the_rest }
import ./state { Session, State }

pub type Prose = state.Prose

pub data Entry {
  key id: Text,
  title: Text,
  destination: Text,
  evening: time.Date,
  first_day: Int,
  last_day: Int,
  game_master: Text,
  party: Text,
  recap: Text,
}

pub Entry is fields.Fields

export query entries(user: User, db: State, now: Now) -> List<Entry> {
  access.sessions_before(db, user, db.world.clock(now).date)
    .filter(((_, saved)) => not saved.is_canceled)
    .map(((id, saved)) => Entry {
      id,
      title: saved.posting.title,
      destination: saved.posting.destination,
      evening: saved.slot.evening,
      first_day: saved.slot.span.first,
      last_day: saved.slot.span.last(),
      game_master: account.name_of(db, saved.game_master_id),
      party: db.names_in_order(db.party(id)).join(", "),
      recap: saved.recap,
    })
}

export mutation write_recap(edit db: State, edit tx: Tx, id: Text, change: Edit<Prose>) -> Prose {
  claim if succeeds {
    (old db).sessions.row(id) is some(was)
      and db.sessions.row(id) == some(Session { ..was, recap: result })
  }

  claim keeps_the_rest(old db, db, id)

  saved = access.session_to_change(db, tx, id)
  if db.world.clock(tx.now).date < saved.slot.evening {
    fail calls.invalid("A recap has to wait for the session's evening.")
  }

  recap = change.over(saved.recap)
  db.sessions.put(id, Session { ..saved, recap })
  recap
}
