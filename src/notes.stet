// A game master's private notes on a session, which would spoil it for the players.
import calls { Edit }
import server/backend { Tx, User }
import server/private_rows { Private }
import ./access
import ./chronicle { Prose }
import ./state { State }

export query text_of(user: User, db: State, session_id: Text) -> Prose {
  access.notes(db, user.id, session_id)
}

export mutation save(edit db: State, edit tx: Tx, session_id: Text, change: Edit<Prose>) -> Prose {
  // The text isn't copied to any other table.
  claim identical(db, State { ..old db, notes: db.notes })

  text = change.over(access.notes(db, tx.user_id, session_id))
  db.notes.put(session_id, Private(tx.user_id, text))
  text
}
