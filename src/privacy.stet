// Proves that nothing in a reply depends on another game master's notes, or on whether there are
// any. Nothing calls this code.
import calls { Edit }
import time
import server/backend { Now, Tx, User }
import server/private_rows { Private }
import ../share/schedule { Slot }
import ./account
import ./board
import ./characters
import ./chronicle { Prose }
import ./flags
import ./notes
import ./plan
import ./state { State }
import ./timelines
import ./world

// Every query that takes the State. Add a case for each new one.
pub type Query =
  | my_name
  | upcoming
  | just_played
  | session(Text)
  | last_story_day
  | characters
  | left_behind(List<Text>)
  | sheet(Text)
  | chronicle
  | flags
  | preview(Text, Slot)
  | moves
  | plan
  | plan_preview(Text, Slot, time.TimeOfDay)
  | notes(Text)
  | character_timeline(Text)
  | world_timeline
  | setting

pub fn no_query_tells(
  db: State,
  user: User,
  now: Now,
  query: Query,
  session_id: Text,
  other_notes: Private<Prose>?,
) -> ProofOnly<Bool> fails nothing {
  claim result

  if db.sessions.get(session_id)?.game_master_id == user.id { return proof_only(true) }
  other = with_notes(db, session_id, other_notes)
  match query {
    :my_name => agree(db, other, it => account.my_name(user, it))
    :upcoming => agree(db, other, it => board.upcoming(user, it, now))
    :just_played => agree(db, other, it => board.just_played(user, it, now))
    :session(id) => agree(db, other, it => board.session(user, it, now, id))
    :last_story_day => agree(db, other, it => board.last_story_day(user, it))
    :characters => agree(db, other, it => characters.list(user, it))
    :left_behind(disabled) => agree(db, other, it => characters.played_by(it, disabled))
    :sheet(id) => agree(db, other, it => characters.sheet(user, it, id))
    :chronicle => agree(db, other, it => chronicle.entries(user, it, now))
    :flags => agree(db, other, it => flags.all(user, it, now))
    :preview(id, slot) => agree(db, other, it => flags.preview(user, it, now, id, slot))
    :moves => agree(db, other, it => plan.moves(user, it, now))
    :plan => agree(db, other, it => plan.whole(user, it, now))
    :plan_preview(id, slot, at) => agree(db, other, it => plan.preview(user, it, now, id, slot, at))
    :notes(id) => agree(db, other, it => notes.text_of(user, it, id))
    :character_timeline(id) => agree(db, other, it => timelines.of_character(user, it, now, id))
    :world_timeline => agree(db, other, it => timelines.of_world(user, it, now))
    :setting => agree(db, other, it => world.setting(user, it, now))
  }
}

// Saving compares a guess with the saved text, so its refusal could have told.
pub fn no_save_tells(
  db: State,
  tx: Tx,
  asked_id: Text,
  change: Edit<Prose>,
  session_id: Text,
  other_notes: Private<Prose>?,
) -> ProofOnly<Bool> fails nothing {
  claim result

  if db.sessions.get(session_id)?.game_master_id == tx.user_id { return proof_only(true) }
  agree(db, with_notes(db, session_id, other_notes), it => {
    var draft = copy it, draft_tx = copy tx

    // allow(lost-edit): Only the reply is compared.
    notes.save(edit draft, edit draft_tx, asked_id, change)
  })
}

// The campaign, with other notes on that session, or with none.
fn with_notes(db: State, session_id: Str, other: Private<Prose>?) -> State {
  var changed = copy db
  if other is some(stored) {
    changed.notes.put(session_id, stored)
  } else {
    changed.notes.remove(session_id)
  }

  changed
}

// Whether the call gets the same reply, or the same refusal, in both campaigns.
fn agree<T, E>(a: State, b: State, call: fn(State) -> T fails E) -> ProofOnly<Bool> {
  (first, second) = (outcome(() => call(a)), outcome(() => call(b)))
  proof_only(identical(first, second))
}

type Outcome<T, E> = replied(T) | refused(E)

fn outcome<T, E>(call: fn() -> T fails E) -> Outcome<T, E> {
  :replied(call() catch refusal { return :refused(refusal) })
}
