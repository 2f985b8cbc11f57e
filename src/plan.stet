// The plan that mends a chain of sessions. Like the flags, it isn't saved, but is worked out each
// time.
import calls { Seen }
import time
import server/backend { Now, Tx, User }
import ../share/calendar { Day }
import ../share/schedule { Slot }
import ./access
import ./account
import ./delays { find_delays }
import ./flags { Flag }
import ./state { Session, State }

// Where a session is now, and the first story day that's planned for it.
pub data Shift { slot: Slot, first: Day }

// By session.
pub type Shifts = Map<Text, Shift>

// `characters` has the names of those who wouldn't be back by its present start.
pub data Move {
  key session_id: Text,
  shift: Shift,
  title: Text,
  game_master: Text,
  starts_at: time.TimeOfDay,
  characters: List<Text>,
  is_mine: Bool,
}

// `flags_left` are those that there would be once every move is made.
pub data Plan { moves: List<Move>, flags_left: List<Flag> }

// They're in the order of their evenings and starting times.
export query moves(user: User, db: State, now: Now) -> List<Move> {
  found = find_delays(db, db.world.clock(now)).map((session_id, delay) => {
    session = db.session(session_id)
    Move {
      session_id,
      shift: Shift { slot: session.slot, first: delay.first },
      title: session.posting.title,
      game_master: account.name_of(db, session.game_master_id),
      starts_at: session.starts_at,
      characters: delay.character_ids.map(id => Text(db.character(id).profile.name)).sorted(),
      is_mine: access.runs(user, session),
    }
  })

  found.sorted_by(it => (it.shift.slot.evening, it.starts_at))
}

// There's no plan if no session has to move.
export query whole(user: User, db: State, now: Now) -> Plan? {
  planned = moves(user, db, now)
  if planned.is_empty() { return none }
  Plan { moves: planned, flags_left: flags.all(user, with_moves(db, planned), now) }
}

// A copy of the campaign, which is never saved.
fn with_moves(db: State, planned: [Move]) -> State {
  var mended = copy db
  make_shifts(edit mended, Map.of(planned, it => (it.session_id, it.shift)))
  mended
}

// The plan as it would be if the session had those dates. Its starting time matters too, since that
// decides whether it has started.
export query preview(
  user: User,
  db: State,
  now: Now,
  session_id: Text,
  slot: Slot,
  starts_at: time.TimeOfDay,
) -> Plan? {
  redated = Session { ..access.session(db, user, session_id), slot, starts_at }
  whole(user, with_session(db, session_id, redated), now)
}

fn with_session(db: State, id: Str, session: Session) -> State {
  var changed = copy db
  changed.sessions.put(id, session)
  changed
}

// Makes all of the caller's moves. `seen` has those that they were shown.
export mutation accept(edit db: State, edit tx: Tx, seen: Seen<Shifts>) {
  own = own_shifts(db, tx)
  seen.check_unchanged(own, message: "Your part of the plan has changed, so nothing was moved.")
  make_shifts(edit db, own)
}

fn own_shifts(db: State, tx: Tx) -> Shifts {
  var own: Shifts = Map()
  for id, delay in find_delays(db, db.world.clock(tx.now)) {
    session = db.session(id)
    if access.change_refusal(tx.user_id, session) is none {
      own[id] = Shift { slot: session.slot, first: delay.first }
    }
  }

  own
}

fn make_shifts(edit db: State, shifts: Shifts) {
  for id, shift in shifts {
    var session = db.session(id)
    session.slot.span.first = shift.first
    db.sessions.put(id, session)
  }
}
