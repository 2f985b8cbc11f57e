// Who is where, on the real calendar and in the story. The rules and the mutations both ask these
// functions, so each claims exactly what it finds.
part of state

// Returns another session on that evening that the person runs.
pub fn State.other_table(self, person_id: Str, evening: time.Date, session_id: Str) -> Text? {
  claim (result is none) == every id: Text {
    if id != session_id and @sessions.row(id) is some(other) and not other.is_canceled {
      other.slot.evening != evening or other.game_master_id != person_id
    }
  }

  for row in @sessions.all_with_key(it => it.evening, evening) {
    (id, other) = (row.key(), row.value())
    if id == session_id or other.is_canceled { continue }
    if other.game_master_id == person_id { return id }
  }

  none
}
