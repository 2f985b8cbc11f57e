// Who is where, on the real calendar and in the story. The rules and the mutations both ask these
// functions, so each claims exactly what it finds.
part of state

// ## Real evenings

// Returns another session on that evening that the person runs or plays in.
pub fn State.other_table(self, person_id: Str, evening: time.Date, session_id: Str) -> Text? {
  claim (result is none) == @is_free(person_id, evening, session_id)

  for row in @sessions.all_with_key(it => it.evening, evening) {
    (id, other) = (row.key(), row.value())
    if id == session_id or other.is_canceled { continue }
    if other.game_master_id == person_id or @sign_ups.has((id, person_id)) { return id }
  }

  none
}

// Returns all such sessions.
pub fn State.other_tables(self, person_id: Str, evening: time.Date, session_id: Str) -> List<Text> {
  claim every id: Text {
    result.has(id)
      == (id != session_id
        and @sessions.row(id)?.slot.evening == evening
        and @is_at_table(person_id, id))
  }

  var found = List<Text>()
  for id in @sessions.all_with_key(it => it.evening, evening).keys() {
    if id != session_id and @is_at_table(person_id, id) { found.push(id) }
  }

  found
}

// Whether the person runs the session or plays in it. Nobody is at one that's canceled.
pub fn State.is_at_table(self, person_id: Str, session_id: Str) -> Bool {
  session = @sessions.get(session_id) else return false
  not session.is_canceled
    and (session.game_master_id == person_id or @sign_ups.has((session_id, person_id)))
}

pub spec fn State.is_free(self, person_id: Str, evening: time.Date, session_id: Str) -> Bool {
  every id: Text {
    if id != session_id and @sessions.row(id) is some(other) and not other.is_canceled {
      other.slot.evening != evening
        or (other.game_master_id != person_id and @sign_ups.row((id, person_id)) is none)
    }
  }
}

// Returns one of the character's sessions that's on that evening or a later one.
pub fn State.session_from(self, character_id: Str, evening: time.Date) -> Text? {
  claim (result is none) == @is_done_before(character_id, evening)

  for row in @sign_ups.all_with_key(it => it.character, character_id) {
    (id, _) = row.key()
    session = @sessions.get(id) else continue
    if not session.is_canceled and evening <= session.slot.evening { return id }
  }

  none
}

pub spec fn State.is_done_before(self, character_id: Str, evening: time.Date) -> Bool {
  every key: (Text, Text) {
    if @sign_ups.row(key)?.character_id == character_id and @sessions.row(key.0) is some(session) {
      session.is_canceled or session.slot.evening < evening
    }
  }
}

// ## Story days

// Returns another of the character's sessions that clashes in the story with one in this slot.
pub fn State.other_story(self, character_id: Str, slot: Slot, session_id: Str) -> Text? {
  claim (result is none) == @fits_story(character_id, slot, session_id)

  for row in @sign_ups.all_with_key(it => it.character, character_id) {
    (id, _) = row.key()
    other = @sessions.get(id) else continue
    if id == session_id or other.is_canceled { continue }
    if story_clash(slot, other.slot) is not none { return id }
  }

  none
}

pub spec fn State.fits_story(self, character_id: Str, slot: Slot, session_id: Str) -> Bool {
  every key: (Text, Text) {
    if key.0 != session_id
        and @sign_ups.row(key)?.character_id == character_id
        and @sessions.row(key.0) is some(other)
        and not other.is_canceled {
      story_clash(slot, other.slot) is none
    }
  }
}
