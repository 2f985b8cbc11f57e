// What the server saves. rules.stet has the rules that every change has to follow. Rows are held in
// memory, and each change is synced to a log on disk before the reply is sent.
part calendars
part rules

import json { Json }
import time
import tzdata
import zone { LocalTime }
import extra/text_order
import server/members
import server/private_rows { Private }
import server/saved_state
import server/store
import ../share/calendar { Calendar }
import ../share/schedule { DayCount, Slot, story_clash }
import ./roles { Role }

// A form shows the message that follows each `where`.
pub type UserName = Text
  where not it.is_blank() and it.char_count() <= 100, "Enter a name of up to 100 characters."

pub type Name = Text
  where not it.is_blank() and it.char_count() <= 80, "Enter a name of up to 80 characters."

pub type Phrase = Text where it.char_count() <= 80, "Keep this to 80 characters."
pub type Prose = Text where it.char_count() <= 5_000, "Keep this to 5,000 characters."

// ## The world

pub data World {
  name: Name = "Our campaign",
  calendar: Calendar = calendar.standard(),
  time_zone: Phrase = "UTC",
}

// Everyone may see all of it, and an admin may set all of it.
pub World is Json

// The date and the time where the group plays. Every rule goes by this, and its date is today. It's
// the latest time that their clocks have shown, so it stands still while they repeat an hour, and a
// session which has started stays started. A zone that's no longer known counts as UTC.
pub fn World.clock(self, now: Moment) -> LocalTime {
  local = tzdata.load(@time_zone) else zone.Zone.new_utc()
  shown = local.to_local(now)
  change = local.previous_change(now + 1ms) else return shown
  reached = local.to_local(change - 1ms)
  if (shown.date, shown.time) < (reached.date, reached.time) { reached } else { shown }
}

// ## Characters

// For each player, counting the retired. Anyone may join, and no character is ever deleted.
pub const max_characters = 200

// What a player writes about a character. A calling is something like "Half-elf ranger".
pub data Profile { name: Name, calling: Phrase = "", about: Prose = "" }

pub data Character { player_id: Text, profile: Profile, is_retired: Bool = false }
pub data CharacterIndexes { player: store.Index<Text> }

pub CharacterIndexes is store.Indexes<Text, Character> {
  fn add_keys(edit self, _id: Text, character: Character) { @player.add(character.player_id) }
}

// ## Sessions

pub type Seats = Int where 1 <= it <= 30, "Choose from 1 to 30 seats."

// What a game master tells the players about a session.
pub data Posting { title: Name, destination: Name, pitch: Prose = "", seats: Seats = 5 }

// `posted_days` is how long it was when it was posted. `is_fixed` keeps it out of the plan.
pub data Session {
  game_master_id: Text,
  posting: Posting,
  slot: Slot,
  starts_at: time.TimeOfDay,
  posted_days: DayCount,
  is_canceled: Bool = false,
  recap: Prose = "",
  is_fixed: Bool = false,
}

pub Session is store.Row { posted_days as "planned_days" }  // Saved campaigns have its old name.

// `clock` is from `World.clock`.
pub fn Session.has_started(self, clock: LocalTime) -> Bool {
  (@slot.evening, @starts_at) <= (clock.date, clock.time)
}

// Whether its evening is over, which is at midnight.
pub fn Session.has_passed(self, clock: LocalTime) -> Bool { @slot.evening < clock.date }

pub data SessionIndexes { evening: store.Index<time.Date> }

pub SessionIndexes is store.Indexes<Text, Session> {
  fn add_keys(edit self, _id: Text, session: Session) { @evening.add(session.slot.evening) }
}

pub type Sessions = store.Table<Text, Session, store.InMemory, SessionIndexes>

// ## Sign-ups

pub data SignUp { character_id: Text }
pub data SignUpIndexes { character: store.Index<Text> }

pub SignUpIndexes is store.Indexes<(Text, Text), SignUp> {
  fn add_keys(edit self, _key: (Text, Text), sign_up: SignUp) {
    @character.add(sign_up.character_id)
  }
}

// ## The store

pub type State {
  pub world: World = World {},

  // By user id. Show these to others, and not email addresses.
  pub names: store.Table<Text, UserName> = store.Table(),

  // By user id, the id of whoever invited them last. Earlier releases didn't save this.
  pub inviters: store.Table<Text, Text> = store.Table(),
  pub characters: store.Table<Text, Character, store.InMemory, CharacterIndexes> = store.Table(),
  pub sessions: Sessions = store.Table(),

  // By session and player, so that a player has at most one character in a party.
  pub sign_ups: store.Table<(Text, Text), SignUp, store.InMemory, SignUpIndexes> = store.Table(),

  // By session. Each is owned by its game master.
  pub notes: store.Table<Text, Private<Prose>> = store.Table(),
}

pub State is store.Tables

// This is for an id that came from another row, and not from a caller.
pub fn State.session(self, id: Str) -> Session {
  @sessions.get(id) else panic("a session is never deleted")
}

// So is this.
pub fn State.character(self, id: Str) -> Character {
  @characters.get(id) else panic("a character is never deleted")
}

// A copy of the campaign with that one session changed, for a preview. It's never saved.
pub fn State.with_session(self, id: Str, session: Session) -> State {
  var changed = copy self
  changed.sessions.put(id, session)
  changed
}

pub fn State.names_in_order(self, character_ids: [Text]) -> List<Text> {
  character_ids
    .map(id => Text(@character(id).profile.name))
    .sorted_by(name => text_order.sort_key(name))
}

// The ids of the characters who are signed up for a session.
pub fn State.party(self, session_id: Str) -> List<Text> {
  claim every player_id: Text {
    if @sign_ups.row((session_id, player_id)) is some(sign_up) { result.has(sign_up.character_id) }
  }

  claim every id in result {
    any key: (Text, Text) {
      key.0 == session_id and @sign_ups.row(key)?.character_id == id
    }
  }

  rows = @sign_ups.all().under(session_id).to_list()
  prove every row in rows {
    row.0.0 == session_id and @sign_ups.row(row.0) == some(row.1)
  }

  rows.map(((_, sign_up)) => sign_up.character_id)
}

pub const database = saved_state.Database<State>.new()

// Users sign in with an email address that they've shown is theirs. Their session is in a cookie.
pub const store_options: saved_state.Options = saved_state.Options {
  members: members.Options {
    token_transport: :cookie,
    names: :confirmed_emails,
    top_role: Role.admin.rank(),  // so that an admin who leaves can be removed by another
  },
}
