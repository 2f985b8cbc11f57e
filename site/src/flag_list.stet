// Flags, under the sessions that they're on.
import calls
import icons { Icon }
import ../../share/schedule { Slot }
import ../../share/wording { evening_text }
import ../../src/flags { Flag }
import ../../src/itineraries { Stop }

// Each session once, in the flags' order.
pub fn flagged_sessions(flags: [Flag]) -> List<Stop> {
  Map.of(flags, flag => (flag.session.session_id, flag.session)).values()
}

pub fn on_session(flags: [Flag], session_id: Str) -> List<Flag> {
  flags.filter(flag => flag.session.session_id == session_id)
}

// Gives "1 session no longer fits".
pub fn headline(flags: [Flag]) -> Text {
  count = flagged_sessions(flags).size
  if count == 1 { "1 session no longer fits" } else { "{count} sessions no longer fit" }
}

pub view Reasons(flags: List<Flag>) {
  <ul class="reasons">
    for i, flag in flags key i { <li>{flag.reason}</li> }
  </ul>
}

pub view FlagList(flags: List<Flag>) {
  for session in flagged_sessions(flags) key session.session_id {
    <div class="flagged-session">
      <h3>
        <a href="/sessions/{session.session_id}">{session.title}</a>
        <small class="muted">" {evening_text(session.slot.evening)}"</small>
      </h3>
      <Reasons flags={on_session(flags, session.session_id)}/>
    </div>
  }
}

// A box that draws the eye to whatever doesn't fit.
pub view Trouble(title: Str, children: view()) {
  <div class="trouble">
    <h2><Icon name={icons.flag}/>{title}</h2>
    children()
  </div>
}

// Shows a game master what new dates would do, before they save them.
pub view Preview(session_id: Text, slot: Slot) {
  live latest = Server.flags.preview(session_id, slot)
  live flags = calls.keep_previous(@latest)

  <div class="preview" class.stale={@flags.is_stale} role="status">
    if @flags.value is some(found) {
      if found.is_empty() {
        <p class="success"><Icon name={icons.check}/>" Everyone in the party still fits."</p>
      } else {
        <Trouble title="These dates will flag:"><FlagList flags={found}/></Trouble>
      }
    }
  </div>
}
