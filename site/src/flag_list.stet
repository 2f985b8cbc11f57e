// Flags, under the sessions that they're on.
import icons { Icon }
import ../../share/wording { evening_text }
import ../../src/flags { Flag }
import ../../src/itineraries { Stop }

// Each session once, in the flags' order.
pub fn flagged_sessions(flags: [Flag]) -> List<Stop> {
  Map.of(flags, flag => (flag.session.session_id, flag.session)).values()
}

pub fn on_session(flags: [Flag], session_id: Str) -> List<Flag> {
  flags.filter(flag => flag.session.session_id == session_id)
}

// Gives "1 session no longer fits".
pub fn headline(flags: [Flag]) -> Text {
  count = flagged_sessions(flags).size
  if count == 1 { "1 session no longer fits" } else { "{count} sessions no longer fit" }
}

pub view Reasons(flags: List<Flag>) {
  <ul class="reasons">
    for i, flag in flags key i { <li>{flag.reason}</li> }
  </ul>
}

pub view FlagList(flags: List<Flag>) {
  for session in flagged_sessions(flags) key session.session_id {
    <div class="flagged-session">
      <h3>
        <a href="/sessions/{session.session_id}">{session.title}</a>
        <small class="muted">" {evening_text(session.slot.evening)}"</small>
      </h3>
      <Reasons flags={on_session(flags, session.session_id)}/>
    </div>
  }
}

// A box that draws the eye to whatever doesn't fit.
pub view Trouble(title: Str, children: view()) {
  <div class="trouble">
    <h2><Icon name={icons.flag}/>{title}</h2>
    children()
  </div>
}
