// A character's sessions, with real evenings going down and story days going across. While they all
// fit, the bars make a staircase.
import ../../share/calendar { Calendar }
import ../../share/wording { days_text }
import ../../src/board { Summary }
import ../../src/flags { Flag }
import ./dates { EveningTile }
import ./flag_list { Reasons, on_session }
import ./ruler { Ruler }
import ./timeline_parts { Axis, Bar, Legend, Track }

// `sessions` are in the order of their evenings, and `flags` are this character's.
pub view CharacterTimeline(sessions: List<Summary>, flags: List<Flag>, calendar: Calendar) {
  if Ruler.around(sessions.map(session => session.slot.span)) is some(ruler) {
    <div class="card timeline journey">
      <div class="timeline-row heading">
        <span class="axis-name">"Real evenings ↓"</span>
        <Axis ruler={ruler} calendar={calendar}/>
      </div>
      <ol>
        for i, session in sessions {
          <Leg
            session={session}
            downtime={downtime(sessions[..i], session)}
            flags={on_session(flags, session.id)}
            ruler={ruler}
            calendar={calendar}
          />
        }
      </ol>
    </div>
    <Legend/>
  } else {
    <p class="empty">"No adventures yet. Each session that they join will be drawn here."</p>
  }
}

// The story days between the end of everything that's played earlier and the start of this session.
fn downtime(earlier: [Summary], session: Summary) -> Int {
  last_day = earlier.map(it => it.slot.span.last()).max() else return 0
  max(0, session.slot.span.first - last_day - 1)
}

view Leg(session: Summary, downtime: Int, flags: List<Flag>, ruler: Ruler, calendar: Calendar) {
  live span = session.slot.span

  <li class="timeline-row">
    <div class="leg">
      <EveningTile evening={session.slot.evening} with_year={true}/>
      <div>
        <h3><a class="quiet-link" href="/sessions/{session.id}">{session.title}</a></h3>
        <p class="muted">{session.destination}</p>
        <p class="leg-days">
          <b>{calendar.range_text(@span.first, @span.last())}</b>
          if downtime > 0 { ", after {days_text(downtime)} of rest" }
        </p>
      </div>
    </div>
    <Track ruler={ruler} calendar={calendar}>
      <Bar session={session} ruler={ruler} calendar={calendar} is_flagged={not flags.is_empty()}/>
    </Track>
    if not flags.is_empty() { <Reasons flags={flags}/> }
  </li>
}
