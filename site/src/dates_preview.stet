// Shows a game master what new dates would do, before they save them.
import calls
import icons { Icon }
import time
import ../../share/calendar { Calendar }
import ../../share/schedule { Slot }
import ../../src/flags
import ../../src/plan
import ./flag_list { FlagList, Trouble }
import ./plan_parts { FlagsLeft, MoveList }

pub view DatesPreview(session_id: Text, slot: Slot, starts_at: time.TimeOfDay, calendar: Calendar) {
  <FlagsPreview session_id={session_id} slot={slot}/>
  <PlanPreview session_id={session_id} slot={slot} starts_at={starts_at} calendar={calendar}/>
}

view FlagsPreview(session_id: Text, slot: Slot) {
  live latest = Server.flags.preview(session_id, slot)
  live flags = calls.keep_previous(@latest)

  <div class="preview" class.stale={@flags.is_stale} role="status">
    if @flags.value is some(found) {
      if found.is_empty() {
        <p class="success"><Icon name={icons.check}/>" Everyone in the party still fits."</p>
      } else {
        <Trouble title="These dates will flag:"><FlagList flags={found}/></Trouble>
      }
    }
  </div>
}

view PlanPreview(session_id: Text, slot: Slot, starts_at: time.TimeOfDay, calendar: Calendar) {
  live latest = Server.plan.preview(session_id, slot, starts_at)
  live reply = calls.keep_previous(@latest)

  if @reply.value is some(some(found)) {
    <div class="card stack plan" class.stale={@reply.is_stale}>
      <h3>"The plan will then be:"</h3>
      <MoveList moves={found.moves} calendar={calendar}/>
      <FlagsLeft flags={found.flags_left}/>
    </div>
  }
}
