// The flags that a session has, its part in the plan, and the flags that it causes.
import ../../share/calendar { Calendar }
import ../../src/board { SessionDetails }
import ../../src/flags { Flag }
import ../../src/plan { Shift }
import ./date_dialogs { DatesDialog }
import ./flag_list { FlagList, Reasons, Trouble, on_session }
import ./plan_parts { PlannedDays }

pub view SessionFlags(
  details: SessionDetails,
  flags: List<Flag>,
  planned: Shift?,
  calendar: Calendar,
) {
  live id = details.booking.session_id
  live own = on_session(flags, @id)
  live caused = flags.filter(flag => flag.cause_id == @id)
  var moving_to: Int? = none

  if not @own.is_empty() {
    <Trouble title="This session no longer fits">
      <Reasons flags={@own}/>
      if planned is none and details.earliest_start is some(first) {
        <Remedy
          first={first}
          calendar={calendar}
          may_change={details.may_change}
          on.start={@moving_to = first}
        />
      }
    </Trouble>
  }
  if planned is some(shift) {
    <div class="card stack">
      <div class="row">
        <PlannedDays shift={shift} calendar={calendar}/>
        <a class="end" href="/flags">"See the plan"</a>
      </div>
      <Remedy
        first={shift.first}
        calendar={calendar}
        may_change={details.may_change}
        on.start={@moving_to = shift.first}
      />
    </div>
  }
  if not @caused.is_empty() {
    <Trouble title="It gets in the way of"><FlagList flags={@caused}/></Trouble>
  }
  if @moving_to is some(first) {
    <DatesDialog
      details={details}
      calendar={calendar}
      suggested={first}
      on.close={@moving_to = none}
    />
  }
}

view Remedy(first: Int, calendar: Calendar, may_change: Bool, on.start) {
  <div class="row remedy">
    <p>"The whole party is back from earlier sessions on {calendar.day_text(first)}."</p>
    if may_change {
      <button class="small" on.click={on.start()}>"Start it then…"</button>
    }
  </div>
}
