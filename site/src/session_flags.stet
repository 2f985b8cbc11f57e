// The flags that a session has, and those that it causes.
import ../../share/calendar { Calendar }
import ../../src/board { SessionDetails }
import ../../src/flags { Flag }
import ./date_dialogs { DatesDialog }
import ./flag_list { FlagList, Reasons, Trouble, on_session }

pub view SessionFlags(details: SessionDetails, flags: List<Flag>, calendar: Calendar) {
  live id = details.booking.session_id
  live own = on_session(flags, @id)
  live caused = flags.filter(flag => flag.cause_id == @id)
  var moving_to: Int? = none

  if not @own.is_empty() {
    <Trouble title="This session no longer fits">
      <Reasons flags={@own}/>
      if details.earliest_start is some(first) {
        <div class="row remedy">
          <p>"The whole party is back from earlier sessions on {calendar.day_text(first)}."</p>
          if details.may_change {
            <button class="small" on.click={@moving_to = first}>"Start it then…"</button>
          }
        </div>
      }
    </Trouble>
  }
  if not @caused.is_empty() {
    <Trouble title="It gets in the way of"><FlagList flags={@caused}/></Trouble>
  }
  if @moving_to is some(first) {
    <DatesDialog
      details={details}
      calendar={calendar}
      suggested={first}
      on.close={@moving_to = none}
    />
  }
}
