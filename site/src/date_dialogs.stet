// The two ways that a game master changes a session's dates.
import calls
import editing { Draft }
import widgets/dialog
import ../../share/calendar { Calendar }
import ../../share/schedule { DayCount, Slot, Span }
import ../../src/board { SessionDetails }
import ../../src/sessions
import ./dates_preview { DatesPreview }
import ./layout { Field, FormFooter }
import ./session_fields { DateFields, DayField, MonthField, YearField }

pub view ExtendDialog(details: SessionDetails, calendar: Calendar, on.close) {
  live span = details.booking.slot.span
  live decision = calls.deciding_on(details.booking)
  var extra: DayCount? = 1

  fn save() {
    days = @extra else fail calls.invalid("Enter a number of days.")
    await Server.sessions.extend(@decision.seen, days)
    await on.close()
  }

  <dialog.AlertDialog class="roomy" aria-label="Did it run long?" on.close={on.close()}>
    <form on.submit={await save()}>
      <h2>"Did it run long?"</h2>
      <div class="calendar-panel story">
        <p>"So far it ends on {calendar.day_text(@span.last())}."</p>
        <Field label="Extra days" type="number" min="1" value={edit @extra} required autofocus/>
        <output class="story-range">
          if @extra is some(days) { "It will end on {calendar.day_text(@span.last() + days)}" }
        </output>
      </div>
      if extended(details.booking.slot, @extra) is some(slot) {
        <DatesPreview
          session_id={details.booking.session_id}
          slot={slot}
          starts_at={details.dates.starts_at}
          calendar={calendar}
        />
      }
      <FormFooter accept="Extend it" on.cancel={on.close()}/>
    </form>
  </dialog.AlertDialog>
}

fn extended(slot: Slot, extra: Int?) -> Slot? {
  Slot { ..slot, span: Span { ..slot.span, days: try DayCount.of(slot.span.days + try extra) } }
}

// `suggested` is a first story day to start the form with, in place of the saved one.
pub view DatesDialog(
  details: SessionDetails,
  calendar: Calendar,
  suggested: Int? = none,
  on.close,
) {
  live id = details.booking.session_id
  var draft = Draft.of(details.dates).preset((edit new) => {
    if suggested is some(day) { new.first_day.set(calendar.date_of(day)) }
  })

  <dialog.AlertDialog class="roomy" aria-label="New dates" on.close={on.close()}>
    <form
      edits={edit @draft}
      key={@id}
      on.submit={
        await Server.sessions.reschedule(@id, form)
        on.close()
      }
    >
      <h2>"New dates"</h2>
      <DateFields dates={edit @draft} first_day={@draft.first_day} calendar={calendar}>
        <DayField value={edit @draft.first_day.day}/>
        <MonthField calendar={calendar} value={edit @draft.first_day.month}/>
        <YearField value={edit @draft.first_day.year}/>
      </DateFields>
      if @draft.value() is some(dates) and dates.slot(calendar) is some(slot) {
        <DatesPreview session_id={@id} slot={slot} starts_at={dates.starts_at} calendar={calendar}/>
      }
      <FormFooter accept="Save" on.cancel={on.close()}/>
    </form>
  </dialog.AlertDialog>
}
