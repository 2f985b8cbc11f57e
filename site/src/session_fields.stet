// The groups of fields that posting a session shares with changing one.
import editing { Draft }
import icons { Icon }
import ../../share/calendar { Calendar }
import ../../src/sessions { Dates, Posting }
import ./layout { Field, LongField }

pub view PostingFields(edit posting: Draft<Posting>) {
  <Field label="Title" value={edit @posting.title} required autofocus autocomplete="off"/>
  <div class="field-row">
    <Field label="Destination" value={edit @posting.destination} required/>
    <Field label="Seats" type="number" min="1" value={edit @posting.seats} required/>
  </div>
  <LongField label="What the players know" value={edit @posting.pitch}/>
}

pub view DateFields(edit dates: Draft<Dates>, calendar: Calendar) {
  <fieldset class="calendar-panel real">
    <legend><Icon name={icons.calendar_days}/>"At the table"</legend>
    <div class="field-row">
      <Field label="Evening" type="date" value={edit @dates.evening} required/>
      <Field label="Starts at" type="time" value={edit @dates.starts_at} required/>
    </div>
  </fieldset>
  <fieldset class="calendar-panel story">
    <legend><Icon name={icons.hourglass}/>"In the story"</legend>
    <div class="field-row">
      <Field label="First day" type="number" min="1" value={edit @dates.first_day.day} required/>
      <label>
        "Month"
        <select value={edit @dates.first_day.month}>
          for index, month in calendar.months {
            <option value="{index + 1}">{month.name}</option>
          }
        </select>
      </label>
      <Field label="Year" type="number" min="0" value={edit @dates.first_day.year} required/>
      <Field label="Days it lasts" type="number" min="1" value={edit @dates.days} required/>
    </div>
    <output class="story-range">{range_text(@dates, calendar) else ""}</output>
  </fieldset>
}

// Returns none while a field is blank.
fn range_text(dates: Draft<Dates>, calendar: Calendar) -> Text? {
  (date, days) = (try dates.first_day.value(), try dates.days.value())
  first = calendar.day_of(date) else return calendar.why_not(date)
  "Covers {calendar.range_text(first, first + days - 1)}"
}
