// The groups of fields that posting a session shares with changing one.
import editing { Draft }
import icons { Icon }
import ../../share/calendar { Calendar, StoryDate }
import ../../src/sessions { Dates, Posting }
import ./layout { Field, LongField, UnlessRefused }

pub view PostingFields(edit posting: Draft<Posting>) {
  <Field label="Title" value={edit @posting.title} required autofocus autocomplete="off"/>
  <div class="field-row">
    <Field label="Destination" value={edit @posting.destination} required/>
    <Field label="Seats" type="number" min="1" value={edit @posting.seats} required/>
  </div>
  <LongField label="What the players know" value={edit @posting.pitch}/>
}

// `offered` is a first day that the draft doesn't have yet. A change to any part of it takes it
// all.
pub view DateFields(edit dates: Draft<Dates>, calendar: Calendar, offered: StoryDate? = none) {
  live shown = if offered is some(date) { Draft.of(date) } else { @dates.first_day }

  <fieldset class="calendar-panel real">
    <legend><Icon name={icons.calendar_days}/>"At the table"</legend>
    <div class="field-row">
      <Field label="Evening" type="date" value={edit @dates.evening} required/>
      <Field label="Starts at" type="time" value={edit @dates.starts_at} required/>
    </div>
  </fieldset>
  <fieldset class="calendar-panel story">
    <legend><Icon name={icons.hourglass}/>"In the story"</legend>
    <div class="field-row">
      <Field
        label="First day"
        type="number"
        min="1"
        form-part={edit @dates.first_day.day}
        value={@shown.day.text()}
        on.input={
          @dates.first_day = @shown
          editing.enter(edit @dates.first_day.day, value)
        }
        required
      />
      <label>
        "Month"
        <select
          form-part={edit @dates.first_day.month}
          value={@shown.month.text()}
          on.input={
            @dates.first_day = @shown
            editing.enter(edit @dates.first_day.month, value)
          }
        >
          for index, month in calendar.months {
            <option value="{index + 1}">{month.name}</option>
          }
        </select>
      </label>
      <Field
        label="Year"
        type="number"
        min="0"
        form-part={edit @dates.first_day.year}
        value={@shown.year.text()}
        on.input={
          @dates.first_day = @shown
          editing.enter(edit @dates.first_day.year, value)
        }
        required
      />
      <Field label="Days it lasts" type="number" min="1" value={edit @dates.days} required/>
    </div>
    <output class="story-range">
      <UnlessRefused text={range_text(@shown, @dates.days.value(), calendar) else ""}/>
    </output>
  </fieldset>
}

// Returns none while a field is blank.
fn range_text(first_day: Draft<StoryDate>, length: Int?, calendar: Calendar) -> Text? {
  (date, days) = (try first_day.value(), try length)
  first = calendar.day_of(date) else return calendar.why_not(date)
  "Covers {calendar.range_text(first, first + days - 1)}"
}
