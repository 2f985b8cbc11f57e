// The groups of fields that posting a session shares with changing one.
import editing { Draft }
import icons { Icon }
import ../../share/calendar { Calendar, StoryDate }
import ../../share/schedule { Dates }
import ../../src/sessions { Posting }
import ./layout { Field, LongField, UnlessRefused }

pub view PostingFields(edit posting: Draft<Posting>) {
  <Field label="Title" value={edit @posting.title} required autofocus autocomplete="off"/>
  <div class="field-row">
    <Field label="Destination" value={edit @posting.destination} required/>
    <Field label="Seats" type="number" min="1" value={edit @posting.seats} required/>
  </div>
  <LongField label="What the players know" value={edit @posting.pitch}/>
}

// The fields on both calendars. `children` are the three for the first story day, which a form
// ties as it needs to, and `first_day` is what those show.
pub view DateFields(
  edit dates: Draft<Dates>,
  first_day: Draft<StoryDate>,
  calendar: Calendar,
  children: view(),
) {
  <fieldset class="calendar-panel real">
    <legend><Icon name={icons.calendar_days}/>"At the table"</legend>
    <div class="field-row">
      <Field label="Evening" type="date" value={edit @dates.evening} required/>
      <Field label="Starts at" type="time" value={edit @dates.starts_at} required/>
    </div>
  </fieldset>
  <fieldset class="calendar-panel story">
    <legend><Icon name={icons.hourglass}/>"In the story"</legend>
    <div class="field-row">
      children()
      <Field label="Days it lasts" type="number" min="1" value={edit @dates.days} required/>
    </div>
    <output class="story-range">
      <UnlessRefused text={range_text(first_day, @dates.days.value(), calendar) else ""}/>
    </output>
  </fieldset>
}

pub view DayField(...Field) {<Field label="First day" type="number" min="1" required .../>}
pub view YearField(...Field) {<Field label="Year" type="number" min="0" required .../>}

pub view MonthField(calendar: Calendar, ...select) {
  <label>
    "Month"
    <select ...>
      for index, month in calendar.months {
        <option value="{index + 1}">{month.name}</option>
      }
    </select>
  </label>
}

// Returns none while a field is blank.
fn range_text(first_day: Draft<StoryDate>, length: Int?, calendar: Calendar) -> Text? {
  (date, days) = (try first_day.value(), try length)
  first = calendar.day_of(date) else return calendar.why_not(date)
  "Covers {calendar.range_text(first, first + days - 1)}"
}
