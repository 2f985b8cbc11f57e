// Where a game master posts a session.
import drafts
import editing { Draft }
import router
import time
import ../../share/calendar { StoryDate }
import ../../src/account
import ../../src/board
import ../../src/sessions { NewSession }
import ../../src/world
import ./session_fields { DateFields, DayField, MonthField, PostingFields, YearField }
import ./shell { Shell }

type DatePart = day | month | year

// A fresh form offers the day after the last story day, and follows that as it changes. The first
// change to any field takes the offer into the draft, where it stays. It can't just be a preset,
// since a kept draft only comes back by itself if its preset is still the same.
view PostScreen() at "/post" in Shell {
  live setting = await Server.world.setting()
  live last_day = await Server.board.last_story_day()
  live may_post = await Server.account.is_staff()
  live calendar = @setting.world.calendar
  live offer = @last_day.map(day => @calendar.date_of(day + 1))
    else StoryDate { year: 1000, month: 1, day: 1 }

  var draft = Draft<NewSession>.blank().preset((edit new) => {
    new.dates.starts_at.set(time.TimeOfDay { hour: 19, minute: 0, second: 0, ms: 0 })
    new.dates.days.set(1)
  })

  // The draft has no first day until the form is first changed. Its month tells whether that has
  // happened, since a day or a year can be cleared again, and a month can't.
  live has_taken_offer = @draft.dates.first_day.month.value() is not none
  live first_day = if @has_taken_offer { @draft.dates.first_day } else { Draft.of(@offer) }

  fn take_offer() {
    if not @has_taken_offer { @draft.dates.first_day.set(@offer) }
  }

  // A field hears of a change before its form does, so this can't wait for the form to take it.
  fn enter(part: DatePart, text: Str) {
    take_offer()
    match part {
      :day => editing.enter(edit @draft.dates.first_day.day, text)
      :month => editing.enter(edit @draft.dates.first_day.month, text)
      :year => editing.enter(edit @draft.dates.first_day.year, text)
    }
  }

  <title>"Post a session"</title>
  <h1>"Post a session"</h1>
  if not @may_post {
    <p class="empty">"Only a game master can post a session. Ask an admin to make you one."</p>
    return
  }
  <form
    class="card long-form"
    edits={edit @draft}
    key={1}
    on.input={take_offer()}
    on.submit={
      take_offer()
      id = await Server.sessions.post(form)
      form.reset()
      router.push("/sessions/{id}")
    }
  >
    <PostingFields posting={edit @draft.posting}/>
    <DateFields dates={edit @draft.dates} first_day={@first_day} calendar={@calendar}>
      <DayField
        form-part={edit @draft.dates.first_day.day}
        value={@first_day.day.text()}
        on.input={enter(:day, value)}
      />
      <MonthField
        calendar={@calendar}
        form-part={edit @draft.dates.first_day.month}
        value={@first_day.month.text()}
        on.input={enter(:month, value)}
      />
      <YearField
        form-part={edit @draft.dates.first_day.year}
        value={@first_day.year.text()}
        on.input={enter(:year, value)}
      />
    </DateFields>
    <label>
      <input type="checkbox" checked={edit @draft.is_fixed}/>
      "Fix its story days"
      <small>"The plan won't move it when an earlier adventure runs long."</small>
    </label>
    <drafts.Autosave name="post"/>
    // This isn't a FormFooter, since Cancel has to reset the form to erase the kept draft, and only
    // an element's own handler can use `form`.
    <footer>
      <button
        type="button"
        on.click={
          form.reset()
          router.push("/")
        }
      >
        "Cancel"
      </button>
      <button class="primary">"Post it"</button>
    </footer>
  </form>
}
