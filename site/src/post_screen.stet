// Where a game master posts a session.
import drafts
import editing { Draft }
import router
import time
import ../../share/calendar { StoryDate }
import ../../src/account
import ../../src/board
import ../../src/sessions { NewSession }
import ../../src/world
import ./session_fields { DateFields, PostingFields }
import ./shell { Shell }

view PostScreen() at "/post" in Shell {
  live setting = await Server.world.setting()
  live last_day = await Server.board.last_story_day()
  live may_post = await Server.account.is_staff()
  live calendar = @setting.world.calendar
  live next_date = @last_day.map(day => @calendar.date_of(day + 1))
    else StoryDate { year: 1000, month: 1, day: 1 }

  var draft = Draft<NewSession>.blank().preset((edit new) => {
    new.dates.starts_at.set(time.TimeOfDay { hour: 19, minute: 0, second: 0, ms: 0 })
    new.dates.days.set(1)
  })

  // A kept draft only comes back by itself if its preset is still the same. So the first day isn't
  // preset, but only offered, until the first change to any field puts it in the draft.
  live is_begun = @draft.dates.first_day.month.value() is not none
  live offered: StoryDate? = if @is_begun { none } else { @next_date }

  fn begin() {
    if not @is_begun { @draft.dates.first_day.set(@next_date) }
  }

  <title>"Post a session"</title>
  <h1>"Post a session"</h1>
  if not @may_post {
    <p class="empty">"Only a game master can post a session. Ask an admin to make you one."</p>
    return
  }
  <form
    class="card long-form"
    edits={edit @draft}
    key={1}
    on.input={begin()}
    on.submit={
      begin()
      id = await Server.sessions.post(form)
      form.reset()
      router.push("/sessions/{id}")
    }
  >
    <PostingFields posting={edit @draft.posting}/>
    <DateFields dates={edit @draft.dates} calendar={@calendar} offered={@offered}/>
    <label>
      <input type="checkbox" checked={edit @draft.is_fixed}/>
      "Fix its story days"
      <small>"The plan won't move it when an earlier adventure runs long."</small>
    </label>
    <drafts.Autosave name="post"/>
    <footer>
      <button
        type="button"
        on.click={
          form.reset()
          router.push("/")
        }
      >
        "Cancel"
      </button>
      <button class="primary">"Post it"</button>
    </footer>
  </form>
}
