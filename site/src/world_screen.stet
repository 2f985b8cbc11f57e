// Where an admin names the world, and gives it its calendar.
import editing { Draft }
import icons { Icon }
import text_search
import widgets/combobox
import widgets/toasts
import ../../share/calendar { Calendar, max_months }
import ../../src/world { Phrase }
import ./layout { Field }
import ./shell { Shell }

view WorldScreen() at "/world" in Shell {
  live setting = await Server.world.setting()
  live time_zones = await Server.world.time_zones()
  var draft = Draft.of(@setting.world)

  <title>"The world"</title>
  <h1>"The world"</h1>
  <form
    class="card short-form"
    edits={edit @draft}
    key={1}
    on.submit={
      await Server.world.update(form)
      toasts.show("The world has been saved.", kind: :success)
    }
  >
    <Field label="Name of the world" value={edit @draft.name} required/>
    <TimeZoneField zone={edit @draft.time_zone} zones={@time_zones}/>
    <MonthFields calendar={edit @draft.calendar} is_settled={@setting.has_sessions}/>
    <footer><button class="primary">"Save"</button></footer>
  </form>
}

view TimeZoneField(edit zone: Draft<Phrase>, zones: List<Text>) {
  live typed = @zone.text().replace(" ", "_")
  live matches = zones.filter(name => text_search.contains(name, @typed))

  <div>
    <label>
      "Time zone"
      <combobox.Combobox
        aria-label="Time zone"
        form-part={edit @zone}
        text={@zone.text()}
        options={@matches[..min(@matches.size, 50)]}
        on.input={editing.enter(edit @zone, value)}
        on.pick={editing.enter(edit @zone, value)}
      >
        view row(name) { {name} }
      </combobox.Combobox>
      <small>"Type a large city near you. A session's evening is over at midnight there."</small>
    </label>
  </div>
}

view MonthFields(edit calendar: Draft<Calendar>, is_settled: Bool) {
  live count = @calendar.months.size
  live year_length = @calendar.months.sum(month => month.days.value() else 0)

  <fieldset class="months">
    <legend>"Months of the story's year"</legend>
    <p class="muted">
      "Months can be renamed at any time. Their number and lengths are fixed once a session has been posted."
    </p>
    for i, month in @calendar.months {
      <div class="month">
        <div>
          <input aria-label="Name of month {i + 1}" value={edit @calendar.months[i].name} required/>
        </div>
        <div>
          <div class="input">
            <input
              aria-label="Days in month {i + 1}"
              inputmode="numeric"
              readonly={is_settled}
              value={edit @calendar.months[i].days}
              required
            />
            <span>"days"</span>
          </div>
        </div>
        <button
          type="button"
          class="ghost icon"
          aria-label="Remove month {i + 1}"
          disabled={is_settled or @count == 1}
          on.click={_ = @calendar.months.remove(i)}
        >
          <Icon name={icons.x}/>
        </button>
      </div>
    }
    <div class="row">
      <button
        type="button"
        disabled={is_settled or @count >= max_months}
        on.click={@calendar.months.add().id.set(Random.below(1 << 50))}
      >
        "Add a month"
      </button>
      <output class="muted end">"A year has {@year_length.with_noun("day", "days")}."</output>
    </div>
  </fieldset>
}
