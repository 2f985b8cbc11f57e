// Where everyone is in the story, with a row for each character.
import icons { Icon }
import viewport
import extra/text_order
import ../../share/calendar { Calendar }
import ../../src/board { Summary }
import ../../src/characters
import ../../src/flags { Flag }
import ../../src/timelines { Outing }
import ../../src/world
import ./left_behind { still_listed }
import ./ruler { Ruler, lanes }
import ./shell { Shell }
import ./timeline_parts { Axis, Bar, Legend, Track }

table Zoom | label: Str | days: Int {
  close    | "30 days"  | 30
  medium   | "60 days"  | 60
  far      | "360 days" | 360
}

// Up to this width, timeline.css puts each name above its track.
const narrow_width = 768

// How many titles fit across a track, in a window of that width. Each needs about 108 pixels.
table titles_across(width: Int) -> Int {
  0..=600    => 3
  601..=1100 => 5
  else       => 8
}

// `from` is the first story day that's shown. It's kept in the address, as the zoom is.
view TimelineScreen(edit from: u32? = none, edit zoom: Zoom? = none) at "/timeline" in Shell {
  live outings = await Server.timelines.of_world()
  live everyone = await Server.characters.list()
  live left_behind = await Server.characters.left_behind()
  live flags = await Server.flags.all()
  live setting = await Server.world.setting()
  live calendar = @setting.world.calendar
  live listed = still_listed(@everyone, Set.of(@left_behind))
  live spans = @outings.map(outing => outing.session.slot.span)
  live scale: Zoom = @zoom else if viewport.width <= narrow_width { :close } else { :medium }
  live ruler = Ruler {
    first: @from.map(day => Int(day)) else opening_day(@outings, @scale.days),
    days: @scale.days,
  }

  live shown = @outings.filter(outing => @ruler.shows(outing.session.slot.span))

  <title>"Timeline"</title>
  <header>
    <hgroup>
      <h1>"Where everyone is"</h1>
      <p class="showing">{@calendar.range_text(@ruler.first, @ruler.last())}</p>
    </hgroup>
    <div class="row">
      <div class="segmented" role="group" aria-label="Days shown">
        for choice in Zoom.all {
          <button aria-pressed={@scale == choice} on.click={@zoom = choice}>{choice.label}</button>
        }
      </div>
      <StepButton
        label="Earlier"
        icon={icons.chevron_left}
        to={@ruler.earlier(@spans)}
        on.go={@from = u32.of(value)}
      />
      <StepButton
        label="Later"
        icon={icons.chevron_right}
        to={@ruler.later(@spans)}
        on.go={@from = u32.of(value)}
      />
    </div>
  </header>
  if @outings.is_empty() {
    <p class="empty">"The story hasn't begun. Each session that's posted will be drawn here."</p>
  } else {
    <div class="card timeline" role="region" aria-label="The world's timeline">
      <div class="timeline-row heading">
        <span class="who"></span><Axis ruler={@ruler} calendar={@calendar}/>
      </div>
      <div class="timeline-row all-sessions">
        <b class="who">"Every session"</b>
        <Bars
          sessions={@shown.map(it => it.session)}
          flags={@flags}
          ruler={@ruler}
          calendar={@calendar}
          title_days={
            if @scale is :far { 0 } else { @scale.days.ceil_div(titles_across(viewport.width)) }
          }
        />
      </div>
      for character in @listed.sorted_by(it => (not it.is_mine, text_order.sort_key(it.name))) {
        theirs = @shown.filter(outing => outing.party.has(character.id))
        if character.is_retired and theirs.is_empty() { continue }
        <div class="timeline-row">
          <a class="who quiet-link" href="/characters/{character.id}">
            <b>{character.name}</b>
            <small class="muted">{character.player}</small>
          </a>
          <Bars
            sessions={theirs.map(it => it.session)}
            flags={@flags.filter(flag => flag.character_id == character.id)}
            ruler={@ruler}
            calendar={@calendar}
          />
        </div>
      }
    </div>
    <Legend/>
  }
}

// The drawing opens a little before the next session to be played, or else the last that was.
fn opening_day(outings: [Outing], days_shown: Int) -> Int {
  in_order = outings.map(outing => outing.session).sorted_by(it => (it.slot.evening, it.starts_at))
  focus = in_order.first_where(it => it.status is :upcoming) else in_order.last() else return 0
  max(0, focus.slot.span.first - days_shown / 3)
}

view StepButton(label: Str, icon: icons.Drawing, to: Int?, on.go: Int) {
  <button
    class="icon"
    aria-label={label}
    disabled={to is none}
    on.click={if to is some(day) { on.go(day) }}
  >
    <Icon name={icon}/>
  </button>
}

// A title goes beside a bar of fewer than `title_days` days. With 0, it's cut to fit its bar.
view Bars(
  sessions: List<Summary>,
  flags: List<Flag>,
  ruler: Ruler,
  calendar: Calendar,
  title_days: Int = 0,
) {
  live in_order = sessions.sorted_by(session => session.slot.span.first)
  live places = @in_order.map(session => ruler.place_title(session.slot.span, title_days))
  live lane_of = lanes(@places.map(place => place.room))

  <Track ruler={ruler} calendar={calendar}>
    for i, session in @in_order {
      place = @places[i]
      <Bar
        session={session}
        ruler={ruler}
        calendar={calendar}
        lane={@lane_of[i]}
        is_flagged={flags.any(flag => flag.session.session_id == session.id)}
      >
        <span
          class="title-{place.side.name}"
          class.legible={title_days > 0}
          style.width="{place.width}%"
        >
          {session.title}
        </span>
      </Bar>
    }
  </Track>
}
