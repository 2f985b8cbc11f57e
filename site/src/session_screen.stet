// One session: its dates on both calendars, and its party.
import icons { Icon }
import locale
import time
import ../../share/calendar { Calendar }
import ../../share/wording { countdown_text }
import ../../src/board { Summary }
import ../../src/characters
import ../../src/flags
import ../../src/plan
import ../../src/world
import ./dates { FixedMark, Length }
import ./flag_list { on_session }
import ./game_master_tools { GameMasterTools }
import ./party { Party, SignUpPanel }
import ./plan_parts { shift_of }
import ./private_notes { PrivateNotes }
import ./recap { Recap }
import ./session_flags { SessionFlags }
import ./shell { Shell }

view SessionScreen(id: Text) at "/sessions/{id}" in Shell {
  live details = await Server.board.session(id)
  live setting = await Server.world.setting()
  live flags = await Server.flags.all()
  live moves = await Server.plan.moves()
  live left_behind = await Server.characters.left_behind()
  live listing = @details.listing
  live session = @listing.summary

  <title>{@session.title}</title>
  <header>
    <hgroup>
      <h1>{@session.title}</h1>
      <p class="facts">
        <span><Icon name={icons.map_pin}/>{@session.destination}</span>
        <span><Icon name={icons.crown}/>"Run by {@session.game_master}"</span>
        match @session.status {
          :upcoming => {}
          :played => <span class="badge">"Played"</span>
          :canceled => <span class="badge danger">"Canceled"</span>
        }
      </p>
    </hgroup>
    <GameMasterTools details={@details} calendar={@setting.world.calendar}/>
  </header>
  <div class="two-columns">
    <div class="stack">
      <div class="both-calendars">
        <RealPanel session={@session} today={@setting.today}/>
        <StoryPanel session={@session} calendar={@setting.world.calendar}/>
      </div>
      <SessionFlags
        details={@details}
        flags={@flags}
        planned={shift_of(@moves, id)}
        calendar={@setting.world.calendar}
      />
      if not @details.posting.pitch.is_blank() {
        <p class="prose-text">{@details.posting.pitch}</p>
      }
      <Recap
        session_id={id}
        recap={@details.recap}
        may_write={@details.may_change and @session.slot.evening <= @setting.today}
      />
      if @listing.is_run_by_me { <PrivateNotes session_id={id}/> }
    </div>
    <aside class="stack">
      <Party
        details={@details}
        flags={on_session(@flags, id)}
        left={Set.of(@left_behind)}
        calendar={@setting.world.calendar}
      />
      if @listing.is_open_to_me { <SignUpPanel listing={@listing}/> }
    </aside>
  </div>
}

view RealPanel(session: Summary, today: time.Date) {
  live evening = session.slot.evening

  <div class="calendar-panel real">
    <h2><Icon name={icons.calendar_days}/>"At the table"</h2>
    <p class="big-date">{locale.date(@evening, :full)}</p>
    <p>"{locale.time(session.starts_at)} · {countdown_text(@evening, today)}"</p>
  </div>
}

view StoryPanel(session: Summary, calendar: Calendar) {
  live span = session.slot.span

  <div class="calendar-panel story">
    <h2><Icon name={icons.hourglass}/>"In the story"</h2>
    <p class="big-date">{calendar.range_text(@span.first, @span.last())}</p>
    <p><Length session={session}/></p>
    if session.is_fixed { <p><FixedMark/></p> }
  </div>
}
