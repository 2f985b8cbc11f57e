// The first screen, which has the sessions to come.
import icons { Icon }
import locale
import ../../share/calendar { Calendar }
import ../../share/wording { days_text }
import ../../src/account
import ../../src/board { Listing }
import ../../src/world
import ./dates { EveningTile, StoryDays }
import ./shell { Shell }

view BoardScreen() at "/" in Shell {
  live listings = await Server.board.upcoming()
  live setting = await Server.world.setting()
  live may_post = await Server.account.is_staff()

  <title>"The board"</title>
  <header>
    <hgroup>
      <h1>"The board"</h1>
      <p>"Today is {locale.date(@setting.today, :full)}."</p>
    </hgroup>
    if @may_post {
      <a class="button primary" href="/post"><Icon name={icons.plus}/>"Post a session"</a>
    }
  </header>
  if @listings.is_empty() {
    <p class="empty">
      "No sessions are planned. "
      if @may_post {
        "Post one, and the players will come."
      } else {
        "To run one, ask an admin to make you a game master."
      }
    </p>
  }
  <ul class="sessions">
    for listing in @listings key listing.summary.id {
      <SessionCard listing={listing} calendar={@setting.world.calendar}/>
    }
  </ul>
}

view SessionCard(listing: Listing, calendar: Calendar) {
  live session = listing.summary

  <li class="card session-card {@session.status.name}">
    <EveningTile evening={@session.slot.evening}/>
    <div class="stack">
      <h2>{@session.title}</h2>
      <p class="facts">
        <span><Icon name={icons.map_pin}/>{@session.destination}</span>
        <span><Icon name={icons.clock}/>{locale.time(@session.starts_at)}</span>
        <span><Icon name={icons.crown}/>{@session.game_master}</span>
      </p>
      <p class="facts">
        <StoryDays span={@session.slot.span} calendar={calendar}/>
        <span>{days_text(@session.slot.span.days)}</span>
      </p>
    </div>
  </li>
}
