// The first screen, which has the sessions to come.
import icons { Icon }
import locale
import ../../src/account
import ../../src/board
import ../../src/characters
import ../../src/flags
import ../../src/plan
import ../../src/world
import ./board_sidebar { JustPlayed, MyCharacters, MyEvenings }
import ./flag_list { headline, on_session }
import ./plan_parts { shift_of }
import ./session_card { SessionCard }
import ./shell { Shell }

view BoardScreen() at "/" in Shell {
  live listings = await Server.board.upcoming()
  live setting = await Server.world.setting()
  live flags = await Server.flags.all()
  live moves = await Server.plan.moves()
  live everyone = await Server.characters.list()
  live just_played = await Server.board.just_played()
  live is_admin = await Server.account.is_admin()
  live may_post = await Server.account.is_staff()

  <title>"The board"</title>
  <header>
    <hgroup>
      <h1>"The board"</h1>
      <p>"Today is {locale.date(@setting.today, :full)}."</p>
    </hgroup>
    if @may_post {
      <a class="button primary" href="/post"><Icon name={icons.plus}/>"Post a session"</a>
    }
  </header>
  <div class="two-columns">
    <div class="stack">
      if @is_admin and not @setting.has_sessions { <FirstSteps/> }
      if not @flags.is_empty() {
        <a class="trouble banner" href="/flags">
          <Icon name={icons.flag}/>
          <b>{headline(@flags)}</b>
          <span class="end">"See the flags"</span>
        </a>
      }
      if @listings.is_empty() {
        <p class="empty">
          "No sessions are planned. "
          if @may_post {
            "Post one, and the players will come."
          } else {
            "To run one, ask an admin to make you a game master."
          }
        </p>
      }
      <ul class="sessions">
        for listing in @listings key listing.summary.id {
          <SessionCard
            listing={listing}
            flags={on_session(@flags, listing.summary.id)}
            planned={shift_of(@moves, listing.summary.id)}
            calendar={@setting.world.calendar}
            is_another_year={listing.summary.slot.evening.year != @setting.today.year}
          />
        }
      </ul>
    </div>
    <aside class="stack">
      <MyEvenings listings={@listings} today={@setting.today}/>
      <MyCharacters everyone={@everyone} calendar={@setting.world.calendar}/>
      <JustPlayed sessions={@just_played} today={@setting.today}/>
    </aside>
  </div>
}

// The months can't be resized once there's a session, so an admin is told of that first.
view FirstSteps() {
  <div class="card stack">
    <h2>"Before the first session"</h2>
    <p>"Name your world, and give it its months and your time zone. Then choose who runs games."</p>
    <div class="row">
      <a class="button" href="/world">"Set up the world"</a>
      <a class="button" href="/people">"Choose game masters"</a>
    </div>
  </div>
}
