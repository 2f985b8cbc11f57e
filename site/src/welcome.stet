// What a visitor sees: a few words on the app, and the form to sign in.
import icons { Icon }
import ./sign_in { SignInForm }

pub view Welcome() {
  <main class="welcome">
    <div class="stack">
      <h1>"Two Calendars, One Campaign"</h1>
      <p class="prose-text">
        "Many tables share one world. Pick an adventure, and the board makes sure that you and your character can both be there."
      </p>
      <div class="both-calendars">
        <div class="calendar-panel real">
          <h2><Icon name={icons.calendar_days}/>"At the table"</h2>
          <p class="big-date">"Friday at seven"</p>
          <p>"Nobody is at two tables on one evening."</p>
        </div>
        <div class="calendar-panel story">
          <h2><Icon name={icons.hourglass}/>"In the story"</h2>
          <p class="big-date">"The ninth of Thaw"</p>
          <p>"Nobody is in two places, or goes back in time."</p>
        </div>
      </div>
    </div>
    <SignInForm/>
  </main>
}
