// Beside the board, the user's own place on both calendars, and what has just been played.
import icons { Icon }
import locale
import time
import ../../share/calendar { Calendar }
import ../../share/wording { countdown_text, evening_text }
import ../../src/board { Listing, Summary }
import ../../src/characters { ListedCharacter }

const weeks_shown = 5

pub view MyEvenings(listings: List<Listing>, today: time.Date) {
  live days = weeks_from(today, locale.first_weekday())
  live upcoming = listings.filter(listing => listing.summary.status is :upcoming)

  <div class="calendar-panel real">
    <h2><Icon name={icons.calendar_days}/>"Your evenings"</h2>
    if (@days.first(), @days.last()) is (some(first), some(last)) {
      <p class="big-date">
        "{locale.date(first, :month_and_day)} – {locale.date(last, :month_and_day)}"
      </p>
    }
    <div class="weeks">
      for i, day in @days.chunks(7).first() else [] key i {
        <small>{locale.date(day, :short_weekday)}</small>
      }
      for day in @days key day {
        <Evening
          day={day}
          today={today}
          listings={@upcoming.filter(it => it.summary.slot.evening == day)}
        />
      }
    </div>
    <ul class="legend">
      <li><i class="day mine"></i>"You're at a table"</li>
      <li><i class="day others"></i>"Others play"</li>
    </ul>
  </div>
}

// Whole weeks, starting with the one that has `today` in it.
fn weeks_from(today: time.Date, first_weekday: Int) -> List<time.Date> {
  start = -(today.weekday() - first_weekday).floor_mod(7)
  List.filled_by(weeks_shown * 7, i => start + i).filter_map(offset => today.plus_days(offset))
}

view Evening(day: time.Date, today: time.Date, listings: List<Listing>) {
  live mine = listings.first_where(it => it.is_run_by_me or it.party.any(member => member.is_mine))
  live label = "{evening_text(day)}: {listings.map(it => it.summary.title).join(", ")}"

  if (@mine?.summary.id else listings.first()?.summary.id) is some(id) {
    <a
      class="day"
      class.mine={@mine is not none}
      class.others={@mine is none}
      class.today={day == today}
      href="/sessions/{id}"
      aria-label={@label}
      data-tip={@label}
    >
      "{day.day}"
    </a>
  } else {
    <span class="day" class.past={day < today} class.today={day == today}>"{day.day}"</span>
  }
}

pub view MyCharacters(everyone: List<ListedCharacter>, calendar: Calendar) {
  live mine = everyone.filter(character => character.is_mine and not character.is_retired)

  <div class="calendar-panel story">
    <h2><Icon name={icons.hourglass}/>"Your characters"</h2>
    for character in @mine {
      <a class="side-link" href="/characters/{character.id}">
        <b>{character.name}</b>
        <small>{whereabouts(character, calendar)}</small>
      </a>
    }
    if @mine.is_empty() {
      <p>"You need one before you can join a session."</p>
      <a class="button" href="/characters">"Create a character"</a>
    }
  </div>
}

pub fn whereabouts(character: ListedCharacter, calendar: Calendar) -> Text {
  if character.is_retired { return "Retired" }
  day = character.free_from else return "Ready for a first adventure"
  "Free from {calendar.day_text(day)}"
}

pub view JustPlayed(sessions: List<Summary>, today: time.Date) {
  if sessions.is_empty() { return }
  <div class="calendar-panel just-played">
    <h2><Icon name={icons.book_open}/>"Just played"</h2>
    for session in sessions {
      <a class="side-link" href="/sessions/{session.id}">
        <b>{session.title}</b>
        <small>"Run by {session.game_master} {countdown_text(session.slot.evening, today)}"</small>
      </a>
    }
  </div>
}
