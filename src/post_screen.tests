// Leaving "Post a session" half filled, and coming back to it.
import test_tabs { BrowserTab, css }
import server/scenarios { becomes_true, wait }
import ../share/calendar { StoryDate }
import ../share/schedule { Dates }
import ./main { play }
import ./helpers/actions { call_off, extend_by, move_to, new_session }
import ./helpers/campaigns { Troupe, troupe }
import ./helpers/times { dates }
import ./helpers/users { new_game_master, sign_in_by_form }

const seedtime = 3
const highsun = 6

// Hal posts a session for the first three days of that month.
fn Troupe.post_later(self, month: Int, year: Int = 412) {
  when = Dates { ..dates(25, 1, 3), first_day: StoryDate { year, month, day: 1 } }
  _ = new_session(@hal, "The Well", when)
}

fn Troupe.blank_form(self) -> BrowserTab {
  tab = @gia.open_tab("/")
  tab.click("Post a session")
  tab
}

fn Troupe.filled_form(self) -> BrowserTab {
  tab = @blank_form()
  tab.type("Title", "The Bell")
  tab.type("Destination", "Saltmere")
  tab.type("Evening", "2027-04-09")
  tab
}

const the_bell: List<Text> = ["The Bell", "Saltmere", "2027-04-09"]

fn typing(tab: BrowserTab) -> List<Text> {
  ["Title", "Destination", "Evening"].map(field => tab.value(field))
}

fn covers(tab: BrowserTab, days: Str) -> Bool { tab.texts(css("output")) == ["Covers {days}"] }

test "a half-filled form keeps the day that it offered, and the next one offers a new day"
    with scenarios, test_tabs {
  play(() => {
    it = troupe()
    tab = it.filled_form()
    expect covers(tab, "10 Seedtime 412")
    tab.click("Timeline")
    it.post_later(highsun)
    tab.back()
    expect typing(tab) == the_bell and covers(tab, "10 Seedtime 412")
    tab.reload()
    expect typing(tab) == the_bell and covers(tab, "10 Seedtime 412")
    tab.click("Post it")
    expect tab.texts(css("h1, .story .big-date")) == ["The Bell", "10 Seedtime 412"]

    tab.click("Board")
    tab.click("Post a session")
    expect typing(tab) == ["", "", ""] and covers(tab, "4 Highsun 412")
  })
}

test "a form in which only the month was picked keeps the offered day and year too"
    with scenarios, test_tabs {
  play(() => {
    it = troupe()
    tab = it.filled_form()
    tab.type("Month", "Rains")
    expect covers(tab, "10 Rains 412")
    if each(false, true) { it.post_later(seedtime, year: 413) } else { it.post_later(highsun) }
    tab.reload()
    expect typing(tab) == the_bell and covers(tab, "10 Rains 412")
  })
}

test "a form that's untouched, or was canceled, offers the day after the last story day"
    with scenarios, test_tabs {
  play(() => {
    (it, is_canceled) = (troupe(), each(false, true))
    tab = if is_canceled { it.filled_form() } else { it.blank_form() }
    tab.click(if is_canceled { "Cancel" } else { "Timeline" })
    it.post_later(highsun)
    tab.back()
    expect typing(tab) == ["", "", ""] and covers(tab, "4 Highsun 412")
    extend_by(it.gia, it.peak, 360)
    expect becomes_true(15s, () => covers(tab, "10 Seedtime 413"))
  })
}

test "the first session is offered the year 1000, and a new year keeps its day and month"
    with scenarios, test_tabs {
  play(() => {
    tab = new_game_master("gia").open_tab("/post")
    expect covers(tab, "1 Deepfrost 1000")
    tab.type("Year", "412")
    tab.reload()
    expect covers(tab, "1 Deepfrost 412")
  })
}

test "discarding a kept form offers the day after the last story day again"
    with scenarios, test_tabs {
  play(() => {
    it = troupe()
    tab = it.blank_form()
    tab.type("Title", "The Bell")
    extend_by(it.gia, it.peak, 3)
    tab.reload()
    expect tab.value("Title") == "The Bell" and covers(tab, "10 Seedtime 412")
    tab.click("Discard")
    expect tab.value("Title") == "" and covers(tab, "13 Seedtime 412")
    tab.reload()
    expect tab.value("Title") == "" and covers(tab, "13 Seedtime 412")
  })
}

test "posting a blank form asks for just what's missing" with scenarios, test_tabs {
  play(() => {
    tab = troupe().blank_form()
    tab.click("Post it")
    expect tab.count(css(".field-error")) == 3 and tab.count(css(".story .field-error")) == 0
  })
}

test "a half-filled form is only kept for its own game master" with scenarios, test_tabs {
  play(() => {
    (tab, name) = (troupe().filled_form(), each("gia", "hal"))
    tab.click("Your account")
    tab.click("Sign out")
    expect not tab.screen().contains("The Bell")
    sign_in_by_form(tab, name, "a-password")
    tab.click("Post a session")
    expect tab.screen().contains("The Bell") == (name == "gia")
  })
}

// ## Whatever is typed, whatever happens meanwhile, and however she comes back

table Entry   | field: Str              | offered: Str | typed: Str {
  title       | "Title"                 | ""           | "The Bell"
  destination | "Destination"           | ""           | "Saltmere"
  seats       | "Seats"                 | "5"          | "3"
  pitch       | "What the players know" | ""           | "Bring rope."
  evening     | "Evening"               | ""           | "2027-04-09"
  starts_at   | "Starts at"             | "19:00"      | "18:30"
  day         | "First day"             | "10"         | "21"
  month       | "Month"                 | "3"          | "4"
  year        | "Year"                  | "412"        | "500"
  length      | "Days it lasts"         | "1"          | "7"
}

type Meanwhile = posted | moved | extended | canceled
type WayBack = stays | back | reload | link | new_tab

fn check_form_is_kept(entries: [Entry], meanwhile: Meanwhile, way: WayBack) {
  it = troupe()
  var tab = it.blank_form()
  for entry in entries { tab.type(entry.field, entry.typed) }
  if way is :back | :link { tab.click("Timeline") }
  if way is :new_tab { tab.close() }

  match meanwhile {
    :posted => it.post_later(highsun, year: 413)
    :moved => move_to(it.gia, it.peak, dates(30, 27, 28))
    :extended => extend_by(it.gia, it.peak, 400)
    :canceled => call_off(it.gia, it.peak)
  }

  match way {
    :stays => {}
    :back => tab.back()
    :reload => tab.reload()
    :link => {
      tab.click("Board")
      tab.click("Post a session")
    }
    :new_tab => tab = it.gia.open_tab("/post")
  }

  wait(5s)
  expect Entry.all.map(entry => tab.value(entry.field))
    == Entry.all.map(entry => Text(if entries.has(entry) { entry.typed } else { entry.offered }))
}

test "a half-filled form has what its game master left in it" (
  first: Entry,
  others: [Entry; 2],
  meanwhile: Meanwhile,
  way: WayBack,
) with scenarios, test_tabs {
  set_time_limit(5m)
  play(() => check_form_is_kept([first] + others, meanwhile, way))
}

test "a change to any one field keeps the offered day" with scenarios, test_tabs {
  set_time_limit(5m)
  play(() => check_form_is_kept([each(Entry.all)], :posted, :reload))
}

test "ticking the box or clearing the day also keeps the rest of the form"
    with scenarios, test_tabs {
  play(() => {
    (it, is_cleared) = (troupe(), each(false, true))
    tab = it.blank_form()
    if is_cleared { tab.type("First day", "") } else { tab.click(css("[type=checkbox]")) }
    it.post_later(highsun, year: 413)
    tab.reload()
    expect ["First day", "Month", "Year"].map(field => tab.value(field))
      == [if is_cleared { "" } else { "10" }, "3", "412"]
    expect tab.is_checked(css("[type=checkbox]")) != is_cleared
  })
}
