// Leaving "Post a session" half filled, and coming back to it.
import test_tabs { BrowserTab, css }
import server/scenarios
import ../share/calendar { StoryDate }
import ./main { play }
import ./sessions { Dates, dates, new_session }
import ./swaps { Troupe, troupe }

const seedtime = 3
const highsun = 6

// Hal posts a session for the first three days of that month.
fn Troupe.post_later(self, month: Int, year: Int = 412) {
  when = Dates { ..dates(25, 1, 3), first_day: StoryDate { year, month, day: 1 } }
  _ = new_session(@hal, "The Well", when)
}

fn Troupe.blank_form(self) -> BrowserTab {
  tab = @gia.open_tab("/")
  tab.click("Post a session")
  tab
}

fn Troupe.filled_form(self) -> BrowserTab {
  tab = @blank_form()
  tab.type("Title", "The Bell")
  tab.type("Destination", "Saltmere")
  tab.type("Evening", "2027-04-09")
  tab
}

const the_bell: List<Text> = ["The Bell", "Saltmere", "2027-04-09"]

fn typing(tab: BrowserTab) -> List<Text> {
  ["Title", "Destination", "Evening"].map(field => tab.value(field))
}

fn covers(tab: BrowserTab, days: Str) -> Bool { tab.texts(css("output")) == ["Covers {days}"] }

test "the form keeps the day that it offered, and the next one offers a new day"
    with scenarios, test_tabs {
  play(() => {
    it = troupe()
    tab = it.filled_form()
    expect covers(tab, "10 Seedtime 412")
    tab.click("Timeline")
    it.post_later(highsun)
    tab.back()
    expect typing(tab) == the_bell and covers(tab, "10 Seedtime 412")
    tab.reload()
    expect typing(tab) == the_bell and covers(tab, "10 Seedtime 412")
    tab.click("Post it")
    expect tab.texts(css("h1, .story .big-date")) == ["The Bell", "10 Seedtime 412"]

    tab.click("Board")
    tab.click("Post a session")
    expect typing(tab) == ["", "", ""] and covers(tab, "4 Highsun 412")
  })
}

test "if only the month was picked, it keeps the day and the year too" with scenarios, test_tabs {
  play(() => {
    it = troupe()
    tab = it.filled_form()
    tab.type("Month", "Rains")
    expect covers(tab, "10 Rains 412")
    if each(false, true) { it.post_later(seedtime, year: 413) } else { it.post_later(highsun) }
    tab.reload()
    expect typing(tab) == the_bell and covers(tab, "10 Rains 412")
  })
}
