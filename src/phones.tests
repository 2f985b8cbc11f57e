// The screens at a phone's width.
import test_tabs { BoundingBox, BrowserTab, css }
import server/scenarios { TestClient, wait }
import ./main { play }
import ./people
import ./sessions { NewSession, Posting }
import ./helpers/actions {
  change_world, extend_by, first_recap, fix_days, move_to, new_character, new_session, sign_up,
}
import ./helpers/campaigns { new_york, overrun }
import ./helpers/screens { every_screen }
import ./helpers/showcase { showcase }
import ./helpers/times { dates, in_new_york, in_seedtime, wait_until }
import ./helpers/users { id_of, joined, named, new_game_master, signed_in }

test "no screen is wider than a phone" with scenarios, test_tabs {
  set_time_limit(3m)
  play(() => {
    it = showcase()
    tab = it.hal.open_tab("/")
    tab.resize(360, 740)
    for address in every_screen(it.wren, [it.crypt, it.bell]) {
      tab.visit(address)
      expect not tab.overflows_horizontally(css("html"))
    }
  })
}

test "a name of one long word doesn't widen the board" with scenarios, test_tabs {
  set_time_limit(2m)
  play(() => {
    it = new_york()
    hero = new_character(it.ann, "w".repeat(80))
    tab = it.ann.open_tab("/")
    tab.resize(360, 740)
    for has_signed_up in [false, true] {
      if has_signed_up { sign_up(it.ann, it.ferry, hero) }
      for address in every_screen(hero, [it.ferry]) {
        tab.visit(address)
        expect not tab.overflows_horizontally(css("html"))
      }
    }
  })
}

// Every name in it is `word` repeated, as long as is allowed. The admin's first session has been
// played, and has flagged their second. Ann's hero is in both, with a disabled player's. The third
// is open to her other character.
pub data Longest { admin: TestClient, ann: TestClient, hero: Text, sessions: List<Text> }

pub fn longest(word: Str) -> Longest {
  (name, full_name) =
    (Text(word.repeat(80).first_bytes(80)), Text(word.repeat(100).first_bytes(100)))
  (admin, ann, bo) = (signed_in("admin"), joined("ann"), joined("bo"))
  for person in [copy admin, copy ann, copy bo] { _ = named(person, full_name) }
  change_world(admin, world => {
    world.name = name
    for edit month in world.calendar.months { month.name = name.first_bytes(24) }
  })

  posting = Posting { title: name, destination: name, pitch: full_name }
  sessions = [dates(1, 28, 31), dates(10, 2, 3), dates(12, 2, 3)].map(when => {
    var new = NewSession { posting, dates: when }
    if when.first_day.day == 2 { new.dates.first_day.month = 3 }
    admin.send(Server.sessions.post(new))
  })

  heroes = [ann, bo, ann].map(player => new_character(player, name, name))
  for session_id in sessions[..2] {
    sign_up(ann, session_id, heroes[0])
    sign_up(bo, session_id, heroes[1])
  }

  admin.send(Server.people.set_disabled(id_of(admin, "bo"), true))
  wait(24h)
  extend_by(admin, sessions[0], 1)
  first_recap(admin, sessions[0], full_name)
  Longest { admin, ann, hero: heroes[0], sessions }
}

// Tries each of the layouts at about its narrowest.
fn expect_to_fit(tab: BrowserTab) {
  for width in [360, 660, 770, 970] {
    tab.resize(width, 740)
    expect not tab.overflows_horizontally(css("html, dialog[open], #notices"))
  }
}

test "no allowed name, title or destination widens any screen" with scenarios, test_tabs {
  set_time_limit(5m)
  play(() => {
    it = longest(each("W", "WWW "))
    tab = each(it.ann, it.admin).open_tab("/")
    for address in every_screen(it.hero, it.sessions) {
      tab.visit(address)
      expect_to_fit(tab)
    }
  })
}

test "nor any dialog or message" with scenarios, test_tabs {
  set_time_limit(5m)
  play(() => {
    it = longest(each("W", "WWW "))
    (hosts, anns) = (it.admin.open_tab("/sessions/{it.sessions[1]}"), it.ann.open_tab("/"))
    for button in [
      "Extend",
      "Cancel",
      "Change dates",
      "Cancel",
      "More",
      "Cancel this session",
      "Keep it",
    ] {
      hosts.click(button)
      expect_to_fit(hosts)
    }

    for (address, button) in [
      (Text("/characters/{it.hero}"), Text("Retire")),
      ("/sessions/{it.sessions[1]}", css(".party button", text: "Withdraw")),
      ("/sessions/{it.sessions[2]}", css(".sign-up button")),
    ] {
      anns.visit(address)
      anns.click(button)
      expect_to_fit(anns)
    }
  })
}

test "nor the plan, its previews or its confirmation" with scenarios, test_tabs {
  set_time_limit(5m)
  play(() => {
    it = longest(each("W", "WWW "))

    // The plan then moves the second session, and leaves the third flagged.
    move_to(it.admin, it.sessions[2], in_seedtime(12, 4, 5))
    sign_up(it.ann, it.sessions[2], it.hero)
    fix_days(it.admin, it.sessions[2])
    tab = it.admin.open_tab("/")
    expect_to_fit(tab)
    for (address, button) in [
      (Text("/flags"), "Accept my moves…"),
      ("/sessions/{it.sessions[0]}", "Extend"),
      ("/sessions/{it.sessions[1]}", "Change dates"),
    ] {
      tab.visit(address)
      expect_to_fit(tab)
      tab.click(button)
      expect tab.count(css("dialog .moves li")) == 1 and tab.count(css(".flags-left li")) == 1
      expect_to_fit(tab)
    }
  })
}

test "nor a party that offers a swap, the list, or the swap's message" with scenarios, test_tabs {
  set_time_limit(5m)
  play(() => {
    word = each("W", "WWW ")
    it = longest(word)

    // A third character of Ann's is in the way, so the list has a reason as well as a choice.
    sign_up(it.ann, it.sessions[2], new_character(it.ann, word.repeat(80).first_bytes(80)))
    tab = it.ann.open_tab("/sessions/{it.sessions[1]}")
    expect_to_fit(tab)
    tab.click("Swap…")
    expect tab.count(css(".swap li")) == 2
    expect_to_fit(tab)
    tab.click(css(".swap li button"))
    expect tab.has_text(css(".toast"), "has the seat.")
      and not tab.overflows_horizontally(css(".toast"))
    expect_to_fit(tab)
  })
}

// ## The world's timeline

// Whether the start of that session's bar can be seen without scrolling.
fn starts_in_view(tab: BrowserTab, title: Str) -> Bool {
  target = css(".all-sessions a.bar", text: title)
  if tab.count(target) == 0 { return false }
  (bar, frame) = (tab.bounding_box(target), tab.bounding_box(css(".timeline")))
  covers = tab.bounding_boxes(css(".who, .shell nav"))
  frame.x <= bar.x
    and bar.x + 4.0 <= frame.x + frame.width
    and bar.y + bar.height <= 740.0
    and not covers.any(cover => cover.overlaps(bar))
}

fn open_timeline(someone: TestClient, width: Int) -> BrowserTab {
  tab = someone.open_tab("/")
  tab.resize(width, 740)
  tab.click("Timeline")
  tab
}

test "on a phone the timeline opens on the next session, and goes back to the first"
    with scenarios, test_tabs {
  set_time_limit(2m)
  play(() => {
    it = new_york()
    var when = dates(19, 25, 28)
    when.first_day.month = 3
    _ = new_session(it.hal, "The Crypt", when)
    wait_until(in_new_york(15, 12h))
    tab = open_timeline(it.ann, 360)
    expect starts_in_view(tab, "The Crypt")
    tab.reload()
    expect starts_in_view(tab, "The Crypt")
    tab.click("Earlier")
    expect starts_in_view(tab, "The Barrow")

    // A phone starts with fewer days, but keeps to what's chosen.
    expect tab.texts(css("[aria-pressed=true]")) == ["30 days"]
    tab.click("360 days")
    tab.reload()
    expect starts_in_view(tab, "The Barrow") and starts_in_view(tab, "The Crypt")
  })
}

// The ranges are small, so that sessions often share an evening, or are a screen or two apart.
type Few = Int where 1 <= it <= 4
type DayOfMonth = Int where 1 <= it <= 30
data Timing { evening: Few, hour: Few, month: Few, day: DayOfMonth, days: DayOfMonth }

test "at any width it opens on the next session or else the last, and its arrows reach the rest" (
  timings: [Timing; 3],
  days_later: Few,
) with scenarios, test_tabs {
  set_time_limit(5m)
  play(() => {
    for i, timing in timings {
      var when = dates(timing.evening, timing.day, timing.day + timing.days - 1)
      when.first_day.month = timing.month
      when.starts_at.hour = 17 + timing.hour
      _ = new_session(new_game_master("host{i}"), "Game {i}", when)
    }

    ann = joined("ann")
    wait(24h * days_later)
    times = timings.map(timing => (timing.evening, timing.hour))
    focus = times.filter(((evening, _)) => evening > days_later).min() else times.max()
    for width in [360, 770] {
      tab = open_timeline(ann, width)
      expect [0, 1, 2].any(i => times[i] == focus and starts_in_view(tab, "Game {i}"))

      while tab.is_enabled("Earlier") { tab.click("Earlier") }
      var unseen: List<Text> = ["Game 0", "Game 1", "Game 2"]
      loop {
        unseen.retain(title => not starts_in_view(tab, title))
        if tab.is_disabled("Later") { break }
        tab.click("Later")
      }

      expect unseen.is_empty()
      tab.close()
    }
  })
}

// Each title in the top row is inside the track, and covers no other bar or title.
fn expect_clear_titles(tab: BrowserTab) {
  track = tab.bounding_box(css(".all-sessions .track"))
  (bars, titles) = (
    tab.bounding_boxes(css(".all-sessions a.bar")),
    tab.bounding_boxes(css(".all-sessions .legible")),
  )
  expect titles.size == bars.size and not tab.overflows_horizontally(css("html, .legible"))
  for i, title in titles {
    // Edges that touch are rounded, so this leaves out a pixel of the title's padding.
    words = BoundingBox { ..title, x: title.x + 1.0, width: title.width - 2.0 }
    expect words.width >= 100.0
      and track.x <= words.x
      and words.x + words.width <= track.x + track.width
    for j in 0..bars.size {
      expect i == j or not (words.overlaps(bars[j]) or words.overlaps(titles[j]))
    }
  }
}

test "a three-day session's title can be read at 30 and 60 days" with scenarios, test_tabs {
  set_time_limit(3m)
  play(() => {
    tab = open_timeline(overrun().bo, 360)
    for width in [360, 601, 770, 1101, 1440] {
      tab.resize(width, 740)
      for zoom in ["30 days", "60 days"] {
        tab.click(zoom)
        expect_clear_titles(tab)

        // It's all on one line.
        expect tab.bounding_box(css(".all-sessions .legible", text: "The Wedding")).height < 20.0
      }
    }
  })
}

// Each span is a first day, and a size that stands for 1, 4, 9 or 16 days.
fn play_long_titles(spans: [(DayOfMonth, Few)]) {
  play(() => {
    admin = signed_in("admin")
    for i, (first, size) in spans {
      title: Text = if i % 2 == 0 { "W".repeat(80) } else { "A Wedding in Thornwick" }
      (posting, when) =
        (Posting { title, destination: "Oxley" }, dates(i + 1, first, first + size * size - 1))
      _ = admin.send(Server.sessions.post(NewSession { posting, dates: when }))
    }

    tab = open_timeline(admin, 360)
    expect_clear_titles(tab)
    tab.click("60 days")
    expect_clear_titles(tab)
  })
}

test "no title covers another session, wherever their days fall" (spans: [(DayOfMonth, Few); 5])
    with scenarios, test_tabs {
  set_time_limit(5m)
  play_long_titles(spans)
}

test "a long title to the left of its bar isn't cut off" with scenarios, test_tabs {
  set_time_limit(2m)
  play_long_titles([(1, 1), (1, 1), (1, 1), (1, 1), (21, 1)])
}
