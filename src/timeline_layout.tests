// What's in view and can be read on the world's timeline, from a phone's width to a desktop's.
import test_tabs { BoundingBox, BrowserTab, css }
import server/scenarios { TestClient, wait }
import ./main { play }
import ./sessions { NewSession, Posting }
import ./helpers/actions { new_session }
import ./helpers/campaigns { new_york, overrun }
import ./helpers/times { dates, in_new_york, wait_until }
import ./helpers/users { joined, new_game_master, signed_in }

// Whether the start of that session's bar can be seen without scrolling.
fn starts_in_view(tab: BrowserTab, title: Str) -> Bool {
  target = css(".all-sessions a.bar", text: title)
  if tab.count(target) == 0 { return false }
  (bar, frame) = (tab.bounding_box(target), tab.bounding_box(css(".timeline")))
  covers = tab.bounding_boxes(css(".who, .shell nav"))
  frame.x <= bar.x
    and bar.x + 4.0 <= frame.x + frame.width
    and bar.y + bar.height <= 740.0
    and not covers.any(cover => cover.overlaps(bar))
}

fn open_timeline(someone: TestClient, width: Int) -> BrowserTab {
  tab = someone.open_tab("/")
  tab.resize(width, 740)
  tab.click("Timeline")
  tab
}

test "on a phone the timeline opens on the next session, and goes back to the first"
    with scenarios, test_tabs {
  set_time_limit(2m)
  play(() => {
    it = new_york()
    var when = dates(19, 25, 28)
    when.first_day.month = 3
    _ = new_session(it.hal, "The Crypt", when)
    wait_until(in_new_york(15, 12h))
    tab = open_timeline(it.ann, 360)
    expect starts_in_view(tab, "The Crypt")
    tab.reload()
    expect starts_in_view(tab, "The Crypt")
    tab.click("Earlier")
    expect starts_in_view(tab, "The Barrow")

    // A phone starts with fewer days, but keeps to what's chosen.
    expect tab.texts(css("[aria-pressed=true]")) == ["30 days"]
    tab.click("360 days")
    tab.reload()
    expect starts_in_view(tab, "The Barrow") and starts_in_view(tab, "The Crypt")
  })
}

// The ranges are small, so that sessions often share an evening, or are a screen or two apart.
type Few = Int where 1 <= it <= 4
type DayOfMonth = Int where 1 <= it <= 30
data Timing { evening: Few, hour: Few, month: Few, day: DayOfMonth, days: DayOfMonth }

test "the timeline opens on the next session or else the last, and its arrows reach the rest" (
  timings: [Timing; 3],
  days_later: Few,
) with scenarios, test_tabs {
  set_time_limit(5m)
  play(() => {
    for i, timing in timings {
      var when = dates(timing.evening, timing.day, timing.day + timing.days - 1)
      when.first_day.month = timing.month
      when.starts_at.hour = 17 + timing.hour
      _ = new_session(new_game_master("host{i}"), "Game {i}", when)
    }

    ann = joined("ann")
    wait(24h * days_later)
    times = timings.map(timing => (timing.evening, timing.hour))
    focus = times.filter(((evening, _)) => evening > days_later).min() else times.max()
    for width in [360, 770] {
      tab = open_timeline(ann, width)
      expect [0, 1, 2].any(i => times[i] == focus and starts_in_view(tab, "Game {i}"))

      while tab.is_enabled("Earlier") { tab.click("Earlier") }
      var unseen: List<Text> = ["Game 0", "Game 1", "Game 2"]
      loop {
        unseen.retain(title => not starts_in_view(tab, title))
        if tab.is_disabled("Later") { break }
        tab.click("Later")
      }

      expect unseen.is_empty()
      tab.close()
    }
  })
}

// Each title in the top row is inside the track, and covers no other bar or title.
fn expect_clear_titles(tab: BrowserTab) {
  track = tab.bounding_box(css(".all-sessions .track"))
  (bars, titles) = (
    tab.bounding_boxes(css(".all-sessions a.bar")),
    tab.bounding_boxes(css(".all-sessions .legible")),
  )
  expect titles.size == bars.size and not tab.overflows_horizontally(css("html, .legible"))
  for i, title in titles {
    // Edges that touch are rounded, so this leaves out a pixel of the title's padding.
    words = BoundingBox { ..title, x: title.x + 1.0, width: title.width - 2.0 }
    expect words.width >= 100.0
      and track.x <= words.x
      and words.x + words.width <= track.x + track.width
    for j in 0..bars.size {
      expect i == j or not (words.overlaps(bars[j]) or words.overlaps(titles[j]))
    }
  }
}

test "a three-day session's title can be read at 30 and 60 days" with scenarios, test_tabs {
  set_time_limit(3m)
  play(() => {
    tab = open_timeline(overrun().bo, 360)
    for width in [360, 601, 770, 1101, 1440] {
      tab.resize(width, 740)
      for zoom in ["30 days", "60 days"] {
        tab.click(zoom)
        expect_clear_titles(tab)

        // It's all on one line.
        expect tab.bounding_box(css(".all-sessions .legible", text: "The Wedding")).height < 20.0
      }
    }
  })
}

// Each span is a first day, and a size that stands for 1, 4, 9 or 16 days.
fn play_long_titles(spans: [(DayOfMonth, Few)]) {
  play(() => {
    admin = signed_in("admin")
    for i, (first, size) in spans {
      title: Text = if i % 2 == 0 { "W".repeat(80) } else { "A Wedding in Thornwick" }
      (posting, when) =
        (Posting { title, destination: "Oxley" }, dates(i + 1, first, first + size * size - 1))
      _ = admin.send(Server.sessions.post(NewSession { posting, dates: when }))
    }

    tab = open_timeline(admin, 360)
    expect_clear_titles(tab)
    tab.click("60 days")
    expect_clear_titles(tab)
  })
}

test "no title on the timeline covers another session, wherever their days fall" (
  spans: [(DayOfMonth, Few); 5],
) with scenarios, test_tabs {
  set_time_limit(5m)
  play_long_titles(spans)
}

test "a long title to the left of its bar isn't cut off" with scenarios, test_tabs {
  set_time_limit(2m)
  play_long_titles([(1, 1), (1, 1), (1, 1), (1, 1), (21, 1)])
}
