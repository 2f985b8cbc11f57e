import test_tabs { css }
import server/scenarios { TestClient }
import ./account { joined, signed_in }
import ./main { play }
import ./people { invited }
import ./world { change_world }

// Scenes start on March 1.
pub fn march(day: Int) -> time.Date { time.Date { year: 2027, month: 3, day } }

// A session on that day of March, which covers the days from `first` to `last` of Thaw 412.
pub fn dates(evening: Int, first: Int, last: Int) -> Dates {
  Dates {
    evening: march(evening),
    starts_at: time.TimeOfDay { hour: 19, minute: 0, second: 0, ms: 0 },
    first_day: StoryDate { year: 412, month: 2, day: first },
    days: last - first + 1,
  }
}

// Returns the new session's id.
pub fn new_session(game_master: TestClient, title: Str, when: Dates, seats: Int = 5) -> Text {
  posting = Posting { title, destination: "The {title}", seats }
  game_master.send(Server.sessions.post(NewSession { posting, dates: when }))
}

pub fn new_game_master(name: Str) -> TestClient { invited(name, :game_master).0 }

test "a game master posts a session, and the board lists it by its evening"
    with scenarios, test_tabs {
  play(() => {
    _ = new_session(new_game_master("hal"), "Tower", dates(9, 1, 26))
    tab = new_game_master("gia").open_tab("/")
    tab.click("Post a session")
    expect tab.texts(css("output")) == ["Covers 27 Thaw 412"]

    tab.type("Title", "The Drowned Bell")
    tab.type("Destination", "Saltmere")
    tab.type("Evening", "2027-03-05")
    tab.type("Days it lasts", "6")
    expect tab.texts(css("output")) == ["Covers 27 Thaw – 2 Seedtime 412"]
    tab.click("Post it")

    tab.visit("/")
    expect tab.texts(css(".session-card h2")) == ["The Drowned Bell", "Tower"]
    expect tab.texts(css(".session-card time")) == ["Fri 5 Mar", "Tue 9 Mar"]
    expect tab.texts(css(".session-card .story-days"))
      == ["27 Thaw – 2 Seedtime 412", "1–26 Thaw 412"]
  })
}

test "a player can't post a session" with scenarios, test_tabs {
  play(() => {
    ann = joined("ann")
    expect not ann.open_tab("/").is_visible("Post a session")
    expect new_session(ann, "Tower", dates(9, 1, 2)) fails e and e.kind is :forbidden
  })
}

test "a session needs a free evening that hasn't passed, and a date that exists" with scenarios {
  play(() => {
    gia = new_game_master("gia")
    _ = new_session(gia, "Tower", dates(1, 1, 2))
    expect new_session(gia, "Crypt", dates(1, 5, 6)) fails e
      and e.message == "You're already at “Tower” on Mon, Mar 1."
    expect new_session(gia, "Crypt", dates(2, 31, 32)) fails e and e.message == "Thaw has 30 days."

    yesterday = Dates { ..dates(1, 5, 6), evening: time.Date { year: 2027, month: 2, day: 28 } }
    expect new_session(gia, "Crypt", yesterday) fails e
      and e.message == "That evening has already passed."
    _ = new_session(new_game_master("hal"), "Crypt", dates(1, 1, 2))
  })
}

test "once a session is posted, a month can be renamed but not resized" with scenarios {
  play(() => {
    admin = signed_in("admin")
    _ = new_session(admin, "Tower", dates(1, 1, 2))
    change_world(admin, world => { world.calendar.months[0].name = "Ice" })
    expect change_world(admin, world => { world.calendar.months[0].days = 31 }) fails e
      and e.message.contains("would shift their story dates")
  })
}
