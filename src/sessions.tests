import test_tabs { css }
import server/scenarios { wait }
import ./board
import ./main { play }
import ./sign_ups
import ./helpers/actions {
  booking, call_off, change_world, extend_by, fix_days, move_to, new_character, new_session,
  set_seats, sign_up,
}
import ./helpers/campaigns { campaign, troupe }
import ./helpers/screens { click_beside_dialog }
import ./helpers/times { dates }
import ./helpers/users { joined, new_game_master, signed_in }

test "a game master posts a session, and the board lists it by its evening"
    with scenarios, test_tabs {
  play(() => {
    _ = new_session(new_game_master("hal"), "Tower", dates(9, 1, 26))
    gia = new_game_master("gia")
    call_off(gia, new_session(gia, "Mine", dates(20, 28, 29)))
    tab = gia.open_tab("/")
    tab.click("Post a session")
    expect tab.texts(css("output")) == ["Covers 27 Thaw 412"]

    tab.type("Title", "The Drowned Bell")
    tab.type("Destination", "Saltmere")
    tab.type("Evening", "2027-03-05")
    tab.type("Days it lasts", "6")
    expect tab.texts(css("output")) == ["Covers 27 Thaw – 2 Seedtime 412"]
    tab.click("Post it")

    tab.visit("/")
    expect tab.texts(css(".session-card h2")) == ["The Drowned Bell", "Tower", "Mine"]
    expect tab.texts(css(".session-card time")) == ["Fri 5 Mar", "Tue 9 Mar", "Sat 20 Mar"]
    expect tab.texts(css(".session-card .story-days"))
      == ["27 Thaw – 2 Seedtime 412", "1–26 Thaw 412", "28–29 Thaw 412"]
  })
}

test "a player can't post a session" with scenarios, test_tabs {
  play(() => {
    ann = joined("ann")
    expect not ann.open_tab("/").is_visible("Post a session")
    expect ann.open_tab("/post").has_text(css(".empty"), "Only a game master can post a session.")
    expect new_session(ann, "Tower", dates(9, 1, 2)) fails e and e.kind is :forbidden
  })
}

test "a session needs a free evening that hasn't passed, and a date that exists" with scenarios {
  play(() => {
    gia = new_game_master("gia")
    _ = new_session(gia, "Tower", dates(1, 1, 2))
    expect new_session(gia, "Crypt", dates(1, 5, 6)) fails e
      and e.message == "You're already at “Tower” on Mon, Mar 1."
    expect new_session(gia, "Crypt", dates(2, 31, 32)) fails e and e.message == "Thaw has 30 days."

    yesterday = Dates { ..dates(1, 5, 6), evening: time.Date { year: 2027, month: 2, day: 28 } }
    expect new_session(gia, "Crypt", yesterday) fails e
      and e.message == "That evening has already passed."
    _ = new_session(new_game_master("hal"), "Crypt", dates(1, 1, 2))
  })
}

test "once a session is posted, a month can be renamed but not resized" with scenarios {
  play(() => {
    admin = signed_in("admin")
    _ = new_session(admin, "Tower", dates(1, 1, 2))
    change_world(admin, world => { world.calendar.months[0].name = "Ice" })
    expect change_world(admin, world => { world.calendar.months[0].days = 31 }) fails e
      and e.message.contains("would shift their story dates")
  })
}

test "a game master extends, moves, describes and cancels their session" with scenarios, test_tabs {
  play(() => {
    it = campaign()
    tab = it.gia.open_tab("/sessions/{it.tower}")
    tab.click("Extend")
    tab.type("Extra days", "3")
    expect tab.is_visible("It will end on 17 Thaw 412")
    tab.click("Extend it")
    expect tab.texts(css(".story p")) == ["10–17 Thaw 412", "8 days, extended by 3"]

    tab.click("Change dates")
    tab.type("Evening", "2027-03-02")
    tab.type("Starts at", "18:30")
    tab.type("Month", "Rains")
    tab.click("Save")
    expect tab.texts(css(".calendar-panel p")) == [
      "Tuesday, March 2, 2027",
      "6:30 PM · tomorrow",
      "10–17 Rains 412",
      "8 days, extended by 3",
    ]

    tab.click("More")
    tab.click("Edit the description")
    tab.type("What the players know", "Bring rope.")
    tab.click("Save")
    expect tab.is_visible("Bring rope.")

    tab.click("More")
    tab.click("Cancel this session")
    tab.click("Cancel the session")
    expect tab.is_visible("Canceled") and not tab.is_visible("Extend")
    expect it.ann.open_tab("/").texts(css(".my-part")) == ["Canceled"]
  })
}

test "a session can move to another year on both calendars, and only its evening shows a year"
    with scenarios, test_tabs {
  play(() => {
    it = troupe()
    tab = it.gia.open_tab("/sessions/{it.peak}")
    tab.click("Change dates")
    tab.type("Evening", "2028-01-07")
    tab.type("Year", "413")
    tab.click("Save")
    tab.click("Board")
    expect tab.texts(css(".session-card time"))
      == ["Tue 9 Mar", "Fri 12 Mar", "Tue 16 Mar", "Fri 19 Mar", "Fri 7 Jan ’28"]
    expect tab.texts(css(".session-card:last-child :is(h2, .story-days)"))
      == ["The Peak", "5–9 Seedtime 413"]
  })
}

test "a session is only called extended while it's longer than when it was posted"
    with scenarios, test_tabs {
  play(() => {
    it = troupe()
    tab = it.gia.open_tab("/sessions/{it.crypt}")
    for (days, covered, length) in [
      ("7", "20–26 Thaw 412", "7 days, extended by 2"),
      ("3", "20–22 Thaw 412", "3 days"),
    ] {
      tab.click("Change dates")
      tab.type("Days it lasts", days)
      tab.click("Save")
      expect tab.texts(css(".story p")) == [covered, length]
    }

    tab.click("Extend")
    tab.type("Extra days", "2")
    tab.click("Extend it")
    expect tab.texts(css(".story p")) == ["20–24 Thaw 412", "5 days"]
  })
}

test "a click beside a dialog doesn't lose a session's description or dates"
    with scenarios, test_tabs {
  set_time_limit(2m)
  play(() => {
    admin = signed_in("admin")
    tab = admin.open_tab("/sessions/{new_session(admin, "Tower", dates(10, 10, 14))}")
    tab.click("More")
    for (button, field) in [
      ("Edit the description", "What the players know"),
      ("Change dates", "Days it lasts"),
      ("Extend", "Extra days"),
    ] {
      tab.click(button)
      tab.type(field, "12")
      click_beside_dialog(tab)
      expect tab.count(css("dialog[open]")) == 1 and tab.value(field) == "12"
      tab.click("Cancel")
    }
  })
}

test "nobody else changes a session, though an admin can cancel it" with scenarios, test_tabs {
  play(() => {
    (it, admin) = (campaign(), signed_in("admin"))
    for other in [copy it.ann, copy it.hal, copy admin] {
      expect not other.open_tab("/sessions/{it.tower}").is_visible("Change dates")
      expect extend_by(other, it.tower, 1) fails e
        and e.message == "Only this session's game master can change it."
      expect move_to(other, it.tower, dates(11, 1, 2)) fails e and e.kind is :forbidden
      expect set_seats(other, it.tower, 9) fails e and e.kind is :forbidden
    }

    expect call_off(it.ann, it.tower) fails e and e.kind is :forbidden
    expect call_off(it.hal, it.tower) fails e and e.kind is :forbidden
    call_off(admin, it.tower)
  })
}

test "a canceled session frees its evening and its days, and takes no changes" with scenarios {
  play(() => {
    it = campaign()
    call_off(it.gia, it.tower)
    call_off(it.gia, it.tower)
    sign_up(it.ann, new_session(it.gia, "Crypt", dates(10, 10, 14)), it.wren)
    expect extend_by(it.gia, it.tower, 1) fails e and e.message == "This session has been canceled."
    expect sign_up(it.hal, it.tower, new_character(it.hal, "Moss")) fails e
      and e.message == "This session has been canceled."
  })
}

test "nobody extends, cancels or joins a session by dates that have since changed" with scenarios {
  play(() => {
    it = campaign()
    (seen, moss) = (booking(it.gia, it.tower), new_character(it.hal, "Moss"))
    extend_by(it.gia, it.tower, 2)
    expect it.gia.send(Server.sessions.extend(seen, 2)) fails e and e.code == "changed_elsewhere"
    expect it.gia.send(Server.sessions.cancel(seen)) fails e and e.code == "changed_elsewhere"
    expect it.hal.send(Server.sign_ups.join(seen, moss)) fails e and e.code == "changed_elsewhere"

    stale = Server.sessions.reschedule(it.tower, Edit.of(dates(10, 10, 14), dates(11, 10, 14)))
    expect it.gia.send(stale) fails e and e.code == "changed_elsewhere"
  })
}

test "an extension is saved once, even if the server crashes or its disk fails" with scenarios {
  play(() => {
    it = campaign()
    same_call = it.gia.with_header("idempotency-key", "extension")
    extending = Server.sessions.extend(booking(it.gia, it.tower), 2)
    _ = simulate(() => same_call.post_call(extending))
    same_call.send(extending)
    expect booking(it.gia, it.tower).value.slot.span.days == 7
  })
}

test "a played session's story days can change, but it can't move to a past or busy evening"
    with scenarios {
  play(() => {
    it = campaign()
    _ = new_session(it.gia, "Crypt", dates(20, 1, 2))
    wait(24h * 12)
    move_to(it.gia, it.tower, dates(10, 11, 15))
    extend_by(it.gia, it.tower, 1)
    expect move_to(it.gia, it.tower, dates(11, 11, 15)) fails e
      and e.message.contains("has already passed")
    expect move_to(it.gia, it.tower, dates(20, 11, 15)) fails e
      and e.message.contains("already at “Crypt”")
    expect extend_by(it.gia, it.tower, 9_999) fails e and e.message.contains("more than 9,999 days")
  })
}

test "a table can't lose a seat that's taken" with scenarios {
  play(() => {
    it = campaign()
    sign_up(it.hal, it.tower, new_character(it.hal, "Moss"))
    set_seats(it.gia, it.tower, 2)
    expect set_seats(it.gia, it.tower, 1) fails e
      and e.message == "2 have signed up, so take someone out first."
  })
}

// ## Fixed days

test "a game master fixes a session's days when posting or later, and everyone sees the mark"
    with scenarios, test_tabs {
  play(() => {
    it = campaign()
    tab = it.hal.open_tab("/post")
    tab.type("Title", "The Wedding")
    tab.type("Destination", "Thornwick")
    tab.type("Evening", "2027-03-26")
    tab.click(css("[type=checkbox]"))
    tab.click("Post it")

    anns = it.ann.open_tab("/")
    expect anns.texts(css(".session-card:has(.fixed-mark) h2")) == ["The Wedding"]
    anns.click("The Wedding")
    expect anns.is_visible("Fixed days") and not anns.is_visible("More")

    for (button, is_fixed) in [("Unfix its story days", false), ("Fix its story days", true)] {
      tab.click("More")
      tab.click(button)
      anns.reload()
      expect anns.is_visible("Fixed days") == is_fixed
    }
  })
}

test "nobody else fixes a session's days, or undoes that" with scenarios {
  play(() => {
    (it, is_fixed) = (campaign(), each(false, true))
    fix_days(it.gia, it.tower, is_fixed: is_fixed)
    for other in [copy it.ann, copy it.hal, signed_in("admin")] {
      expect fix_days(other, it.tower, is_fixed: not is_fixed) fails e and e.kind is :forbidden
    }
  })
}

test "a fixed session can still be extended and moved, and stays fixed" with scenarios {
  play(() => {
    it = campaign()
    seen = booking(it.gia, it.tower)
    fix_days(it.gia, it.tower)
    move_to(it.gia, it.tower, dates(11, 12, 13))
    extend_by(it.gia, it.tower, 2)
    expect it.gia.send(Server.sessions.set_fixed(seen, false)) fails e
      and e.code == "changed_elsewhere"
    details = it.ann.send(Server.board.session(it.tower))
    expect details.dates == dates(11, 12, 15) and details.listing.summary.is_fixed
  })
}
