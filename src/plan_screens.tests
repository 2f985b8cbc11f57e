// The plan, through the page.
import test_tabs { BrowserTab, css }
import server/scenarios { TestClient, becomes_true, wait }
import ./main { play }
import ./people
import ./plan
import ./helpers/actions { extend_by, fix_days, move_to }
import ./helpers/campaigns { overrun, season, troupe }
import ./helpers/readings { flags_now }
import ./helpers/times { dates, in_utc, wait_until }
import ./helpers/users { id_of, signed_in }

const chain: List<Text> = [
  "From 15–19 Thaw 412 to 19–23 Thaw 412, for Wren",
  "From 20–24 Thaw 412 to 24–28 Thaw 412, for Pell",
  "From 26–28 Thaw 412 to 29 Thaw – 1 Seedtime 412, for Pell",
]

const none_left = "Once every move is made, no flag would be left."
const refusal = "Your part of the plan has changed, so nothing was moved."

fn shifts(tab: BrowserTab) -> List<Text> { tab.texts(css(".plan .shift")) }

// Their Flags screen, with the confirmation open.
fn asked(host: TestClient) -> BrowserTab {
  tab = host.open_tab("/flags")
  tab.click("Accept my moves…")
  tab
}

test "the Flags screen shows everyone the plan as it comes" with scenarios, test_tabs {
  play(() => {
    it = season()
    tab = it.bo.open_tab("/flags")
    expect not tab.is_visible("The plan")
    extend_by(it.gia, it.barrow, 4)
    expect becomes_true(15s, () => shifts(tab) == chain)
    expect tab.texts(css(".moves p:first-child")) == [
      "The Ferry Fri, Mar 12, 7:00 PM · run by hal",
      "The Crypt Fri, Mar 19, 7:00 PM · run by gia",
      "The Wedding Fri, Mar 26, 7:00 PM · run by hal",
    ]
    expect tab.texts(css(".flags-left")) == [none_left]
    expect tab.texts(css(".flagged-session a, .reasons li")) == [
      "The Ferry",
      "Wren would be in two places on 15–18 Thaw 412, which “The Barrow” also covers.",
    ]
  })
}

test "the Flags screen lists the flags that the plan would leave, including new ones"
    with scenarios, test_tabs {
  play(() => {
    it = overrun()
    fix_days(it.hal, it.wedding)
    tab = it.bo.open_tab("/flags")
    expect shifts(tab) == chain[..2]
    expect tab.texts(css(".flags-left a, .flags-left li")) == [
      "The Wedding",
      "Pell would be in two places on 26–28 Thaw 412, which “The Crypt” also covers.",
    ]

    move_to(it.gia, it.crypt, dates(12, 20, 24))
    tab.reload()
    expect shifts(tab) == chain[..1]
      and tab.texts(css(".flags-left a")) == ["The Crypt", "The Ferry"]
  })
}

test "only those who run planned sessions have them counted, and are offered to accept"
    with scenarios, test_tabs {
  play(() => {
    it = overrun()
    tabs =
      [it.hal, it.gia, it.ann, it.bo, signed_in("admin")].map(person => person.open_tab("/flags"))
    expect tabs.map(tab => tab.texts(css(".nav-count")).join("")) == ["2", "1", "1", "", ""]
    expect tabs.map(tab => tab.is_visible("Accept my moves…")) == [true, true, false, false, false]
  })
}

test "a game master confirms their own moves, even if demoted, and whatever others accept meanwhile"
    with scenarios, test_tabs {
  play(() => {
    (it, admin) = (overrun(), signed_in("admin"))
    admin.send(Server.people.set_role(id_of(admin, "hal"), :player))
    tab = asked(it.hal)
    expect tab.texts(css("dialog .shift")) == [chain[0], chain[2]]
    tab.click("Cancel")
    expect shifts(tab) == chain

    tab.click("Accept my moves…")
    asked(it.gia).click("Accept")
    expect becomes_true(15s, () => shifts(tab) == [chain[0], chain[2]])
    tab.set_network(each(:ok, :lost_reply(1)))
    tab.click("Accept")
    expect becomes_true(15s, () => tab.is_visible("Moved 2 sessions."))
    expect tab.is_visible("Everyone fits on both calendars.")
    expect tab.count(css(".plan, .nav-count, dialog[open]")) == 0
  })
}

test "a game master whose moves change while they're asked is refused, and sees the new plan"
    with scenarios, test_tabs {
  play(() => {
    it = overrun()
    tab = asked(it.hal)
    extend_by(it.gia, it.barrow, 1)

    // The page may or may not have heard.
    wait(each(0s, 15s))
    tab.click("Accept")
    expect tab.is_visible(refusal) and tab.count(css("dialog[open]")) == 0
    expect shifts(tab) == [
      "From 15–19 Thaw 412 to 20–24 Thaw 412, for Wren",
      "From 20–24 Thaw 412 to 25–29 Thaw 412, for Pell",
      "From 26–28 Thaw 412 to 30 Thaw – 2 Seedtime 412, for Pell",
    ]

    tab.click("Accept my moves…")
    tab.click("Accept")
    expect tab.texts(css(".moves a")) == ["The Crypt"]
  })
}

test "an open screen loses the plan as a session starts, and accepting it is refused"
    with scenarios, test_tabs {
  play(() => {
    it = overrun()
    wait_until(in_utc(12, 18h + 59m))
    tab = asked(it.hal)
    expect shifts(tab) == chain
    wait_until(in_utc(12, 19h))
    expect becomes_true(5s, () => shifts(tab).is_empty())
    tab.click("Accept")
    expect tab.is_visible(refusal) and tab.texts(css(".flagged-session a")) == ["The Ferry"]
  })
}

// ## The board, and a session's page

test "the board shows a session's planned days beside its saved ones" with scenarios, test_tabs {
  play(() => {
    tab = overrun().bo.open_tab("/")
    expect tab.texts(css(".session-card h2, .session-card .story-days, .planned-days")) == [
      "The Ferry", "15–19 Thaw 412", "Planned for 19–23 Thaw 412",
      "The Crypt", "20–24 Thaw 412", "Planned for 24–28 Thaw 412",
      "The Wedding", "26–28 Thaw 412", "Planned for 29 Thaw – 1 Seedtime 412",
      "The Peak", "5–9 Seedtime 412",
    ]
  })
}

test "a planned session's page offers its planned start, whether or not it's flagged"
    with scenarios, test_tabs {
  play(() => {
    (it, is_flagged) = (overrun(), each(false, true))

    // By the saved dates, Pell would then be back on 21 Thaw.
    if is_flagged { move_to(it.hal, it.ferry, dates(12, 16, 20)) }
    bos = it.bo.open_tab("/sessions/{it.crypt}")
    expect bos.is_visible("Planned for 24–28 Thaw 412") and not bos.is_visible("Start it then…")
    expect bos.is_visible("This session no longer fits") == is_flagged

    tab = it.gia.open_tab("/sessions/{it.crypt}")
    expect tab.texts(css(".remedy p"))
      == ["The whole party is back from earlier sessions on 24 Thaw 412."]
    tab.click("Start it then…")
    tab.click("Save")
    expect tab.is_visible("24–28 Thaw 412") and tab.count(css(".planned-days")) == 0
  })
}

test "a flagged session that has started is still offered a start" with scenarios, test_tabs {
  play(() => {
    it = overrun()
    wait_until(in_utc(12, 19h))
    tab = it.hal.open_tab("/sessions/{it.ferry}")
    expect tab.count(css(".planned-days")) == 0
    tab.click("Start it then…")
    expect tab.is_visible("Covers 19–23 Thaw 412")
    tab.click("Save")
    tab.visit("/flags")
    expect shifts(tab) == chain[1..]
  })
}

test "a fixed session is offered a start too, which previews its flags and its plan"
    with scenarios, test_tabs {
  play(() => {
    it = troupe()
    fix_days(it.hal, it.ferry)
    expect it.hal.send(Server.plan.whole()) is none and flags_now(it.hal) == ["Wren at The Ferry"]
    tab = it.hal.open_tab("/sessions/{it.ferry}")
    expect tab.texts(css(".remedy p"))
      == ["The whole party is back from earlier sessions on 19 Thaw 412."]

    tab.click("Start it then…")
    flag: List<Text> = [
      "The Crypt",
      "Pell would be in two places on 20–23 Thaw 412, which “The Ferry” also covers.",
    ]
    expect tab.texts(css(".preview a, .preview li")) == flag
    expect tab.texts(css(".moves a")) == ["The Crypt"] and shifts(tab) == chain[1..2]
    tab.click("Save")
    expect tab.texts(css(".story p")) == ["19–23 Thaw 412", "5 days", "Fixed days"]

    tab.click("Flags")
    expect tab.texts(css(".flagged-session a, .reasons li")) == flag
    expect tab.texts(css(".moves a")) == ["The Crypt"] and shifts(tab) == chain[1..2]
  })
}

// ## Previews

test "a game master sees the whole chain before extending" with scenarios, test_tabs {
  play(() => {
    it = season()
    tab = it.gia.open_tab("/sessions/{it.barrow}")
    tab.click("Extend")
    tab.type("Extra days", "4")
    expect tab.texts(css("dialog .moves a")) == ["The Ferry", "The Crypt", "The Wedding"]
    expect shifts(tab) == chain and tab.texts(css(".flags-left")) == [none_left]
    expect it.bo.send(Server.plan.whole()) is none
    tab.click("Extend it")
    expect shifts(it.bo.open_tab("/flags")) == chain
  })
}

test "a game master sees the plan, and the flags that it would leave, before changing dates"
    with scenarios, test_tabs {
  play(() => {
    it = overrun()
    tab = it.gia.open_tab("/sessions/{it.crypt}")
    tab.click("Change dates")
    expect shifts(tab) == chain
    tab.type("Evening", "2027-03-12")
    expect shifts(tab) == chain[..1]
    expect tab.texts(css(".flags-left a")) == ["The Crypt", "The Ferry"]
  })
}

test "a preview goes by the starting time in the form" with scenarios, test_tabs {
  play(() => {
    it = overrun()
    wait_until(in_utc(12, 19h))
    tab = it.hal.open_tab("/sessions/{it.ferry}")
    tab.click("Change dates")
    expect shifts(tab).is_empty()
    tab.type("Starts at", "20:00")
    expect shifts(tab) == chain
    tab.type("Starts at", "18:00")
    expect shifts(tab).is_empty()
  })
}
