// No screen scrolls sideways, however narrow it is and however long its names are.
import test_tabs { BrowserTab, css }
import server/scenarios { TestClient, wait }
import ./main { play }
import ./people
import ./sessions { NewSession, Posting }
import ./helpers/actions {
  change_world, extend_by, first_recap, fix_days, move_to, new_character, sign_up,
}
import ./helpers/campaigns { new_york }
import ./helpers/screens { every_screen }
import ./helpers/showcase { showcase }
import ./helpers/times { dates, in_seedtime }
import ./helpers/users { id_of, joined, named, signed_in }

test "no screen is wider than a phone" with scenarios, test_tabs {
  set_time_limit(3m)
  play(() => {
    it = showcase()
    tab = it.hal.open_tab("/")
    tab.resize(360, 740)
    for address in every_screen(it.wren, [it.crypt, it.bell]) {
      tab.visit(address)
      expect not tab.overflows_horizontally(css("html"))
    }
  })
}

test "a character's name of one long word widens no screen" with scenarios, test_tabs {
  set_time_limit(2m)
  play(() => {
    it = new_york()
    hero = new_character(it.ann, "w".repeat(80))
    tab = it.ann.open_tab("/")
    tab.resize(360, 740)
    for has_signed_up in [false, true] {
      if has_signed_up { sign_up(it.ann, it.ferry, hero) }
      for address in every_screen(hero, [it.ferry]) {
        tab.visit(address)
        expect not tab.overflows_horizontally(css("html"))
      }
    }
  })
}

// Every name in it is `word` repeated, as long as is allowed. The admin's first session has been
// played, and has flagged their second. Ann's hero is in both, with a disabled player's. The third
// is open to her other character.
pub data Longest { admin: TestClient, ann: TestClient, hero: Text, sessions: List<Text> }

pub fn longest(word: Str) -> Longest {
  (name, full_name) =
    (Text(word.repeat(80).first_bytes(80)), Text(word.repeat(100).first_bytes(100)))
  (admin, ann, bo) = (signed_in("admin"), joined("ann"), joined("bo"))
  for person in [copy admin, copy ann, copy bo] { _ = named(person, full_name) }
  change_world(admin, world => {
    world.name = name
    for edit month in world.calendar.months { month.name = name.first_bytes(24) }
  })

  posting = Posting { title: name, destination: name, pitch: full_name }
  sessions = [dates(1, 28, 31), dates(10, 2, 3), dates(12, 2, 3)].map(when => {
    var new = NewSession { posting, dates: when }
    if when.first_day.day == 2 { new.dates.first_day.month = 3 }
    admin.send(Server.sessions.post(new))
  })

  heroes = [ann, bo, ann].map(player => new_character(player, name, name))
  for session_id in sessions[..2] {
    sign_up(ann, session_id, heroes[0])
    sign_up(bo, session_id, heroes[1])
  }

  admin.send(Server.people.set_disabled(id_of(admin, "bo"), true))
  wait(24h)
  extend_by(admin, sessions[0], 1)
  first_recap(admin, sessions[0], full_name)
  Longest { admin, ann, hero: heroes[0], sessions }
}

// Tries each of the layouts at about its narrowest.
fn expect_to_fit(tab: BrowserTab) {
  for width in [360, 660, 770, 970] {
    tab.resize(width, 740)
    expect not tab.overflows_horizontally(css("html, dialog[open], #notices"))
  }
}

test "no allowed name, title or destination widens any screen" with scenarios, test_tabs {
  set_time_limit(5m)
  play(() => {
    it = longest(each("W", "WWW "))
    tab = each(it.ann, it.admin).open_tab("/")
    for address in every_screen(it.hero, it.sessions) {
      tab.visit(address)
      expect_to_fit(tab)
    }
  })
}

test "no allowed name widens a dialog or a message" with scenarios, test_tabs {
  set_time_limit(5m)
  play(() => {
    it = longest(each("W", "WWW "))
    (hosts, anns) = (it.admin.open_tab("/sessions/{it.sessions[1]}"), it.ann.open_tab("/"))
    for button in [
      "Extend",
      "Cancel",
      "Change dates",
      "Cancel",
      "More",
      "Cancel this session",
      "Keep it",
    ] {
      hosts.click(button)
      expect_to_fit(hosts)
    }

    for (address, button) in [
      (Text("/characters/{it.hero}"), Text("Retire")),
      ("/sessions/{it.sessions[1]}", css(".party button", text: "Withdraw")),
      ("/sessions/{it.sessions[2]}", css(".sign-up button")),
    ] {
      anns.visit(address)
      anns.click(button)
      expect_to_fit(anns)
    }
  })
}

test "no allowed name widens the plan, its previews or its confirmation" with scenarios, test_tabs {
  set_time_limit(5m)
  play(() => {
    it = longest(each("W", "WWW "))

    // The plan then moves the second session, and leaves the third flagged.
    move_to(it.admin, it.sessions[2], in_seedtime(12, 4, 5))
    sign_up(it.ann, it.sessions[2], it.hero)
    fix_days(it.admin, it.sessions[2])
    tab = it.admin.open_tab("/")
    expect_to_fit(tab)
    for (address, button) in [
      (Text("/flags"), "Accept my moves…"),
      ("/sessions/{it.sessions[0]}", "Extend"),
      ("/sessions/{it.sessions[1]}", "Change dates"),
    ] {
      tab.visit(address)
      expect_to_fit(tab)
      tab.click(button)
      expect tab.count(css("dialog .moves li")) == 1 and tab.count(css(".flags-left li")) == 1
      expect_to_fit(tab)
    }
  })
}

test "no allowed name widens a party that offers a swap, the list, or the swap's message"
    with scenarios, test_tabs {
  set_time_limit(5m)
  play(() => {
    word = each("W", "WWW ")
    it = longest(word)

    // A third character of Ann's is in the way, so the list has a reason as well as a choice.
    sign_up(it.ann, it.sessions[2], new_character(it.ann, word.repeat(80).first_bytes(80)))
    tab = it.ann.open_tab("/sessions/{it.sessions[1]}")
    expect_to_fit(tab)
    tab.click("Swap…")
    expect tab.count(css(".swap li")) == 2
    expect_to_fit(tab)
    tab.click(css(".swap li button"))
    expect tab.has_text(css(".toast"), "has the seat.")
      and not tab.overflows_horizontally(css(".toast"))
    expect_to_fit(tab)
  })
}
