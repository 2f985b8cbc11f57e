import test_tabs { css }
import server/scenarios { becomes_true, wait }
import ../share/calendar { StoryDate }
import ../share/schedule { Span }
import ./characters
import ./main { play }
import ./sign_ups
import ./helpers/actions {
  booking, call_off, extend_by, move_to, new_character, new_session, sign_up,
}
import ./helpers/campaigns { add_sequels, campaign }
import ./helpers/readings { flags_now }
import ./helpers/times { dates }
import ./helpers/users { joined, new_game_master }

test "an extension flags just the later sessions and characters that it reaches" with scenarios {
  play(() => {
    it = campaign()
    _ = add_sequels(it)
    extend_by(it.gia, it.tower, 1)
    expect flags_now(it.ann).is_empty()
    extend_by(it.gia, it.tower, 1)
    expect flags_now(it.ann) == ["Wren at Crypt"]
    extend_by(it.gia, it.tower, 4)
    expect it.ann.send(Server.flags.all()).map(flag => flag.reason) == [
      "Wren would be in two places on 16–17 Thaw 412, which “Tower” also covers.",
      "Wren would be in two places on 20 Thaw 412, which “Tower” also covers.",
    ]
  })
}

test "a flag is for the character's player and the later session's game master" with scenarios {
  play(() => {
    it = campaign()
    _ = add_sequels(it)
    extend_by(it.gia, it.tower, 2)
    viewers = [copy it.ann, copy it.hal, copy it.gia, joined("cy")]
    expect viewers.map(viewer => viewer.send(Server.flags.all())[0].is_mine)
      == [true, true, false, false]

    // Once that session has been played, the player can no longer withdraw from it.
    wait(24h * 12)
    expect viewers.map(viewer => viewer.send(Server.flags.all())[0].is_mine)
      == [false, true, false, false]
  })
}

test "a flag goes as soon as anyone mends its cause" with scenarios {
  play(() => {
    it = campaign()
    (crypt, _) = add_sequels(it)
    extend_by(it.gia, it.tower, 2)
    match each(0..5) {
      0 => it.ann.send(Server.sign_ups.leave(crypt, it.wren))
      1 => move_to(it.hal, crypt, dates(12, 17, 18))
      2 => move_to(it.gia, it.tower, dates(10, 10, 15))
      3 => call_off(it.hal, crypt)
      else => call_off(it.gia, it.tower)
    }

    expect flags_now(it.ann).is_empty()
  })
}

test "moving an evening past the sequels sends a character backward" with scenarios {
  play(() => {
    it = campaign()
    _ = add_sequels(it)
    move_to(it.gia, it.tower, dates(13, 10, 14))
    expect flags_now(it.ann) == ["Wren at Tower"]
    expect it.ann.send(Server.flags.all())[0].reason
      == "Wren would go backward in time: “Crypt” ends on 17 Thaw 412, but “Tower” is played later and starts on 10 Thaw 412."
  })
}

test "moving onto a player's other evening flags both tables" with scenarios {
  play(() => {
    it = campaign()
    sign_up(it.ann, new_session(it.hal, "Fen", dates(11, 1, 2)), new_character(it.ann, "Bram"))
    move_to(it.gia, it.tower, dates(11, 10, 14))
    expect it.ann.send(Server.flags.all()).map(flag => flag.reason) == [
      "Wren's player, ann, is already at “Fen” on Thu, Mar 11.",
      "Bram's player, ann, is already at “Tower” on Thu, Mar 11.",
    ]
  })
}

test "a flagged character can still join a session that fits with all of their others"
    with scenarios {
  play(() => {
    it = campaign()
    _ = add_sequels(it)
    extend_by(it.gia, it.tower, 10)
    expect sign_up(it.ann, new_session(it.hal, "Mine", dates(20, 24, 24)), it.wren) fails _
    sign_up(it.ann, new_session(it.hal, "Peak", dates(21, 25, 25)), it.wren)
  })
}

test "a character who has since retired is flagged when their session gets a new evening"
    with scenarios, test_tabs {
  play(() => {
    it = campaign()
    wait(24h * 11)
    it.ann.send(Server.characters.set_retired(it.wren, true))
    expect flags_now(it.ann).is_empty()

    tab = it.gia.open_tab("/sessions/{it.tower}")
    tab.click("Change dates")
    tab.type("Evening", "2027-03-20")
    expect tab.texts(css(".preview li")) == ["Wren has retired."]
    tab.click("Save")
    expect tab.texts(css(".trouble h2, .trouble li"))
      == ["This session no longer fits", "Wren has retired."]
    expect it.ann.open_tab("/flags").texts(css("main h2, .reasons li"))
      == ["Yours to mend", "Wren has retired."]

    match each(0..2) {
      0 => it.ann.send(Server.characters.set_retired(it.wren, false))
      else => it.ann.send(Server.sign_ups.leave(it.tower, it.wren))
    }

    expect flags_now(it.ann).is_empty()
  })
}

test "a preview has the flags that the change then brings" with scenarios {
  play(() => {
    it = campaign()
    _ = add_sequels(it)
    (evening, last, count) = each((10, 15, 0), (10, 20, 2), (13, 14, 1), (20, 14, 2))
    var slot = booking(it.gia, it.tower).value.slot
    slot.evening.day = evening
    slot.span.days = last - 9
    foreseen = it.gia.send(Server.flags.preview(it.tower, slot))
    expect foreseen.size == count and flags_now(it.gia).is_empty()
    move_to(it.gia, it.tower, dates(evening, 10, last))
    expect it.gia.send(Server.flags.all()) == foreseen
  })
}

test "a preview of moving off a shared evening has no flag" with scenarios {
  play(() => {
    it = campaign()
    _ = add_sequels(it)
    first_slot = booking(it.gia, it.tower).value.slot
    move_to(it.gia, it.tower, dates(12, 10, 14))
    expect flags_now(it.gia) == ["Wren at Tower", "Wren at Crypt"]
    expect it.gia.send(Server.flags.preview(it.tower, first_slot)).is_empty()
  })
}

test "a preview flags a player's other character, whose evening the session moves to"
    with scenarios {
  play(() => {
    it = campaign()
    sign_up(it.ann, new_session(it.hal, "Fen", dates(11, 1, 2)), new_character(it.ann, "Pell"))
    var slot = booking(it.gia, it.tower).value.slot
    slot.evening.day = 11
    foreseen = it.gia.send(Server.flags.preview(it.tower, slot))
    expect flags_now(it.gia).is_empty()
    move_to(it.gia, it.tower, dates(11, 10, 14))
    expect flags_now(it.gia) == ["Wren at Tower", "Pell at Fen"]
    expect it.gia.send(Server.flags.all()) == foreseen
  })
}

test "a third table on a player's evening is flagged by both of the others, and flags both"
    with scenarios {
  play(() => {
    (it, ida) = (campaign(), new_game_master("ida"))
    (fen, mine) =
      (new_session(it.hal, "Fen", dates(11, 1, 2)), new_session(ida, "Mine", dates(12, 1, 2)))
    sign_up(it.ann, fen, new_character(it.ann, "Pell"))
    sign_up(it.ann, mine, new_character(it.ann, "Bram"))
    move_to(it.hal, fen, dates(10, 1, 2))

    var slot = booking(ida, mine).value.slot
    slot.evening.day = 10
    expect ida.send(Server.flags.preview(mine, slot)).map(flag => flag.reason) == [
      "Wren's player, ann, is already at “Mine” on Wed, Mar 10.",
      "Pell's player, ann, is already at “Mine” on Wed, Mar 10.",
      "Bram's player, ann, is already at “Tower” on Wed, Mar 10.",
      "Bram's player, ann, is already at “Fen” on Wed, Mar 10.",
    ]
    move_to(ida, mine, dates(10, 1, 2))
    expect flags_now(ida).size == 6
  })
}

test "a preview flags both of two sessions that would share an evening and a story day"
    with scenarios {
  play(() => {
    it = campaign()
    _ = add_sequels(it)
    var slot = booking(it.gia, it.tower).value.slot
    slot.evening.day = 12
    slot.span.days = 7
    foreseen = it.gia.send(Server.flags.preview(it.tower, slot))
    move_to(it.gia, it.tower, dates(12, 10, 16))
    expect flags_now(it.gia) == ["Wren at Tower", "Wren at Tower", "Wren at Crypt", "Wren at Crypt"]
    expect it.gia.send(Server.flags.all()) == foreseen
  })
}

test "the last evening and the last story date can be flagged, previewed and mended"
    with scenarios {
  play(() => {
    it = campaign()
    last_day = StoryDate { year: 99_999, month: 12, day: 30 }
    last_evening = time.Date { year: 9999, month: 12, day: 31 }
    end = new_session(it.hal, "End", Dates {
      ..dates(1, 1, 1),
      evening: last_evening,
      first_day: last_day,
    })

    sign_up(it.ann, end, it.wren)
    move_to(it.gia, it.tower, Dates { ..dates(10, 1, 9_999), first_day: last_day })
    expect it.ann.send(Server.flags.all()).map(flag => flag.reason)
      == ["Wren would be in two places on 30 Longnight 99999, which “Tower” also covers."]

    // A caller can preview any slot that fits its type.
    slot = Slot {
      evening: time.Date { year: 0, month: 1, day: 1 },
      span: Span { first: 4_000_000_000, days: 9_999 },
    }

    expect it.ann.send(Server.flags.preview(it.tower, slot)).map(flag => flag.session.title)
      == ["End"]

    move_to(it.gia, it.tower, Dates { ..dates(10, 10, 14), evening: last_evening })
    expect it.ann.send(Server.flags.all())[0].reason
      == "Wren's player, ann, is already at “End” on Fri, Dec 31."
    move_to(it.gia, it.tower, dates(10, 10, 14))
    expect flags_now(it.ann).is_empty()
  })
}

// ## Through the page

test "a game master sees whom an extension will flag, and the players see it happen"
    with scenarios, test_tabs {
  play(() => {
    it = campaign()
    _ = add_sequels(it)
    (board, tab) = (it.ann.open_tab("/"), it.gia.open_tab("/sessions/{it.tower}"))
    tab.click("Extend")
    expect tab.has_text(css(".preview"), "Everyone in the party still fits.")
    tab.type("Extra days", "6")
    expect tab.texts(css(".preview h3")) == ["Crypt Fri, Mar 12", "Fen Sun, Mar 14"]
    expect board.count(css(".flagged")) == 0

    tab.click("Extend it")
    expect tab.texts(css(".trouble h2")) == ["It gets in the way of"]
    expect tab.texts(css(".trouble h3 a")) == ["Crypt", "Fen"] and tab.count(css(".nav-count")) == 0
    expect becomes_true(15s, () => board.texts(css(".flagged h2")) == ["Crypt", "Fen"])
    expect board.is_visible("2 sessions no longer fit") and board.texts(css(".nav-count")) == ["2"]
  })
}

test "a game master sees whom a new evening will flag at another table" with scenarios, test_tabs {
  play(() => {
    it = campaign()
    sign_up(it.ann, new_session(it.hal, "Fen", dates(11, 1, 2)), new_character(it.ann, "Pell"))
    tab = it.gia.open_tab("/sessions/{it.tower}")
    tab.click("Change dates")
    tab.type("Evening", "2027-03-11")
    expect tab.texts(css(".preview h2, .preview h3 a"))
      == ["These dates will flag:", "Tower", "Fen"]
    tab.click("Save")
    expect tab.texts(css(".trouble h2, .trouble h3 a"))
      == ["This session no longer fits", "It gets in the way of", "Fen"]
  })
}

test "the later game master moves their session to the day that's suggested"
    with scenarios, test_tabs {
  play(() => {
    it = campaign()
    (crypt, _) = add_sequels(it)
    extend_by(it.gia, it.tower, 3)
    expect not it.ann.open_tab("/sessions/{crypt}").is_visible("Start it then…")

    tab = it.hal.open_tab("/sessions/{crypt}")
    expect tab.texts(css(".party li:has(.badge) b")) == ["Wren"]
    expect tab.is_visible("The whole party is back from earlier sessions on 18 Thaw 412.")
    tab.click("Start it then…")
    expect tab.is_visible("Covers 18–19 Thaw 412")
    expect tab.has_text(css(".preview"), "Everyone in the party still fits.")
    tab.click("Save")
    expect tab.count(css(".trouble")) == 0 and tab.is_visible("18–19 Thaw 412")
    tab.click("Flags")
    expect tab.is_visible("Everyone fits on both calendars.")
  })
}

test "the suggested start doesn't promise that the party is free of later sessions"
    with scenarios, test_tabs {
  play(() => {
    it = campaign()
    (crypt, _) = add_sequels(it)
    extend_by(it.gia, it.tower, 5)

    // Wren is in "Fen" on that day.
    tab = it.hal.open_tab("/sessions/{crypt}")
    expect tab.texts(css(".remedy p"))
      == ["The whole party is back from earlier sessions on 20 Thaw 412."]
    tab.click("Start it then…")
    expect tab.texts(css(".preview h3 a")) == ["Fen"]
  })
}

type Overrun = Int where 1 <= it <= 12

test "no screen calls anyone free before the last of their sessions" (extra: Overrun)
    with scenarios, test_tabs {
  set_time_limit(3m)
  play(() => {
    it = campaign()
    (crypt, fen) = add_sequels(it)
    extend_by(it.gia, it.tower, extra)
    tab = it.ann.open_tab("/")
    expect tab.is_visible("Free from {max(21, 14 + extra) + 1} Thaw 412")

    // Wren is in every party. A session's own days don't count against it.
    for (address, last_day_away) in [
      (Text("/characters"), max(21, 14 + extra)),
      ("/sessions/{crypt}", max(21, 14 + extra)),
      ("/sessions/{fen}", max(17, 14 + extra)),
    ] {
      tab.visit(address)
      words = tab.screen().lower_ascii()
      for day in 1..=last_day_away { expect not words.contains("free from {day} thaw") }
    }
  })
}

test "the flags screen tells the user's own from other people's" with scenarios, test_tabs {
  play(() => {
    it = campaign()
    _ = add_sequels(it)
    extend_by(it.gia, it.tower, 2)
    reason = "Wren would be in two places on 16 Thaw 412, which “Tower” also covers."
    (anns, gias) = (it.ann.open_tab("/flags"), it.gia.open_tab("/flags"))
    expect anns.texts(css("main h2, .reasons li")) == ["The plan", "Yours to mend", reason]
    expect gias.texts(css("main h2, .reasons li")) == ["The plan", "Waiting on others", reason]
  })
}

test "two characters who overlap by a day make one flagged session, with a start to suggest"
    with scenarios, test_tabs {
  play(() => {
    (it, cy) = (campaign(), joined("cy"))
    ((crypt, _), isolde) = (add_sequels(it), new_character(cy, "Isolde"))
    for session_id in [copy it.tower, copy crypt] { sign_up(cy, session_id, isolde) }
    extend_by(it.gia, it.tower, 2)

    tab = it.hal.open_tab("/")
    expect tab.count(css(".reasons li")) == 2
    expect tab.is_visible("1 session no longer fits") and tab.texts(css(".nav-count")) == ["1"]
    tab.click("Crypt")
    expect tab.is_visible("The whole party is back from earlier sessions on 17 Thaw 412.")
  })
}
