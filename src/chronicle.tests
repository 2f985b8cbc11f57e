import test_tabs { css }
import server/scenarios { wait }
import ./board
import ./main { play }
import ./helpers/actions { call_off, first_recap, move_to, new_session }
import ./helpers/campaigns { add_sequels, campaign, troupe }
import ./helpers/times { dates, in_utc, wait_until }

test "a session leaves the board for the chronicle once its evening has passed"
    with scenarios, test_tabs {
  play(() => {
    it = campaign()
    _ = add_sequels(it)
    call_off(it.gia, new_session(it.gia, "Mine", dates(11, 1, 2)))
    wait(24h * 13)

    tab = it.ann.open_tab("/")
    expect tab.texts(css(".session-card h2")) == ["Fen"]
    tab.click("Chronicle")
    expect tab.texts(css("tbody tr")) == [
      "Crypt The Crypt Mar 12, 2027 16–17 Thaw 412 hal Bram, Wren",
      "Tower The Tower Mar 10, 2027 10–14 Thaw 412 gia Wren",
    ]
  })
}

test "the chronicle starts with the latest evening, and one press sorts it by story days"
    with scenarios, test_tabs {
  play(() => {
    it = troupe()
    wait_until(in_utc(17, 12h))
    tab = it.ann.open_tab("/chronicle")
    expect tab.texts(css("tbody a")) == ["The Tor", "The Ferry", "The Fen", "The Barrow"]
    tab.click("Story days")
    expect tab.texts(css("tbody a")) == ["The Tor", "The Barrow", "The Ferry", "The Fen"]
  })
}

test "a game master writes a recap, which everyone can read and search" with scenarios, test_tabs {
  play(() => {
    it = campaign()
    _ = add_sequels(it)
    wait(24h * 13)
    tab = it.gia.open_tab("/sessions/{it.tower}")
    tab.click("Write a recap")
    tab.type("Recap", "The wizard was a goose.")
    tab.click("Publish")

    reader = it.ann.open_tab("/chronicle")
    reader.type(css("input[type=search]"), "goose")
    wait(1s)
    expect reader.texts(css("tbody a")) == ["Tower"]
    reader.click("Tower")
    expect reader.is_visible("The wizard was a goose.") and not reader.is_visible("Edit the recap")
  })
}

test "only its game master writes a recap, and not before the evening" with scenarios, test_tabs {
  play(() => {
    it = campaign()
    tab = it.gia.open_tab("/sessions/{it.tower}")
    expect not tab.is_visible("Write a recap")
    tab.close()
    expect first_recap(it.gia, it.tower, "Spoilers") fails e and e.message.contains("has to wait")
    wait(24h * 9)
    expect first_recap(it.hal, it.tower, "Lies") fails e and e.kind is :forbidden
    first_recap(it.gia, it.tower, "It went well.")
  })
}

test "a session isn't put off while it has a recap, which nobody could then change" with scenarios {
  play(() => {
    it = campaign()
    wait(24h * each(9, 11))
    first_recap(it.gia, it.tower, "Nobody came.")
    expect move_to(it.gia, it.tower, dates(20, 10, 14)) fails e
      and e.message == "This session has a recap. If it's still to be played, erase that first."

    // Its story days can still change.
    move_to(it.gia, it.tower, dates(10, 11, 15))
    _ = it.gia.send(Server.chronicle.write_recap(it.tower, Edit.of("Nobody came.", "")))
    move_to(it.gia, it.tower, dates(20, 10, 14))
    expect it.ann.send(Server.board.session(it.tower)).listing.summary.status is :upcoming
  })
}
