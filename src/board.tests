import test_tabs { css }
import server/scenarios { wait }
import ./main { play }
import ./helpers/actions { call_off, new_session }
import ./helpers/campaigns { add_sequels, campaign, troupe }
import ./helpers/times { dates }
import ./helpers/users { joined }

test "an empty board says what to do next" with scenarios, test_tabs {
  play(() => {
    tab = joined("ann").open_tab("/")
    expect tab.texts(css(".empty"))
      == ["No sessions are planned. To run one, ask an admin to make you a game master."]
    expect tab.is_visible("Create a character") and tab.count(css(".just-played")) == 0
  })
}

test "the sidebar marks each person's own evenings, and dates their characters"
    with scenarios, test_tabs {
  play(() => {
    it = campaign()
    _ = add_sequels(it)
    _ = new_session(it.gia, "Mine", dates(20, 25, 26))
    call_off(it.gia, new_session(it.gia, "Peak", dates(21, 25, 26)))

    (anns, gias) = (it.ann.open_tab("/"), it.gia.open_tab("/"))
    expect anns.texts(css(".weeks > *"))[..9]
      == ["Sun", "Mon", "Tue", "Wed", "Thu", "Fri", "Sat", "28", "1"]
    expect anns.is_visible("Feb 28 – Apr 3")
    expect anns.texts(css("a.mine")) == ["10", "12", "14"] and anns.texts(css("a.others")) == ["20"]
    expect gias.texts(css("a.mine")) == ["10", "20"] and gias.texts(css("a.others")) == ["12", "14"]
    expect anns.texts(css(".story .side-link")) == ["Wren Free from 22 Thaw 412"]
  })
}

test "the last three sessions that were played are beside the board" with scenarios, test_tabs {
  play(() => {
    it = campaign()
    _ = add_sequels(it)
    _ = new_session(it.gia, "Mine", dates(2, 1, 2))
    _ = new_session(it.gia, "Tonight", dates(15, 1, 2))
    call_off(it.gia, new_session(it.gia, "Peak", dates(13, 1, 2)))
    wait(24h * 14)
    expect it.ann.open_tab("/").texts(css(".just-played a"))
      == ["Fen Run by hal yesterday", "Crypt Run by hal 3 days ago", "Tower Run by gia 5 days ago"]
  })
}

test "an address with no such session or character says so, and leads back to the board"
    with scenarios, test_tabs {
  play(() => {
    (address, message) = each(
      ("/sessions/nowhere", "There's no such session."),
      ("/characters/nobody", "There's no such character."),
    )
    tab = troupe().ann.open_tab(address)
    expect tab.texts(css("main :is(h1, a)")) == [message, "Go to the board"]
    tab.click("Go to the board")
    expect tab.texts(css("h1")) == ["The board"]
  })
}
