import test_tabs { css }
import server/scenarios { becomes_true, wait }
import ./main { play }
import ./helpers/actions { new_character, new_session, sign_up }
import ./helpers/campaigns { campaign }
import ./helpers/times { dates }
import ./helpers/users { joined }

test "a player sees who can go and why not, signs one up, and withdraws" with scenarios, test_tabs {
  play(() => {
    it = campaign()
    _ = new_character(it.ann, "Bram", "Cleric")
    _ = new_session(it.hal, "Crypt", dates(12, 13, 16), seats: 4)
    tab = it.ann.open_tab("/")
    expect tab.texts(css(".my-part")) == ["Wren is going", "Bram can go"]

    tab.click("Crypt")
    expect tab.texts(css(".calendar-panel p"))
      == ["Friday, March 12, 2027", "7:00 PM · in 11 days", "13–16 Thaw 412", "4 days"]
    expect tab.texts(css(".sign-up li small")) == [
      "Free on both calendars",
      "Wren would be in two places on 13–14 Thaw 412, which “Tower” also covers.",
    ]
    expect not tab.is_visible("Sign up Wren")

    tab.click("Sign up Bram")
    expect tab.texts(css(".party li div")) == ["Bram Cleric · played by ann"]
    expect tab.is_visible("1 of 4 seats") and tab.count(css(".sign-up")) == 0

    tab.click("Withdraw Bram")
    tab.click("Withdraw")
    expect tab.is_visible("0 of 4 seats") and tab.is_visible("Sign up Bram")
  })
}

test "the board counts the seats left, and says what each person can do" with scenarios, test_tabs {
  play(() => {
    (it, bo) = (campaign(), joined("bo"))
    sign_up(bo, new_session(it.hal, "Fen", dates(11, 20, 21), seats: 1), new_character(bo, "Bram"))
    _ = new_session(it.hal, "Crypt", dates(12, 1, 2), seats: 1)
    tab = it.ann.open_tab("/")
    expect tab.texts(css(".seats")) == ["4 seats left", "Full", "1 seat left"]
    expect tab.count(css(".pips i")) == 7 and tab.count(css(".pips .taken")) == 2
    expect tab.texts(css(".session-card .party-names")) == ["Wren", "Bram", "Nobody yet"]
    expect tab.texts(css(".my-part")) == ["Wren is going", "Doesn't fit your calendars"]
    expect it.gia.open_tab("/").texts(css(".my-part")) == ["You're running this"]
  })
}

test "whoever is beaten to the last seat is told so" with scenarios, test_tabs {
  play(() => {
    (it, bo) = (campaign(), joined("bo"))
    (fen, bram) =
      (new_session(it.hal, "Fen", dates(11, 20, 21), seats: 1), new_character(bo, "Bram"))
    tab = it.ann.open_tab("/sessions/{fen}")
    tab.set_network(:late_request(2s))
    tab.click("Sign up Wren")
    sign_up(bo, fen, bram)
    wait(10s)
    expect tab.has_text(css("#notices"), "Every seat at this table is taken.")
    expect tab.texts(css(".party li b")) == ["Bram"] and not tab.is_visible("Take out Bram")
  })
}

test "a sign-up is saved once, whatever the network does" with scenarios, test_tabs {
  play(() => {
    it = campaign()
    tab = it.ann.open_tab("/sessions/{new_session(it.hal, "Fen", dates(11, 20, 21))}")
    tab.set_network(each(:lost_request(1), :lost_reply(1), :repeat(5s)))
    tab.click("Sign up Wren")
    expect becomes_true(45s, () => tab.is_visible("1 of 5 seats"))
    wait(10s)
    expect not tab.has_text(css("body"), "already")
  })
}
