// Swapping a character, through the page.
import test_tabs { BrowserTab, css }
import server/scenarios { becomes_true, wait }
import ./main { play }
import ./sign_ups
import ./helpers/actions { accept_moves, call_off, new_session, sign_up }
import ./helpers/campaigns { Troupe, tam_is_away, troupe, yew_goes_back }
import ./helpers/times { dates, in_utc, wait_until }
import ./helpers/users { signed_in }

// Ann's page for The Ferry, with her list open.
fn asked(it: Troupe) -> BrowserTab {
  tab = it.ann.open_tab("/sessions/{it.ferry}")
  tab.click("Swap…")
  tab
}

fn party(tab: BrowserTab) -> List<Text> { tab.texts(css(".party li b")) }
fn choices(tab: BrowserTab) -> List<Text> { tab.texts(css(".swap li:has(button) b")) }

fn was_refused(tab: BrowserTab, reason: Str) -> Bool {
  tab.has_text(css("#notices"), reason) and tab.count(css("dialog[open], .toast")) == 0
}

test "a player sees who could come and why not, and swaps one in" with scenarios, test_tabs {
  play(() => {
    tab = asked(troupe())
    expect tab.texts(css(".swap h2, .swap p"))
      == ["Who will go in place of Wren?", "Fri, Mar 12 · 15–19 Thaw 412"]
    expect tab.texts(css(".swap li b")) == ["Kit", "Tam", "Yew"] and choices(tab) == ["Kit"]
    expect tab.texts(css(".swap small")) == ["Free on both calendars", tam_is_away, yew_goes_back]
    tab.press("enter")
    tab.click("Cancel")
    expect party(tab) == ["Pell", "Wren"]

    tab.click("Swap…")
    tab.set_network(each(:ok, :lost_request(1), :lost_reply(1), :repeat(5s)))
    tab.click("Swap in Kit")
    expect becomes_true(45s, () => tab.is_visible("Kit has the seat."))
    wait(10s)
    expect not tab.has_text(css("body"), "no longer")
    expect party(tab) == ["Kit", "Pell"] and tab.is_visible("2 of 2 seats")
    expect tab.count(css(".trouble, .planned-days, .nav-count, dialog[open]")) == 0

    tab.click("Swap…")
    expect tab.texts(css(".swap li b")) == ["Tam", "Wren", "Yew"] and choices(tab).is_empty()
  })
}

test "a swap is offered beside a player's own character, flagged or not, if they have another"
    with scenarios, test_tabs {
  play(() => {
    it = troupe()
    for id in [copy it.ferry, copy it.peak] {
      tab = it.ann.open_tab("/sessions/{id}")
      expect tab.texts(css(".party li:first-child button")).is_empty()
      expect tab.texts(css(".party li:last-child :is(b, button)")) == ["Wren", "Swap…", "Withdraw"]
    }

    for other in [copy it.bo, copy it.cy, copy it.hal, signed_in("admin")] {
      expect not other.open_tab("/sessions/{it.ferry}").is_visible("Swap…")
    }

    call_off(it.hal, it.ferry)
    for id in [copy it.barrow, copy it.ferry] {
      expect not it.ann.open_tab("/sessions/{id}").is_visible("Swap…")
    }
  })
}

test "a swap is refused if the days move while its list is open, and a fresh one goes through"
    with scenarios, test_tabs {
  play(() => {
    it = troupe()
    tab = asked(it)
    accept_moves(it.hal)

    // The page may or may not have heard.
    wait(each(0s, 15s))
    tab.click("Swap in Kit")
    expect was_refused(tab, "this has changed since you saw it") and party(tab) == ["Pell", "Wren"]

    tab.click("Swap…")
    expect tab.is_visible("Fri, Mar 12 · 19–23 Thaw 412") and choices(tab) == ["Kit", "Tam"]
    tab.click("Swap in Tam")
    expect party(tab) == ["Pell", "Tam"]
  })
}

test "a player whose character is taken out meanwhile is told so" with scenarios, test_tabs {
  play(() => {
    it = troupe()
    tab = asked(it)
    it.hal.send(Server.sign_ups.leave(it.ferry, it.wren))
    wait(each(0s, 15s))
    tab.click("Swap in Kit")
    expect was_refused(tab, "Wren no longer has a seat in this party.") and party(tab) == ["Pell"]
  })
}

test "a player whose newcomer has joined a clashing session meanwhile is told so"
    with scenarios, test_tabs {
  play(() => {
    it = troupe()
    tab = asked(it)
    sign_up(it.ann, new_session(it.gia, "The Mill", dates(14, 19, 20)), it.kit)
    tab.click("Swap in Kit")
    expect was_refused(tab, "Kit would be in two places on 19 Thaw 412")
    tab.click("Swap…")
    expect choices(tab).is_empty() and party(tab) == ["Pell", "Wren"]
  })
}

test "a player whose session starts while they choose a swap is told so" with scenarios, test_tabs {
  play(() => {
    it = troupe()
    wait_until(in_utc(12, 18h + 59m))
    tab = asked(it)
    wait_until(in_utc(12, 19h))
    tab.click("Swap in Kit")
    expect was_refused(tab, "This session has started, so ask its game master.")
    expect party(tab) == ["Pell", "Wren"] and not tab.is_visible("Swap…")
  })
}
