// What becomes of a disabled player's characters.
import test_tabs { BrowserTab, css }
import server/scenarios { TestClient, becomes_true, kill, start }
import ./characters { new_character }
import ./history { new_york }
import ./main { play }
import ./people { id_of }
import ./sessions { set_seats }
import ./sign_ups { sign_up }

fn disable_bo(staff: TestClient, is_disabled: Bool) {
  staff.send(Server.people.set_disabled(id_of(staff, "bo"), is_disabled))
}

fn roster(tab: BrowserTab) -> List<Text> {
  tab.visit("/characters")
  tab.texts(css("tbody tr > :first-child"))
}

fn timeline(tab: BrowserTab) -> List<Text> {
  tab.visit("/timeline")
  tab.texts(css("a.who b"))
}

fn party(tab: BrowserTab, session_id: Str) -> List<Text> {
  tab.visit("/sessions/{session_id}")
  tab.texts(css(".party li b, .party li .badge"))
}

test "a disabled player's characters are marked, or left out, until they're enabled"
    with scenarios, test_tabs {
  play(() => {
    it = new_york()
    sign_up(it.bo, it.ferry, new_character(it.bo, "Pell"))
    _ = new_character(it.bo, "Moss")
    set_seats(it.hal, it.ferry, 1)
    disable_bo(it.gia, true)
    kill()
    start([])

    tab = it.ann.open_tab("/")
    expect roster(tab) == ["Pell player has left", "Wren"] and timeline(tab) == ["Wren", "Pell"]
    expect party(tab, it.ferry) == ["Pell", "player has left"]
    expect tab.is_visible("1 of 1 seat") and tab.is_visible("Every seat at this table is taken.")

    table = it.hal.open_tab("/sessions/{it.ferry}")
    table.click("Take out Pell")
    table.click("Take out")
    expect roster(tab) == ["Wren"] and timeline(tab) == ["Wren"]

    disable_bo(it.gia, false)
    expect roster(tab) == ["Moss", "Pell", "Wren"] and timeline(tab) == ["Wren", "Moss", "Pell"]
    expect party(tab, it.ferry).is_empty()
  })
}

test "an open screen shows a player leave and come back" with scenarios, test_tabs {
  play(() => {
    it = new_york()
    sign_up(it.bo, it.ferry, new_character(it.bo, "Pell"))
    tab = it.hal.open_tab("/sessions/{it.ferry}")
    for is_disabled in [true, false] {
      disable_bo(it.gia, is_disabled)
      expect becomes_true(15s, () => tab.is_visible("player has left") == is_disabled)
    }
  })
}
