// What becomes of a disabled player's characters.
import test_tabs { BrowserTab, css }
import server/scenarios { TestClient, becomes_true, kill, start, wait }
import ./characters
import ./flags
import ./main { play }
import ./people
import ./timelines
import ./helpers/actions { call_off, extend_by, new_character, new_session, set_seats, sign_up }
import ./helpers/campaigns { new_york }
import ./helpers/times { dates }
import ./helpers/users { id_of, joined, signed_in }

fn disable_bo(staff: TestClient, is_disabled: Bool) {
  staff.send(Server.people.set_disabled(id_of(staff, "bo"), is_disabled))
}

fn roster(tab: BrowserTab) -> List<Text> {
  tab.visit("/characters")
  tab.texts(css("tbody tr > :first-child"))
}

fn timeline(tab: BrowserTab) -> List<Text> {
  tab.visit("/timeline")
  tab.texts(css("a.who b"))
}

fn party(tab: BrowserTab, session_id: Str) -> List<Text> {
  tab.visit("/sessions/{session_id}")
  tab.texts(css(".party li b, .party li .badge"))
}

test "a disabled player's characters are marked, or left out, until they're enabled"
    with scenarios, test_tabs {
  play(() => {
    it = new_york()
    sign_up(it.bo, it.ferry, new_character(it.bo, "Pell"))
    _ = new_character(it.bo, "Moss")
    set_seats(it.hal, it.ferry, 1)
    disable_bo(it.gia, true)
    kill()
    start([])

    tab = it.ann.open_tab("/")
    expect roster(tab) == ["Pell player has left", "Wren"] and timeline(tab) == ["Wren", "Pell"]
    expect party(tab, it.ferry) == ["Pell", "player has left"]
    expect tab.is_visible("1 of 1 seat") and tab.is_visible("Every seat at this table is taken.")

    table = it.hal.open_tab("/sessions/{it.ferry}")
    table.click("Take out Pell")
    table.click("Take out")
    expect roster(tab) == ["Wren"] and timeline(tab) == ["Wren"]

    disable_bo(it.gia, false)
    expect roster(tab) == ["Moss", "Pell", "Wren"] and timeline(tab) == ["Wren", "Moss", "Pell"]
    expect party(tab, it.ferry).is_empty()
  })
}

test "an open screen shows a player leave and come back" with scenarios, test_tabs {
  play(() => {
    it = new_york()
    sign_up(it.bo, it.ferry, new_character(it.bo, "Pell"))
    tab = it.hal.open_tab("/sessions/{it.ferry}")
    for is_disabled in [true, false] {
      disable_bo(it.gia, is_disabled)
      expect becomes_true(15s, () => tab.is_visible("player has left") == is_disabled)
    }
  })
}

type Place = nowhere | canceled | played | to_come | flagged
data Hero { is_bos: Bool, place: Place, wants_to_retire: Bool }

// Each hero has sessions of their own. Those who aren't Bo's are Cy's, who is never disabled.
test "every screen shows just the characters that it should" (heroes: [Hero; 4])
    with scenarios, test_tabs {
  set_time_limit(3m)
  play(() => {
    (admin, bo, cy) = (signed_in("admin"), joined("bo"), joined("cy"))
    _ = new_session(admin, "Fen", dates(9, 10, 10))  // Until there's one, the timeline has no rows.
    var ids = List<Text>(), seats = List<(Int, Text)>()
    for i, hero in heroes {
      player = if hero.is_bos { bo } else { cy }
      ids.push(new_character(player, "Hero {i}"))
      if hero.place is :nowhere { continue }
      evening = if hero.place is :played { 1 + i } else { 10 + i }
      session_id = new_session(admin, "Tower", dates(evening, 10, 10))
      sign_up(player, session_id, ids[i])
      seats.push((i, session_id))
      if hero.place is :canceled { call_off(admin, session_id) }
      if hero.place is :flagged {
        sign_up(player, new_session(admin, "Crypt", dates(20 + i, 11, 11)), ids[i])
        extend_by(admin, session_id, 1)
      }
    }

    wait(24h * 5)
    retired = heroes.map(it => it.wants_to_retire and it.place is :nowhere | :canceled | :played)
    for i, hero in heroes {
      player = if hero.is_bos { bo } else { cy }
      player.send(Server.characters.set_retired(ids[i], retired[i]))
    }

    (flags, outings) = (cy.send(Server.flags.all()), cy.send(Server.timelines.of_world()))
    tab = admin.open_tab("/")
    for is_disabled in [true, false] {
      disable_bo(admin, is_disabled)
      expect cy.send(Server.flags.all()) == flags
      expect cy.send(Server.timelines.of_world()) == outings

      var listed = List<Text>(), drawn = List<Text>()
      for i, hero in heroes {
        (has_left, is_idle) = (is_disabled and hero.is_bos, hero.place is :nowhere | :canceled)
        if has_left and is_idle { continue }
        listed.push(if has_left { "Hero {i} player has left" } else { "Hero {i}" })
        if not (retired[i] and is_idle) { drawn.push("Hero {i}") }
      }

      expect roster(tab) == listed and timeline(tab) == drawn
      for (i, session_id) in seats {
        is_marked = is_disabled and heroes[i].is_bos and heroes[i].place is :to_come | :flagged
        expect party(tab, session_id)
          == if is_marked { ["Hero {i}", "player has left"] } else { ["Hero {i}"] }
      }
    }
  })
}
