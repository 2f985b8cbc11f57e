// Capitals and accents make no difference to where a character is listed.
import test_tabs { css }
import server/scenarios
import ./flags
import ./main { play }
import ./helpers/actions { extend_by, new_character, new_session, sign_up }
import ./helpers/campaigns { troupe }
import ./helpers/times { dates, in_utc, wait_until }

test "capitals and accents don't affect the order in a swap, a timeline, a party or the chronicle"
    with scenarios, test_tabs {
  play(() => {
    it = troupe()
    for name in ["bryn", "Éowyn", "Zed"] { _ = new_character(it.ann, name) }
    tab = it.ann.open_tab("/timeline")
    expect tab.texts(css("a.who b"))
      == ["bryn", "Éowyn", "Kit", "Tam", "Wren", "Yew", "Zed", "Moss", "Pell"]

    tab.visit("/sessions/{it.ferry}")
    tab.click("Swap…")
    expect tab.texts(css(".swap li b")) == ["bryn", "Éowyn", "Kit", "Tam", "Yew", "Zed"]
    tab.click("Swap in Éowyn")
    expect tab.texts(css(".party li b")) == ["Éowyn", "Pell"]
    tab.close()

    wait_until(in_utc(13, 12h))
    expect it.ann.open_tab("/chronicle").is_visible("Éowyn, Pell")
  })
}

test "capitals and accents don't affect the order of one session's flags, or of a move's names"
    with scenarios, test_tabs {
  play(() => {
    it = troupe()
    (mill, well) = (
      new_session(it.gia, "The Mill", dates(22, 1, 1)),
      new_session(it.gia, "The Well", dates(23, 2, 2)),
    )
    for (player, name) in [(it.ann, "Zed"), (it.bo, "Éowyn"), (it.cy, "bryn")] {
      id = new_character(player, name)
      sign_up(player, mill, id)
      sign_up(player, well, id)
    }

    extend_by(it.gia, mill, 1)
    tab = it.gia.open_tab("/flags")
    expect tab.texts(css(".shift")).last()
      == "From 2 Thaw 412 to 3 Thaw 412, for bryn, Éowyn, and Zed"
    expect it.gia.send(Server.flags.all()).map(flag => copy flag.character)
      == ["Wren", "bryn", "Éowyn", "Zed"]
    tab.click("Board")
    expect tab.texts(css(".party-names")).has("bryn, Éowyn, Zed")
  })
}

test "the list for signing up has the order of the table on the Characters screen"
    with scenarios, test_tabs {
  play(() => {
    it = troupe()
    names: List<Text> = [
      "Zed", "Ørn", "Guard 10", "E\u{301}owyn", "Evan", "Guard 2", "Łucja", "ælf", "Ivo", "İlse",
      "d'Arc", "Яна", "юлия", "Pia",
    ]
    for name in names { _ = new_character(it.cy, name) }
    tab = it.cy.open_tab("/characters")
    in_table = tab.texts(css("tbody .row-link")).filter(name => name == "Moss" or names.has(name))
    expect in_table.size == names.size + 1
    tab.visit("/sessions/{it.tor}")
    expect tab.texts(css(".sign-up li b")) == in_table
  })
}
