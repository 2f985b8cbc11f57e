import test_tabs { css, open_tab }
import server/scenarios { wait }
import ./main { play }
import ./helpers/actions { call_off, new_character, new_session, sign_up }
import ./helpers/campaigns { add_sequels, campaign }
import ./helpers/screens { click_beside_dialog }
import ./helpers/times { dates }
import ./helpers/users { join_by_form, joined }

test "a newcomer creates a character, who is listed with everyone else's"
    with scenarios, test_tabs {
  play(() => {
    _ = new_character(joined("bo"), "Bram", "Dwarf cleric")
    tab = open_tab("/")
    join_by_form(tab, "ann")
    tab.click("Characters")
    expect tab.has_text(css("main"), "You have no character yet.")

    tab.click("New character")
    tab.type("Name", " ")
    tab.click("Create")
    expect tab.is_visible("Enter a name of up to 80 characters.")
    tab.type("Name", "Wren")
    tab.type("Calling", "Ranger")
    tab.click("Create")
    expect tab.texts(css(".character-card h3")) == ["Wren"]
    expect tab.texts(css("tbody tr"))
      == ["Bram Dwarf cleric bo 0 Any day", "Wren Ranger ann 0 Any day"]
  })
}

test "a player can have 200 characters, and is then told why they can't have more" with scenarios {
  play(() => {
    ann = joined("ann")
    for n in 0..200 { _ = new_character(ann, "Hero {n}") }
    expect new_character(ann, "Wren") fails e
      and e.message == "You have 200 characters, which is the most. Edit one that you don't play."
    _ = new_character(joined("bo"), "Bram")
  })
}

test "the roster counts each character's sessions, and says when they're free"
    with scenarios, test_tabs {
  play(() => {
    it = campaign()
    (_, fen) = add_sequels(it)
    expect it.ann.open_tab("/characters").texts(css(".whereabouts")) == ["Free from 22 Thaw 412"]
    call_off(it.hal, fen)
    expect it.gia.open_tab("/characters").texts(css("tbody tr"))
      == ["Bram bo 1 18 Thaw 412", "Wren ann 2 18 Thaw 412"]
  })
}

test "a player edits their character, and retires them once no session is to come"
    with scenarios, test_tabs {
  play(() => {
    it = campaign()
    tab = it.ann.open_tab("/characters/{it.wren}")
    tab.click("Edit")
    tab.type("About them", "Owes money in three towns.")
    tab.click("Save")
    expect tab.is_visible("Owes money in three towns.")
    tab.click("Retire")
    expect tab.has_text(css("#notices"), "Withdraw Wren from “Tower” first.")

    tab.close()  // An open tab would ask for changes all through the ten days.
    wait(24h * 9)
    expect it.ann.send(Server.characters.set_retired(it.wren, true)) fails e
      and e.message.contains("Withdraw")
    wait(24h)
    later = it.ann.open_tab("/characters/{it.wren}")
    later.click("Retire")
    fen = new_session(it.hal, "Fen", dates(20, 20, 21))
    expect not it.ann.open_tab("/sessions/{fen}").is_visible("Sign up Wren")
    expect sign_up(it.ann, fen, it.wren) fails e and e.message == "Wren has retired."
    later.click("Bring back")
    sign_up(it.ann, fen, it.wren)
  })
}

test "nobody else edits or retires a character" with scenarios, test_tabs {
  play(() => {
    it = campaign()
    expect not it.gia.open_tab("/characters/{it.wren}").is_visible("Edit")
    renaming =
      Server.characters.update(it.wren, Edit.of(Profile { name: "Wren" }, Profile { name: "Fool" }))
    expect it.gia.send(renaming) fails e and e.message == "That isn't your character."
    expect it.gia.send(Server.characters.set_retired(it.wren, true)) fails e
      and e.kind is :forbidden
  })
}

test "a click beside the dialog doesn't lose a character's story" with scenarios, test_tabs {
  set_time_limit(2m)
  play(() => {
    ann = joined("ann")
    tab = ann.open_tab("/characters")
    for button in ["New character", "Edit"] {
      if button == "Edit" { tab.visit("/characters/{new_character(ann, "Wren")}") }
      tab.click(button)
      tab.type("About them", "Owes money in three towns.")
      click_beside_dialog(tab)
      expect tab.count(css("dialog[open]")) == 1
      expect tab.value("About them") == "Owes money in three towns."
      tab.press("escape")
      expect tab.count(css("dialog[open]")) == 0
    }
  })
}
