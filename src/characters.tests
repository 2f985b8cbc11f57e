import test_tabs { css, open_tab }
import server/scenarios { TestClient }
import ./account { join_by_form, joined }
import ./main { play }

// Returns the new character's id.
pub fn new_character(player: TestClient, name: Str, calling: Str = "") -> Text {
  player.send(Server.characters.create(Profile { name, calling }))
}

test "a newcomer creates a character, who is listed with everyone else's"
    with scenarios, test_tabs {
  play(() => {
    _ = new_character(joined("bo"), "Bram", "Dwarf cleric")
    tab = open_tab("/")
    join_by_form(tab, "ann")
    tab.click("Characters")
    expect tab.has_text(css("main"), "You have no character yet.")

    tab.click("New character")
    tab.type("Name", " ")
    tab.click("Create")
    expect tab.is_visible("Enter a name of up to 80 characters.")
    tab.type("Name", "Wren")
    tab.type("Calling", "Ranger")
    tab.click("Create")
    expect tab.texts(css(".character-card h3")) == ["Wren"]
    expect tab.texts(css("tbody tr")) == ["Bram Dwarf cleric bo", "Wren Ranger ann"]
  })
}
