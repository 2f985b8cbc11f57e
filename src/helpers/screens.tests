// What several tests do with a tab.
import test_tabs { BrowserTab, css }

pub fn click_beside_dialog(tab: BrowserTab) {
  tab.point_at(css("dialog[open]"), -20.0, -20.0)
  tab.pointer_down()
  tab.pointer_up()
}

// The address of every screen that needs an account. Add each new one here, so that it's measured.
pub fn every_screen(character_id: Str, session_ids: [Text]) -> List<Text> {
  addresses: List<Text> = [
    "/", "/timeline", "/characters", "/characters/{character_id}", "/chronicle", "/flags", "/post",
    "/people", "/world", "/account",
  ]
  addresses + session_ids.map(id => Text("/sessions/{id}"))
}
