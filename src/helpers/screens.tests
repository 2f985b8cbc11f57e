// What several tests do with a tab.
import test_tabs { BrowserTab, css }

pub fn click_beside_dialog(tab: BrowserTab) {
  tab.point_at(css("dialog[open]"), -20.0, -20.0)
  tab.pointer_down()
  tab.pointer_up()
}
