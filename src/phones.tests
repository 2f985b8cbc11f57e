// The screens at a phone's width.
import test_tabs { css }
import server/scenarios
import ./characters { new_character }
import ./history { new_york }
import ./main { play }
import ./sign_ups { sign_up }

test "a name of one long word doesn't widen the board" with scenarios, test_tabs {
  set_time_limit(2m)
  play(() => {
    it = new_york()
    hero = new_character(it.ann, "w".repeat(80))
    tab = it.ann.open_tab("/")
    tab.resize(360, 740)
    for has_signed_up in [false, true] {
      if has_signed_up { sign_up(it.ann, it.ferry, hero) }
      addresses: List<Text> = [
        "/",
        "/timeline",
        "/characters",
        "/characters/{hero}",
        "/sessions/{it.ferry}",
        "/chronicle",
        "/flags",
      ]
      for address in addresses {
        tab.visit(address)
        expect not tab.overflows_horizontally(css("html"))
      }
    }
  })
}
