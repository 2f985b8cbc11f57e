// Each refusal is shown once, wherever it comes from.
import calls { Edit }
import test_tabs { BrowserTab, css }
import server/scenarios { wait }
import ./main { play }
import ./plan { planned_moves }
import ./sessions { extend_by }
import ./swaps { Troupe, troupe }

fn times_shown(tab: BrowserTab, text: Str) -> Int {
  tab.texts(css("body"))[0].split_text(text).list().size - 1
}

test "a game master is told once that their part of the plan has changed"
    with scenarios, test_tabs {
  play(() => {
    it = troupe()
    tab = it.hal.open_tab("/flags")
    tab.click("Accept my moves…")
    extend_by(it.gia, it.barrow, 1)

    // The page may or may not have heard.
    wait(each(0s, 15s))
    tab.click("Accept")
    expect times_shown(tab, "Your part of the plan has changed, so nothing was moved.") == 1
    expect tab.texts(css(".shift"))[0] == "From 15–19 Thaw 412 to 20–24 Thaw 412, for Wren"
  })
}
