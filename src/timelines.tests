import test_tabs { BrowserTab, css }
import server/scenarios { wait }
import ./main { play }
import ./helpers/actions { call_off, extend_by, move_to, new_character, new_session, sign_up }
import ./helpers/campaigns { add_sequels, campaign }
import ./helpers/times { dates }

// Returns the numbers on the axis that a bar lies under, as the browser has laid them out.
fn days_under(tab: BrowserTab, bar: Str) -> List<Text> {
  (box, labels) = (tab.bounding_box(bar), tab.texts(css(".axis span")))
  var days = List<Text>()
  for i, mark in tab.bounding_boxes(css(".axis span")) {
    if box.x < mark.x + mark.width / 2.0 < box.x + box.width { days.push(labels[i]) }
  }

  days
}

test "a character's timeline draws each session under its story days" with scenarios, test_tabs {
  set_time_limit(2m)
  play(() => {
    it = campaign()
    _ = add_sequels(it)
    called_off = new_session(it.gia, "Mine", dates(20, 25, 26))
    sign_up(it.ann, called_off, it.wren)
    call_off(it.gia, called_off)
    wait(24h * 10)
    extend_by(it.gia, it.tower, 2)

    tab = it.hal.open_tab("/characters/{it.wren}")
    expect tab.texts(css(".leg h3")) == ["Tower", "Crypt", "Fen"]
    expect tab.texts(css(".leg-days"))
      == ["10–16 Thaw 412", "16–17 Thaw 412", "20–21 Thaw 412, after 2 days of rest"]
    expect tab.texts(css(".axis b")) == ["Thaw 412"]
    expect days_under(tab, css("a.bar.played")) == ["10", "11", "12", "13", "14", "15", "16"]
    expect days_under(tab, css("a.bar .extension")) == ["15", "16"]
    expect days_under(tab, css("a.bar.flagged")) == ["16", "17"]
    expect days_under(tab, "Fen: 20–21 Thaw 412, on Sun, Mar 14") == ["20", "21"]
  })
}

test "a timeline has only its own character's sessions and flags" with scenarios, test_tabs {
  play(() => {
    it = campaign()
    (crypt, _) = add_sequels(it)
    extend_by(it.gia, it.tower, 2)
    moss = new_character(it.gia, "Moss")
    tab = it.gia.open_tab("/characters/{moss}")
    expect tab.has_text(css(".empty"), "No adventures yet.")
    sign_up(it.gia, crypt, moss)
    tab.reload()
    expect tab.texts(css(".leg h3")) == ["Crypt"] and tab.count(css("a.bar.flagged")) == 0
  })
}

test "the world's timeline has a row for each character, with just their sessions"
    with scenarios, test_tabs {
  set_time_limit(2m)
  play(() => {
    it = campaign()
    _ = add_sequels(it)
    _ = new_session(it.gia, "Mine", dates(20, 25, 26))
    call_off(it.gia, new_session(it.gia, "Peak", dates(21, 12, 13)))
    extend_by(it.gia, it.tower, 2)

    tab = it.ann.open_tab("/timeline")
    tab.click("30 days")
    expect tab.texts(css(".showing")) == ["30 Deepfrost – 29 Thaw 412"]
    expect tab.texts(css(".timeline-row:not(.heading)"))
      == ["Every session Tower Crypt Fen Mine", "Wren ann Tower Crypt Fen", "Bram bo Crypt"]
    expect tab.texts(css(".timeline-row:has(.flagged) .who")) == ["Every session", "Wren ann"]
    expect days_under(tab, css("a.bar", text: "Mine")) == ["25", "26"]
    bars = tab.bounding_boxes(css(".all-sessions a.bar"))
    expect not bars[0].overlaps(bars[1])
  })
}

test "the world's timeline steps to sessions that are years apart" with scenarios, test_tabs {
  play(() => {
    it = campaign()
    var flashback = dates(20, 10, 12)
    flashback.first_day.year = 3
    _ = new_session(it.hal, "Long ago", flashback)

    tab = it.ann.open_tab("/timeline")
    expect tab.texts(css(".all-sessions a")) == ["Tower"] and tab.is_disabled("Later")
    tab.click("Earlier")
    tab.reload()
    expect tab.texts(css(".all-sessions a")) == ["Long ago"] and tab.is_disabled("Earlier")
  })
}

test "a timeline goes by evenings, so a step backward shows as one" with scenarios, test_tabs {
  play(() => {
    it = campaign()
    _ = add_sequels(it)
    move_to(it.gia, it.tower, dates(13, 10, 14))
    tab = it.ann.open_tab("/characters/{it.wren}")
    expect tab.texts(css(".leg h3")) == ["Crypt", "Tower", "Fen"]
    expect tab.texts(css(".leg time")) == ["Fri 12 Mar ’27", "Sat 13 Mar ’27", "Sun 14 Mar ’27"]
    expect tab.texts(css(".leg-days"))[2] == "20–21 Thaw 412, after 2 days of rest"
  })
}
