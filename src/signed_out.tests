// What a screen shows once its session has ended.
import calls { Edit }
import test_tabs { BrowserTab, css }
import server/scenarios { becomes_true, wait }
import ./account { sign_in_by_form, signed_in }
import ./chronicle { first_recap }
import ./main { play }
import ./notes
import ./swaps { troupe }

// They change their password on another device.
fn end_session(tab: BrowserTab, name: Str) {
  signed_in(name).send(Server.account.change_password("a-password", "another-password"))
  expect becomes_true(1m, () => tab.is_visible("Your session has ended."))
}

// `screen` has what's in the fields, but leaves out whatever is behind a dialog.
fn shows(tab: BrowserTab, text: Str) -> Bool {
  tab.screen().contains(text) or tab.has_text(css("body"), text)
}

const secret = "The abbot is the lich"

test "notes whose save was refused are hidden, and only come back for their game master"
    with scenarios, test_tabs {
  play(() => {
    it = troupe()
    tab = it.gia.open_tab("/sessions/{it.peak}")
    tab.type("Private notes", "A draft")
    _ = it.gia.send(Server.notes.save(it.peak, Edit.of("", secret)))
    tab.click("Save notes")
    expect shows(tab, secret)
    end_session(tab, "gia")
    expect not shows(tab, secret) and not shows(tab, "A draft")
    wait(2m)
    expect not shows(tab, secret) and not shows(tab, "A draft")

    if each("gia", "ann") == "ann" {
      sign_in_by_form(tab, "ann", "a-password")
      expect tab.is_visible("The party") and not shows(tab, secret) and not shows(tab, "A draft")
      return
    }

    sign_in_by_form(tab, "gia", "another-password")
    expect tab.value("Private notes") == "A draft" and tab.is_visible("Keep mine")
    expect tab.count(css("dialog[open]")) == 0
    tab.click("Use theirs")
    tab.reload()
    expect tab.value("Private notes") == secret
  })
}

test "so is a recap" with scenarios, test_tabs {
  play(() => {
    it = troupe()
    tab = it.gia.open_tab("/sessions/{it.barrow}")
    tab.click("Write a recap")
    tab.type("Recap", "A draft")
    first_recap(it.gia, it.barrow, secret)
    tab.click("Publish")
    expect shows(tab, secret)
    end_session(tab, "gia")
    wait(each(0s, 2m))
    expect not shows(tab, secret) and not shows(tab, "A draft")
    sign_in_by_form(tab, "gia", "another-password")
    expect tab.value("Recap") == "A draft"
  })
}
