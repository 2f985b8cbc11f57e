// What a screen shows once its session has ended.
import calls { Edit }
import test_tabs { BrowserTab, css, open_tab }
import server/scenarios { becomes_true, wait }
import ./account
import ./main { play }
import ./notes
import ./helpers/actions { extend_by, first_recap }
import ./helpers/campaigns { Troupe, troupe }
import ./helpers/users { sign_in_by_form, signed_in }

// They change their password on another device.
fn end_session(tab: BrowserTab, name: Str) {
  signed_in(name).send(Server.account.change_password("a-password", "another-password"))
  expect becomes_true(1m, () => tab.is_visible("Your session has ended."))
}

// `screen` has what's in the fields, but leaves out whatever is behind a dialog.
fn shows(tab: BrowserTab, text: Str) -> Bool {
  tab.screen().contains(text) or tab.has_text(css("body"), text)
}

const secret = "The abbot is the lich"

test "notes whose save was refused are hidden, and only come back for their game master"
    with scenarios, test_tabs {
  play(() => {
    it = troupe()
    tab = it.gia.open_tab("/sessions/{it.peak}")
    tab.type("Private notes", "A draft")
    _ = it.gia.send(Server.notes.save(it.peak, Edit.of("", secret)))
    tab.click("Save notes")
    expect shows(tab, secret)
    end_session(tab, "gia")
    expect not shows(tab, secret) and not shows(tab, "A draft")
    wait(2m)
    expect not shows(tab, secret) and not shows(tab, "A draft")

    if each("gia", "ann") == "ann" {
      sign_in_by_form(tab, "ann", "a-password")
      expect tab.is_visible("The party") and not shows(tab, secret) and not shows(tab, "A draft")
      return
    }

    sign_in_by_form(tab, "gia", "another-password")
    expect tab.value("Private notes") == "A draft" and tab.is_visible("Keep mine")
    expect tab.count(css("dialog[open]")) == 0
    tab.click("Use theirs")
    tab.reload()
    expect tab.value("Private notes") == secret
  })
}

test "a recap whose save was refused is hidden while its writer is signed out"
    with scenarios, test_tabs {
  play(() => {
    it = troupe()
    tab = it.gia.open_tab("/sessions/{it.barrow}")
    tab.click("Write a recap")
    tab.type("Recap", "A draft")
    first_recap(it.gia, it.barrow, secret)
    tab.click("Publish")
    expect shows(tab, secret)
    end_session(tab, "gia")
    wait(each(0s, 2m))
    expect not shows(tab, secret) and not shows(tab, "A draft")
    sign_in_by_form(tab, "gia", "another-password")
    expect tab.value("Recap") == "A draft"
  })
}

// ## Whatever was open

const sign_in_form = "Take a seat Email Password Sign in Forgot your password? Create an account Your session has ended. Continue as a visitor"

// Something that's on the screen, or on its way there, as the session ends.
type Situation =
  | typing_a_session
  | typing_in_a_dialog
  | question_in_a_dialog
  | preview
  | confirmation
  | menu
  | tooltip
  | toast
  | refusal_in_a_form
  | refusal_in_a_notice
  | quoted_typing
  | unsent_save

// Returns Hal's tab in that situation.
fn Troupe.tab_in(self, situation: Situation) -> BrowserTab {
  tab = @hal.open_tab("/sessions/{@ferry}")
  match situation {
    :typing_a_session => {
      tab.visit("/post")
      tab.type("Title", "The Bell")
    }
    :typing_in_a_dialog | :question_in_a_dialog => {
      tab.click("Change dates")
      tab.type("Days it lasts", "9")
      if situation is :question_in_a_dialog {
        extend_by(@hal, @ferry, 1)
        tab.click("Save")
      }
    }
    :preview => tab.click("Extend")
    :confirmation => tab.click("Take out Wren")
    :menu => tab.click("Your account")
    :tooltip => {
      tab.click("Board")
      tab.hover("Fri, Mar 12: The Ferry")
      wait(1s)
    }
    :toast => {
      tab.visit("/flags")
      tab.click("Accept my moves…")
      tab.click("Accept")
    }
    :refusal_in_a_form => {
      tab.click("Change dates")
      tab.type("Evening", "2027-03-16")
      tab.click("Save")
    }
    :refusal_in_a_notice => {
      tab.visit("/flags")
      tab.click("Accept my moves…")
      extend_by(@gia, @barrow, 1)
      tab.click("Accept")
    }
    :quoted_typing => {
      tab.type("Private notes", secret)
      tab.click("Timeline")
      tab.click("Board")
      _ = @hal.send(Server.notes.save(@ferry, Edit.of("", "The ferryman is paid")))
      tab.click("The Ferry")
      expect becomes_true(15s, () => tab.has_text(css("#notices"), secret))
    }
    :unsent_save => {
      tab.type("Private notes", secret)
      tab.set_network(:late_request(10s))
      tab.click("Save notes")
    }
  }

  tab
}

test "whatever was open, a signed-out screen has the sign-in form and nothing else"
    with scenarios, test_tabs {
  set_time_limit(3m)
  play(() => {
    tab = troupe().tab_in(each(Situation.all))
    end_session(tab, "hal")
    for pause in [0s, 15s] {
      wait(pause)
      expect tab.texts(css("body")) == [sign_in_form] and tab.title() == "Sign in again"
    }

    // The form's own refusals still show.
    sign_in_by_form(tab, "hal", "a-password")
    expect tab.is_visible("Those details don't match an account.")

    tab.set_allowed(:dialogs, true)
    tab.click("Continue as a visitor")
    expect tab.texts(css("body")) == open_tab("/", browser: "stranger").texts(css("body"))
  })
}

test "what was typed before a sign-out is still there when the same person signs in"
    with scenarios, test_tabs {
  play(() => {
    (situation, field, text) = each(
      (Situation.typing_a_session, "Title", "The Bell"),
      (Situation.typing_in_a_dialog, "Days it lasts", "9"),
      (Situation.unsent_save, "Private notes", secret),
    )
    tab = troupe().tab_in(situation)
    end_session(tab, "hal")
    wait(15s)
    sign_in_by_form(tab, "hal", "another-password")
    expect tab.value(field) == text and not tab.is_visible("Take a seat")
  })
}
