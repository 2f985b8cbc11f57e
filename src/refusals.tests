// Each refusal is shown once, wherever it comes from.
import calls { Edit }
import test_tabs { BrowserTab, css }
import server/scenarios { wait }
import ./main { play }
import ./notes
import ./helpers/actions {
  accept_moves, call_off, extend_by, first_recap, new_session, set_seats, sign_up,
}
import ./helpers/campaigns { Troupe, troupe }
import ./helpers/times { dates, in_utc, wait_until }

fn times_shown(tab: BrowserTab, text: Str) -> Int {
  tab.texts(css("body"))[0].split_text(text).list().size - 1
}

test "a game master is told once that their part of the plan has changed"
    with scenarios, test_tabs {
  play(() => {
    it = troupe()
    tab = it.hal.open_tab("/flags")
    tab.click("Accept my moves…")
    extend_by(it.gia, it.barrow, 1)

    // The page may or may not have heard.
    wait(each(0s, 15s))
    tab.click("Accept")
    expect times_shown(tab, "Your part of the plan has changed, so nothing was moved.") == 1
    expect tab.texts(css(".shift"))[0] == "From 15–19 Thaw 412 to 20–24 Thaw 412, for Wren"
  })
}

// Something that the page lets someone try, and why it's refused.
table Attempt          | reason: Str {
  accept_old_plan      | "Your part of the plan has changed"
  join_full_table      | "Every seat at this table is taken."
  join_with_clash      | "Kit would be in two places"
  join_old_dates       | "this has changed since you saw it"
  swap_old_dates       | "this has changed since you saw it"
  swap_with_clash      | "Kit would be in two places"
  withdraw_late        | "This session has started"
  retire_early         | "Withdraw Tam from “The Fen” first."
  post_no_such_day     | "Seedtime has 30 days."
  post_past_evening    | "That evening has already passed."
  move_to_no_such_day  | "Thaw has 30 days."
  move_to_busy_evening | "You're already at “The Tor”"
  extend_too_far       | "can't cover more than 9,999 days"
  extend_canceled      | "This session has been canceled."
  remove_taken_seats   | "2 have signed up"
  cancel_with_recap    | "This session has a recap."
  save_old_notes       | "this has changed since you saw it"
  invite_member        | "already has an account"
  give_wrong_password  | "That isn't your current password."
}

// Returns the tab, once it has been refused.
fn Troupe.make(self, attempt: Attempt) -> BrowserTab {
  (person, address) = match attempt {
    :accept_old_plan => (copy @hal, "/flags")
    :join_full_table | :join_with_clash | :join_old_dates => (copy @ann, "/sessions/{@crypt}")
    :swap_old_dates | :swap_with_clash | :withdraw_late => (copy @ann, "/sessions/{@ferry}")
    :retire_early => (copy @ann, "/characters/{@tam}")
    :post_no_such_day | :post_past_evening => (copy @gia, "/post")
    :cancel_with_recap => (copy @gia, "/sessions/{@barrow}")
    :invite_member => (copy @gia, "/people")
    :give_wrong_password => (copy @ann, "/account")
    else => (copy @hal, "/sessions/{@ferry}")
  }

  if attempt is :withdraw_late { wait_until(in_utc(12, 18h + 59m)) }
  tab = person.open_tab(address)
  match attempt {
    :accept_old_plan => {
      tab.click("Accept my moves…")
      extend_by(@gia, @barrow, 1)
      tab.click("Accept")
    }
    :join_full_table | :join_with_clash | :join_old_dates => {
      tab.set_network(:late_request(1s))
      tab.click("Sign up Kit")
      match attempt {
        :join_full_table => set_seats(@gia, @crypt, 1)
        :join_with_clash => sign_up(@ann, new_session(@hal, "The Mill", dates(14, 19, 20)), @kit)
        else => extend_by(@gia, @crypt, 1)
      }

      wait(3s)
    }
    :swap_old_dates | :swap_with_clash => {
      tab.click("Swap…")
      if attempt is :swap_old_dates {
        accept_moves(@hal)
      } else {
        sign_up(@ann, new_session(@hal, "The Mill", dates(14, 19, 20)), @kit)
      }

      tab.click("Swap in Kit")
    }
    :withdraw_late => {
      tab.click("Withdraw Wren")
      wait_until(in_utc(12, 19h - 500ms))
      tab.set_network(:late_request(1s))
      tab.click(css("dialog button", text: "Withdraw"))
      wait(3s)
    }
    :retire_early => tab.click("Retire")
    :post_no_such_day | :post_past_evening => {
      tab.type("Title", "The Bell")
      tab.type("Destination", "Saltmere")
      tab.type("Evening", if attempt is :post_past_evening { "2027-03-01" } else { "2027-04-09" })
      if attempt is :post_no_such_day { tab.type("First day", "31") }
      tab.click("Post it")
    }
    :move_to_no_such_day | :move_to_busy_evening => {
      tab.click("Change dates")
      if attempt is :move_to_no_such_day {
        tab.type("First day", "31")
      } else {
        tab.type("Evening", "2027-03-16")
      }

      tab.click("Save")
    }
    :extend_too_far | :extend_canceled => {
      tab.click("Extend")
      if attempt is :extend_too_far {
        tab.type("Extra days", "9999")
      } else {
        call_off(@hal, @ferry)
      }

      tab.click("Extend it")
    }
    :remove_taken_seats => {
      tab.click("More")
      tab.click("Edit the description")
      tab.type("Seats", "1")
      tab.click("Save")
    }
    :cancel_with_recap => {
      first_recap(@gia, @barrow, "They won.")
      tab.click("More")
      tab.click("Cancel this session")
      tab.click("Cancel the session")
    }
    :save_old_notes => {
      tab.type("Private notes", "A draft")
      _ = @hal.send(Server.notes.save(@ferry, Edit.of("", "The ferryman is paid")))
      tab.click("Save notes")
    }
    :invite_member => {
      tab.type("Their name", "Ann")
      tab.type("Their email", "ann@example.com")
      tab.click("Invite")
    }
    :give_wrong_password => {
      tab.type("Current password", "a-wrong-one")
      tab.type("New password", "another-password")
      tab.click("Change password")
    }
  }

  tab
}

test "each kind of refusal is shown once" with scenarios, test_tabs {
  set_time_limit(3m)
  play(() => {
    attempt = each(Attempt.all)
    expect times_shown(troupe().make(attempt), attempt.reason) == 1
  })
}

test "once a refusal is dismissed, the list for signing up gives its reason again"
    with scenarios, test_tabs {
  play(() => {
    attempt = each(Attempt.join_full_table, Attempt.join_with_clash)
    tab = troupe().make(attempt)
    tab.click("Dismiss")
    expect tab.has_text(css(".sign-up"), attempt.reason)
  })
}
