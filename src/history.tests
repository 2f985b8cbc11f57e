// What has been played stays in the story.
import calls { CallError, Edit }
import test_tabs { css }
import time
import server/scenarios { TestClient }
import ../share/schedule { Dates }
import ./board
import ./characters
import ./chronicle
import ./flags
import ./main { play }
import ./people
import ./roles { Role }
import ./sessions
import ./sign_ups
import ./helpers/actions {
  booking, call_off, change_world, extend_by, first_recap, move_to, new_character, new_session,
  race, sign_up,
}
import ./helpers/campaigns { NewYork, new_york, troupe }
import ./helpers/readings { statuses }
import ./helpers/times { april, dates, in_new_york, wait_until }
import ./helpers/users { id_of, new_game_master, signed_in }

// ## Withdrawing

fn take_out_wren(it: NewYork, someone: TestClient) fails CallError {
  someone.send(Server.sign_ups.leave(it.barrow, it.wren))
}

test "a player can withdraw until the session starts" with scenarios {
  play(() => {
    it = new_york()
    wait_until(in_new_york(5, 18h + 59m))
    take_out_wren(it, it.ann)
    sign_up(it.ann, it.ferry, it.wren)
  })
}

test "from a session's starting time, only its game master takes a character out"
    with scenarios, test_tabs {
  play(() => {
    it = new_york()
    wait_until(in_new_york(5, 18h + 59m))
    tab = it.ann.open_tab("/sessions/{it.barrow}")
    tab.click("Withdraw Wren")
    wait_until(in_new_york(5, 19h))
    tab.click("Withdraw")
    expect tab.has_text(css("#notices"), "This session has started, so ask its game master.")
    expect tab.texts(css(".party li b")) == ["Wren"] and not tab.is_visible("Withdraw Wren")
    expect sign_up(it.ann, it.ferry, it.wren) fails e and e.message.contains("two places")
    tab.close()

    // A latecomer still gets a seat.
    wait_until(in_new_york(5, 19h + 30m))
    sign_up(it.bo, it.barrow, new_character(it.bo, "Pell"))
    table = it.gia.open_tab("/sessions/{it.barrow}")
    table.click("Take out Wren")
    table.click("Take out")
    expect table.texts(css(".party li b")) == ["Pell"]
    sign_up(it.ann, it.ferry, it.wren)
  })
}

test "a withdrawal goes by the starting time that the session has now" with scenarios {
  play(() => {
    it = new_york()
    wait_until(in_new_york(5, 19h + 5m))
    expect take_out_wren(it, it.ann) fails e and e.kind is :forbidden
    at_eight = time.TimeOfDay { hour: 20, minute: 0, second: 0, ms: 0 }
    move_to(it.gia, it.barrow, Dates { ..dates(5, 10, 14), starts_at: at_eight })
    wait_until(in_new_york(5, 19h + 10m))
    take_out_wren(it, it.ann)
  })
}

test "when the last hour of an evening comes twice, its session stays started until it has passed"
    with scenarios {
  play(() => {
    it = troupe()
    change_world(signed_in("admin"), world => { world.time_zone = "America/Santiago" })
    starts_at = time.TimeOfDay { hour: 23, minute: 30, second: 0, ms: 0 }
    vigil =
      new_session(it.hal, "The Vigil", Dates { ..dates(1, 1, 1), evening: april(3), starts_at })
    sign_up(it.ann, vigil, it.kit)

    // It's 23:10 there for the second time. After four weeks away, everyone has to sign in again.
    wait_until(april(4).start_of_day() + 3h + 10m)
    (ann, bo, cy) = (signed_in("ann"), signed_in("bo"), signed_in("cy"))
    expect ann.send(Server.sign_ups.leave(vigil, it.kit)) fails e
      and e.message == "This session has started, so ask its game master."
    sign_up(cy, vigil, it.moss)

    wait_until(april(4).start_of_day() + 4h)
    expect sign_up(bo, vigil, new_character(bo, "Bram")) fails e
      and e.message == "This session's evening has passed."
  })
}

test "a session's flags stop being the player's when it starts" with scenarios, test_tabs {
  play(() => {
    it = new_york()
    fen = new_session(it.hal, "Fen", dates(3, 8, 9))
    sign_up(it.ann, fen, it.wren)
    extend_by(it.hal, fen, 1)
    wait_until(in_new_york(5, 18h + 59m))
    tab = it.ann.open_tab("/flags")
    expect tab.texts(css(".nav-count, main h2")) == ["1", "The plan", "Yours to mend"]
    wait_until(in_new_york(5, 19h))
    tab.reload()
    expect tab.texts(css(".nav-count, main h2")) == ["Waiting on others"]
    expect it.gia.send(Server.flags.all()).map(flag => flag.is_mine) == [true]
  })
}

test "retiring waits for midnight, and nobody is told to withdraw who can't" with scenarios {
  play(() => {
    it = new_york()
    retiring = Server.characters.set_retired(it.wren, true)
    wait_until(in_new_york(5, 18h + 59m))
    expect it.ann.send(retiring) fails e and e.message == "Withdraw Wren from “The Barrow” first."
    for time_of_day in [19h, 23h + 59m] {
      wait_until(in_new_york(5, time_of_day))
      expect it.ann.send(retiring) fails e
        and e.message == "Wren can't retire until the evening of “The Barrow” has passed."
    }

    wait_until(in_new_york(6, 0h))
    it.ann.send(retiring)
  })
}

// ## Recaps

test "a session with a recap isn't canceled or given another evening" with scenarios {
  play(() => {
    it = new_york()

    // Its evening has come by noon on the 5th, though it hasn't started.
    wait_until(in_new_york(each(5, 6), 12h))
    first_recap(it.gia, it.barrow, "They won.")
    for someone in [copy it.gia, signed_in("admin")] {
      expect call_off(someone, it.barrow) fails e
        and e.message
          == "This session has a recap. To cancel it, its game master has to erase the recap first."
    }

    for evening in [4, 6, 20] {
      expect move_to(it.gia, it.barrow, dates(evening, 10, 14)) fails e
        and e.message == "This session has a recap. If it's still to be played, erase that first."
    }
  })
}

test "a session with a recap can change in other ways, and be canceled once that's erased"
    with scenarios, test_tabs {
  play(() => {
    it = new_york()
    wait_until(in_new_york(6, 12h))
    first_recap(it.gia, it.barrow, "They won.")
    extend_by(it.gia, it.barrow, 2)
    chronicle = it.ann.open_tab("/chronicle")
    expect chronicle.texts(css("tbody .story-days")) == ["10–16 Thaw 412"]

    tab = it.gia.open_tab("/sessions/{it.barrow}")
    for button in ["More", "Cancel this session", "Cancel the session"] { tab.click(button) }
    expect tab.has_text(css("#notices"), "erase the recap first")

    tab.click("Change dates")
    tab.type("Starts at", "20:00")
    tab.type("First day", "11")
    for button in ["Save", "More", "Edit the description"] { tab.click(button) }
    tab.type("Title", "The Mound")
    for button in ["Save", "Take out Wren", "Take out"] { tab.click(button) }
    expect tab.is_visible("8:00 PM · yesterday")
    chronicle.reload()
    expect chronicle.texts(css("tbody tr"))
      == ["The Mound The The Barrow They won. Mar 5, 2027 11–17 Thaw 412 gia"]

    tab.click("Edit the recap")
    tab.type("Recap", "")
    for button in ["Publish", "More", "Cancel this session", "Cancel the session"] {
      tab.click(button)
    }

    expect tab.is_visible("Canceled")
  })
}

test "of a recap and a cancellation that are sent at once, just one is saved" with scenarios {
  play(() => {
    (admin, gia) = (signed_in("admin"), new_game_master("gia"))
    tower = new_session(gia, "Tower", dates(1, 10, 14))
    rivals = [
      admin.new_call(Server.sessions.cancel(booking(admin, tower))),
      gia.new_call(Server.chronicle.write_recap(tower, Edit.of("", "They won."))),
    ]
    simulate(only: [], () => {
      replies = race(rivals)
      details = gia.send(Server.board.session(tower))
      outcome = (statuses(replies), details.listing.summary.status, details.recap)
      expect outcome == ([200, 403], :canceled, "")
        or outcome == ([400, 200], :upcoming, "They won.")
    })
  })
}

// ## A demoted game master

fn make_hal(role: Role) {
  admin = signed_in("admin")
  admin.send(Server.people.set_role(id_of(admin, "hal"), role))
}

test "a demoted game master keeps their session, but can't bring it back once it has passed"
    with scenarios, test_tabs {
  play(() => {
    it = new_york()
    make_hal(:player)
    wait_until(in_new_york(10, 12h))
    move_to(it.hal, it.ferry, dates(11, 12, 13))

    wait_until(in_new_york(13, 12h))
    tab = it.hal.open_tab("/sessions/{it.ferry}")
    tab.click("Change dates")
    tab.type("Evening", "2027-03-20")
    tab.click("Save")
    expect tab.is_visible("Only a game master or an admin can give a past session a new evening.")
    move_to(it.hal, it.ferry, dates(11, 11, 13))
    extend_by(it.hal, it.ferry, 1)

    match each(Role.player, Role.game_master, Role.admin) {
      :player => {
        // He isn't told to erase it, which wouldn't help.
        first_recap(it.hal, it.ferry, "It sank.")
        expect move_to(it.hal, it.ferry, dates(20, 11, 14)) fails e and e.kind is :forbidden
      }
      role => {
        make_hal(role)
        move_to(it.hal, it.ferry, dates(20, 11, 14))
      }
    }
  })
}

test "a demoted game master can move their session until midnight on its evening" with scenarios {
  play(() => {
    it = new_york()
    make_hal(:player)
    wait_until(in_new_york(12, 23h + 59m))
    move_to(it.hal, it.ferry, dates(13, 12, 13))
    wait_until(in_new_york(13, 24h))
    expect move_to(it.hal, it.ferry, dates(14, 12, 13)) fails e and e.kind is :forbidden
  })
}
