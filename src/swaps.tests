// Bringing another character without giving up the seat.
import calls { ExportCall }
import server/scenarios { TestClient }
import ./board
import ./characters
import ./main { play }
import ./plan
import ./sign_ups
import ./timelines
import ./helpers/actions {
  accept_moves, call_off, joining, move_to, new_character, race, sign_up, swapping,
}
import ./helpers/campaigns { Troupe, tam_is_away, troupe, yew_goes_back }
import ./helpers/readings { flags_now, planned_moves, saved_days, statuses }
import ./helpers/times { dates, in_seedtime, in_utc, wait_until }
import ./helpers/users { signed_in }

// The call that swaps them in for Wren at The Ferry.
fn Troupe.bringing(self, newcomer_id: Str) -> ExportCall<()> {
  swapping(@ann, @ferry, @wren, newcomer_id)
}

fn Troupe.party(self, session_id: Str) -> List<Text> {
  @bo.send(Server.board.session(session_id)).listing.party.map(member => copy member.name)
}

// Each name on their list, followed by why that character can't come.
fn listed(viewer: TestClient, session_id: Str) -> List<Text> {
  viewer.send(Server.board.session(session_id)).swaps.map(offer => {
    if offer.refusal is some(reason) { Text("{offer.name}: {reason}") } else { copy offer.name }
  })
}

fn Troupe.timeline(self, character_id: Str) -> List<Text> {
  @bo.send(Server.timelines.of_character(character_id)).map(session => copy session.title)
}

const chain: List<Text> = [
  "The Ferry to 19–23 Thaw 412, for Wren",
  "The Crypt to 24–28 Thaw 412, for Pell",
]

test "a character who can't be swapped in is listed with the reason, and is refused anyway"
    with scenarios {
  play(() => {
    it = troupe()
    expect listed(it.ann, it.ferry) == ["Kit", "Tam: {tam_is_away}", "Yew: {yew_goes_back}"]
    expect it.ann.send(it.bringing(it.tam)) fails e and e.message == tam_is_away
    expect it.ann.send(it.bringing(it.yew)) fails e and e.message == yew_goes_back
    expect it.ann.send(it.bringing(it.ash)) fails e and e.message == "Ash has retired."
    expect it.ann.send(it.bringing(it.wren)) fails e and e.message == "Wren already has the seat."
    expect it.party(it.ferry) == ["Pell", "Wren"]
    expect flags_now(it.bo) == ["Wren at The Ferry"] and planned_moves(it.bo) == chain
  })
}

test "a swap at a full table mends the flag and the plan, and moves no dates" with scenarios {
  play(() => {
    it = troupe()
    before = saved_days(it.bo)
    it.ann.send(it.bringing(it.kit))
    expect it.party(it.ferry) == ["Kit", "Pell"] and saved_days(it.bo) == before
    expect flags_now(it.bo).is_empty() and it.bo.send(Server.plan.whole()) is none
    expect it.timeline(it.kit) == ["The Ferry"]
    expect it.timeline(it.wren) == ["The Barrow", "The Peak"]
    expect it.ann.send(swapping(it.ann, it.ferry, it.kit, it.wren)) fails e
      and e.message
        == "Wren would be in two places on 15–18 Thaw 412, which “The Barrow” also covers."
  })
}

test "a swap for days that have since moved is refused, and one for the new days isn't"
    with scenarios {
  play(() => {
    it = troupe()
    shown = it.bringing(it.kit)
    accept_moves(it.hal)
    expect it.ann.send(shown) fails e and e.code == "changed_elsewhere"
    expect it.party(it.ferry) == ["Pell", "Wren"]

    expect listed(it.ann, it.ferry)[..2] == ["Kit", "Tam"]
    it.ann.send(it.bringing(it.tam))
    expect it.party(it.ferry) == ["Pell", "Tam"] and it.timeline(it.tam) == ["The Fen", "The Ferry"]
    expect saved_days(it.bo)[2] == "19–23 Thaw 412"
    expect flags_now(it.bo) == ["Pell at The Crypt"] and planned_moves(it.bo) == chain[1..]
  })
}

test "a swap for another evening or length is refused, but a new starting time doesn't matter"
    with scenarios {
  play(() => {
    it = troupe()
    shown = it.bringing(it.kit)
    for when in [dates(13, 15, 19), dates(12, 15, 18)] {
      move_to(it.hal, it.ferry, when)
      expect it.ann.send(shown) fails e and e.code == "changed_elsewhere"
    }

    var later = dates(12, 15, 19)
    later.starts_at.hour = 20
    move_to(it.hal, it.ferry, later)
    it.ann.send(shown)
  })
}

test "a late swap neither takes back a lost seat, nor replaces whoever has it since"
    with scenarios {
  play(() => {
    it = troupe()
    (shown, lost) = (it.bringing(it.kit), "Wren no longer has a seat in this party.")
    it.hal.send(Server.sign_ups.leave(it.ferry, it.wren))
    expect it.ann.send(shown) fails e and e.message == lost
    expect it.party(it.ferry) == ["Pell"] and listed(it.ann, it.ferry).is_empty()

    sign_up(it.ann, it.ferry, new_character(it.ann, "Bram"))
    expect it.ann.send(shown) fails e and e.message == lost
    expect it.party(it.ferry) == ["Bram", "Pell"]
  })
}

test "only the seat's player swaps, and only for a character of their own" with scenarios {
  play(() => {
    it = troupe()
    for other in [copy it.hal, copy it.bo, signed_in("admin")] {
      expect listed(other, it.ferry).is_empty()
      for newcomer_id in [copy it.kit, new_character(other, "Bram")] {
        expect other.send(it.bringing(newcomer_id)) fails e and e.kind is :forbidden
      }
    }

    expect it.ann.send(it.bringing(it.moss)) fails e and e.message == "That isn't your character."
    expect it.party(it.ferry) == ["Pell", "Wren"]
  })
}

test "there's no swap at a session that's past or canceled" with scenarios {
  play(() => {
    it = troupe()
    expect it.ann.send(swapping(it.ann, it.barrow, it.wren, it.kit)) fails e
      and e.message == "This session's evening has passed."
    call_off(it.hal, it.ferry)
    expect it.ann.send(it.bringing(it.kit)) fails e
      and e.message == "This session has been canceled."
    expect listed(it.ann, it.barrow).is_empty() and listed(it.ann, it.ferry).is_empty()
  })
}

test "swaps close as the session starts, though sign-ups are still open" with scenarios {
  play(() => {
    it = troupe()
    bram = new_character(it.ann, "Bram")
    wait_until(in_utc(12, 18h + 59m))
    it.ann.send(it.bringing(bram))
    expect listed(it.ann, it.ferry).size == 4
    wait_until(in_utc(12, 19h))
    expect listed(it.ann, it.ferry).is_empty()
    expect it.ann.send(swapping(it.ann, it.ferry, bram, it.kit)) fails e
      and e.message == "This session has started, so ask its game master."
    it.hal.send(Server.sign_ups.leave(it.ferry, bram))
    sign_up(it.ann, it.ferry, it.kit)
  })
}

test "a player who is at two tables that evening can't swap anyone in" with scenarios {
  play(() => {
    it = troupe()
    move_to(it.gia, it.peak, in_seedtime(12, 5, 9))
    busy = "You're already at “The Peak” on Fri, Mar 12."
    expect listed(it.ann, it.ferry) == ["Kit: {busy}", "Tam: {busy}", "Yew: {busy}"]
    expect it.ann.send(it.bringing(it.kit)) fails e and e.message == busy
  })
}

test "a swap where nobody is flagged leaves the other sessions alone" with scenarios {
  play(() => {
    it = troupe()
    it.ann.send(swapping(it.ann, it.peak, it.wren, it.kit))
    expect it.party(it.peak) == ["Kit", "Pell"] and it.party(it.ferry) == ["Pell", "Wren"]
    expect flags_now(it.bo) == ["Wren at The Ferry"] and planned_moves(it.bo) == chain
  })
}

test "a retired character whose session was put off can be swapped out" with scenarios {
  play(() => {
    it = troupe()
    wait_until(in_utc(17, 12h))
    it.ann.send(Server.characters.set_retired(it.yew, true))
    move_to(it.hal, it.tor, dates(20, 1, 3))
    expect flags_now(it.bo) == ["Wren at The Ferry", "Yew at The Tor"]
    it.ann.send(swapping(it.ann, it.tor, it.yew, it.kit))
    expect flags_now(it.bo) == ["Wren at The Ferry"]
  })
}

// ## At the same time

test "someone who signs up during a swap finds every seat taken" with scenarios {
  play(() => {
    it = troupe()
    rivals = [
      it.ann.new_call(it.bringing(it.kit)),
      it.cy.new_call(joining(it.cy, it.ferry, it.moss)),
    ]
    simulate(only: [], () => {
      replies = race(rivals)
      expect replies[0].status() == 200
        and replies[1].contains("Every seat at this table is taken.")
      expect it.party(it.ferry) == ["Kit", "Pell"]
    })
  })
}

test "of two swaps for one seat that are sent at once, one is saved" with scenarios {
  play(() => {
    it = troupe()
    rivals = [it.kit, new_character(it.ann, "Bram")].map(id => it.ann.new_call(it.bringing(id)))
    simulate(only: [], () => {
      outcome = statuses(race(rivals))
      expect (outcome == [200, 400] and it.party(it.ferry) == ["Kit", "Pell"])
        or (outcome == [400, 200] and it.party(it.ferry) == ["Bram", "Pell"])
    })
  })
}

test "a crash or a failing disk never leaves the seat empty" with scenarios {
  play(() => {
    it = troupe()
    (same_call, shown) = (it.ann.with_header("idempotency-key", "swapping"), it.bringing(it.kit))
    _ = simulate(() => same_call.post_call(shown))
    expect it.party(it.ferry) == ["Pell", "Wren"] or it.party(it.ferry) == ["Kit", "Pell"]
    same_call.send(shown)
    expect it.party(it.ferry) == ["Kit", "Pell"]
  })
}
