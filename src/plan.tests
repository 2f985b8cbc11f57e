import server/scenarios
import ../share/calendar { StoryDate }
import ../share/schedule { Dates }
import ./main { play }
import ./people
import ./sessions
import ./sign_ups
import ./helpers/actions {
  accept_moves, accepting, booking, call_off, extend_by, fix_days, move_to, new_session, race,
  sign_up,
}
import ./helpers/campaigns { Season, overrun, season }
import ./helpers/readings { flags_left, flags_now, planned_moves, saved_days, statuses }
import ./helpers/times { dates, in_utc, wait_until }
import ./helpers/users { id_of, signed_in }

fn is_mended(it: Season) -> Bool {
  it.bo.send(Server.plan.whole()) is none and flags_now(it.bo).is_empty()
}

const chain: List<Text> = [
  "The Ferry to 19–23 Thaw 412, for Wren",
  "The Crypt to 24–28 Thaw 412, for Pell",
  "The Wedding to 29 Thaw – 1 Seedtime 412, for Pell",
]

test "an extension plans the whole chain, though it only flags the next session" with scenarios {
  play(() => {
    it = season()
    expect is_mended(it)
    extend_by(it.gia, it.barrow, 4)
    expect planned_moves(it.bo) == chain and flags_left(it.bo).is_empty()
    expect flags_now(it.bo) == ["Wren at The Ferry"]
  })
}

test "a fixed session stays and is left flagged, but still pushes later ones" with scenarios {
  play(() => {
    it = overrun()
    fix_days(it.hal, it.wedding)
    expect planned_moves(it.bo) == chain[..2] and flags_left(it.bo) == ["Pell at The Wedding"]
    extend_by(it.hal, it.wedding, 7)
    expect planned_moves(it.bo) == chain[..2] + ["The Peak to 6–10 Seedtime 412, for Pell"]
  })
}

test "a session waits for the one that ends latest, and not just the last to be played"
    with scenarios {
  play(() => {
    it = overrun()
    fix_days(it.hal, it.wedding)
    extend_by(it.gia, it.barrow, 12)
    expect planned_moves(it.bo) == [
      "The Ferry to 1–5 Seedtime 412, for Wren",
      "The Crypt to 6–10 Seedtime 412, for Pell",
      "The Peak to 11–15 Seedtime 412, for Pell and Wren",
    ]
  })
}

test "the plan follows sign-ups, withdrawals and cancellations" with scenarios {
  play(() => {
    it = overrun()
    sign_up(it.ann, new_session(it.gia, "The Fen", dates(15, 20, 21)), it.wren)
    expect planned_moves(it.bo)
      == [chain[0], "The Fen to 24–25 Thaw 412, for Wren", chain[1], chain[2]]
    match each(0..2) {
      0 => it.ann.send(Server.sign_ups.leave(it.ferry, it.wren))
      else => call_off(it.hal, it.ferry)
    }

    expect is_mended(it)
  })
}

test "a session leaves the plan as it starts, and pushes the rest once it's moved by hand"
    with scenarios {
  play(() => {
    it = overrun()
    wait_until(in_utc(12, 18h + 59m))
    expect planned_moves(it.bo) == chain
    wait_until(in_utc(12, 19h))
    expect planned_moves(it.bo).is_empty() and flags_now(it.bo) == ["Wren at The Ferry"]
    move_to(it.hal, it.ferry, dates(12, 19, 23))
    expect planned_moves(it.bo) == chain[1..]
  })
}

test "sessions on one evening don't push each other" with scenarios {
  play(() => {
    it = overrun()
    move_to(it.gia, it.crypt, dates(12, 20, 24))
    expect planned_moves(it.bo) == chain[..1]

    // Each has a flag for the story and one for the evening.
    expect flags_left(it.bo)
      == ["Pell at The Crypt", "Pell at The Crypt", "Pell at The Ferry", "Pell at The Ferry"]
  })
}

test "the moves of one evening go by their starting times" with scenarios {
  play(() => {
    it = overrun()
    fen = new_session(it.gia, "The Fen", dates(15, 20, 21))
    sign_up(it.ann, fen, it.wren)
    for (hour, sooner) in [(18, "The Fen"), (20, "The Ferry")] {
      var when = dates(12, 17, 18)
      when.starts_at.hour = hour
      move_to(it.gia, fen, when)
      found = it.bo.send(Server.plan.moves())
      expect found.size == 4 and found[0].title == sooner
    }
  })
}

test "a session can be planned for the last day of the year 99,999, and no later" with scenarios {
  play(() => {
    it = season()
    first_day = StoryDate { year: 99_999, month: 12, day: 29 }
    move_to(it.gia, it.barrow, Dates { ..dates(5, 1, 1), first_day })
    expect planned_moves(it.bo)
      == ["The Ferry to 30 Longnight 99999 – 4 Deepfrost 100000, for Wren"]

    // The Ferry then stays, and pushes from where it is.
    extend_by(it.gia, it.barrow, 1)
    extend_by(it.hal, it.ferry, 1)
    expect planned_moves(it.bo) == ["The Crypt to 21–25 Thaw 412, for Pell"]
  })
}

// ## Accepting

const mended_days: List<Text> = [
  "10–18 Thaw 412",
  "19–23 Thaw 412",
  "24–28 Thaw 412",
  "29 Thaw – 1 Seedtime 412",
  "5–9 Seedtime 412",
]

test "each game master accepts their own moves, and flags come and go meanwhile" with scenarios {
  play(() => {
    it = overrun()
    accept_moves(it.hal)
    expect flags_now(it.bo) == ["Pell at The Crypt"] and planned_moves(it.bo) == chain[1..2]
    accept_moves(it.gia)
    expect is_mended(it) and saved_days(it.bo) == mended_days
  })
}

test "game masters can accept out of the plan's order, by what they were shown at first"
    with scenarios {
  play(() => {
    it = overrun()
    hals = accepting(it.hal)
    accept_moves(it.gia)
    expect flags_now(it.bo) == ["Wren at The Ferry", "Pell at The Wedding"]
    it.hal.send(hals)
    expect is_mended(it) and saved_days(it.bo) == mended_days
  })
}

test "accepting moves nothing if one of the caller's moves has changed, gone or been added"
    with scenarios {
  play(() => {
    it = overrun()
    shown = accepting(it.hal)
    match each(0..6) {
      0 => extend_by(it.gia, it.barrow, 1)
      1 => extend_by(it.hal, it.wedding, 1)
      2 => move_to(it.hal, it.wedding, dates(26, 27, 29))
      3 => fix_days(it.hal, it.wedding)
      4 => sign_up(it.ann, new_session(it.hal, "The Fen", dates(15, 20, 21)), it.wren)
      else => wait_until(in_utc(12, 19h))
    }

    before = saved_days(it.bo)
    expect it.hal.send(shown) fails e and e.code == "changed_elsewhere"
    expect saved_days(it.bo) == before
  })
}

test "a change to other people's moves doesn't stop a game master from accepting" with scenarios {
  play(() => {
    it = overrun()
    shown = accepting(it.hal)
    sign_up(it.ann, new_session(it.gia, "The Fen", dates(15, 20, 21)), it.wren)
    it.hal.send(shown)
    expect planned_moves(it.bo) == ["The Fen to 24–25 Thaw 412, for Wren", chain[1]]
  })
}

test "nobody accepts for a game master, who still can once demoted" with scenarios {
  play(() => {
    (it, admin) = (overrun(), signed_in("admin"))
    hals = accepting(it.hal)
    for other in [copy it.ann, copy it.gia, copy admin] {
      expect other.send(hals) fails e and e.code == "changed_elsewhere"
    }

    for other in [copy it.ann, copy admin] { accept_moves(other) }
    expect planned_moves(it.bo) == chain

    admin.send(Server.people.set_role(id_of(admin, "hal"), :player))
    it.hal.send(hals)
    expect planned_moves(it.bo) == chain[1..2]
  })
}

test "the flags that were said to be left are, until the fixed session is let go" with scenarios {
  play(() => {
    it = overrun()
    fix_days(it.hal, it.wedding)
    foreseen = it.bo.send(Server.plan.whole())?.flags_left else panic("there's a plan")
    expect foreseen.map(flag => flag.cause_id) == [some(it.crypt)]
    for host in [copy it.hal, copy it.gia] { accept_moves(host) }
    expect planned_moves(it.bo).is_empty() and it.bo.send(Server.flags.all()) == foreseen
    fix_days(it.hal, it.wedding, is_fixed: false)
    expect planned_moves(it.bo) == chain[2..]
  })
}

test "game masters who accept at once both get through, and a second tab moves nothing further"
    with scenarios {
  play(() => {
    it = overrun()
    rivals = [it.hal, it.gia, it.hal].map(host => host.new_call(accepting(host)))
    simulate(only: [], () => {
      outcome = statuses(race(rivals))
      expect outcome == [200, 200, 400] or outcome == [400, 200, 200]
      expect saved_days(it.bo) == mended_days
    })
  })
}

test "accepting that races with an extension moves to the days shown, or not at all"
    with scenarios {
  play(() => {
    it = overrun()
    rivals = [
      it.hal.new_call(accepting(it.hal)),
      it.gia.new_call(Server.sessions.extend(booking(it.gia, it.barrow), 1)),
    ]
    before = saved_days(it.bo)
    simulate(only: [], () => {
      outcome = statuses(race(rivals))
      expect outcome == [200, 200] or outcome == [400, 200]
      (after, wanted) = (saved_days(it.bo), if outcome[0] == 200 { mended_days } else { before })
      expect after[1] == wanted[1] and after[3] == wanted[3]
    })
  })
}

test "a crash or a failing disk saves all of someone's moves, or none" with scenarios {
  play(() => {
    it = overrun()
    (same_call, shown) = (it.hal.with_header("idempotency-key", "accepting"), accepting(it.hal))
    _ = simulate(() => same_call.post_call(shown))
    expect planned_moves(it.bo) == chain or planned_moves(it.bo) == chain[1..2]
    same_call.send(shown)
    expect planned_moves(it.bo) == chain[1..2]
  })
}

// ## Previews

test "a preview has the plan that saving brings, even if only the starting time changes"
    with scenarios {
  play(() => {
    it = overrun()
    wait_until(in_utc(12, 19h))
    slot = booking(it.hal, it.ferry).value.slot
    for (hour, count) in [(20, 3), (18, 0)] {
      var when = dates(12, 15, 19)
      when.starts_at.hour = hour
      foreseen = it.hal.send(Server.plan.preview(it.ferry, slot, when.starts_at))
      expect (foreseen?.moves.size else 0) == count and planned_moves(it.hal).size == 3 - count
      move_to(it.hal, it.ferry, when)
      expect it.hal.send(Server.plan.whole()) == foreseen
    }
  })
}

test "a caller can preview any slot that fits its type" with scenarios {
  play(() => {
    it = season()
    var slot = booking(it.gia, it.barrow).value.slot
    slot.span.first = 4_000_000_000
    slot.span.days = 9_999
    expect it.ann.send(Server.plan.preview(it.barrow, slot, dates(5, 1, 1).starts_at)) is none
  })
}
