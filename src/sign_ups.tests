import server/scenarios { Reply, anonymous, kill, start, wait }
import ./characters
import ./flags
import ./main { play }
import ./sessions
import ./helpers/actions { booking, joining, new_character, new_session, race, sign_up }
import ./helpers/campaigns { Campaign, campaign }
import ./helpers/times { dates }
import ./helpers/users { joined, new_game_master, signed_in }

// Returns why Wren can't also go on a session of Hal's, or "" if she can.
fn refusal(it: Campaign, evening: Int, first: Int, last: Int) -> Text {
  crypt = new_session(it.hal, "Crypt", dates(evening, first, last))
  sign_up(it.ann, crypt, it.wren) catch error { return error.message }
  ""
}

test "a character can't be in two places on one story day" with scenarios {
  play(() => {
    it = campaign()
    expect refusal(it, 11, 14, 16)
      == "Wren would be in two places on 14 Thaw 412, which “Tower” also covers."
    expect refusal(it, 9, 8, 11)
      == "Wren would be in two places on 10–11 Thaw 412, which “Tower” also covers."
    expect refusal(it, 12, 15, 16) == "" and refusal(it, 8, 7, 9) == ""
  })
}

test "a character can't go backward, whichever session is signed up for first" with scenarios {
  play(() => {
    it = campaign()
    expect refusal(it, 11, 3, 4)
      == "Wren would go backward in time: “Tower” ends on 14 Thaw 412, but “Crypt” is played later and starts on 3 Thaw 412."
    expect refusal(it, 9, 20, 21)
      == "Wren would go backward in time: “Crypt” ends on 21 Thaw 412, but “Tower” is played later and starts on 10 Thaw 412."
  })
}

test "a session that has been played still counts" with scenarios {
  play(() => {
    it = campaign()
    wait(24h * 10)
    expect refusal(it, 20, 3, 4).contains("backward") and refusal(it, 21, 15, 15) == ""
  })
}

test "a person is at one table an evening, whichever character they bring" with scenarios {
  play(() => {
    it = campaign()
    (bram, crypt) = (new_character(it.ann, "Bram"), new_session(it.hal, "Crypt", dates(10, 20, 21)))
    expect sign_up(it.ann, crypt, bram) fails e
      and e.message == "You're already at “Tower” on Wed, Mar 10."
    expect sign_up(it.ann, it.tower, bram) fails e
      and e.message == "You already have a character in this party."

    // One character's story days don't hold up another's.
    sign_up(it.ann, new_session(it.hal, "Fen", dates(11, 10, 14)), bram)
  })
}

test "running a session takes up a game master's evening, and so does playing" with scenarios {
  play(() => {
    it = campaign()
    (moss, crypt) = (new_character(it.gia, "Moss"), new_session(it.hal, "Crypt", dates(10, 1, 2)))
    expect sign_up(it.gia, it.tower, moss) fails e and e.message.contains("You're running this")
    expect sign_up(it.gia, crypt, moss) fails e and e.message.contains("already at “Tower”")

    sign_up(it.gia, new_session(it.hal, "Fen", dates(11, 3, 4)), moss)
    expect new_session(it.gia, "Mine", dates(11, 5, 6)) fails e
      and e.message.contains("already at “Fen”")
  })
}

test "nobody signs up someone else's character" with scenarios {
  play(() => {
    it = campaign()
    call = joining(it.ann, new_session(it.hal, "Crypt", dates(11, 20, 21)), it.wren)
    for other in [joined("bo"), copy it.hal] {
      expect other.send(call) fails e and e.message == "That isn't your character."
    }

    expect anonymous().send(call) fails e and e.kind is :signed_out
  })
}

test "a character is taken out by their player or the game master, and nobody else" with scenarios {
  play(() => {
    it = campaign()
    leaving = Server.sign_ups.leave(it.tower, it.wren)
    for other in [joined("bo"), copy it.hal] {
      expect other.send(leaving) fails e and e.kind is :forbidden
    }

    for allowed in [copy it.ann, copy it.gia] {
      allowed.send(leaving)
      sign_up(it.ann, it.tower, it.wren)
    }
  })
}

test "a late withdrawal doesn't take out the character who has taken the seat since"
    with scenarios {
  play(() => {
    it = campaign()
    it.ann.send(Server.sign_ups.leave(it.tower, it.wren))
    sign_up(it.ann, it.tower, new_character(it.ann, "Bram"))
    it.gia.send(Server.sign_ups.leave(it.tower, it.wren))
    expect sign_up(it.ann, it.tower, it.wren) fails e
      and e.message.contains("already have a character")
  })
}

test "at midnight sign-ups close, and only the game master can change the party" with scenarios {
  play(() => {
    (it, bo, cy) = (campaign(), joined("bo"), joined("cy"))
    too_late = joining(cy, it.tower, new_character(cy, "Isolde"))
    wait(24h * 9 + 14h)  // It's now 23:00 on the evening.
    sign_up(bo, it.tower, new_character(bo, "Bram"))
    wait(1h)
    expect cy.send(too_late) fails e and e.message == "This session's evening has passed."
    expect it.ann.send(Server.sign_ups.leave(it.tower, it.wren)) fails e and e.kind is :forbidden
    it.gia.send(Server.sign_ups.leave(it.tower, it.wren))
  })
}

test "five players race for three seats, and three get one" with scenarios {
  play(() => {
    tower = new_session(new_game_master("gia"), "Tower", dates(10, 10, 14), seats: 3)
    players = ["ann", "bo", "cy", "di", "ed"].map(name => joined(name))
    rivals = players.map(
      player => player.new_call(joining(player, tower, new_character(player, "Someone")))
    )
    simulate(only: [], () => {
      replies = race(rivals)
      expect replies.count(reply => reply.status() == 200) == 3
      expect replies.count(reply => reply.contains("Every seat at this table is taken.")) == 2
    })
  })
}

test "of two sign-ups that clash and are sent at once, one is saved" with scenarios {
  play(() => {
    it = campaign()
    clashing = [
      new_session(it.gia, "Fen", dates(11, 20, 22)),
      new_session(it.hal, "Crypt", dates(12, 22, 23)),
    ]
    rivals = clashing.map(id => it.ann.new_call(joining(it.ann, id, it.wren)))
    simulate(only: [], () => {
      replies = race(rivals)
      expect replies.count(reply => reply.status() == 200) == 1
    })
  })
}

fn were_saved(replies: [Reply]) -> List<Bool> {
  expect replies.all(reply => reply.status() is 200 | 400 | 409)
  replies.map(reply => reply.status() == 200)
}

test "a character who retires and signs up at once does just one" with scenarios {
  play(() => {
    (admin, ann) = (signed_in("admin"), joined("ann"))
    (tower, wren) = (new_session(admin, "Tower", dates(10, 10, 14)), new_character(ann, "Wren"))
    rivals = [
      ann.new_call(joining(ann, tower, wren)),
      ann.new_call(Server.characters.set_retired(wren, true)),
    ]
    simulate(only: [], () => {
      saved = were_saved(race(rivals))
      hero = ann.send(Server.characters.list())[0]
      expect saved[0] != saved[1] and saved == [hero.session_count == 1, hero.is_retired]
    })
  })
}

test "a sign-up that races with an extension into its days is refused, or else flagged"
    with scenarios {
  play(() => {
    (admin, ann) = (signed_in("admin"), joined("ann"))
    (tower, wren) = (new_session(admin, "Tower", dates(10, 10, 14)), new_character(ann, "Wren"))
    crypt = new_session(admin, "Crypt", dates(11, 15, 16))
    sign_up(ann, tower, wren)
    rivals = [
      ann.new_call(joining(ann, crypt, wren)),
      admin.new_call(Server.sessions.extend(booking(admin, tower), 1)),
    ]
    simulate(only: [], () => {
      saved = were_saved(race(rivals))
      expect saved[1] and ann.send(Server.flags.all()).size == if saved[0] { 1 } else { 0 }
    })
  })
}

test "a sign-up still counts after the server is killed" with scenarios {
  play(() => {
    it = campaign()
    kill()
    start([])
    expect refusal(it, 11, 14, 16).contains("two places")
  })
}
