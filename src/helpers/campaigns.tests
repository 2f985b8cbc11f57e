// The campaigns that scenes start from.
import server/scenarios { TestClient }
import ../../share/schedule { Dates }
import ../characters
import ./actions { change_world, extend_by, new_character, new_session, sign_up }
import ./times { april, dates, in_seedtime, in_utc, wait_until }
import ./users { joined, new_game_master, signed_in }

// ## Small ones

// Ann's Wren is signed up for Gia's "Tower", on March 10, which covers 10 to 14 Thaw. Hal is
// another game master.
pub data Campaign { gia: TestClient, hal: TestClient, ann: TestClient, wren: Text, tower: Text }

pub fn campaign() -> Campaign {
  (gia, hal, ann) = (new_game_master("gia"), new_game_master("hal"), joined("ann"))
  (wren, tower) = (new_character(ann, "Wren"), new_session(gia, "Tower", dates(10, 10, 14)))
  sign_up(ann, tower, wren)
  Campaign { gia, hal, ann, wren, tower }
}

// Wren goes on to Hal's "Crypt" on 16 and 17 Thaw, and then to his "Fen" on 20 and 21 Thaw. Bram
// only goes to "Crypt". Returns those sessions' ids.
pub fn add_sequels(it: Campaign) -> (Text, Text) {
  // They're posted out of order, so that their ids don't happen to sort by evening.
  fen = new_session(it.hal, "Fen", dates(14, 20, 21))
  crypt = new_session(it.hal, "Crypt", dates(12, 16, 17))
  for session_id in [copy fen, copy crypt] { sign_up(it.ann, session_id, it.wren) }
  bo = joined("bo")
  sign_up(bo, crypt, new_character(bo, "Bram"))
  (crypt, fen)
}

// The group plays in New York. Ann's Wren is signed up for Gia's "The Barrow", on March 5 at 19:00,
// which covers 10 to 14 Thaw. Hal's "The Ferry" is on March 12, and covers 12 and 13 Thaw.
pub data NewYork {
  gia: TestClient,
  hal: TestClient,
  ann: TestClient,
  bo: TestClient,
  wren: Text,
  barrow: Text,
  ferry: Text,
}

pub fn new_york() -> NewYork {
  change_world(signed_in("admin"), world => { world.time_zone = "America/New_York" })
  (gia, hal, ann, bo) =
    (new_game_master("gia"), new_game_master("hal"), joined("ann"), joined("bo"))
  barrow = new_session(gia, "The Barrow", dates(5, 10, 14))
  ferry = new_session(hal, "The Ferry", dates(12, 12, 13))
  wren = new_character(ann, "Wren")
  sign_up(ann, barrow, wren)
  NewYork { gia, hal, ann, bo, wren, barrow, ferry }
}

// ## The Barrow and its sequels

// What the season and the troupe are both built on. It's noon on March 6, so The Barrow has been
// played, and everyone fits. Ann plays Wren, and Bo plays Pell.
//
//     The Barrow  Gia  March 5   10–14 Thaw    Wren
//     The Ferry   Hal  March 12  15–19 Thaw    Pell and Wren, who fill its two seats
//     The Crypt   Gia  March 19  20–24 Thaw    Pell
//     The Peak    Gia  April 2   5–9 Seedtime  Pell and Wren
data Core {
  gia: TestClient,
  hal: TestClient,
  ann: TestClient,
  bo: TestClient,
  wren: Text,
  pell: Text,
  barrow: Text,
  ferry: Text,
  crypt: Text,
  peak: Text,
}

fn core() -> Core {
  (gia, hal) = (new_game_master("gia"), new_game_master("hal"))
  (ann, bo) = (joined("ann"), joined("bo"))
  (wren, pell) = (new_character(ann, "Wren"), new_character(bo, "Pell"))

  // They're posted out of order, so that their ids don't happen to sort by evening.
  barrow = new_session(gia, "The Barrow", dates(5, 10, 14))
  peak = new_session(gia, "The Peak", Dates { ..in_seedtime(1, 5, 9), evening: april(2) })
  crypt = new_session(gia, "The Crypt", dates(19, 20, 24))
  ferry = new_session(hal, "The Ferry", dates(12, 15, 19), seats: 2)
  for id in [copy barrow, copy ferry, copy peak] { sign_up(ann, id, wren) }
  for id in [copy ferry, copy crypt, copy peak] { sign_up(bo, id, pell) }
  wait_until(in_utc(6, 12h))
  Core { gia, hal, ann, bo, wren, pell, barrow, ferry, crypt, peak }
}

// A longer chain, for the plan. Pell also goes to Hal's The Wedding, on March 26 and 26–28 Thaw.
pub data Season {
  gia: TestClient,
  hal: TestClient,
  ann: TestClient,
  bo: TestClient,
  wren: Text,
  barrow: Text,
  ferry: Text,
  crypt: Text,
  wedding: Text,
}

pub fn season() -> Season {
  Core { gia, hal, ann, bo, wren, pell, barrow, ferry, crypt, .. } = core()
  wedding = new_session(hal, "The Wedding", dates(26, 26, 28))
  sign_up(bo, wedding, pell)
  Season { gia, hal, ann, bo, wren, barrow, ferry, crypt, wedding }
}

// The same, once The Barrow has run four days long.
pub fn overrun() -> Season {
  it = season()
  extend_by(it.gia, it.barrow, 4)
  it
}

// More characters, for swaps. The Barrow has run four days long, which has flagged Wren at The
// Ferry. Ann's Kit is free, her Tam and Yew have sessions that are in the way, and her Ash has
// retired. Cy plays Moss.
pub data Troupe {
  gia: TestClient,
  hal: TestClient,
  ann: TestClient,
  bo: TestClient,
  cy: TestClient,
  wren: Text,
  kit: Text,
  tam: Text,
  yew: Text,
  ash: Text,
  moss: Text,
  barrow: Text,
  ferry: Text,
  tor: Text,
  crypt: Text,
  peak: Text,
}

pub fn troupe() -> Troupe {
  Core { gia, hal, ann, bo, wren, barrow, ferry, crypt, peak, .. } = core()
  cy = joined("cy")
  moss = new_character(cy, "Moss")

  // They're created out of order, so that their ids don't happen to sort by name.
  [yew, kit, ash, tam] =
    ["Yew", "Kit", "Ash", "Tam"].map(name => new_character(ann, name)) else panic("there are four")
  ann.send(Server.characters.set_retired(ash, true))

  sign_up(ann, new_session(gia, "The Fen", dates(9, 16, 17)), tam)
  tor = new_session(hal, "The Tor", dates(16, 1, 3))
  sign_up(ann, tor, yew)
  extend_by(gia, barrow, 4)
  Troupe { gia, hal, ann, bo, cy, wren, kit, tam, yew, ash, moss, barrow, ferry, tor, crypt, peak }
}

// Why Tam and Yew can't go to The Ferry.
pub const tam_is_away = "Tam would be in two places on 16–17 Thaw 412, which “The Fen” also covers."
pub const yew_goes_back = "Yew would go backward in time: “The Ferry” ends on 19 Thaw 412, but “The Tor” is played later and starts on 1 Thaw 412."
