// A campaign in full swing, for looking at the screens with `stet eval`.
import server/scenarios { TestClient, wait }
import ../../share/schedule { Dates }
import ../characters { Profile }
import ../sessions { NewSession, Posting }
import ./actions { call_off, change_world, extend_by, first_recap, sign_up }
import ./times { dates, in_seedtime }
import ./users { joined, named, new_game_master, signed_in }

// Gia runs `bell`, which has been played and ran long. That has flagged Hal's `crypt`. Ann plays
// Wren.
pub data Showcase {
  gia: TestClient,
  hal: TestClient,
  ann: TestClient,
  bell: Text,
  crypt: Text,
  peak: Text,
  wren: Text,
}

data Hero { player: TestClient, id: Text }

fn hero(player: TestClient, name: Str, calling: Str) -> Hero {
  about = "Grew up on the salt barges, and has been trying to get dry ever since."
  Hero { player, id: player.send(Server.characters.create(Profile { name, calling, about })) }
}

fn adventure(host: TestClient, title: Str, destination: Str, when: Dates, party: [Hero]) -> Text {
  pitch = "Nobody has come back from {destination} since the thaw, and the reeve is offering forty crowns to whoever finds out why.\n\nBring rope, and someone who can read Old Marrish."
  posting = Posting { title, destination, pitch, seats: 4 }
  id = host.send(Server.sessions.post(NewSession { posting, dates: when }))
  for member in party { sign_up(member.player, id, member.id) }
  id
}

pub fn showcase() -> Showcase {
  change_world(signed_in("admin"), world => { world.name = "The Eldermark" })
  (gia, hal) = (named(new_game_master("gia"), "Gia"), named(new_game_master("hal"), "Hal"))
  (ann, bo, cy) =
    (named(joined("ann"), "Ann"), named(joined("bo"), "Boris"), named(joined("cy"), "Cyrus"))
  wren = hero(ann, "Wren Ashdown", "Half-elf ranger")
  pell = hero(ann, "Brother Pell", "Human cleric")
  bram = hero(bo, "Bram Stonewake", "Dwarf fighter")
  isolde = hero(cy, "Isolde of the Seven Lanterns", "Tiefling wizard")
  moss = hero(gia, "Moss", "Gnome druid")

  _ = adventure(gia, "Smoke on the Barrow Road", "Barrow Downs", dates(2, 1, 4), [wren, bram])
  _ = adventure(hal, "The Miller's Third Daughter", "Oxley", dates(4, 3, 9), [pell, isolde, moss])
  bell = adventure(gia, "The Drowned Bell", "Saltmere", dates(9, 11, 17), [wren, bram, isolde])
  crypt = adventure(hal, "Crypt of the Ember King", "Cinder Hills", dates(12, 20, 26), [
    wren,
    isolde,
    moss,
  ])
  _ = adventure(gia, "A Wedding in Thornwick", "Thornwick", dates(16, 23, 25), [pell, bram])
  call_off(hal, adventure(hal, "Goblin Market", "Underbridge", in_seedtime(17, 1, 1), [bram]))
  _ = adventure(hal, "The Long Portage", "River Marrow", in_seedtime(19, 1, 12), [
    wren,
    bram,
    isolde,
    moss,
  ])
  peak = adventure(gia, "What the Ravens Saw", "Hollow Peak", in_seedtime(26, 8, 16), [])

  wait(24h * 9)
  extend_by(gia, bell, 4)
  first_recap(
    gia,
    bell,
    "The bell was never drowned: it was hiding. The party hauled it out of the mere over four extra days, and Saltmere now owes them a very loud favor. The east causeway is gone.",
  )
  Showcase { gia, hal, ann, bell, crypt, peak, wren: wren.id }
}
