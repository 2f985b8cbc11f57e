// A campaign in full swing, for looking at the screens with `stet eval`.
import calls { Edit }
import test_tabs { css }
import server/scenarios { TestClient, wait }
import ./account { joined, signed_in }
import ./characters { Profile }
import ./chronicle { first_recap }
import ./main { play }
import ./sessions { Dates, NewSession, Posting, call_off, dates, extend_by, new_game_master }
import ./sign_ups { sign_up }
import ./world { change_world }

// Gia runs `bell`, which has been played and ran long. That has flagged Hal's `crypt`. Ann plays
// Wren.
pub data Showcase {
  gia: TestClient,
  hal: TestClient,
  ann: TestClient,
  bell: Text,
  crypt: Text,
  peak: Text,
  wren: Text,
}

pub fn named(person: TestClient, name: Str) -> TestClient {
  _ = person.send(Server.account.rename(Edit.of(person.send(Server.account.my_name()), name)))
  person
}

data Hero { player: TestClient, id: Text }

fn hero(player: TestClient, name: Str, calling: Str) -> Hero {
  about = "Grew up on the salt barges, and has been trying to get dry ever since."
  Hero { player, id: player.send(Server.characters.create(Profile { name, calling, about })) }
}

fn adventure(host: TestClient, title: Str, destination: Str, when: Dates, party: [Hero]) -> Text {
  pitch = "Nobody has come back from {destination} since the thaw, and the reeve is offering forty crowns to whoever finds out why.\n\nBring rope, and someone who can read Old Marrish."
  posting = Posting { title, destination, pitch, seats: 4 }
  id = host.send(Server.sessions.post(NewSession { posting, dates: when }))
  for member in party { sign_up(member.player, id, member.id) }
  id
}

pub fn in_seedtime(evening: Int, first: Int, last: Int) -> Dates {
  var when = dates(evening, first, last)
  when.first_day.month = 3
  when
}

pub fn showcase() -> Showcase {
  change_world(signed_in("admin"), world => { world.name = "The Eldermark" })
  (gia, hal) = (named(new_game_master("gia"), "Gia"), named(new_game_master("hal"), "Hal"))
  (ann, bo, cy) =
    (named(joined("ann"), "Ann"), named(joined("bo"), "Boris"), named(joined("cy"), "Cyrus"))
  wren = hero(ann, "Wren Ashdown", "Half-elf ranger")
  pell = hero(ann, "Brother Pell", "Human cleric")
  bram = hero(bo, "Bram Stonewake", "Dwarf fighter")
  isolde = hero(cy, "Isolde of the Seven Lanterns", "Tiefling wizard")
  moss = hero(gia, "Moss", "Gnome druid")

  _ = adventure(gia, "Smoke on the Barrow Road", "Barrow Downs", dates(2, 1, 4), [wren, bram])
  _ = adventure(hal, "The Miller's Third Daughter", "Oxley", dates(4, 3, 9), [pell, isolde, moss])
  bell = adventure(gia, "The Drowned Bell", "Saltmere", dates(9, 11, 17), [wren, bram, isolde])
  crypt = adventure(hal, "Crypt of the Ember King", "Cinder Hills", dates(12, 20, 26), [
    wren,
    isolde,
    moss,
  ])
  _ = adventure(gia, "A Wedding in Thornwick", "Thornwick", dates(16, 23, 25), [pell, bram])
  call_off(hal, adventure(hal, "Goblin Market", "Underbridge", in_seedtime(17, 1, 1), [bram]))
  _ = adventure(hal, "The Long Portage", "River Marrow", in_seedtime(19, 1, 12), [
    wren,
    bram,
    isolde,
    moss,
  ])
  peak = adventure(gia, "What the Ravens Saw", "Hollow Peak", in_seedtime(26, 8, 16), [])

  wait(24h * 9)
  extend_by(gia, bell, 4)
  first_recap(
    gia,
    bell,
    "The bell was never drowned: it was hiding. The party hauled it out of the mere over four extra days, and Saltmere now owes them a very loud favor. The east causeway is gone.",
  )
  Showcase { gia, hal, ann, bell, crypt, peak, wren: wren.id }
}

test "no screen is wider than a phone" with scenarios, test_tabs {
  set_time_limit(3m)
  play(() => {
    it = showcase()
    tab = it.hal.open_tab("/")
    tab.resize(360, 740)
    addresses: List<Text> = [
      "/",
      "/timeline",
      "/characters",
      "/characters/{it.wren}",
      "/chronicle",
      "/flags",
      "/post",
      "/people",
      "/sessions/{it.crypt}",
      "/sessions/{it.bell}",
    ]
    for address in addresses {
      tab.visit(address)
      expect not tab.overflows_horizontally(css("html"))
    }
  })
}
