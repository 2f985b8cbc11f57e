// Plays generated campaigns against the server, and against a slow model that goes day by day.
import server/scenarios { TestClient }
import ./account { joined }
import ./characters { new_character }
import ./flags
import ./main { play }
import ./sessions { call_off, dates, extend_by, move_to, new_game_master, new_session }
import ./sign_ups
import ./sign_ups { sign_up }

// The ranges are small, so that clashes are common. Ann plays the characters 0 and 1, and Bo
// plays 2.
type Who = Int where 0 <= it <= 2
type Which = Int where 0 <= it <= 3
type Small = Int where 1 <= it <= 4
type First = Int where 1 <= it <= 12

data Plan { evening: Small, first: First, days: Small }

type Step =
  | join(Who, Which)
  | leave(Who, Which)
  | extend(Which, Small)
  | move(Which, Plan)
  | cancel(Which)

data Game {
  id: Text,
  evening: Int,
  story_days: List<Int>,
  party: List<Int> = [],
  is_on: Bool = true,
}

fn player_of(character: Int) -> Int { character / 2 }
fn days_of(plan: Plan) -> List<Int> { List.filled_by(plan.days, i => plan.first + i) }
fn Game.seats(self, player: Int) -> Bool { @party.any(other => player_of(other) == player) }

// Whether playing `earlier` first, or on the same evening, rules the character out of `game`.
fn rules_out(earlier: Game, game: Game, character: Int) -> Bool {
  if earlier.evening == game.evening { return earlier.seats(player_of(character)) }
  earlier.evening < game.evening
    and earlier.party.has(character)
    and earlier.story_days.any(played => game.story_days.any(day => day <= played))
}

fn is_flagged(games: [Game], game: Game, character: Int) -> Bool {
  game.is_on and games.any(it => it.id != game.id and it.is_on and rules_out(it, game, character))
}

fn may_join(games: [Game], game: Game, character: Int) -> Bool {
  if not game.is_on or game.seats(player_of(character)) { return false }
  joined_game = Game { ..game, party: [character] }
  not is_flagged(games, game, character)
    and not games.any(
      it => it.is_on and it.party.has(character) and rules_out(joined_game, it, character)
    )
}

fn expected_flags(games: [Game], heroes: [Text]) -> List<(Text, Text)> {
  games
    .flat_map(game => {
      game.party.filter(who => is_flagged(games, game, who)).map(who => (game.id, heroes[who]))
    })
    .sorted()
}

fn actual_flags(viewer: TestClient) -> List<(Text, Text)> {
  pairs = viewer.send(Server.flags.all()).map(flag => (flag.session.session_id, flag.character_id))
  Set.of(pairs).into_list().sorted()
}

test "sign-ups and flags agree with a day-by-day model" (plans: [Plan; 4], steps: List<Step>)
    with scenarios {
  set_time_limit(5m)
  play(() => {
    players = [joined("ann"), joined("bo")]
    heroes = List.filled_by(3, who => new_character(players[player_of(who)], "Hero {who}"))
    hosts = ["gia", "hal", "ida", "jo"].map(name => new_game_master(name))
    var games = List.filled_by(4, i => {
      plan = plans[i]
      id = new_session(
        hosts[i],
        "Game",
        dates(plan.evening, plan.first, plan.first + plan.days - 1),
      )
      Game { id, evening: plan.evening, story_days: days_of(plan) }
    })

    // Everyone first tries for everything, so that the steps have parties to disturb.
    opening = List.filled_by(12, i => Step.join(i % 3, i / 3))
    for step in opening + steps[..min(steps.size, 20)] {
      match step {
        :join(who, i) => {
          is_refused = sign_up(players[player_of(who)], games[i].id, heroes[who]) fails _
          expect is_refused != may_join(games, games[i], who)
          if not is_refused { games[i].party.push(who) }
        }
        :leave(who, i) => {
          players[player_of(who)].send(Server.sign_ups.leave(games[i].id, heroes[who]))
          games[i].party.retain(other => other != who)
        }
        :extend(i, days) if games[i].is_on => {
          extend_by(hosts[i], games[i].id, days)
          for _ in 0..days {
            games[i].story_days.push((games[i].story_days.max() else never) + 1)
          }
        }
        :move(i, plan) if games[i].is_on => {
          move_to(
            hosts[i],
            games[i].id,
            dates(plan.evening, plan.first, plan.first + plan.days - 1),
          )
          games[i] = Game { ..games[i], evening: plan.evening, story_days: days_of(plan) }
        }
        :cancel(i) => {
          call_off(hosts[i], games[i].id)
          games[i].is_on = false
        }
        else => {}
      }

      expect actual_flags(players[0]) == expected_flags(games, heroes)
    }
  })
}
