// Plays generated campaigns against the server, and against a slow model that goes day by day. The
// model is written from NOTES.md, and shares no code with the server.
import calls { CallError, Edit }
import time
import server/scenarios { TestClient, wait }
import ../share/calendar { StoryDate }
import ../share/schedule { Dates, Slot, Span }
import ./board
import ./characters
import ./chronicle
import ./flags { Flag }
import ./main { play }
import ./people
import ./plan
import ./roles { Role }
import ./sign_ups
import ./helpers/actions {
  accept_moves, call_off, extend_by, fix_days, move_to, new_character, new_session, set_seats,
  sign_up, swapping,
}
import ./helpers/times { dates, march }
import ./helpers/users { id_of, joined, new_game_master, signed_in }

// ## What happens

// The people 0 to 3 are game masters, and the first two of them play as well. Ann is 4, and has two
// characters. Bo is 5.
const player_of: List<Int> = [4, 4, 5, 0, 1]
const host_names: List<Text> = ["gia", "hal", "ida", "jo"]

// The ranges are small, so that clashes are common.
type Host = Int where 0 <= it <= 3
type Who = Int where 0 <= it <= 4
type Which = Int where 0 <= it <= 5
type Small = Int where 1 <= it <= 4
type First = Int where 1 <= it <= 12
type Hour = Int where 18 <= it <= 20

// `nights` is how far off the evening is.
type Nights = Int where 0 <= it <= 3
data Timing { nights: Nights, first: First, days: Small }

type Step =
  | post(Host, Timing)
  | join(Who, Which)
  | swap(replaced: Who, newcomer: Who, which: Which)
  | leave(Who, Which)
  | take_out(Who, Which)
  | extend(Which, Small)
  | move(Which, Timing)
  | move_evening(Which, Nights)
  | move_to_yesterday(Which)
  | start_as_suggested(Which)
  | set_hour(Which, Hour)
  | set_seats(Which, Small)
  | write_or_erase_recap(Which)
  | cancel(Which)
  | fix_or_unfix(Which)
  | accept(Host)
  | retire_or_return(Who)
  | demote_or_promote(Host)
  | wait_for_seven
  | next_day

// ## The model

// An evening is a day of March, and story days count from 1 Thaw 412.
data Game {
  id: Text,
  host: Int,
  evening: Int,
  hour: Int = 19,
  story_days: List<Int>,
  seats: Int = 5,
  party: List<Int> = [],
  recap: Text = "",
  is_on: Bool = true,
  is_fixed: Bool = false,
}

data Model {
  today: Int,
  hour: Int = 9,
  games: List<Game> = [],
  retired: List<Int> = [],
  demoted: List<Int> = [],
}

fn days_from(first: Int, count: Int) -> List<Int> { List.filled_by(count, i => first + i) }

fn Game.has_person(self, person: Int) -> Bool {
  @is_on and (@host == person or @party.any(who => player_of[who] == person))
}

fn Model.has_started(self, game: Game) -> Bool {
  game.evening * 24 + game.hour <= @today * 24 + @hour
}

fn Model.may_take_out(self, person: Int, who: Int, game: Game) -> Bool {
  person == game.host or (person == player_of[who] and not @has_started(game))
}

fn Model.others(self, game: Game) -> List<Game> {
  @games.filter(other => other.id != game.id and other.is_on)
}

fn Model.is_busy(self, person: Int, game: Game) -> Bool {
  @others(game).any(other => other.evening == game.evening and other.has_person(person))
}

// Returns the words of the flag that a character who is in both has in `game`, if they have one.
fn story_trouble(other: Game, game: Game) -> Text? {
  if game.evening < other.evening { return none }
  if other.story_days.any(day => game.story_days.has(day)) { return "two places" }
  is_backward = other.story_days.any(played => game.story_days.any(day => day < played))
  if is_backward and other.evening < game.evening { "backward" } else { none }
}

fn Model.may_join(self, who: Int, game: Game) -> Bool {
  game.is_on
    and @today <= game.evening
    and not @retired.has(who)
    and game.party.size < game.seats
    and not game.has_person(player_of[who])
    and not @is_busy(player_of[who], game)
    and @others(game).filter(other => other.party.has(who)).all(other => {
      story_trouble(other, game) is none and story_trouble(game, other) is none
    })
}

// Whether the newcomer is on the list that the other's player gets, even if they can't come.
fn Model.lists_swap(self, replaced: Int, newcomer: Int, game: Game) -> Bool {
  game.is_on
    and not @has_started(game)
    and game.party.has(replaced)
    and newcomer != replaced
    and player_of[newcomer] == player_of[replaced]
    and not @retired.has(newcomer)
}

fn Model.may_swap(self, replaced: Int, newcomer: Int, game: Game) -> Bool {
  @lists_swap(replaced, newcomer, game)
    and @may_join(newcomer, Game { ..game, party: game.party.filter(who => who != replaced) })
}

fn Model.may_put(self, game: Game) -> Bool {
  @today <= game.evening and not @is_busy(game.host, game)
}

fn Model.may_redate(self, game: Game, wanted: Game) -> Bool {
  if wanted.evening == game.evening { return game.is_on }
  if game.evening < @today and @demoted.has(game.host) { return false }
  game.is_on and game.recap == "" and @may_put(wanted)
}

// Tries each later day in turn, until nobody in the party has already played it or a later one.
fn Model.suggestion(self, game: Game) -> Int? {
  played = @others(game)
    .filter(other => other.evening < game.evening and other.party.any(who => game.party.has(who)))
    .flat_map(other => copy other.story_days)
  var first = game.story_days[0]
  while played.any(day => day >= first) { first += 1 }
  if first == game.story_days[0] { none } else { first }
}

// The campaign once every move in the plan is made.
fn Model.mended(self) -> Model {
  var mended = copy self
  for at in days_from(0, @games.size).sorted_by(it => @games[it].evening) {
    game = @games[at]
    if not game.is_on or game.is_fixed or @has_started(game) { continue }
    first = mended.suggestion(game) else continue
    mended.games[at].story_days = days_from(first, game.story_days.size)
  }

  mended
}

// A move's session, its present slot, its planned first day, whom it's for, and whether it's the
// viewer's.
type Push = (Text, Slot, Int, List<Text>, Bool)

fn Model.pushes(self, viewer: Int) -> List<Push> {
  mended = @mended()
  var pushes = List<Push>()
  for at, game in @games {
    if mended.games[at] == game { continue }
    earlier = mended.others(game).filter(other => other.evening < game.evening)
    late = game.party.sorted().filter(who => {
      earlier.any(it => it.party.has(who) and it.story_days.any(day => day >= game.story_days[0]))
    })

    (first, names) = (mended.games[at].slot().span.first, late.map(who => Text("Hero {who}")))
    pushes.push((game.id, game.slot(), first, names, game.host == viewer))
  }

  pushes
}

// A flag's session, its character, its cause or "", its words, and whether it's the viewer's to
// mend.
type Mark = (Text, Int, Text, Text, Bool)

fn Model.marks(self, viewer: Int) -> List<Mark> {
  var marks = List<Mark>()
  for game in @games.filter(game => game.is_on) {
    for who in game.party {
      is_mine = @may_take_out(viewer, who, game)
      if @retired.has(who) and @today <= game.evening {
        marks.push((game.id, who, "", "retired", is_mine))
      }

      for other in @others(game) {
        if other.party.has(who) and story_trouble(other, game) is some(words) {
          marks.push((game.id, who, other.id, words, is_mine))
        }

        if other.evening == game.evening and other.has_person(player_of[who]) {
          marks.push((game.id, who, other.id, "already at", is_mine))
        }
      }
    }
  }

  marks.sorted()
}

// ## Playing a step on both

data Group { people: List<TestClient>, heroes: List<Text> }

const day_before_thaw = 412 * 360 + 29

fn Game.dates(self) -> Dates {
  before = @story_days[0] - 1
  first_day = StoryDate { year: 412, month: 2 + before / 30, day: 1 + before % 30 }
  starts_at = time.TimeOfDay { hour: @hour, minute: 0, second: 0, ms: 0 }
  Dates { ..dates(@evening, 1, @story_days.size), starts_at, first_day }
}

fn Game.slot(self) -> Slot {
  span = Span { first: day_before_thaw + @story_days[0], days: @story_days.size }
  Slot { evening: march(@evening), span }
}

// A call that breaks one of the store's rules fails too, but doesn't tell the person why.
fn refuses(call: fn() fails CallError) -> Bool {
  call() catch refusal {
    expect refusal.kind is :invalid | :forbidden
    return true
  }

  false
}

fn Group.marks(self, sent: [Flag]) -> List<Mark> {
  marks: List<Mark> = sent.map(flag => {
    words = ["two places", "backward", "already at", "retired"].first_where(
      it => flag.reason.contains(it)
    )
    who = @heroes.find(flag.character_id) else panic("it's one of the group's characters")
    (flag.session.session_id, who, Text(flag.cause_id else ""), Text(words else ""), flag.is_mine)
  })

  marks.sorted()
}

fn Group.take_step(self, edit model: Model, step: Step) {
  match step {
    :post(host, timing) => {
      story_days = days_from(timing.first, timing.days)
      game = Game { id: "", host, evening: model.today + timing.nights, story_days }
      id = new_session(@people[host], "Game", game.dates()) catch _ { "" }
      expect (id != "") == (model.may_put(game) and not model.demoted.has(host))
      if id != "" { model.games.push(Game { ..game, id }) }
    }
    :retire_or_return(who) => {
      is_retiring = not model.retired.has(who)
      has_plans =
        model.games.any(it => it.is_on and it.party.has(who) and model.today <= it.evening)
      call = Server.characters.set_retired(@heroes[who], is_retiring)
      is_refused = refuses(() => @people[player_of[who]].send(call))
      expect is_refused == (is_retiring and has_plans)
      model.retired.retain(other => other != who)
      if is_retiring and not is_refused { model.retired.push(who) }
    }
    :demote_or_promote(host) => {
      (admin, was_demoted) = (signed_in("admin"), model.demoted.has(host))
      role: Role = if was_demoted { :game_master } else { :player }
      admin.send(Server.people.set_role(id_of(admin, host_names[host]), role))
      model.demoted.retain(other => other != host)
      if not was_demoted { model.demoted.push(host) }
    }
    :accept(host) => {
      accept_moves(@people[host])
      for at, game in model.mended().games {
        if game.host == host { model.games[at] = game }
      }
    }
    :wait_for_seven => {
      wait(1h * (19 - model.hour))
      model.hour = 19
    }
    :next_day => {
      wait(1h * (24 + 9 - model.hour))
      model.today += 1
      model.hour = 9
    }
    :join(_, which)
        | :swap(_, _, which)
        | :leave(_, which)
        | :take_out(_, which)
        | :extend(which, _)
        | :move(which, _)
        | :move_evening(which, _)
        | :move_to_yesterday(which)
        | :start_as_suggested(which)
        | :set_hour(which, _)
        | :set_seats(which, _)
        | :write_or_erase_recap(which)
        | :fix_or_unfix(which)
        | :cancel(which) => {
      at = which % model.games.size
      model.games[at] = @change(model, model.games[at], step)
    }
  }
}

// Returns what the step makes of one game.
fn Group.change(self, model: Model, game: Game, step: Step) -> Game {
  (host, first, days) = (@people[game.host], game.story_days[0], game.story_days.size)
  match step {
    :join(who, _) => {
      is_refused = refuses(() => sign_up(@people[player_of[who]], game.id, @heroes[who]))
      expect is_refused != model.may_join(who, game)
      Game { ..game, party: if is_refused { game.party } else { game.party + [who] } }
    }
    :swap(replaced, newcomer, _) => {
      player = @people[player_of[replaced]]
      call = swapping(player, game.id, @heroes[replaced], @heroes[newcomer])
      is_refused = refuses(() => player.send(call))
      expect is_refused != model.may_swap(replaced, newcomer, game)
      if is_refused { return game }
      Game { ..game, party: game.party.filter(other => other != replaced) + [newcomer] }
    }
    :leave(who, _) => {
      call = Server.sign_ups.leave(game.id, @heroes[who])
      is_refused = refuses(() => @people[player_of[who]].send(call))
      expect is_refused != model.may_take_out(player_of[who], who, game)
      Game { ..game, party: game.party.filter(other => is_refused or other != who) }
    }
    :take_out(who, _) => {
      host.send(Server.sign_ups.leave(game.id, @heroes[who]))
      Game { ..game, party: game.party.filter(other => other != who) }
    }
    :extend(_, extra) => {
      longer = Game { ..game, story_days: days_from(first, days + extra) }
      @redate(model, game, longer, () => extend_by(host, game.id, extra))
    }
    :move(_, timing) => {
      @move(model, game, model.today + timing.nights, days_from(timing.first, timing.days))
    }
    :move_evening(_, nights) => @move(model, game, model.today + nights, game.story_days)
    :move_to_yesterday(_) => @move(model, game, model.today - 1, game.story_days)
    :start_as_suggested(_) => {
      @move(model, game, game.evening, days_from(model.suggestion(game) else first, days))
    }
    :set_hour(_, hour) => {
      moved = Game { ..game, hour }
      @redate(model, game, moved, () => move_to(host, game.id, moved.dates()))
    }
    :set_seats(_, seats) => {
      is_refused = refuses(() => set_seats(host, game.id, seats))
      expect is_refused == (not game.is_on or seats < game.party.size)
      Game { ..game, seats: if is_refused { game.seats } else { seats } }
    }
    :write_or_erase_recap(_) => {
      recap: Text = if game.recap == "" { "They won." } else { "" }
      call = Server.chronicle.write_recap(game.id, Edit.of(game.recap, recap))
      is_refused = refuses(() => { _ = host.send(call) })
      expect is_refused == (not game.is_on or model.today < game.evening)
      Game { ..game, recap: if is_refused { game.recap } else { recap } }
    }
    :cancel(_) => {
      is_refused = refuses(() => call_off(host, game.id))
      expect is_refused == (game.recap != "")
      Game { ..game, is_on: is_refused }
    }
    :fix_or_unfix(_) => {
      is_refused = refuses(() => fix_days(host, game.id, is_fixed: not game.is_fixed))
      expect is_refused != game.is_on
      Game { ..game, is_fixed: if is_refused { game.is_fixed } else { not game.is_fixed } }
    }
    :post(_, _)
      | :accept(_)
      | :retire_or_return(_)
      | :demote_or_promote(_)
      | :wait_for_seven
      | :next_day => panic("it isn't about one game")
  }
}

fn Group.move(self, model: Model, game: Game, evening: Int, story_days: List<Int>) -> Game {
  moved = Game { ..game, evening, story_days }
  @redate(model, game, moved, () => move_to(@people[game.host], game.id, moved.dates()))
}

// Previews new dates, saves them, and compares the preview with what then happens.
fn Group.redate(self, model: Model, game: Game, wanted: Game, save: fn() fails CallError) -> Game {
  host = @people[game.host]
  before = host.send(Server.flags.all())
  foreseen = host.send(Server.flags.preview(game.id, wanted.slot()))
  foreseen_plan = host.send(Server.plan.preview(game.id, wanted.slot(), wanted.dates().starts_at))
  is_refused = refuses(save)
  expect is_refused != model.may_redate(game, wanted)
  if is_refused { return game }

  after = host.send(Server.flags.all())
  expect foreseen == after.filter(it => it.session.session_id == game.id or it.cause_id == game.id)
  expect after.all(flag => before.has(flag) or foreseen.has(flag))
  expect host.send(Server.plan.whole()) == foreseen_plan
  wanted
}

// Compares what one person is sent with the model.
fn Group.compare(self, model: Model, viewer: Int) {
  client = @people[viewer]
  sent = client.send(Server.flags.all())
  expect @marks(sent) == model.marks(viewer)
  evenings = sent.map(flag => flag.session.slot.evening)
  expect evenings == evenings.sorted()

  // The model's games are in the order of their ids.
  moves = client.send(Server.plan.moves())
  pushes: List<Push> = moves
    .sorted_by(it => it.session_id[..])
    .map(it => (it.session_id, it.shift.slot, Int(it.shift.first), it.characters, it.is_mine))
  expect pushes == model.pushes(viewer)
  times = moves.map(it => (it.shift.slot.evening, it.starts_at))
  expect times == times.sorted()
  if client.send(Server.plan.whole()) is some(whole) {
    expect whole.moves == moves and @marks(whole.flags_left) == model.mended().marks(viewer)
  } else {
    expect moves.is_empty()
  }

  for game in model.games {
    details = client.send(Server.board.session(game.id))
    expect details.booking.slot == game.slot() and details.dates == game.dates()
    expect details.listing.summary.is_fixed == game.is_fixed
    expect details.earliest_start == model.suggestion(game).map(day => day_before_thaw + day)
    expect details.listing.party.map(it => copy it.character_id)
      == game.party.sorted().map(who => copy @heroes[who])
    expect details.listing.party.map(it => it.may_take_out)
      == game.party.sorted().map(who => model.may_take_out(viewer, who, game))

    may_go = [0, 1, 2, 3, 4].filter(who => player_of[who] == viewer and model.may_join(who, game))
    offered = details.listing.offers.filter(offer => offer.refusal is none)
    expect offered.map(it => copy it.character_id) == may_go.map(who => copy @heroes[who])

    swaps = game.party.filter(who => player_of[who] == viewer).flat_map(seated => {
      [0, 1, 2, 3, 4]
        .filter(who => model.lists_swap(seated, who, game))
        .map(who => (copy @heroes[who], model.may_swap(seated, who, game)))
    })

    expect details.swaps.map(it => (copy it.character_id, it.refusal is none)) == swaps
  }
}

fn play_campaign(openers: [Timing], steps: [Step]) {
  play(() => {
    hosts = host_names.map(name => new_game_master(name))
    people = hosts + [joined("ann"), joined("bo")]
    heroes = List.filled_by(5, who => new_character(people[player_of[who]], "Hero {who}"))
    group = Group { people, heroes }
    var model = Model { today: 1 }

    // A day passes, so that yesterday is in March. Then everyone tries for every session, so that
    // the steps have parties to disturb.
    group.take_step(edit model, :next_day)
    for i, timing in openers { group.take_step(edit model, :post(i % 4, timing)) }
    for i in 0..model.games.size * 5 { group.take_step(edit model, :join(i % 5, i / 5)) }
    group.compare(model, 4)

    for turn, step in steps {
      group.take_step(edit model, step)
      group.compare(model, turn % people.size)
    }
  })
}

test "generated campaigns agree with a day-by-day model" (openers: [Timing; 6], steps: [Step; 24])
    with scenarios {
  set_time_limit(5m)
  play_campaign(openers, steps)
}

// Few generated campaigns have big parties, or three tables on one evening. Here everyone starts
// out in a story that fits, and then the evenings are shuffled.
test "crowded campaigns agree with the model" (moves: [(Which, Nights); 6], steps: [Step; 8])
    with scenarios {
  set_time_limit(5m)
  openers = List.filled_by(6, i => Timing { nights: min(i, 3), first: 2 * i + 1, days: 2 })
  play_campaign(openers, moves.map(((which, nights)) => Step.move_evening(which, nights)) + steps)
}

// Few last long enough for anyone to retire. Here every evening passes, and three do.
test "campaigns whose past sessions are put off agree with the model" (
  moves: [(Which, Nights); 3],
  steps: [Step; 6],
) with scenarios {
  set_time_limit(5m)
  openers = List.filled_by(3, i => Timing { nights: min(i, 1), first: 2 * i + 1, days: 2 })
  pause: List<Step> = [
    :next_day, :next_day, :retire_or_return(0), :retire_or_return(2), :retire_or_return(3),
  ]
  play_campaign(
    openers,
    pause + moves.map(((which, nights)) => Step.move_evening(which, nights)) + steps,
  )
}

// Few reach a starting time. Here it's 19:00, and tonight's sessions start at about that.
test "campaigns whose sessions are starting agree with the model" (
  hours: [Hour; 2],
  leavers: [Who; 4],
  steps: [Step; 6],
) with scenarios {
  set_time_limit(5m)
  openers = List.filled_by(3, i => Timing { nights: i / 2, first: 2 * i + 1, days: 2 })
  start: List<Step> = [:set_hour(0, hours[0]), :set_hour(1, hours[1]), :wait_for_seven]
  play_campaign(openers, start + leavers.map(who => Step.leave(who, 0)) + steps)
}

// Few have a recap. Here the evenings of four have come. Two have recaps, and the other two are run
// by people who are now players.
test "campaigns with recaps and demoted game masters agree with the model" (
  moves: [(Which, Nights); 4],
  lost: Which,
  steps: [Step; 6],
) with scenarios {
  set_time_limit(5m)
  openers = List.filled_by(4, i => Timing { nights: i % 2, first: 2 * i + 1, days: 2 })
  told: List<Step> = [
    :next_day, :write_or_erase_recap(0), :write_or_erase_recap(1), :demote_or_promote(2),
    :demote_or_promote(3), :cancel(lost),
  ]
  play_campaign(
    openers,
    told + moves.map(((which, nights)) => Step.move_evening(which, nights)) + steps,
  )
}

// Few have a long chain. Here the sessions follow on with no day to spare, one is fixed and two run
// long. Then three game masters accept, and after some other steps they all do.
test "campaigns that are mended by the plan agree with the model" (
  fixed: Which,
  overruns: [Small; 2],
  takers: [Host; 3],
  steps: [Step; 4],
) with scenarios {
  set_time_limit(5m)
  openers = List.filled_by(6, i => Timing { nights: min(i, 3), first: 2 * i + 1, days: 2 })
  start: List<Step> = [:extend(0, overruns[0]), :fix_or_unfix(fixed), :extend(1, overruns[1])]
  finish: List<Step> = [:accept(3), :accept(1), :accept(0), :accept(2)]
  play_campaign(openers, start + takers.map(host => Step.accept(host)) + steps + finish)
}

// Few have a swap that goes through. Here Ann's first character starts out in every session, one of
// which is full and one of which runs long. She tries to swap back and forth, with other steps
// between.
test "campaigns in which characters are swapped agree with the model" (
  overrun: (Which, Small),
  turns: [(Which, Step, Which); 4],
) with scenarios {
  set_time_limit(5m)
  openers = List.filled_by(4, i => Timing { nights: i, first: 2 * i + 1, days: 2 })
  start: List<Step> = [:set_seats(1, 3), :extend(overrun.0, overrun.1)]
  swaps = turns.flat_map(((forth, step, back)) => {
    [Step.swap(0, 1, forth), step, Step.swap(1, 0, back)]
  })

  play_campaign(openers, start + swaps)
}
