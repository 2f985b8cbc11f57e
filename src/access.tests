import calls { Edit }
import server/access_test { Customer }
import server/scenarios { TestClient, anonymous }
import server/two_worlds
import ./board
import ./main { play }
import ./notes
import ./people
import ./sessions { NewSession, Posting }
import ./sign_ups
import ./helpers/actions {
  accept_moves, accepting, booking, call_off, change_world, extend_by, first_recap, fix_days,
  move_to, new_character, new_session, set_seats, sign_up, swapping,
}
import ./helpers/times { dates }
import ./helpers/users { invited, joined, signed_in }

// This fails if a user can see or change what's another's, or use what's only for staff. It finds
// each export by itself. Those that are listed are meant for everyone in the campaign.
test "each route keeps users apart" with scenarios {
  set_time_limit(5m)
  access_test.run(play, set_up_users, [
    :shared("/_calls/account/join"),
    :shared("/_calls/reset/*"),
    :shared("/_calls/board/*"),
    :shared("/_calls/characters/left_behind"),
    :shared("/_calls/characters/list"),
    :shared("/_calls/characters/sheet"),
    :shared("/_calls/chronicle/entries"),
    :shared("/_calls/flags/*"),
    :shared("/_calls/plan/moves"),
    :shared("/_calls/plan/preview"),
    :shared("/_calls/plan/whole"),
    :shared("/_calls/timelines/*"),
    :shared("/_calls/world/setting"),
    :shared_input("/_calls/sign_ups/*", "session_id"),
  ])
}

// The test above lets a `:shared` route send anything. This one plays a scene twice, changing only
// a secret, and fails if any route then sends an outsider something different.
test "only staff can tell what a member's email address is" with scenarios {
  set_time_limit(5m)
  two_worlds.run(play, worlds => {
    // Bo is no longer staff, but still runs a session. So he has some use for nearly every write.
    (admin, (bo, bo_id)) = (signed_in("admin"), invited("bo", :game_master))
    (tower, fen) =
      (new_session(admin, "Tower", dates(10, 1, 2)), new_session(bo, "Fen", dates(11, 1, 2)))
    (bram, pell) = (new_character(bo, "Bram"), new_character(bo, "Pell"))
    admin.send(Server.people.set_role(bo_id, :player))
    _ = worlds.secretly_either(
      owner: admin,
      outsiders: [bo, anonymous()],
      () => admin.post_call(Server.people.invite("Ann", "ann@example.com", :player)),
      () => admin.post_call(Server.people.invite("Ann", "amy@example.com", :player)),
    )

    // The test can't make up these writes. Their replies are compared too.
    guess = Posting { title: "ann@example.com", destination: "ann@example.com" }
    fen_now = bo.send(Server.board.session(fen))
    for (outsider, statuses) in [
      (anonymous(), [401, 401, 401, 401, 401, 401, 401]),
      (copy bo, [403, 200, 200, 200, 200, 200, 200]),
    ] {
      replies = [
        outsider.post_call(Server.sessions.post(NewSession {
          posting: guess,
          dates: dates(12, 1, 2),
        })),
        outsider.post_call(
          Server.sessions.reschedule(fen, Edit.of(fen_now.dates, dates(13, 1, 2)))
        ),
        outsider.post_call(Server.sessions.describe(fen, Edit.of(fen_now.posting, guess))),
        outsider.post_call(Server.sign_ups.join(booking(bo, tower), bram)),
        outsider.post_call(swapping(bo, tower, bram, pell)),
        outsider.post_call(Server.notes.save(fen, Edit.of("", "ann@example.com"))),
        outsider.post_call(accepting(bo)),
      ]
      expect replies.map(reply => reply.status()) == statuses
    }
  })
}

// A `:shared` route may let visitors in too, so this refuses them all but the ways to sign in.
const not_for_visitors =
  "/_calls/* except /_calls/account/join /_calls/account/sign_in /_calls/reset/* /_calls/sign_out"

// List what a lower role may use after `except`, so that a route that's added later is refused too.
const only_for_admins = """
  /_calls/world/update /_calls/world/time_zones
  /_calls/people/* except /_calls/people/list /_calls/people/invite /_calls/people/withdraw
  /_calls/people/set_disabled
  """

// This is called for each of two users, on one server. If the test can't make an export work, it
// prints a line to add here, and a release waits for that.
fn set_up_users(name: Str) -> Customer {
  (user, signed_out, admin) = (joined(name), joined("old-{name}"), signed_in("admin"))
  expect signed_out.post("/_calls/sign_out", "").status() == 204
  ((clerk, _), (leaver, leaver_id)) =
    (invited("clerk-{name}", :game_master), invited("left-{name}", :game_master))
  host = former_game_master(name, admin)

  // These only work once, so the test has the others try them here, with the roles that they have
  // now.
  (session_id, character_id) =
    (new_session(clerk, "{name}'s tower", dates(10, 10, 14)), new_character(user, "{name}'s hero"))
  sign_up(user, session_id, character_id)
  user.send(Server.sign_ups.leave(session_id, character_id))
  sign_up(user, session_id, character_id)
  user.send(swapping(user, session_id, character_id, new_character(user, "{name}'s squire")))
  change_world(admin, world => { world.calendar.months[0].name = "{name}'s month" })

  Customer {
    people: [host, user],
    staff: [copy admin, copy clerk],  // They may see every user's data.
    staff_only: [
      "/_calls/sessions/post", "/_calls/people/*", "/_calls/world/update",
      "/_calls/world/time_zones",
    ],
    refused: [
      (signed_out, not_for_visitors),
      (anonymous(), not_for_visitors),
      (clerk, only_for_admins),
    ],
    leavers: [(leaver, admin.new_call(Server.people.set_disabled(leaver_id, true)))],
  }
}

// The test lets staff do anything. Someone who was a game master isn't staff, but still has their
// sessions, so this has it try the routes that change one.
fn former_game_master(name: Str, admin: TestClient) -> TestClient {
  (host, host_id) = invited("host-{name}", :game_master)
  crypt = new_session(host, "{name}'s crypt", dates(11, 1, 2))
  fen = new_session(host, "{name}'s fen", dates(12, 1, 2))
  admin.send(Server.people.set_role(host_id, :player))
  extend_by(host, crypt, 1)
  move_to(host, crypt, dates(1, 1, 2))
  first_recap(host, crypt, "{name} won.")
  _ = host.send(Server.notes.save(crypt, Edit.of("", "{name}'s secret")))
  set_seats(host, crypt, 4)
  fix_days(host, crypt)
  accept_moves(host)
  call_off(host, fen)
  host
}
