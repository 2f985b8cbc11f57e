import calls { Edit }
import server/access_test { Customer }
import server/scenarios { TestClient, anonymous }
import server/two_worlds
import ./account { joined, signed_in }
import ./characters { new_character }
import ./chronicle { first_recap }
import ./main { play }
import ./notes
import ./people { invited }
import ./sessions { call_off, dates, extend_by, move_to, new_session, set_seats }
import ./sign_ups
import ./sign_ups { sign_up }

// This fails if a user can see or change what's another's, or use what's only for staff. It finds
// each export by itself. Those that are listed are meant for everyone in the campaign.
test "each route keeps users apart" with scenarios {
  set_time_limit(5m)
  access_test.run(play, set_up_users, [
    :shared("/_calls/account/join"),
    :shared("/_calls/reset/*"),
    :shared("/_calls/board/*"),
    :shared("/_calls/characters/list"),
    :shared("/_calls/characters/sheet"),
    :shared("/_calls/chronicle/entries"),
    :shared("/_calls/flags/*"),
    :shared("/_calls/timelines/*"),
    :shared("/_calls/world/setting"),
    :shared_input("/_calls/sign_ups/*", "session_id"),
  ])
}

// The test above lets a `:shared` route send anything. This one plays a scene twice, changing only
// a secret, and fails if any route then sends an outsider something different.
test "only staff can tell what a member's email address is" with scenarios {
  set_time_limit(5m)
  two_worlds.run(play, worlds => {
    (admin, (bo, _)) = (signed_in("admin"), invited("bo"))
    _ = worlds.secretly_either(
      owner: admin,
      outsiders: [bo, anonymous()],
      () => admin.post_call(Server.people.invite("Ann", "ann@example.com", :player)),
      () => admin.post_call(Server.people.invite("Ann", "amy@example.com", :player)),
    )
  })
}

// List what a lower role may use after `except`, so that a route that's added later is refused too.
const only_for_admins = """
  /_calls/world/update /_calls/world/time_zones
  /_calls/people/* except /_calls/people/list /_calls/people/invite /_calls/people/withdraw
  /_calls/people/set_disabled
  """

// This is called for each of two users, on one server. If the test can't make an export work, it
// prints a line to add here, and a release waits for that.
fn set_up_users(name: Str) -> Customer {
  (user, signed_out, admin) = (joined(name), joined("old-{name}"), signed_in("admin"))
  expect signed_out.post("/_calls/sign_out", "").status() == 204
  ((clerk, _), (leaver, leaver_id)) =
    (invited("clerk-{name}", :game_master), invited("left-{name}", :game_master))
  (session_id, character_id) =
    (new_session(clerk, "{name}'s tower", dates(10, 10, 14)), new_character(user, "{name}'s hero"))
  sign_up(user, session_id, character_id)
  user.send(Server.sign_ups.leave(session_id, character_id))
  sign_up(user, session_id, character_id)

  Customer {
    people: [former_game_master(name, admin), user],
    staff: [copy admin, copy clerk],  // They may see every user's data.
    staff_only: [
      "/_calls/sessions/post", "/_calls/people/*", "/_calls/world/update",
      "/_calls/world/time_zones",
    ],
    refused: [(signed_out, "/_calls/account/my_name"), (clerk, only_for_admins)],
    leavers: [(leaver, admin.new_call(Server.people.set_disabled(leaver_id, true)))],
  }
}

// The test lets staff do anything. Someone who was a game master isn't staff, but still has their
// sessions, so this has it try the routes that change one.
fn former_game_master(name: Str, admin: TestClient) -> TestClient {
  (host, host_id) = invited("host-{name}", :game_master)
  crypt = new_session(host, "{name}'s crypt", dates(11, 1, 2))
  fen = new_session(host, "{name}'s fen", dates(12, 1, 2))
  admin.send(Server.people.set_role(host_id, :player))
  extend_by(host, crypt, 1)
  move_to(host, crypt, dates(1, 1, 2))
  first_recap(host, crypt, "{name} won.")
  _ = host.send(Server.notes.save(crypt, Edit.of("", "{name}'s secret")))
  set_seats(host, crypt, 4)
  call_off(host, fen)
  host
}
