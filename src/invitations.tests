// An invitation ends if its sender is disabled or demoted.
import server/scenarios { TestClient, anonymous, checkpoint, kill, start, wait }
import ./account { joined, mailed_code, signed_in }
import ./board
import ./flags
import ./main { play }
import ./people { id_of, invited }
import ./reset
import ./roles { Role }
import ./swaps { troupe }
import ./timelines

// Returns the code in their link.
fn invite(sender: TestClient, name: Str, role: Role = :player) -> Text {
  since = checkpoint()
  sender.send(Server.people.invite(name, "{name}@example.com", role))
  mailed_code(name, since)
}

// Returns whether the link works.
fn accept(code: Str) -> Bool {
  anonymous().send(Server.reset.set_password(code, "a-password")) catch refusal {
    expect refusal.code == "bad-link"
    return false
  }

  true
}

fn is_listed(staff: TestClient, name: Str) -> Bool {
  staff.send(Server.people.list()).any(person => person.email == "{name}@example.com")
}

test "a disabled admin's unused invitations end, for good" with scenarios {
  play(() => {
    (it, admin, (eve, eve_id)) = (troupe(), signed_in("admin"), invited("eve", :admin))
    (eva, fay, gus) = (invite(eve, "eva", :admin), invite(eve, "fay"), invite(it.gia, "gus"))
    (outings, flagged) = (it.bo.send(Server.timelines.of_world()), it.bo.send(Server.flags.all()))
    expect accept(fay)
    kill()
    start([])
    admin.send(Server.people.set_disabled(eve_id, true))
    expect not accept(eva) and not is_listed(admin, "eva")

    wait(11m)
    since = checkpoint()
    anonymous().send(Server.reset.send_link("eva@example.com"))
    wait(1m)
    expect since.outgoing_calls("MAIL eva@example.com").is_empty()
    expect signed_in("fay").send(Server.account.my_name()) == "fay" and accept(gus)

    admin.send(Server.people.set_disabled(eve_id, false))
    expect not accept(eva) and not joined("eva").send(Server.account.is_staff())
    expect it.bo.send(Server.timelines.of_world()) == outings
    expect it.bo.send(Server.flags.all()) == flagged
  })
}

test "a demotion ends those that they sent last, and a promotion ends none" with scenarios {
  play(() => {
    (it, admin, (eve, eve_id)) = (troupe(), signed_in("admin"), invited("eve", :admin))
    eva = invite(eve, "eva", :admin)
    admin.send(Server.people.set_role(eve_id, :game_master))
    expect not accept(eva)

    (gus, _, ida) = (invite(it.gia, "gus"), invite(it.gia, "ida"), invite(admin, "ida"))
    admin.send(Server.people.set_role(id_of(admin, "gia"), :player))
    expect not accept(gus) and accept(ida)

    jo = invite(it.hal, "jo")
    admin.send(Server.people.set_role(id_of(admin, "hal"), :admin))
    expect accept(jo)
  })
}
