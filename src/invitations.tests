// An invitation ends if its sender is disabled or demoted.
import server/scenarios { TestClient, anonymous, checkpoint, kill, start, wait }
import ./account
import ./flags
import ./main { play }
import ./people
import ./reset
import ./roles { Role }
import ./timelines
import ./helpers/actions { race }
import ./helpers/campaigns { troupe }
import ./helpers/readings { statuses }
import ./helpers/users { accept_invitation, id_of, invite, invited, joined, signed_in }

fn is_listed(staff: TestClient, name: Str) -> Bool {
  staff.send(Server.people.list()).any(person => person.email == "{name}@example.com")
}

test "a disabled admin's unused invitations end, for good" with scenarios {
  play(() => {
    (it, admin, (eve, eve_id)) = (troupe(), signed_in("admin"), invited("eve", :admin))
    (eva, fay, gus) = (invite(eve, "eva", :admin), invite(eve, "fay"), invite(it.gia, "gus"))
    (outings, flagged) = (it.bo.send(Server.timelines.of_world()), it.bo.send(Server.flags.all()))
    expect accept_invitation(fay)
    kill()
    start([])
    admin.send(Server.people.set_disabled(eve_id, true))
    expect not accept_invitation(eva) and not is_listed(admin, "eva")

    wait(11m)
    since = checkpoint()
    anonymous().send(Server.reset.send_link("eva@example.com"))
    wait(1m)
    expect since.outgoing_calls("MAIL eva@example.com").is_empty()
    expect signed_in("fay").send(Server.account.my_name()) == "fay" and accept_invitation(gus)

    admin.send(Server.people.set_disabled(eve_id, false))
    expect not accept_invitation(eva) and not joined("eva").send(Server.account.is_staff())
    expect it.bo.send(Server.timelines.of_world()) == outings
    expect it.bo.send(Server.flags.all()) == flagged
  })
}

test "a demotion ends the invitations that someone sent last, and a promotion ends none"
    with scenarios {
  play(() => {
    (it, admin, (eve, eve_id)) = (troupe(), signed_in("admin"), invited("eve", :admin))
    eva = invite(eve, "eva", :admin)
    admin.send(Server.people.set_role(eve_id, :game_master))
    expect not accept_invitation(eva)

    (gus, _, ida) = (invite(it.gia, "gus"), invite(it.gia, "ida"), invite(admin, "ida"))
    admin.send(Server.people.set_role(id_of(admin, "gia"), :player))
    expect not accept_invitation(gus) and accept_invitation(ida)

    jo = invite(it.hal, "jo")
    admin.send(Server.people.set_role(id_of(admin, "hal"), :admin))
    expect accept_invitation(jo)
  })
}

test "an invitation that's sent as its sender is put out doesn't outlive them" with scenarios {
  play(() => {
    (admin, (eve, eve_id)) = (signed_in("admin"), invited("eve", :admin))
    putting_out =
      each(Server.people.set_disabled(eve_id, true), Server.people.set_role(eve_id, :player))
    rivals = [
      eve.new_call(Server.people.invite("eva", "eva@example.com", :player)),
      admin.new_call(putting_out),
    ]
    simulate(only: [], () => {
      outcome = statuses(race(rivals))
      expect outcome[1] == 200 and not is_listed(admin, "eva")
    })
  })
}

test "someone who accepts as their inviter is disabled either has an account or is refused"
    with scenarios {
  play(() => {
    (admin, (eve, eve_id)) = (signed_in("admin"), invited("eve", :admin))
    rivals = [
      anonymous().new_call(Server.reset.set_password(invite(eve, "fay"), "a-password")),
      admin.new_call(Server.people.set_disabled(eve_id, true)),
    ]
    simulate(only: [], () => {
      outcome = statuses(race(rivals))
      expect outcome[1] == 200 and is_listed(admin, "fay") == (outcome[0] == 200)
    })
  })
}

// ## Generated histories, against a model

const names: List<Text> = ["eve", "gia", "ida", "jo", "kay"]

type Who = Int where 0 <= it <= 4

// The first admin takes each step that doesn't say who does.
type Step =
  | invite(sender: Who, guest: Who, role: Role)
  | invite_as_admin(Who, Role)
  | accept(Who)
  | delete(Who)
  | set_role(Who, Role)
  | disable(Who)
  | enable(Who)
  | restart

// `sender` is none once they've accepted, and `code` is that of the link which should work.
data Account { role: Role, is_disabled: Bool = false, sender: Text? = none, code: Text? = none }

// `accounts` is by name, and `codes` has every one that was mailed.
data Model { accounts: Map<Text, Account> = Map(), codes: List<Text> = [] }

fn Model.invite(edit self, sender: Str, guest: Str, role: Role) {
  code = invite(signed_in(sender), guest, role) catch _ { return }
  @accounts[guest] = Account { role, sender, code }
  @codes.push(code)
}

fn Model.end_invitations(edit self, sender: Str) {
  @accounts.retain((_, account) => account.sender != sender)
}

fn Model.take(edit self, admin: TestClient, step: Step) {
  match step {
    :invite(sender, guest, role) => {
      account = @accounts.get(names[sender]) else return
      if account.sender is none and not account.is_disabled {
        @invite(names[sender], names[guest], role)
      }
    }
    :invite_as_admin(guest, role) => @invite("admin", names[guest], role)
    :accept(who) => {
      account = @accounts.get(names[who]) else return
      expect accept_invitation(account.code else return)
      @accounts[names[who]] = Account { role: account.role }
    }
    :delete(who) if @accounts.get(names[who])?.sender is not none => {
      admin.send(Server.people.withdraw(id_of(admin, names[who])))
      @accounts.retain((name, _) => name != names[who])
    }
    :set_role(who, role) if @accounts.has(names[who]) => {
      admin.send(Server.people.set_role(id_of(admin, names[who]), role))
      if role.rank() < @accounts[names[who]].role.rank() { @end_invitations(names[who]) }
      @accounts[names[who]].role = role
    }
    :disable(who) if @accounts.has(names[who]) => {
      admin.send(Server.people.set_disabled(id_of(admin, names[who]), true))
      @end_invitations(names[who])
      @accounts[names[who]] = Account { ..@accounts[names[who]], is_disabled: true, code: none }
    }
    :enable(who) if @accounts.has(names[who]) => {
      admin.send(Server.people.set_disabled(id_of(admin, names[who]), false))
      @accounts[names[who]].is_disabled = false
    }
    :restart => {
      kill()
      start([])
    }
    else => {}
  }
}

// Eve is an admin and Gia is a game master, and each has an invitation out before the steps begin.
test "a link works until it's used or replaced, or its sender is disabled or demoted" (
  steps: [Step; 12],
) with scenarios {
  set_time_limit(5m)
  opening: List<Step> = [
    :invite_as_admin(0, :admin), :accept(0), :invite(0, 1, :game_master), :accept(1),
    :invite(0, 2, :admin), :invite(1, 3, :player),
  ]
  play(() => {
    var model = Model {}
    admin = signed_in("admin")
    for step in opening + steps {
      model.take(admin, step)
      listed = admin.send(Server.people.list())[1..]
        .map(it => (copy it.name, it.role.name, it.is_invited, it.is_disabled))
      expected = model.accounts.map(
        (name, it) => (copy name, it.role.name, it.sender is not none, it.is_disabled)
      )
      expect listed.sorted() == expected.sorted()
    }

    for code in model.codes {
      expect accept_invitation(code) == model.accounts.any((_, account) => account.code == code)
    }
  })
}
