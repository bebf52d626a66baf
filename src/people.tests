import tasks
import test_tabs
import server/scenarios { TestClient, anonymous, checkpoint, kill, start, wait }
import ../share/roles { Role }
import ./account { mailed_code, signed_in, supervisor }
import ./helpers { refusal }
import ./main { play }
import ./people
import ./reset

// Returns someone whom the supervisor has invited, and their account's id.
pub fn invited(name: Str, role: Role = :worker) -> (TestClient, Text) {
  sue = supervisor()
  expect link_works(send_invitation(sue, name, role))
  (signed_in(name), id_of(sue, name))
}

// Returns the code in their link.
pub fn send_invitation(sender: TestClient, name: Str, role: Role = :worker) -> Text {
  since = checkpoint()
  sender.send(Server.people.invite(name, "{name}@example.com", role))
  mailed_code(name, since)
}

// If it does, this uses it.
pub fn link_works(code: Str) -> Bool {
  anonymous().send(Server.reset.set_password(code, "a-password")) catch error {
    expect error.code == "bad-link"
    return false
  }

  true
}

fn id_of(staff: TestClient, name: Str) -> Text {
  everyone = staff.send(Server.people.list())
  copy (everyone.first_where(it => it.email == "{name}@example.com") else panic("not listed")).id
}

test "a supervisor invites another, demotes them, and disables them" with scenarios, test_tabs {
  play(() => {
    (office, since) = (supervisor().open_tab("/people"), checkpoint())
    office.type("Their name", "ann")
    office.type("Their email", "ann@example.com")
    office.type("Their role", "Supervisor")
    office.click("Invite")
    anonymous().send(Server.reset.set_password(mailed_code("ann", since), "a-password"))

    ann = signed_in("ann")
    expect ann.send(Server.people.list()).size == 2
    office.click("Change ann@example.com")
    office.click("Make intake worker")
    expect ann.send(Server.people.list()) fails e and e.kind is :forbidden
    office.click("Change ann@example.com")
    office.click("Disable")
    expect ann.send(Server.people.list()) fails e and e.kind is :signed_out
  })
}

test "a worker can't invite anyone, give a role or disable an account" with scenarios {
  play(() => {
    ((ann, ann_id), (_, bo_id)) = (invited("ann"), invited("bo"))
    for call in [
      Server.people.invite("cy", "cy@example.com", :worker),
      Server.people.set_role(ann_id, :supervisor),
      Server.people.set_disabled(bo_id, true),
    ] {
      expect ann.send(call) fails e and e.kind is :forbidden
    }
  })
}

test "a supervisor can disable another, even the first, but not themselves" with scenarios {
  play(() => {
    ((ann, ann_id), first) = (invited("ann", :supervisor), supervisor())
    ann.send(Server.people.set_disabled(id_of(ann, "sue"), true))
    expect first.send(Server.people.list()) fails e and e.kind is :signed_out
    expect ann.send(Server.people.set_disabled(ann_id, true)) fails e and e.kind is :forbidden
  })
}

test "disabling or demoting a supervisor withdraws their open invitations for good" with scenarios {
  play(() => {
    (sue, (max, max_id)) = (supervisor(), invited("max", :supervisor))
    pat = send_invitation(max, "pat", :supervisor)
    expect link_works(send_invitation(max, "lee"))
    _ = send_invitation(max, "kim")
    (kim, jo) = (send_invitation(sue, "kim"), send_invitation(sue, "jo"))
    kill()
    start([])

    (removal, comeback) = each(
      (Server.people.set_disabled(max_id, true), Server.people.set_disabled(max_id, false)),
      (Server.people.set_role(max_id, :worker), Server.people.set_role(max_id, :supervisor)),
    )
    sue.send(removal)
    expect not link_works(pat)
    expect sue.send(Server.people.list()).map(person => copy person.name).sorted()
      == ["Supervisor", "jo", "kim", "lee", "max"]
    expect signed_in("lee").send(Server.account.me()).name == "lee"
    expect link_works(kim) and link_works(jo)

    sue.send(comeback)
    expect not link_works(pat)
  })
}

test "an invitation that's sent as its sender is removed doesn't outlast them" with scenarios {
  play(() => {
    (sue, (max, max_id)) = (supervisor(), invited("max", :supervisor))
    removal =
      each(Server.people.set_disabled(max_id, true), Server.people.set_role(max_id, :worker))
    attempts = [(max, Server.people.invite("pat", "pat@example.com", :supervisor)), (sue, removal)]
    simulate(only: [], () => {
      told = tasks.map_index(2, i => refusal(attempts[i].0, attempts[i].1))
      expect told[1] is none
      expect sue.send(Server.people.list()).size == 2
    })
  })
}

test "someone who accepts as their sender is disabled either joins or is told" with scenarios {
  play(() => {
    (sue, (max, max_id)) = (supervisor(), invited("max", :supervisor))
    accepting = Server.reset.set_password(send_invitation(max, "pat"), "a-password")
    attempts = [(anonymous(), accepting), (sue, Server.people.set_disabled(max_id, true))]
    simulate(only: [], () => {
      told = tasks.map_index(2, i => refusal(attempts[i].0, attempts[i].1))
      everyone = sue.send(Server.people.list())
      expect told[1] is none and not everyone.any(person => person.is_invited)
      expect everyone.any(person => person.name == "pat") == (told[0] is none)
    })
  })
}

// ## Any comings and goings

type Sender = max | meg
type Guest = pat | kim | lee

type Step =
  | invite(Sender, Guest, Role)
  | accept(Guest)
  | ask_for_new_link(Guest)
  | withdraw(Guest)
  | set_disabled(Sender, Bool)
  | set_role(Sender, Role)
  | restart_server

// What should be so. `open` has the invitations that should work, and `links` each guest's latest.
type Roster {
  disabled: Set<Sender> = Set(),
  demoted: Set<Sender> = Set(),
  open: Map<Guest, Sender> = Map(),
  joined: Set<Guest> = Set(),
  links: Map<Guest, Text> = Map(),
}

test "an invitation works just until it's used or withdrawn, or its last sender is removed" (
  steps: [Step; 10],
) with scenarios {
  set_time_limit(5m)
  play(() => {
    for sender in Sender.all { _ = invited(sender.name, :supervisor) }
    var roster = Roster {}
    opening: List<Step> = [:invite(:max, :pat, :supervisor), :invite(:meg, :kim, :worker)]
    for step in opening + steps + Guest.all.map(guest => Step.accept(guest)) {
      roster.take_step(step)
      roster.compare()
    }
  })
}

fn Roster.may_invite(self, sender: Sender) -> Bool {
  not @disabled.has(sender) and not @demoted.has(sender)
}

fn Roster.take_step(edit self, step: Step) {
  sue = supervisor()
  match step {
    :invite(sender, guest, role) => if @may_invite(sender) and not @joined.has(guest) {
      @links[guest] = send_invitation(signed_in(sender.name), guest.name, role)
      @open[guest] = sender
    }
    :accept(guest) => if @links.get(guest) is some(code) {
      expect link_works(code) == @open.has(guest)
      if @open.swap_remove(guest) is not none { @joined.add(guest) }
      _ = @links.swap_remove(guest)
    }
    :ask_for_new_link(guest) => if not @joined.has(guest) {
      wait(11m)
      since = checkpoint()
      anonymous().send(Server.reset.send_link("{guest.name}@example.com"))
      wait(20s)
      expect since.outgoing_calls("MAIL").is_empty() != @open.has(guest)
      if @open.has(guest) { @links[guest] = mailed_code(guest.name, since) }
    }
    :withdraw(guest) => if @open.swap_remove(guest) is not none {
      sue.send(Server.people.withdraw(id_of(sue, guest.name)))
    }
    :set_disabled(sender, is_disabled) => {
      sue.send(Server.people.set_disabled(id_of(sue, sender.name), is_disabled))
      if is_disabled { @disabled.add(sender) } else { _ = @disabled.swap_remove(sender) }
    }
    :set_role(sender, role) => {
      sue.send(Server.people.set_role(id_of(sue, sender.name), role))
      if role is :worker { @demoted.add(sender) } else { _ = @demoted.swap_remove(sender) }
    }
    :restart_server => {
      kill()
      start([])
    }
  }

  allowed = Sender.all.filter(sender => @may_invite(sender))
  @open.retain((_, sender) => allowed.has(sender))
}

fn Roster.compare(self) {
  everyone = supervisor().send(Server.people.list())
  for guest in Guest.all {
    is_invited = everyone.first_where(person => person.name == guest.name)?.is_invited
    expect (is_invited == true, is_invited == false) == (@open.has(guest), @joined.has(guest))
  }
}
