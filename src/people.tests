import test_tabs { open_tab }
import server/scenarios { TestClient, anonymous, checkpoint, kill, start }
import ../share/roles { Role }
import ./account { mailed_code, signed_in, supervisor }
import ./main { play }
import ./people
import ./reset

// Returns someone whom the supervisor has invited, and their account's id.
pub fn invited(name: Str, role: Role = :worker) -> (TestClient, Text) {
  sue = supervisor()
  expect link_works(send_invitation(sue, name, role))
  (signed_in(name), id_of(sue, name))
}

// Returns the code in their link.
pub fn send_invitation(sender: TestClient, name: Str, role: Role = :worker) -> Text {
  since = checkpoint()
  sender.send(Server.people.invite(name, "{name}@example.com", role))
  mailed_code(name, since)
}

// If it does, this uses it.
pub fn link_works(code: Str) -> Bool {
  anonymous().send(Server.reset.set_password(code, "a-password")) catch refusal {
    expect refusal.code == "bad-link"
    return false
  }

  true
}

fn id_of(staff: TestClient, name: Str) -> Text {
  everyone = staff.send(Server.people.list())
  copy (everyone.first_where(it => it.email == "{name}@example.com") else panic("not listed")).id
}

test "a supervisor invites another, demotes them, and disables them" with scenarios, test_tabs {
  play(() => {
    (office, since) = (supervisor().open_tab("/people"), checkpoint())
    office.type("Their name", "ann")
    office.type("Their email", "ann@example.com")
    office.type("Their role", "Supervisor")
    office.click("Invite")
    anonymous().send(Server.reset.set_password(mailed_code("ann", since), "a-password"))

    ann = signed_in("ann")
    expect ann.send(Server.people.list()).size == 2
    office.click("Change ann@example.com")
    office.click("Make intake worker")
    expect ann.send(Server.people.list()) fails e and e.kind is :forbidden
    office.click("Change ann@example.com")
    office.click("Disable")
    expect ann.send(Server.people.list()) fails e and e.kind is :signed_out
  })
}

test "a worker can't invite anyone, give a role or disable an account" with scenarios {
  play(() => {
    ((ann, ann_id), (_, bo_id)) = (invited("ann"), invited("bo"))
    for call in [
      Server.people.invite("cy", "cy@example.com", :worker),
      Server.people.set_role(ann_id, :supervisor),
      Server.people.set_disabled(bo_id, true),
    ] {
      expect ann.send(call) fails e and e.kind is :forbidden
    }
  })
}

test "a supervisor can disable another, even the first, but not themselves" with scenarios {
  play(() => {
    ((ann, ann_id), first) = (invited("ann", :supervisor), supervisor())
    ann.send(Server.people.set_disabled(id_of(ann, "sue"), true))
    expect first.send(Server.people.list()) fails e and e.kind is :signed_out
    expect ann.send(Server.people.set_disabled(ann_id, true)) fails e and e.kind is :forbidden
  })
}

test "disabling or demoting a supervisor withdraws their open invitations for good" with scenarios {
  play(() => {
    (sue, (max, max_id)) = (supervisor(), invited("max", :supervisor))
    pat = send_invitation(max, "pat", :supervisor)
    expect link_works(send_invitation(max, "lee"))
    _ = send_invitation(max, "kim")
    (kim, jo) = (send_invitation(sue, "kim"), send_invitation(sue, "jo"))
    kill()
    start([])

    (removal, comeback) = each(
      (Server.people.set_disabled(max_id, true), Server.people.set_disabled(max_id, false)),
      (Server.people.set_role(max_id, :worker), Server.people.set_role(max_id, :supervisor)),
    )
    sue.send(removal)
    expect not link_works(pat)
    expect sue.send(Server.people.list()).map(person => copy person.name).sorted()
      == ["Supervisor", "jo", "kim", "lee", "max"]
    expect signed_in("lee").send(Server.account.me()).name == "lee"
    expect link_works(kim) and link_works(jo)

    sue.send(comeback)
    expect not link_works(pat)
  })
}
