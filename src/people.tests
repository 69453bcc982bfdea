import test_tabs { open_tab }
import server/scenarios { TestClient, anonymous, checkpoint, wait }
import ../share/roles { Role }
import ./account { signed_in }
import ./helpers/mailbox { mailed_code }
import ./main { play }
import ./people
import ./reset

// Returns someone whom the manager has invited, and their account's id.
pub fn invited(name: Str, role: Role = :fitter) -> (TestClient, Text) {
  (admin, since) = (signed_in("admin"), checkpoint())
  admin.send(Server.people.invite(name, "{name}@example.com", role))
  anonymous().send(Server.reset.set_password(mailed_code(name, since), "a-password"))
  (signed_in(name), id_of(admin, name))
}

pub fn id_of(staff: TestClient, name: Str) -> Text {
  everyone = staff.send(Server.people.list())
  copy (everyone.first_where(it => it.email == "{name}@example.com") else panic("not listed")).id
}

test "a manager invites another, demotes them, and disables them" with scenarios, test_tabs {
  play(() => {
    (office, since) = (signed_in("admin").open_tab("/account"), checkpoint())
    office.click("People")
    office.type("Their name", "ann")
    office.type("Their email", "ann@example.com")
    office.type("Their role", "Manager")
    office.click("Invite")
    anonymous().send(Server.reset.set_password(mailed_code("ann", since), "a-password"))

    ann = signed_in("ann")
    expect ann.send(Server.people.list()).size == 2
    office.click("Manager: change ann@example.com")
    office.click("Make fitter")
    expect ann.send(Server.people.list()) fails e and e.kind is :forbidden
    office.click("Fitter: change ann@example.com")
    office.click("Disable")
    expect ann.send(Server.people.list()) fails e and e.kind is :signed_out
  })
}

test "nobody but a manager can invite someone, give a role or disable an account" with scenarios {
  play(() => {
    ((ann, ann_id), (_, bo_id)) =
      (invited("ann", each(:fitter, :foreman, :designer)), invited("bo"))
    inviting = Server.people.invite("cy", "cy@example.com", :fitter)
    expect ann.send(inviting) fails e and e.kind is :forbidden
    for id in [ann_id, bo_id, id_of(signed_in("admin"), "admin")] {
      expect ann.send(Server.people.set_role(id, :foreman)) fails e and e.kind is :forbidden
      expect ann.send(Server.people.set_disabled(id, true)) fails e and e.kind is :forbidden
    }
  })
}

test "a manager can disable another, even the first, but not themselves" with scenarios {
  play(() => {
    ((ann, ann_id), first) = (invited("ann", :manager), signed_in("admin"))
    ann.send(Server.people.set_disabled(id_of(ann, "admin"), true))
    expect first.send(Server.people.list()) fails e and e.kind is :signed_out
    expect ann.send(Server.people.set_disabled(ann_id, true)) fails e and e.kind is :forbidden
  })
}

test "a change to an account is made again after a lost response, if it has since been undone"
    with scenarios, test_tabs {
  play(() => {
    ((_, id), admin) = (invited("ann"), signed_in("admin"))
    (choice, undoing) = each(
      ("Disable", Server.people.set_disabled(id, false)),
      ("Make foreman", Server.people.set_role(id, :fitter)),
    )

    office = admin.open_tab("/people")
    office.set_network(:lost_reply(1_000))
    office.click("Fitter: change ann@example.com")
    office.click(choice)
    wait(2m)
    expect office.screen().contains("may not have been saved")
    changed = admin.send(Server.people.list())
    office.set_network(:ok)
    admin.send(undoing)
    wait(1m)
    expect admin.send(Server.people.list()) != changed

    office.click("Fitter: change ann@example.com")
    office.click(choice)
    expect admin.send(Server.people.list()) == changed
    expect not office.screen().contains("earlier try")
  })
}
