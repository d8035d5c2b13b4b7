import test_tabs { css, open_tab }
import server/scenarios { TestClient, anonymous, becomes_true, checkpoint, wait }
import ./account { email_of, join_by_form, joined, mailed_code, signed_in }
import ./main { play }
import ./people
import ./reset
import ./roles { Role }
import ./community
import ./village

// Returns someone whom the admin has invited, and their account's id.
pub fn invited(name: Str, role: Role = :family) -> (TestClient, Text) {
  (admin, since) = (signed_in("admin"), checkpoint())
  admin.send(Server.people.invite(name, email_of(name), role))
  anonymous().send(Server.reset.set_password(mailed_code(name, since), "a-password"))
  (signed_in(name), id_of(admin, name))
}

pub fn id_of(staff: TestClient, name: Str) -> Text {
  everyone = staff.send(Server.people.list())
  copy (everyone.first_where(it => it.email == email_of(name)) else panic("not listed")).id
}

test "an admin invites someone as a coordinator, demotes them, and disables them"
    with scenarios, test_tabs {
  play(() => {
    (office, since) = (signed_in("admin").open_tab("/account"), checkpoint())
    office.click("Account menu")
    office.click("People")
    office.click("Invite a family")
    office.type("Their name", "ann")
    office.type("Their email", "ann@example.com")
    office.type("Their role", "Coordinator")
    office.click("Invite")
    anonymous().send(Server.reset.set_password(mailed_code("ann", since), "a-password"))

    ann = signed_in("ann")
    expect ann.send(Server.people.list()).size == 2
    office.click("Change ann@example.com")
    office.click(test_tabs.role(:menuitemradio, "Family"))
    expect ann.send(Server.people.list()) fails e and e.kind is :forbidden
    office.click("Change ann@example.com")
    office.click("Disable")
    expect ann.send(Server.people.list()) fails e and e.kind is :signed_out
  })
}

test "a coordinator can't name another, or change their equals or an admin" with scenarios {
  play(() => {
    ((ann, _), _) = (invited("ann", :coordinator), invited("bo", :coordinator))
    inviting = Server.people.invite("cy", "cy@example.com", :coordinator)
    expect ann.send(inviting) fails e and e.kind is :forbidden
    for person in ann.send(Server.people.list()) {
      expect ann.send(Server.people.set_disabled(person.id, true)) fails e and e.kind is :forbidden
    }
  })
}

test "an admin can disable another, even the first, but not themselves" with scenarios {
  play(() => {
    ((ann, ann_id), first) = (invited("ann", :admin), signed_in("admin"))
    ann.send(Server.people.set_disabled(id_of(ann, "admin"), true))
    expect first.send(Server.people.list()) fails e and e.kind is :signed_out
    expect ann.send(Server.people.set_disabled(ann_id, true)) fails e and e.kind is :forbidden
  })
}

test "a newcomer is a visitor until a coordinator lets them in" with scenarios, test_tabs {
  play(() => {
    newcomer = open_tab("/")
    newcomer.click("Sign in")
    join_by_form(newcomer, "Quispe")
    expect newcomer.has_text(css(".alert"), "ask a coordinator to let you in")

    (rosa, _) = invited("Rosa", :coordinator)
    id = id_of(rosa, "Quispe")
    for call in [Server.people.set_role(id, :family), Server.people.let_in(id)] {
      expect signed_in("Quispe").send(call) fails e and e.kind is :forbidden
    }

    expect rosa.send(Server.people.set_role(id, :coordinator)) fails e and e.kind is :forbidden
    rosa.open_tab("/people").click("Let in quispe@example.com")
    expect becomes_true(15s, () => newcomer.count(css(".alert")) == 0)
  })
}

test "a Let in that arrives late only raises a visitor, whatever has been done to them since"
    with scenarios, test_tabs {
  play(() => {
    (_, (ann, _), admin) = (joined("bo"), invited("ann", :admin), signed_in("admin"))
    (tab, id) = (ann.open_tab("/people"), id_of(admin, "bo"))
    tab.set_network(:late_request(5s))
    tab.click("Let in bo@example.com")

    given = each(Role.visitor, Role.family, Role.coordinator, Role.admin)
    is_disabled = each(false, true)
    admin.send(Server.people.set_role(id, given))
    admin.send(Server.people.set_disabled(id, is_disabled))
    wait(20s)
    bo = admin.send(Server.people.list()).first_where(it => it.id == id) else panic("not listed")
    expect bo.role == if given is :visitor { Role.family } else { given }
    expect bo.is_disabled == is_disabled
  })
}

// The proofs about standings take the saved list of who has left as given.
test "a family counts again only once it's both enabled and let back in" with scenarios {
  play(() => {
    ayllu = community.settled()
    (id, huayro) = (id_of(ayllu.rosa, "Quispe"), ayllu.id("Huayro"))
    ayllu.rosa.send(Server.people.set_role(id, :visitor))
    ayllu.rosa.send(Server.people.set_disabled(id, true))

    letting_in = each(Server.people.set_role(id, :family), Server.people.let_in(id))
    var steps = [letting_in, Server.people.set_disabled(id, false)]
    if each(false, true) { steps.reverse() }
    ayllu.rosa.send(steps[0])
    expect village.standing_of(huayro) is :one_zone
    ayllu.rosa.send(steps[1])
    expect village.standing_of(huayro) is :protected
  })
}
