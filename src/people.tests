import tasks
import test_tabs { BrowserTab, css, open_tab }
import server/scenarios { TestClient, anonymous, becomes_true, checkpoint, kill, start, wait }
import ./account { email_of, join_by_form, joined, mailed_code, signed_in }
import ./main { play }
import ./people
import ./reset
import ./roles { Role }
import ./community
import ./village
import ./seed
import ./inbox

// Returns someone whom the admin has invited, and their account's id.
pub fn invited(name: Str, role: Role = :family) -> (TestClient, Text) {
  (admin, since) = (signed_in("admin"), checkpoint())
  admin.send(Server.people.invite(name, email_of(name), role))
  anonymous().send(Server.reset.set_password(mailed_code(name, since), "a-password"))
  (signed_in(name), id_of(admin, name))
}

pub fn id_of(staff: TestClient, name: Str) -> Text {
  everyone = staff.send(Server.people.list())
  copy (everyone.first_where(it => it.email == email_of(name)) else panic("not listed")).id
}

test "an admin invites someone as a coordinator, demotes them, and disables them"
    with scenarios, test_tabs {
  play(() => {
    (office, since) = (signed_in("admin").open_tab("/account"), checkpoint())
    office.click("Account menu")
    office.click("People")
    office.click("Invite a family")
    office.type("Their name", "ann")
    office.type("Their email", "ann@example.com")
    office.type("Their role", "Coordinator")
    office.click("Invite")
    anonymous().send(Server.reset.set_password(mailed_code("ann", since), "a-password"))

    ann = signed_in("ann")
    expect ann.send(Server.people.list()).size == 2
    office.click("Change ann@example.com")
    office.click(test_tabs.role(:menuitemradio, "Family"))
    expect ann.send(Server.people.list()) fails e and e.kind is :forbidden
    office.click("Change ann@example.com")
    office.click("Disable")
    office.click(css("dialog .danger"))
    expect ann.send(Server.people.list()) fails e and e.kind is :signed_out
  })
}

test "a withdrawn invitation's link never works, and the address can be invited again"
    with scenarios, test_tabs {
  play(() => {
    (rosa, _) = invited("Rosa", :coordinator)
    inviting = Server.people.invite("Condori", email_of("Condori"), :family)
    before_first = checkpoint()
    rosa.send(inviting)
    first = Server.reset.set_password(mailed_code("Condori", before_first), "a-password")
    tab = rosa.open_tab("/people")
    tab.click("Change condori@example.com")
    tab.click("Withdraw the invitation")
    expect not tab.has_text(css("table"), "Condori")
    expect anonymous().send(first) fails e and e.kind is :invalid

    before_second = checkpoint()
    rosa.send(inviting)
    second = Server.reset.set_password(mailed_code("Condori", before_second), "a-password")
    expect anonymous().send(first) fails e and e.kind is :invalid
    anonymous().send(second)
    rights = signed_in("Condori").send(Server.account.me()).rights
    expect rights.may_farm and not rights.may_coordinate
  })
}

test "disabling a family or making it a visitor asks first, and backing out changes nothing"
    with scenarios, test_tabs {
  play(() => {
    ayllu = community.two_fields()
    offer = ayllu.mamani.send(Server.seed.offer(ayllu.id("Maki"), 10))
    _ = ayllu.quispe.send(Server.handovers.ask(offer, ayllu.id("Pampa"), 4))
    rosa = ayllu.rosa.open_tab("/people")
    (choice, question, accept) = each(
      (test_tabs.role(:menuitem, "Disable"), "Disable Mamani?", "Disable"),
      (test_tabs.role(:menuitemradio, "Visitor"), "Make Mamani a visitor?", "Make them a visitor"),
    )

    for agrees in [false, true] {
      rosa.click("Change mamani@example.com")
      rosa.click(choice)
      expect rosa.is_visible(question)
        and rosa.has_text(css("dialog"), "Their waiting requests for seed will end")
      rosa.click(css("dialog button", text: if agrees { accept } else { "Cancel" }))
      expect (village.standing_of(ayllu.id("Maki")) is :unplanted) == agrees
      expect ayllu.quispe.send(Server.inbox.requests()).their_turn.is_empty() == agrees
    }
  })
}

test "a coordinator can't name another, or change their equals or an admin" with scenarios {
  play(() => {
    ((ann, _), _) = (invited("ann", :coordinator), invited("bo", :coordinator))
    inviting = Server.people.invite("cy", "cy@example.com", :coordinator)
    expect ann.send(inviting) fails e and e.kind is :forbidden
    for person in ann.send(Server.people.list()) {
      expect ann.send(Server.people.set_disabled(person.id, true)) fails e and e.kind is :forbidden
    }
  })
}

test "an admin can disable another, even the first, but not themselves" with scenarios {
  play(() => {
    ((ann, ann_id), first) = (invited("ann", :admin), signed_in("admin"))
    ann.send(Server.people.set_disabled(id_of(ann, "admin"), true))
    expect first.send(Server.people.list()) fails e and e.kind is :signed_out
    expect ann.send(Server.people.set_disabled(ann_id, true)) fails e and e.kind is :forbidden
  })
}

test "a newcomer is a visitor until a coordinator lets them in" with scenarios, test_tabs {
  play(() => {
    newcomer = open_tab("/")
    newcomer.click("Sign in")
    join_by_form(newcomer, "Quispe")
    expect newcomer.has_text(css(".alert"), "ask a coordinator to let you in")

    (rosa, _) = invited("Rosa", :coordinator)
    id = id_of(rosa, "Quispe")
    for call in [Server.people.set_role(id, :family), Server.people.let_in(id)] {
      expect signed_in("Quispe").send(call) fails e and e.kind is :forbidden
    }

    expect rosa.send(Server.people.set_role(id, :coordinator)) fails e and e.kind is :forbidden
    rosa.open_tab("/people").click("Let in quispe@example.com")
    expect becomes_true(15s, () => newcomer.count(css(".alert")) == 0)
  })
}

test "a Let in that arrives late only raises a visitor, whatever has been done to them since"
    with scenarios, test_tabs {
  play(() => {
    (_, (ann, _), admin) = (joined("bo"), invited("ann", :admin), signed_in("admin"))
    (tab, id) = (ann.open_tab("/people"), id_of(admin, "bo"))
    tab.set_network(:late_request(5s))
    tab.click("Let in bo@example.com")

    given = each(Role.visitor, Role.family, Role.coordinator, Role.admin)
    is_disabled = each(false, true)
    admin.send(Server.people.set_role(id, given))
    admin.send(Server.people.set_disabled(id, is_disabled))
    wait(20s)
    bo = admin.send(Server.people.list()).first_where(it => it.id == id) else panic("not listed")
    expect bo.role == if given is :visitor { Role.family } else { given }
    expect bo.is_disabled == is_disabled
  })
}

// The proofs about standings take the saved list of who has left as given.
test "a family counts again only once it's both enabled and let back in" with scenarios {
  play(() => {
    ayllu = community.settled()
    (id, huayro) = (id_of(ayllu.rosa, "Quispe"), ayllu.id("Huayro"))
    ayllu.rosa.send(Server.people.set_role(id, :visitor))
    ayllu.rosa.send(Server.people.set_disabled(id, true))

    letting_in = each(Server.people.set_role(id, :family), Server.people.let_in(id))
    var steps = [letting_in, Server.people.set_disabled(id, false)]
    if each(false, true) { steps.reverse() }
    ayllu.rosa.send(steps[0])
    expect village.standing_of(huayro) is :one_zone
    ayllu.rosa.send(steps[1])
    expect village.standing_of(huayro) is :protected
  })
}

fn marked(staff: TestClient) -> List<Text> {
  staff.send(Server.people.list()).filter(it => it.has_namesake).map(it => copy it.name).sorted()
}

fn rename_by_form(tab: BrowserTab, account_name: Str, name: Str) {
  tab.click("Change {email_of(account_name)}")
  tab.click("Rename")
  tab.type("New name", name)
  tab.click("Save")
}

test "People marks names that read alike, and a new name shows in old requests too"
    with scenarios, test_tabs {
  play(() => {
    ayllu = community.two_fields()
    offer = ayllu.mamani.send(Server.seed.offer(ayllu.id("Maki"), 10))
    _ = ayllu.quispe.send(Server.handovers.ask(offer, ayllu.id("Pampa"), 4))
    since = checkpoint()
    ayllu.rosa.send(Server.people.invite("quispe", email_of("second"), :family))
    anonymous().send(Server.reset.set_password(mailed_code("second", since), "a-password"))
    rosa = ayllu.rosa.open_tab("/people")
    expect rosa.texts(css("td", showing: "Same name")).sorted()
      == ["Quispe Same name", "quispe Same name"]

    rename_by_form(rosa, "Quispe", "Quispe Alto")
    expect rosa.is_visible("Quispe Alto") and not rosa.has_text(css("table"), "Same name")
    expect ayllu.mamani.open_tab("/seed").is_visible("Quispe Alto asks you for 4.")

    for person in ayllu.rosa.send(Server.people.list()) {
      renaming = Server.people.rename(person.id, Edit.of(person.name, "Mine"))
      expect ayllu.mamani.send(renaming) fails e and e.kind is :forbidden
    }
  })
}

test "the first admin's name can be changed, by them or a coordinator, and outlasts a restart"
    with scenarios, test_tabs {
  play(() => {
    (admin, (rosa, _)) = (signed_in("admin"), invited("Rosa", :coordinator))
    tab = (if each(true, false) { copy admin } else { rosa }).open_tab("/people")
    tab.click("Change admin@example.com")
    expect tab.texts(css("[role=menuitem], [role=menuitemradio]")) == ["Rename"]
    tab.press("escape")
    rename_by_form(tab, "admin", "Condori")
    kill()
    start([])
    expect admin.send(Server.account.my_name()) == "Condori"
  })
}

test "a new name is within the limits, and doesn't undo another coordinator's"
    with scenarios, test_tabs {
  play(() => {
    (admin, (rosa, id)) = (signed_in("admin"), invited("Rosa", :coordinator))
    tab = rosa.open_tab("/people")
    rename_by_form(tab, "Rosa", "a".repeat(101))
    expect tab.is_visible("Enter a name of up to 100 characters.")
    tab.type("New name", "\u{200f}")
    tab.click("Save")
    expect tab.is_visible("Enter a name that can be seen.")
    expect admin.send(Server.people.rename("nobody", Edit.of("Rosa", "Mine"))) fails e
      and e.kind is :not_found

    names = ["a".repeat(100), "b".repeat(100)]
    staff = [admin, copy rosa]
    replies = tasks.map_index(
      2,
      i => staff[i].post_call(Server.people.rename(id, Edit.of("Rosa", names[i]))),
    )
    saved = rosa.send(Server.account.my_name())
    expect replies.map(it => it.status() == 200) == names.map(it => it == saved)
      and names.has(saved)
  })
}

test "only the names of those who are let in, and not disabled, are marked" with scenarios {
  play(() => {
    (admin, _, (_, id)) = (signed_in("admin"), invited("Q'ello"), invited("bo"))
    _ = admin.send(Server.people.rename(id, Edit.of("bo", " Q’ELLO\u{200f}")))
    expect marked(admin) == [" Q’ELLO\u{200f}", "Q'ello"]
    admin.send(each(Server.people.set_disabled(id, true), Server.people.set_role(id, :visitor)))
    expect marked(admin).is_empty()
  })
}
