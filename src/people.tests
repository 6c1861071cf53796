import test_tabs { open_tab }
import server/scenarios { TestClient, anonymous, becomes_true, checkpoint }
import ./account { director, join_by_form, mailed_code, signed_in }
import ./main { play }
import ./people
import ./reset
import ./roles { Role }

// Returns someone whom the director has invited, and their account's id.
pub fn invited(name: Str, role: Role = :waiting) -> (TestClient, Text) {
  (office, since) = (director(), checkpoint())
  office.send(Server.people.invite(name, "{name}@example.com".lower_ascii(), role))
  anonymous().send(Server.reset.set_password(mailed_code(name, since), "a-password"))
  (signed_in(name), account_id(office, name))
}

pub fn account_id(office: TestClient, name: Str) -> Text {
  email = "{name}@example.com".lower_ascii()
  everyone = office.send(Server.people.list())
  copy (everyone.first_where(person => person.email == email) else panic("not listed")).id
}

test "the director invites a teacher, makes them a judge, and disables them"
    with scenarios, test_tabs {
  play(() => {
    (office, since) = (director().open_tab("/people"), checkpoint())
    office.click("Invite someone")
    office.type("Their name", "ann")
    office.type("Their email", "ann@example.com")
    office.click("Invite")
    anonymous().send(Server.reset.set_password(mailed_code("ann", since), "a-password"))

    ann = signed_in("ann")
    expect ann.send(Server.account.me()).role is :teacher
    office.click("Change ann")
    office.click("Make judge")
    expect ann.send(Server.account.me()).role is :judge
    office.click("Change ann")
    office.click("Disable")
    expect ann.send(Server.account.me()) fails e and e.kind is :signed_out
  })
}

test "someone who joins waits until the director gives them a role" with scenarios, test_tabs {
  play(() => {
    tab = open_tab("/")
    join_by_form(tab, "ann")
    expect tab.is_visible("You've joined. The director will give you a role soon.")

    office = director()
    office.send(Server.people.set_role(account_id(office, "ann"), :teacher))
    expect becomes_true(15s, () => tab.is_visible("The contest hasn't been set up yet."))
  })
}

test "only a director can invite, list or change people" with scenarios {
  play(() => {
    (ann, ann_id) = invited("ann", each(Role.waiting, :teacher, :judge))
    inviting = Server.people.invite("cy", "cy@example.com", :teacher)
    expect ann.send(inviting) fails e and e.kind is :forbidden
    expect ann.send(Server.people.list()) fails e and e.kind is :forbidden
    expect ann.send(Server.people.set_role(ann_id, :director)) fails e and e.kind is :forbidden
  })
}

test "a director can disable another, even the first, but not themselves" with scenarios {
  play(() => {
    ((ann, ann_id), first) = (invited("ann", :director), director())
    ann.send(Server.people.set_disabled(account_id(ann, "director"), true))
    expect first.send(Server.people.list()) fails e and e.kind is :signed_out
    expect ann.send(Server.people.set_disabled(ann_id, true)) fails e and e.kind is :forbidden
  })
}
