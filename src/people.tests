import calls { Edit }
import test_tabs { css, role }
import server/scenarios { TestClient, anonymous, checkpoint, wait }
import ./account { mailed_code, signed_in }
import ./commendations
import ./directory { Chosen }
import ./main { play }
import ./passes { holdings }
import ./people
import ./reset
import ./roles { Role }

// Returns someone whom the admin has invited, and their account's id.
pub fn invited(name: Str, role: Role = :member, department: Str = "") -> (TestClient, Text) {
  (admin, since, login) = (signed_in("admin"), checkpoint(), name.lower_ascii())
  admin.send(Server.people.invite(Profile { name, department }, "{login}@example.com", role))
  anonymous().send(Server.reset.set_password(mailed_code(login, since), "a-password"))
  (signed_in(login), id_of(admin, login))
}

// Returns the id of someone who can be thanked, but hasn't accepted.
pub fn only_invited(staff: TestClient, name: Str, department: Str = "") -> Text {
  login = name.lower_ascii().replace(" ", "")
  staff.send(Server.people.invite(Profile { name, department }, "{login}@example.com", :member))
  id_of(staff, login)
}

// Returns someone as a form would show them now, even if they've left.
pub fn chosen(staff: TestClient, id: Str) -> Chosen {
  account = staff.send(Server.people.list()).first_where(it => it.id == id) else panic("not listed")
  Chosen { person_id: id, name: account.profile.name, department: account.profile.department }
}

pub fn id_of(staff: TestClient, name: Str) -> Text {
  everyone = staff.send(Server.people.list())
  copy (everyone.first_where(it => it.email == "{name}@example.com") else panic("not listed")).id
}

test "an admin invites someone as a head, demotes them, and disables them"
    with scenarios, test_tabs {
  play(() => {
    (office, since) = (signed_in("admin").open_tab("/"), checkpoint())
    office.click("People")
    office.click("Invite someone")
    office.type("Their name", "ann")
    office.type("Their email", "ann@example.com")
    office.type("Their role", "Department head")
    office.click("Invite")
    anonymous().send(Server.reset.set_password(mailed_code("ann", since), "a-password"))

    ann = signed_in("ann")
    expect ann.send(Server.people.list()).size == 2
    office.click("Actions for ann@example.com")
    office.click("Change role to: Colleague")
    expect ann.send(Server.people.list()) fails e and e.kind is :forbidden
    office.click("Actions for ann@example.com")
    office.click("Mark as having left")
    office.click("They've left")
    expect ann.send(Server.people.list()) fails e and e.kind is :signed_out
  })
}

test "a head can't give a role, or change their equals or an admin" with scenarios {
  play(() => {
    ((ann, _), _) = (invited("ann", :head), invited("bo", :head))
    inviting = Server.people.invite(Profile { name: "cy" }, "cy@example.com", :head)
    expect ann.send(inviting) fails e and e.kind is :forbidden
    for person in ann.send(Server.people.list()) {
      expect ann.send(Server.people.set_disabled(person.id, true)) fails e and e.kind is :forbidden
    }
  })
}

test "an admin can disable another, even the first, but not themselves" with scenarios {
  play(() => {
    ((ann, ann_id), first) = (invited("ann", :admin), signed_in("admin"))
    ann.send(Server.people.set_disabled(id_of(ann, "admin"), true))
    expect first.send(Server.people.list()) fails e and e.kind is :signed_out
    expect ann.send(Server.people.set_disabled(ann_id, true)) fails e and e.kind is :forbidden
  })
}

test "a head corrects, resends and deletes an invitation" with scenarios, test_tabs {
  play(() => {
    mori = invited("mori", :head).0
    mori.send(Server.people.invite(Profile { name: "ito" }, "ito@example.com", :member))
    tab = mori.open_tab("/people")
    tab.click("Actions for ito@example.com")
    tab.click("Edit details")
    tab.type("Department", "Shipping")
    tab.click("Save")
    expect tab.texts(css("tbody tr")) == [
      "Admin admin@example.com Administrator Active",
      "ito Shipping ito@example.com Colleague Invited",
      "mori mori@example.com Department head Active",
    ]

    wait(1h)
    since = checkpoint()
    tab.click("Actions for ito@example.com")
    tab.click("Send the invitation again")
    code = mailed_code("ito", since)
    tab.click("Actions for ito@example.com")
    tab.click("Delete the invitation")
    expect tab.count(css("tbody tr")) == 2
    expect anonymous().send(Server.reset.set_password(code, "a-password")) fails _

    tab.click("Actions for admin@example.com")
    expect tab.texts(role(:menuitem)) == ["Edit details"]
  })
}

test "a new server's first screen leads its admin to the invitations" with scenarios, test_tabs {
  play(() => {
    tab = signed_in("admin").open_tab("/")
    tab.click("Invite your colleagues")
    expect tab.address() == "/people"
  })
}

test "inviting someone at another's address doesn't give them that person's points" with scenarios {
  play(() => {
    admin = signed_in("admin")
    admin.send(Server.people.invite(Profile { name: "sato" }, "sato@example.com", :head))
    sato = chosen(admin, id_of(admin, "sato"))
    id = admin.send(Server.commendations.post(sato, "Steel order", "Well done."))

    inviting = Server.people.invite(Profile { name: "ito" }, "Sato@example.com", :member)
    expect admin.send(inviting) fails e and e.message.contains("has already been invited")
    expect holdings(admin, id) == ["sato 100"]
  })
}

test "a resend that arrives late doesn't bring back a deleted invitation"
    with scenarios, test_tabs {
  play(() => {
    admin = signed_in("admin")
    admin.send(Server.people.invite(Profile { name: "sato" }, "stao@example.com", :admin))
    tab = admin.open_tab("/people")
    tab.click("Actions for stao@example.com")
    tab.set_network(:late_request(2s))
    tab.click("Send the invitation again")
    admin.send(Server.people.withdraw(id_of(admin, "stao")))
    wait(10s)
    expect admin.send(Server.people.list()).map(it => it.email) == ["admin@example.com"]
  })
}

type Meanwhile = renamed | demoted | left | deleted | accepted

test "a resend changes nobody's account, whatever has happened to it meanwhile"
    with scenarios, test_tabs {
  play(() => {
    (admin, sato, since) = (signed_in("admin"), Profile { name: "sato" }, checkpoint())
    admin.send(Server.people.invite(sato, "sato@example.com", :admin))
    (id, code, tab) = (id_of(admin, "sato"), mailed_code("sato", since), admin.open_tab("/people"))
    tab.click("Actions for sato@example.com")
    tab.set_network(:late_request(2s))
    tab.click("Send the invitation again")
    match each(Meanwhile.all) {
      :renamed =>
        _ = admin.send(Server.directory.correct(id, Edit.of(sato, Profile { name: "Ken" })))
      :demoted => admin.send(Server.people.set_role(id, :member))
      :left => admin.send(Server.people.set_disabled(id, true))
      :deleted => admin.send(Server.people.withdraw(id))
      :accepted => anonymous().send(Server.reset.set_password(code, "a-password"))
    }

    accounts = admin.send(Server.people.list())
    wait(10s)
    expect admin.send(Server.people.list()) == accounts
  })
}

test "a head can't resend an invitation to be a head" with scenarios {
  play(() => {
    (admin, (mori, _)) = (signed_in("admin"), invited("mori", :head))
    admin.send(Server.people.invite(Profile { name: "sato" }, "sato@example.com", :head))
    resending = Server.people.invite_again(id_of(admin, "sato"))
    expect mori.send(resending) fails e and e.kind is :forbidden
    admin.send(resending)
  })
}
