import calls { Edit }
import test_tabs { css, role }
import server/scenarios { TestClient, anonymous, checkpoint, wait }
import ./commendations
import ./main { play }
import ./people
import ./testing/accounts {
  accept, chosen, correct_entry, hire, id_of, invite, Invitee, own_id, signed_in,
}
import ./testing/inbox { mailed_code }
import ./testing/points { holdings }

test "an admin invites someone as a head, demotes them, and disables them"
    with scenarios, test_tabs {
  play(() => {
    (office, since) = (signed_in("admin").open_tab("/"), checkpoint())
    office.click("People")
    office.click("Invite someone")
    office.type("Their name", "ann")
    office.type("Their email", "ann@example.com")
    office.type("Their role", "Department head")
    office.click("Invite")
    accept(mailed_code("ann", since))

    ann = signed_in("ann")
    expect ann.send(Server.people.list()).size == 2
    office.click("Actions for ann@example.com")
    office.click("Change role to: Colleague")
    expect ann.send(Server.people.list()) fails e and e.kind is :forbidden
    office.click("Actions for ann@example.com")
    office.click("Mark as having left")
    office.click("They've left")
    expect ann.send(Server.people.list()) fails e and e.kind is :signed_out
  })
}

test "a head can't give a role, or change their equals or an admin" with scenarios {
  play(() => {
    (ann, _) = (hire("ann", :head), hire("bo", :head))
    inviting = Server.people.invite(Profile { name: "cy" }, "cy@example.com", :head)
    expect ann.send(inviting) fails e and e.kind is :forbidden
    for person in ann.send(Server.people.list()) {
      expect ann.send(Server.people.set_disabled(person.id, true)) fails e and e.kind is :forbidden
    }
  })
}

test "an admin can disable another, even the first, but not themselves" with scenarios {
  play(() => {
    (ann, first) = (hire("ann", :admin), signed_in("admin"))
    ann_id = own_id(ann)
    ann.send(Server.people.set_disabled(id_of(ann, "admin"), true))
    expect first.send(Server.people.list()) fails e and e.kind is :signed_out
    expect ann.send(Server.people.set_disabled(ann_id, true)) fails e and e.kind is :forbidden
  })
}

test "a head corrects, resends and deletes an invitation" with scenarios, test_tabs {
  play(() => {
    mori = hire("mori", :head)
    _ = invite(mori, "ito")
    tab = mori.open_tab("/people")
    tab.click("Actions for ito@example.com")
    tab.click("Edit details")
    tab.type("Department", "Shipping")
    tab.click("Save")
    expect tab.texts(css("tbody tr")) == [
      "Admin admin@example.com Administrator Active",
      "ito Shipping ito@example.com Colleague Invited",
      "mori mori@example.com Department head Active",
    ]

    wait(1h)
    since = checkpoint()
    tab.click("Actions for ito@example.com")
    tab.click("Send the invitation again")
    code = mailed_code("ito", since)
    tab.click("Actions for ito@example.com")
    tab.click("Delete the invitation")
    expect tab.count(css("tbody tr")) == 2
    expect accept(code) fails _

    tab.click("Actions for admin@example.com")
    expect tab.texts(role(:menuitem)) == ["Edit details"]
  })
}

test "a new server's first screen leads its admin to the invitations" with scenarios, test_tabs {
  play(() => {
    tab = signed_in("admin").open_tab("/")
    tab.click("Invite your colleagues")
    expect tab.address() == "/people"
  })
}

test "inviting someone at another's address doesn't give them that person's points" with scenarios {
  play(() => {
    admin = signed_in("admin")
    sato = chosen(admin, invite(admin, "sato", :head).id)
    id = admin.send(Server.commendations.post(sato, "Steel order", "Well done."))

    inviting = Server.people.invite(Profile { name: "ito" }, "Sato@example.com", :member)
    expect admin.send(inviting) fails e and e.message.contains("has already been invited")
    expect holdings(admin, id) == ["sato 100"]
  })
}

test "a resend that arrives late doesn't bring back a deleted invitation"
    with scenarios, test_tabs {
  play(() => {
    admin = signed_in("admin")
    id = invite(admin, "sato", :admin, login: "stao").id
    tab = admin.open_tab("/people")
    tab.click("Actions for stao@example.com")
    tab.set_network(:late_request(2s))
    tab.click("Send the invitation again")
    admin.send(Server.people.withdraw(id))
    wait(10s)
    expect admin.send(Server.people.list()).map(it => it.email) == ["admin@example.com"]
  })
}

type Meanwhile = renamed | demoted | left | deleted | accepted

test "a resend changes nobody's account, whatever has happened to it meanwhile"
    with scenarios, test_tabs {
  play(() => {
    admin = signed_in("admin")
    Invitee { id, code } = invite(admin, "sato", :admin)
    tab = admin.open_tab("/people")
    tab.click("Actions for sato@example.com")
    tab.set_network(:late_request(2s))
    tab.click("Send the invitation again")
    match each(Meanwhile.all) {
      :renamed => correct_entry(admin, id, "Ken")
      :demoted => admin.send(Server.people.set_role(id, :member))
      :left => admin.send(Server.people.set_disabled(id, true))
      :deleted => admin.send(Server.people.withdraw(id))
      :accepted => accept(code)
    }

    accounts = admin.send(Server.people.list())
    wait(10s)
    expect admin.send(Server.people.list()) == accounts
  })
}

test "a head can't resend an invitation to be a head" with scenarios {
  play(() => {
    (admin, mori) = (signed_in("admin"), hire("mori", :head))
    resending = Server.people.invite_again(invite(admin, "sato", :head).id)
    expect mori.send(resending) fails e and e.kind is :forbidden
    admin.send(resending)
  })
}
