// Scenes in which Ono's invitation has gone to a mistyped address, onno@example.com.
import calls { Edit, ExportCall }
import tasks
import test_tabs { css }
import server/scenarios {
  TestClient, anonymous, checkpoint, kill, move_clock, set_peer, start, wait,
}
import ../directory { Profile }
import ../main { play }
import ../people { Address }
import ../reset
import ../roles { Role }
import ../testing/accounts {
  accept, chosen, hire, id_of, invite, Invitee, own_id, reset_password, signed_in,
}
import ../testing/inbox { mailed_code, mails_to }
import ../testing/points { commend, holdings, pass, pass_to }

with scenarios

fn correction(
  id: Str,
  to: Text = "ono@example.com",
  from: Text = "onno@example.com",
) -> ExportCall<Address> {
  Server.people.correct_address(id, Edit.of(Address { email: from }, Address { email: to }))
}

test "an admin corrects an address, and the clerk gets his points and his mail" {
  play(() => {
    (admin, mori, sato, ito) = (signed_in("admin"), hire("mori", :head), hire("sato"), hire("ito"))
    Invitee { id: ono_id, code: old_code } = invite(admin, "ono", login: "onno")
    since = checkpoint()
    id = commend(mori, sato)
    sato.send(pass_to(id, chosen(signed_in("admin"), ono_id), 30, "You cleared customs."))
    for other in [copy mori, copy sato] {
      expect other.send(correction(ono_id)) fails e and e.kind is :forbidden
    }

    expect admin.send(correction(ono_id)).email == "ono@example.com"
    expect accept(old_code) fails e and e.code == "bad-link"
    code = mailed_code("ono", since)
    expect mails_to("ono", since)[0].contains("a week of being invited")
    kill()
    start([])
    accept(code)
    wait(1m)
    expect mails_to("ono", since).count(it => it.contains("You cleared customs.")) == 1
    expect mails_to("ono", since).size == 2 and mails_to("onno", since).is_empty()

    signed_in("ono").send(pass(id, ito, 10))
    expect ito.send(Server.directory.list()).count(it => it.name == "ono") == 1
    expect holdings(ito, id) == ["sato 70", "ono 20", "ito 10"]
    expect admin.send(correction(ono_id, "dai@example.com", from: "ono@example.com")) fails e
      and e.message == "They've accepted their invitation, so their address can't be changed."
  })
}

test "a correction keeps the entry and its role, and frees the old address" {
  play(() => {
    admin = signed_in("admin")
    id = invite(admin, "ono", each(Role.all), "Customs", login: "onno").id
    was = copy admin.send(Server.people.list())[1]
    _ = admin.send(correction(id))
    expect admin.send(Server.people.list())[1..]
      == [people.Account { ..was, email: "ono@example.com" }]
    expect invite(admin, "onno").id != id
  })
}

test "a new address is refused as an invitation's is, and that changes nothing" {
  play(() => {
    (admin, _, leaver_id) = (signed_in("admin"), hire("sato"), own_id(hire("leaver")))
    for name in ["ito", "abe"] { _ = invite(admin, name) }
    for id in [leaver_id, id_of(admin, "abe")] { admin.send(Server.people.set_disabled(id, true)) }
    Invitee { id, code } = invite(admin, "ono", login: "onno")
    start(["INVITE_DOMAINS=example.com"])
    (accounts, since) = (admin.send(Server.people.list()), checkpoint())
    for address in [
      "sato@example.com", "SATO@example.com", "ito@example.com", "Ito@Example.com",
      "leaver@example.com", "abe@example.com", "onno@example.com", "ONNO@example.com",
      "ono@home.test", "o no@example.com", "@example.com", "ono", "",
    ] {
      inviting = Server.people.invite(Profile { name: "new" }, address, :member)
      expect admin.send(inviting) fails expected
        and admin.send(correction(id, address)) fails e
        and e.message == expected.message
    }

    wait(1m)
    expect admin.send(Server.people.list()) == accounts and since.outgoing_calls("MAIL").is_empty()
    accept(code)
  })
}

test "a correction is refused for a leaver, a deleted invitation or an out-of-date form" {
  play(() => {
    admin = signed_in("admin")
    id = invite(admin, "ono", login: "onno").id
    admin.send(Server.people.set_disabled(id, true))
    expect admin.send(correction(id)) fails e and e.message == "That person has left the company."

    admin.send(Server.people.set_disabled(id, false))
    _ = admin.send(correction(id))
    expect admin.send(correction(id, "dai@example.com")) fails e and e.code == "changed_elsewhere"

    admin.send(Server.people.withdraw(id))
    expect admin.send(correction(id)) fails e and e.kind is :not_found
  })
}

test "no link that went to the old address works, and it can't ask for another" {
  play(() => {
    admin = signed_in("admin")
    Invitee { id, code: first_code } = invite(admin, "ono", login: "onno")
    wait(1h)
    since = checkpoint()
    anonymous().send(Server.reset.send_link("onno@example.com"))
    second_code = mailed_code("onno", since)

    // One more is still waiting for the relay when the address is corrected.
    set_peer("smtp", each(:down, :slow(20s)))
    admin.send(Server.people.invite_again(id))
    wait(1s)
    _ = admin.send(correction(id))
    set_peer("smtp", :ok)
    wait(1h)
    anonymous().send(Server.reset.send_link("onno@example.com"))
    wait(1m)
    for code in [first_code, second_code, mailed_code("onno", since)] {
      expect accept(code) fails e and e.code == "bad-link"
    }

    // The new address has been invited, and can have a lost link replaced.
    expect not mails_to("ono", since).is_empty()
    reset_password("ono")
  })
}

test "an invitation that has expired is renewed by a correction" {
  play(() => {
    admin = signed_in("admin")
    id = invite(admin, "ono", login: "onno").id
    move_clock(24h * 8)
    since = checkpoint()
    _ = admin.send(correction(id))
    code = mailed_code("ono", since)
    move_clock(24h * 6)
    accept(code)
  })
}

// Returns whether the correction went through. A positive `lead` starts it before the old link.
fn race_with_old_link(lead: Duration) -> Bool {
  var is_corrected = false
  play(() => {
    admin = signed_in("admin")
    Invitee { id, code } = invite(admin, "ono", login: "onno")
    since = checkpoint()
    (correcting, accepting) = tasks.all(
      () => {
        wait(max(-lead, 0s))
        admin.post_call(correction(id))
      },
      () => {
        wait(max(lead, 0s))
        anonymous().post_call(Server.reset.set_password(code, "a-password"))
      },
    )
    is_corrected = correcting.status() == 200
    expect correcting.status() < 500 and accepting.status() < 500
    expect is_corrected != (accepting.status() == 200)

    wait(1m)
    account = copy admin.send(Server.people.list())[1]
    expect account.is_invited == is_corrected
    expect account.email == if is_corrected { "ono@example.com" } else { "onno@example.com" }
    expect mails_to("ono", since).size == if is_corrected { 1 } else { 0 }
  })

  is_corrected
}

test "if the old link is used as the address is corrected, exactly one goes through" {
  set_time_limit(5m)
  var outcomes = Set<Bool>()
  for lead in [-500, -20, -8, -5, -3, -2, -1, 0, 1, 2, 3, 5] {
    outcomes.add(race_with_old_link(1ms * lead))
  }

  expect outcomes.size == 2
}

test "an admin corrects an address on the People screen, and is told why one is refused"
    with test_tabs {
  play(() => {
    (admin, _) = (signed_in("admin"), hire("sato"))
    _ = invite(admin, "ono", department: "Customs", login: "onno")
    (tab, since) = (admin.open_tab("/people"), checkpoint())
    tab.click("Actions for onno@example.com")
    tab.click("Correct the address")
    expect tab.value("Their email") == "onno@example.com"
    tab.type("Their email", "sato@example.com")
    tab.click("Save")
    expect tab.is_visible("That name or email address already has an account.")
    tab.type("Their email", "onno@example.com")
    tab.click("Save")
    expect tab.is_visible(
      "That address has already been invited. You can send its invitation again from the list."
    )

    tab.type("Their email", "ono@example.com")
    tab.click("Save")
    expect tab.is_visible("The invitation is on its way.") and not tab.is_visible("Their email")
    expect tab.texts(css("tbody tr"))[1] == "ono Customs ono@example.com Colleague Invited"
    accept(mailed_code("ono", since))
  })
}

test "a correction is offered only to an admin, for someone who hasn't accepted or left"
    with test_tabs {
  play(() => {
    (admin, mori) = (signed_in("admin"), hire("mori", :head))
    id = invite(admin, "ono", login: "onno").id
    (viewer, address, has_left) =
      each((copy mori, "onno", false), (copy admin, "mori", false), (copy admin, "onno", true))
    admin.send(Server.people.set_disabled(id, has_left))
    tab = viewer.open_tab("/people")
    tab.click("Actions for {address}@example.com")
    expect tab.is_visible("Edit details") and not tab.is_visible("Correct the address")
  })
}

test "an admin is told in Japanese that the invitation was accepted while they typed"
    with test_tabs {
  play(() => {
    admin = signed_in("admin")
    (code, tab) = (invite(admin, "ono", login: "onno").code, admin.open_tab("/people?lang=ja"))
    tab.click("onno@example.comの操作")
    tab.click("メールアドレスを訂正")
    tab.type("メールアドレス", "ono@example.com")
    accept(code)
    wait(2s)
    tab.click("保存")
    expect tab.is_visible("招待が承諾済みのため、メールアドレスは変更できません。")
  })
}
