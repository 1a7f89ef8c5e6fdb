import tasks
import server/scenarios {
  Checkpoint, anonymous, checkpoint, kill, last_as_reply, set_peer, start, wait,
}
import ./commendations
import ./main { play }
import ./people
import ./testing/accounts {
  accept, chosen, hire, invite, Invitee, own_id, reset_password, signed_in,
}
import ./testing/inbox { mails_to }
import ./testing/points { commend, pass, pass_to }

test "the recipient and each helper get one mail, and a refused pass sends none" with scenarios {
  play(() => {
    (sato, ito, abe, since) = (hire("sato"), hire("ito"), hire("abe"), checkpoint())
    id = commend(signed_in("admin"), sato)
    sato.send(pass(id, ito, 30, "You fixed the invoice."))
    expect ito.send(pass(id, abe, 31)) fails _
    wait(1m)

    [to_sato] = mails_to("sato", since) else panic("Sato should have one mail")
    [to_ito] = mails_to("ito", since) else panic("Ito should have one mail")
    expect to_sato.contains("Admin gave you 100 points.")
    expect to_ito.contains("sato gave you 30 points.") and to_ito.contains("You fixed the invoice.")
    expect to_ito.contains("https://app.example/commendations/{id}")
    expect mails_to("abe", since).is_empty()
  })
}

test "mail waits out an outage, and isn't sent for what's been withdrawn" with scenarios {
  play(() => {
    (head, sato, ito, since) = (signed_in("admin"), hire("sato"), hire("ito"), checkpoint())
    set_peer("smtp", :down)
    _ = commend(head, sato)
    head.send(Server.commendations.withdraw(commend(head, ito)))
    wait(1m)
    set_peer("smtp", :ok)
    wait(30m)
    expect mails_to("sato", since).size == 1 and mails_to("ito", since).is_empty()
  })
}

test "an invited address is told nothing until it accepts, and then everything once"
    with scenarios {
  play(() => {
    (admin, sato) = (signed_in("admin"), hire("sato"))
    Invitee { id: ito_id, code } = invite(admin, "ito")
    (abes_code, since) = (invite(admin, "abe").code, checkpoint())
    sato.send(pass_to(commend(admin, sato), chosen(admin, ito_id), 30, "You fixed the invoice."))
    _ = admin.send(
      Server.commendations.post(chosen(admin, ito_id), "A secret deal", "You kept it quiet.")
    )
    accept(abes_code)
    kill()
    start([])
    wait(24h * 4)  // This is longer than a queue keeps trying.
    expect mails_to("sato", since).size == 1 and mails_to("ito", since).is_empty()
    expect since.places_reached("A secret deal").is_empty()

    accept(code)
    wait(1m)
    mails = mails_to("ito", since)
    expect mails.size == 2 and mails.count(it => it.contains("You fixed the invoice.")) == 1
    expect since.places_reached("A secret deal") == [:mail("ito@example.com")]

    // A forgotten password is replaced by the same route.
    later = checkpoint()
    reset_password("ito", "another-password")
    wait(1m)
    expect mails_to("ito", later).size == 1
  })
}

test "someone who is thanked just as they accept gets one mail" with scenarios {
  play(() => {
    admin = signed_in("admin")
    Invitee { id: ito_id, code } = invite(admin, "ito")
    since = checkpoint()
    set_peer("smtp", each(:ok, :down))
    (ito, delay) = (chosen(admin, ito_id), each(0ms, 5ms, 500ms))
    _ = tasks.all(
      () => accept(code),
      () => {
        wait(delay)
        admin.send(Server.commendations.post(ito, "Steel order", "Well done."))
      },
    )
    set_peer("smtp", :ok)
    wait(5m)
    expect mails_to("ito", since).size == 1
  })
}

test "someone who leaves while their mail is waiting doesn't get it" with scenarios {
  play(() => {
    (admin, sato, ito) = (signed_in("admin"), hire("sato"), hire("ito"))
    ito_id = own_id(ito)
    since = checkpoint()
    set_peer("smtp", :down)
    sato.send(pass(commend(admin, sato), ito, 30))
    admin.send(Server.people.set_disabled(ito_id, true))
    set_peer("smtp", :ok)
    wait(30m)
    expect mails_to("sato", since).size == 1 and mails_to("ito", since).is_empty()
  })
}

test "a late mail says what they were given, and not what's left" with scenarios {
  play(() => {
    (sato, ito, since) = (hire("sato"), hire("ito"), checkpoint())
    set_peer("smtp", :down)
    sato.send(pass(commend(signed_in("admin"), sato), ito, 30))
    set_peer("smtp", :ok)
    wait(30m)
    expect mails_to("sato", since)[0].lines()[..2]
      == ["Adminさんから100ポイントが届きました。", "Admin gave you 100 points."]
  })
}
