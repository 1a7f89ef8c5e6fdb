import tasks
import server/scenarios {
  Checkpoint, anonymous, checkpoint, kill, last_as_reply, set_peer, start, wait,
}
import ./account { joined, mailed_code, signed_in }
import ./commendations { commend }
import ./directory { Profile }
import ./main { play }
import ./passes { pass, pass_to }
import ./people { chosen, id_of, invited }
import ./reset

pub fn mails_to(name: Str, since: Checkpoint) -> List<Text> {
  since.outgoing_calls("MAIL {name}@example.com").map(call => copy last_as_reply([call]).body)
}

test "the recipient and each helper get one mail, and a refused pass sends none" with scenarios {
  play(() => {
    (sato, ito, abe, since) = (joined("sato"), joined("ito"), joined("abe"), checkpoint())
    id = commend(signed_in("admin"), sato)
    sato.send(pass(id, ito, 30, "You fixed the invoice."))
    expect ito.send(pass(id, abe, 31)) fails _
    wait(1m)

    [to_sato] = mails_to("sato", since) else panic("Sato should have one mail")
    [to_ito] = mails_to("ito", since) else panic("Ito should have one mail")
    expect to_sato.contains("Admin gave you 100 points.")
    expect to_ito.contains("sato gave you 30 points.") and to_ito.contains("You fixed the invoice.")
    expect to_ito.contains("https://app.example/commendations/{id}")
    expect mails_to("abe", since).is_empty()
  })
}

test "mail waits out an outage, and isn't sent for what's been withdrawn" with scenarios {
  play(() => {
    (head, sato, ito, since) = (signed_in("admin"), joined("sato"), joined("ito"), checkpoint())
    set_peer("smtp", :down)
    _ = commend(head, sato)
    head.send(Server.commendations.withdraw(commend(head, ito)))
    wait(1m)
    set_peer("smtp", :ok)
    wait(30m)
    expect mails_to("sato", since).size == 1 and mails_to("ito", since).is_empty()
  })
}

// Returns their id, and the code with which they can accept.
pub fn invite(name: Str) -> (Text, Text) {
  (admin, since) = (signed_in("admin"), checkpoint())
  admin.send(Server.people.invite(Profile { name }, "{name}@example.com", :member))
  (id_of(admin, name), mailed_code(name, since))
}

test "an invited address is told nothing until it accepts, and then everything once"
    with scenarios {
  play(() => {
    (admin, sato, (ito_id, code)) = (signed_in("admin"), joined("sato"), invite("ito"))
    ((_, abes_code), since) = (invite("abe"), checkpoint())
    sato.send(pass_to(commend(admin, sato), chosen(admin, ito_id), 30, "You fixed the invoice."))
    _ = admin.send(
      Server.commendations.post(chosen(admin, ito_id), "A secret deal", "You kept it quiet.")
    )
    anonymous().send(Server.reset.set_password(abes_code, "a-password"))
    kill()
    start([])
    wait(24h * 4)  // This is longer than a queue keeps trying.
    expect mails_to("sato", since).size == 1 and mails_to("ito", since).is_empty()
    expect since.places_reached("A secret deal").is_empty()

    anonymous().send(Server.reset.set_password(code, "a-password"))
    wait(1m)
    mails = mails_to("ito", since)
    expect mails.size == 2 and mails.count(it => it.contains("You fixed the invoice.")) == 1
    expect since.places_reached("A secret deal") == [:mail("ito@example.com")]

    // A forgotten password is replaced by the same route.
    later = checkpoint()
    anonymous().send(Server.reset.send_link("ito@example.com"))
    anonymous().send(Server.reset.set_password(mailed_code("ito", later), "another-password"))
    wait(1m)
    expect mails_to("ito", later).size == 1
  })
}

test "someone who is thanked just as they accept gets one mail" with scenarios {
  play(() => {
    (admin, (ito_id, code)) = (signed_in("admin"), invite("ito"))
    since = checkpoint()
    set_peer("smtp", each(:ok, :down))
    (ito, delay) = (chosen(admin, ito_id), each(0ms, 5ms, 500ms))
    _ = tasks.all(
      () => anonymous().send(Server.reset.set_password(code, "a-password")),
      () => {
        wait(delay)
        admin.send(Server.commendations.post(ito, "Steel order", "Well done."))
      },
    )
    set_peer("smtp", :ok)
    wait(5m)
    expect mails_to("ito", since).size == 1
  })
}

test "someone who leaves while their mail is waiting doesn't get it" with scenarios {
  play(() => {
    (admin, sato, (ito, ito_id)) = (signed_in("admin"), joined("sato"), invited("ito"))
    since = checkpoint()
    set_peer("smtp", :down)
    sato.send(pass(commend(admin, sato), ito, 30))
    admin.send(Server.people.set_disabled(ito_id, true))
    set_peer("smtp", :ok)
    wait(30m)
    expect mails_to("sato", since).size == 1 and mails_to("ito", since).is_empty()
  })
}

test "a late mail says what they were given, and not what's left" with scenarios {
  play(() => {
    (sato, ito, since) = (joined("sato"), joined("ito"), checkpoint())
    set_peer("smtp", :down)
    sato.send(pass(commend(signed_in("admin"), sato), ito, 30))
    set_peer("smtp", :ok)
    wait(30m)
    expect mails_to("sato", since)[0].lines()[..2]
      == ["Adminさんから100ポイントが届きました。", "Admin gave you 100 points."]
  })
}
