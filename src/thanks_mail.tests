import server/scenarios { Checkpoint, checkpoint, last_as_reply, set_peer, wait }
import ./account { joined, signed_in }
import ./commendations { commend }
import ./main { play }
import ./passes { pass }

fn mails_to(name: Str, since: Checkpoint) -> List<Text> {
  since.outgoing_calls("MAIL {name}@example.com").map(call => copy last_as_reply([call]).body)
}

test "the recipient and each helper get one mail, and a refused pass sends none" with scenarios {
  play(() => {
    (sato, ito, abe, since) = (joined("sato"), joined("ito"), joined("abe"), checkpoint())
    id = commend(signed_in("admin"), sato)
    sato.send(pass(id, ito, 30, "You fixed the invoice."))
    expect ito.send(pass(id, abe, 31)) fails _
    wait(1m)

    [to_sato] = mails_to("sato", since) else panic("Sato should have one mail")
    [to_ito] = mails_to("ito", since) else panic("Ito should have one mail")
    expect to_sato.contains("Admin gave you 100 points.")
    expect to_ito.contains("sato gave you 30 points.") and to_ito.contains("You fixed the invoice.")
    expect to_ito.contains("https://app.example/commendations/{id}")
    expect mails_to("abe", since).is_empty()
  })
}

test "mail waits out an outage, and isn't sent for what's been withdrawn" with scenarios {
  play(() => {
    (head, sato, ito, since) = (signed_in("admin"), joined("sato"), joined("ito"), checkpoint())
    set_peer("smtp", :down)
    _ = commend(head, sato)
    head.send(Server.commendations.withdraw(commend(head, ito)))
    wait(1m)
    set_peer("smtp", :ok)
    wait(30m)
    expect mails_to("sato", since).size == 1 and mails_to("ito", since).is_empty()
  })
}
