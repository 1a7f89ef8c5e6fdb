import calls { ExportCall }
import tasks
import server/scenarios { TestClient, checkpoint, kill, start, wait }
import ./main { play }
import ./people
import ./reading
import ./testing/accounts { chosen, hire, invite, own_id, signed_in }
import ./testing/desk { Desk, open_desk, out_of_date, papers }
import ./testing/inbox { mails_to }
import ./testing/points { commend, holdings, pass, pass_to }

with scenarios

test "points are passed on, and on again, and are still there after a restart" {
  play(() => {
    (sato, ito, abe) = (hire("sato"), hire("ito"), hire("abe"))
    id = commend(signed_in("admin"), sato)
    sato.send(pass(id, ito, 30))
    ito.send(pass(id, abe, 30))
    kill()
    start([])
    expect holdings(abe, id) == ["sato 70", "ito 0", "abe 30"]
  })
}

test "nobody passes on more than they hold" {
  play(() => {
    (head, sato, ito, abe) = (signed_in("admin"), hire("sato"), hire("ito"), hire("abe"))
    id = commend(head, sato)
    for outsider in [copy head, copy ito] {
      expect outsider.send(pass(id, abe, 1)) fails e
        and e.message == "You weren't given any points from this commendation."
    }

    sato.send(pass(id, ito, 30))
    expect ito.send(pass(id, abe, 31)) fails e
      and e.message == "Nothing was passed on, since you now hold only 30."
    sato.send(pass(id, abe, 70))
    expect sato.send(pass(id, hire("ono"), 1)) fails e
      and e.message == "Nothing was passed on, since you have no points left."
    expect holdings(sato, id) == ["sato 0", "ito 30", "abe 70"]
  })
}

test "a caller can't send part of a point, none or a negative number" {
  play(() => {
    (sato, ito) = (hire("sato"), hire("ito"))
    id = commend(signed_in("admin"), sato)
    call = pass(id, ito, 7)
    for points in ["2.5", "0", "-7", "101"] {
      body = call.body.replace(`"points":7`, "\"points\":{points}")
      expect sato.post_call(ExportCall { ..call, body }).status() == 400
    }

    expect holdings(sato, id) == ["sato 100"]
  })
}

test "a caller can't send a pass without a note" {
  play(() => {
    (sato, ito) = (hire("sato"), hire("ito"))
    id = commend(signed_in("admin"), sato)
    call = pass(id, ito, 7)
    for note in ["", " ", "\u{3000}"] {
      body = call.body.replace("Thanks.", note)
      expect sato.post_call(ExportCall { ..call, body }).status() == 400
    }

    expect holdings(sato, id) == ["sato 100"]
  })
}

test "points never go to someone in the diagram, even on another branch" {
  play(() => {
    (head, sato, ito, abe) = (signed_in("admin"), hire("sato"), hire("ito"), hire("abe"))
    id = commend(head, sato)
    sato.send(pass(id, ito, 30))
    sato.send(pass(id, abe, 70))
    for (there, name) in [(head, "Admin"), (sato, "sato"), (ito, "ito"), (abe, "abe")] {
      expect ito.send(pass(id, there, 1)) fails e
        and e.message == "{name} is already in this diagram."
    }

    // Each commendation has a diagram of its own.
    ito.send(pass(commend(head, ito), sato, 1))
  })
}

test "of four passes of 40 that are sent at once, exactly two go through" {
  play(() => {
    sato = hire("sato")
    id = commend(signed_in("admin"), sato)
    passes = ["ito", "abe", "ono", "oda"].map(name => pass(id, hire(name), 40))
    replies = simulate(only: [], () => tasks.map_index(passes.size, i => sato.post_call(passes[i])))
    expect replies.count(reply => reply.status() == 200) == 2
    expect sato.send(Server.reading.one(id)).branches.map(it => it.held) == [20, 40, 40]
  })
}

test "when two people thank the same clerk at once, only one pass goes through" {
  play(() => {
    givers = [hire("sato"), hire("ito")]
    id = commend(signed_in("admin"), givers[0])
    givers[0].send(pass(id, givers[1], 50))
    to_abe = pass(id, hire("abe"), 10)
    replies = simulate(only: [], () => tasks.map_index(2, i => givers[i].post_call(to_abe)))
    expect replies.count(reply => reply.status() == 200) == 1
    expect holdings(givers[0], id).size == 3
  })
}

test "a pass is saved once, even if the server crashes or its disk fails" {
  set_time_limit(5m)
  play(() => {
    (sato, ito) = (hire("sato"), hire("ito"))
    id = commend(signed_in("admin"), sato)
    (same_call, to_ito) = (sato.with_header("idempotency-key", "first-pass"), pass(id, ito, 30))
    _ = simulate(() => same_call.post_call(to_ito))
    same_call.send(to_ito)
    expect holdings(sato, id) == ["sato 70", "ito 30"]
  })
}

test "someone can be thanked before they first sign in, and then isn't deleted" {
  play(() => {
    (admin, sato) = (signed_in("admin"), hire("sato"))
    (ito_id, id) = (invite(admin, "ito").id, commend(admin, sato))
    sato.send(pass_to(id, chosen(signed_in("admin"), ito_id), 30, "Thanks."))
    expect admin.send(Server.people.withdraw(ito_id)) fails e
      and e.message == "They've already been thanked, so mark them as having left instead."
  })
}

test "someone who has left keeps their points, and gets no more" {
  play(() => {
    (admin, sato, ito) = (signed_in("admin"), hire("sato"), hire("ito"))
    ito_id = own_id(ito)
    (first, second) = (commend(admin, sato), commend(admin, sato))
    sato.send(pass(first, ito, 30))
    too_late = pass(second, ito, 30)
    admin.send(Server.people.set_disabled(ito_id, true))
    expect sato.send(too_late) fails e and e.message == "ito has left the company."
    expect holdings(sato, first) == ["sato 70", "ito 30"]
  })
}

// ## Several passes at once

test "passes that are sent together are ordinary passes, in the order listed" {
  play(() => {
    (desk, since) = (open_desk(hired: papers), checkpoint())
    desk.sato.send(desk.thank([
      desk.to("Ito", 20),
      desk.to("Abe", 16, "You found the typo."),
      desk.to("Ono", 16),
    ]))
    expect holdings(desk.mori, desk.id) == ["Sato 48", "Ito 20", "Abe 16", "Ono 16"]

    wait(1m)
    for (name, points, note) in [
      ("Ito", 20, "Thank you all."),
      ("Abe", 16, "You found the typo."),
      ("Ono", 16, "Thank you all."),
    ] {
      [mail] = mails_to(name, since) else panic("each should have one mail")
      expect mail.contains("Sato gave you {points} points.") and mail.contains(note)
    }

    change = Edit<Note>.of("Thank you all.", "You cleared customs.")
    _ = desk.sato.send(Server.passes.reword(desk.id, desk.ids["Ono"], change))
    expect desk.notes() == ["Thank you all.", "You found the typo.", "You cleared customs."]
  })
}

test "a blank note of their own gives way to the shared one, which may otherwise be blank" {
  play(() => {
    (desk, blank) = (open_desk(hired: papers), each("", " \u{3000}", "\u{200b}"))
    desk.sato.send(desk.thank([desk.to("Ito", 1, blank)]))
    desk.sato.send(
      desk.thank([desk.to("Abe", 1, "Quick work."), desk.to("Ono", 1, "Careful work.")], blank)
    )
    expect desk.notes() == ["Thank you all.", "Quick work.", "Careful work."]
  })
}

test "one fault refuses all the passes, and the refusal names the first helper at fault" {
  play(() => {
    (desk, ito) = (open_desk(hired: papers), signed_in("Ito"))
    desk.sato.send(desk.thank([desk.to("Ito", 20), desk.to("Abe", 16), desk.to("Ono", 16)]))
    desk.mori.send(Server.people.set_disabled(desk.ids["Oda"], true))
    wait(1m)

    (tanaka, since) = (desk.to("Tanaka", 5), checkpoint())
    for (call, refusal) in [
      (
        desk.thank([desk.to("Tanaka", 15), desk.to("Kato", 6)]),
        "Nothing was passed on, since you now hold only 20.",
      ),
      (desk.thank([tanaka, tanaka]), "Tanaka is listed twice."),
      (desk.thank([tanaka, desk.to("Abe", 5)]), "Abe is already in this diagram."),
      (desk.thank([tanaka, desk.to("Mori", 5)]), "Mori is already in this diagram."),
      (desk.thank([tanaka, desk.to("Oda", 5)]), "Oda has left the company."),
      (desk.thank([tanaka, desk.to("nobody", 5)]), "That person isn't in the directory."),
      (
        desk.thank([tanaka, desk.to("Abe", 5), desk.to("Oda", 5)]),
        "Abe is already in this diagram.",
      ),
      (
        desk.thank([desk.to("Tanaka", 5, "Quick work."), desk.to("Kato", 5)], "\u{200b}"),
        "Say what Kato did, in up to 600 characters.",
      ),
    ] {
      expect ito.send(call) fails e and e.message == refusal
    }

    // The parameters' types rule out no points and no helpers, so these are written by hand.
    two = desk.thank([tanaka, desk.to("Kato", 7)])
    no_helpers = "\{\"id\":\"{desk.id}\",\"passes\":[],\"note\":\"Thanks.\"}"
    for (body, refusal) in [
      (two.body.replace(`"points":7`, `"points":0`), "whole number"),
      (no_helpers, "1 to 20 helpers"),
    ] {
      reply = ito.post_call(ExportCall { ..two, body })
      expect reply.status() == 400 and reply.contains(refusal)
    }

    wait(1m)
    expect holdings(ito, desk.id) == ["Sato 48", "Ito 20", "Abe 16", "Ono 16"]
    expect since.outgoing_calls("MAIL").is_empty()

    ito.send(desk.thank([desk.to("Tanaka", 15), desk.to("Kato", 5)]))
    expect holdings(ito, desk.id) == ["Sato 48", "Ito 0", "Abe 16", "Ono 16", "Tanaka 15", "Kato 5"]
  })
}

test "of several faults in one helper, the refusal is of the first, at its field" {
  play(() => {
    desk = open_desk(hired: papers)
    desk.mori.send(Server.people.set_disabled(desk.ids["Oda"], true))

    // Each second pass is of too many points, and has no note unless it's given one here.
    (first, row) = (desk.to("Ito", 1, "Quick work."), "passes[1].helper.person_id")
    for (second, refusal, field) in [
      (desk.to("nobody", 100), "That person isn't in the directory.", row),
      (out_of_date(desk.to("Oda", 100)), "Oda has left the company.", row),
      (out_of_date(desk.to("Mori", 100)), "Ken · Metals is now Mori · Metals.", ""),
      (desk.to("Mori", 100), "Say what Mori did, in up to 600 characters.", "note"),
      (desk.to("Mori", 100, "Thanks."), "Mori is already in this diagram.", row),
      (desk.to("Ito", 100, "Thanks."), "Ito is listed twice.", row),
      (desk.to("Abe", 100, "Thanks."), "Nothing was passed on, since you now hold only 100.", ""),
    ] {
      expect desk.sato.send(desk.thank([first, second], "")) fails e
        and e.message.starts_with(refusal)
        and (e.field else "") == field
    }

    // Once a helper has changed, every other who has is named too, even one who has also left.
    changed = ["Abe", "nobody", "Oda"].map(name => out_of_date(desk.to(name, 1)))
    reply = desk.sato.post_call(desk.thank(changed))
    expect reply.contains("is now Abe · Papers") and reply.contains("is now Oda · Papers")
  })
}

// Sato sends both calls at once. Returns the holdings, and whether the first went through.
fn race(desk: Desk, calls: [ExportCall<()>]) -> (List<Text>, Bool) {
  replies = simulate(only: [], () => tasks.map_index(2, at => desk.sato.post_call(calls[at])))
  expect replies.map(reply => reply.status()).sorted() == [200, 400]
  (holdings(desk.sato, desk.id), replies[0].status() == 200)
}

test "of two pairs that come to more than is held, exactly one is saved" {
  play(() => {
    desk = open_desk(hired: papers)
    (held, is_first) = race(desk, [
      desk.thank([desk.to("Ito", 30), desk.to("Abe", 30)]),
      desk.thank([desk.to("Ono", 25), desk.to("Tanaka", 25)]),
    ])
    expect held
      == if is_first { ["Sato 40", "Ito 30", "Abe 30"] } else { ["Sato 50", "Ono 25", "Tanaka 25"] }
  })
}

test "of two pairs that have a helper in common, exactly one is saved" {
  play(() => {
    desk = open_desk(hired: papers)
    (held, is_first) = race(desk, [
      desk.thank([desk.to("Ito", 10), desk.to("Abe", 10)]),
      desk.thank([desk.to("Ono", 10), desk.to("Abe", 10)]),
    ])
    expect held == ["Sato 80", if is_first { "Ito 10" } else { "Ono 10" }, "Abe 10"]
  })
}

test "twenty helpers can be thanked at once, but not twenty-one" {
  set_time_limit(2m)
  play(() => {
    desk = open_desk(hired: papers)
    clerks = List.filled_by(21, at => chosen(desk.mori, invite(desk.mori, "Clerk {at}").id))
    ones = desk.thank(clerks[..20].map(helper => Pass { helper, points: 1 }))
    last = "\{\"person_id\":\"{clerks[20].person_id}\",\"name\":\"Clerk 20\",\"department\":\"\"}"
    body = ones.body.replace("[", "[\{\"helper\":{last},\"points\":1},")
    reply = desk.sato.post_call(ExportCall { ..ones, body })
    expect reply.status() == 400 and reply.contains("1 to 20 helpers")

    desk.sato.send(desk.thank(clerks[..20].map(helper => Pass { helper, points: 5 })))
    expect holdings(desk.sato, desk.id) == ["Sato 0"] + List.filled_by(20, at => "Clerk {at} 5")
  })
}
