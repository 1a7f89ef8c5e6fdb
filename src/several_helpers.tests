// Scenes in which someone sends the server several passes at once.
import calls { Edit, ExportCall }
import tasks
import server/scenarios { TestClient, checkpoint, wait }
import ./main { play }
import ./passes { Note, Pass }
import ./people
import ./testing/accounts { chosen, invite, signed_in }
import ./testing/desk { Desk, open_desk, papers }
import ./testing/inbox { mails_to }
import ./testing/points { holdings }

with scenarios

test "passes that are sent together are ordinary passes, in the order listed" {
  play(() => {
    (desk, since) = (open_desk(hired: papers), checkpoint())
    desk.sato.send(desk.thank([
      desk.to("Ito", 20),
      desk.to("Abe", 16, "You found the typo."),
      desk.to("Ono", 16),
    ]))
    expect holdings(desk.mori, desk.id) == ["Sato 48", "Ito 20", "Abe 16", "Ono 16"]

    wait(1m)
    for (name, points, note) in [
      ("Ito", 20, "Thank you all."),
      ("Abe", 16, "You found the typo."),
      ("Ono", 16, "Thank you all."),
    ] {
      [mail] = mails_to(name, since) else panic("each should have one mail")
      expect mail.contains("Sato gave you {points} points.") and mail.contains(note)
    }

    change = Edit<Note>.of("Thank you all.", "You cleared customs.")
    _ = desk.sato.send(Server.passes.reword(desk.id, desk.ids["Ono"], change))
    expect desk.notes() == ["Thank you all.", "You found the typo.", "You cleared customs."]
  })
}

test "a blank note of their own gives way to the shared one, which may otherwise be blank" {
  play(() => {
    (desk, blank) = (open_desk(hired: papers), each("", " \u{3000}", "\u{200b}"))
    desk.sato.send(desk.thank([desk.to("Ito", 1, blank)]))
    desk.sato.send(
      desk.thank([desk.to("Abe", 1, "Quick work."), desk.to("Ono", 1, "Careful work.")], blank)
    )
    expect desk.notes() == ["Thank you all.", "Quick work.", "Careful work."]
  })
}

test "one fault refuses all the passes, and the refusal names the first helper at fault" {
  play(() => {
    (desk, ito) = (open_desk(hired: papers), signed_in("Ito"))
    desk.sato.send(desk.thank([desk.to("Ito", 20), desk.to("Abe", 16), desk.to("Ono", 16)]))
    desk.mori.send(Server.people.set_disabled(desk.ids["Oda"], true))
    wait(1m)

    (tanaka, since) = (desk.to("Tanaka", 5), checkpoint())
    for (call, refusal) in [
      (
        desk.thank([desk.to("Tanaka", 15), desk.to("Kato", 6)]),
        "Nothing was passed on, since you now hold only 20.",
      ),
      (desk.thank([tanaka, tanaka]), "Tanaka is listed twice."),
      (desk.thank([tanaka, desk.to("Abe", 5)]), "Abe is already in this diagram."),
      (desk.thank([tanaka, desk.to("Mori", 5)]), "Mori is already in this diagram."),
      (desk.thank([tanaka, desk.to("Oda", 5)]), "Oda has left the company."),
      (desk.thank([tanaka, desk.to("nobody", 5)]), "That person isn't in the directory."),
      (
        desk.thank([tanaka, desk.to("Abe", 5), desk.to("Oda", 5)]),
        "Abe is already in this diagram.",
      ),
      (
        desk.thank([desk.to("Tanaka", 5, "Quick work."), desk.to("Kato", 5)], "\u{200b}"),
        "Say what Kato did, in up to 600 characters.",
      ),
    ] {
      expect ito.send(call) fails e and e.message == refusal
    }

    // The parameters' types rule out no points and no helpers, so these are written by hand.
    two = desk.thank([tanaka, desk.to("Kato", 7)])
    no_helpers = "\{\"id\":\"{desk.id}\",\"passes\":[],\"note\":\"Thanks.\"}"
    for (body, refusal) in [
      (two.body.replace(`"points":7`, `"points":0`), "whole number"),
      (no_helpers, "1 to 20 helpers"),
    ] {
      reply = ito.post_call(ExportCall { ..two, body })
      expect reply.status() == 400 and reply.contains(refusal)
    }

    wait(1m)
    expect holdings(ito, desk.id) == ["Sato 48", "Ito 20", "Abe 16", "Ono 16"]
    expect since.outgoing_calls("MAIL").is_empty()

    ito.send(desk.thank([desk.to("Tanaka", 15), desk.to("Kato", 5)]))
    expect holdings(ito, desk.id) == ["Sato 48", "Ito 0", "Abe 16", "Ono 16", "Tanaka 15", "Kato 5"]
  })
}

// Sato sends both calls at once. Returns the holdings, and whether the first went through.
fn race(desk: Desk, calls: [ExportCall<()>]) -> (List<Text>, Bool) {
  replies = simulate(only: [], () => tasks.map_index(2, at => desk.sato.post_call(calls[at])))
  expect replies.map(reply => reply.status()).sorted() == [200, 400]
  (holdings(desk.sato, desk.id), replies[0].status() == 200)
}

test "of two pairs that come to more than is held, exactly one is saved" {
  play(() => {
    desk = open_desk(hired: papers)
    (held, is_first) = race(desk, [
      desk.thank([desk.to("Ito", 30), desk.to("Abe", 30)]),
      desk.thank([desk.to("Ono", 25), desk.to("Tanaka", 25)]),
    ])
    expect held
      == if is_first { ["Sato 40", "Ito 30", "Abe 30"] } else { ["Sato 50", "Ono 25", "Tanaka 25"] }
  })
}

test "of two pairs that have a helper in common, exactly one is saved" {
  play(() => {
    desk = open_desk(hired: papers)
    (held, is_first) = race(desk, [
      desk.thank([desk.to("Ito", 10), desk.to("Abe", 10)]),
      desk.thank([desk.to("Ono", 10), desk.to("Abe", 10)]),
    ])
    expect held == ["Sato 80", if is_first { "Ito 10" } else { "Ono 10" }, "Abe 10"]
  })
}

test "twenty helpers can be thanked at once, but not twenty-one" {
  set_time_limit(2m)
  play(() => {
    desk = open_desk(hired: papers)
    clerks = List.filled_by(21, at => chosen(desk.mori, invite(desk.mori, "Clerk {at}").id))
    ones = desk.thank(clerks[..20].map(helper => Pass { helper, points: 1 }))
    last = "\{\"person_id\":\"{clerks[20].person_id}\",\"name\":\"Clerk 20\",\"department\":\"\"}"
    body = ones.body.replace("[", "[\{\"helper\":{last},\"points\":1},")
    reply = desk.sato.post_call(ExportCall { ..ones, body })
    expect reply.status() == 400 and reply.contains("1 to 20 helpers")

    desk.sato.send(desk.thank(clerks[..20].map(helper => Pass { helper, points: 5 })))
    expect holdings(desk.sato, desk.id) == ["Sato 0"] + List.filled_by(20, at => "Clerk {at} 5")
  })
}
