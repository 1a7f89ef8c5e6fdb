// Scenes in which someone sends the server several passes at once.
import calls { Edit, ExportCall }
import tasks
import server/scenarios { TestClient, checkpoint, wait }
import ./directory { Chosen }
import ./main { play }
import ./passes { Note, Pass, Passes, Points, Words }
import ./people
import ./reading
import ./testing/accounts { chosen, hire, invite, own_id, signed_in }
import ./testing/inbox { mails_to }
import ./testing/points { commend, holdings }

with scenarios

// Mori has commended Sato, who still holds all the points.
pub data Desk { id: Text, mori: TestClient, sato: TestClient, ids: Map<Text, Text> }

pub fn open_desk() -> Desk {
  (mori, sato) = (hire("mori", :head), hire("sato"))
  mori_id = own_id(mori)
  var ids = Map.of(
    ["ito", "abe", "ono", "tanaka", "kato", "oda"],
    name => (Text(name), own_id(hire(name, department: "Papers"))),
  )
  ids["mori"] = mori_id
  Desk { id: commend(mori, sato), mori, sato, ids }
}

pub fn Desk.to(self, name: Str, points: Points, own_note: Words = "") -> Pass {
  stranger = Chosen { person_id: name, name, department: "" }
  Pass { helper: @ids.get(name).map(id => chosen(@mori, id)) else stranger, points, own_note }
}

pub fn Desk.thank(self, passes: Passes, note: Words = "Thank you all.") -> ExportCall<()> {
  Server.passes.pass_on(@id, passes, note)
}

pub fn Desk.notes(self) -> List<Text> {
  @sato.send(Server.reading.one(@id)).branches[1..].map(it => Text(it.note))
}

test "passes that are sent together are ordinary passes, in the order listed" {
  play(() => {
    (desk, since) = (open_desk(), checkpoint())
    desk.sato.send(desk.thank([
      desk.to("ito", 20),
      desk.to("abe", 16, "You found the typo."),
      desk.to("ono", 16),
    ]))
    expect holdings(desk.mori, desk.id) == ["sato 48", "ito 20", "abe 16", "ono 16"]

    wait(1m)
    for (name, points, note) in [
      ("ito", 20, "Thank you all."),
      ("abe", 16, "You found the typo."),
      ("ono", 16, "Thank you all."),
    ] {
      [mail] = mails_to(name, since) else panic("each should have one mail")
      expect mail.contains("sato gave you {points} points.") and mail.contains(note)
    }

    change = Edit<Note>.of("Thank you all.", "You cleared customs.")
    _ = desk.sato.send(Server.passes.reword(desk.id, desk.to("ono", 1).helper.person_id, change))
    expect desk.notes() == ["Thank you all.", "You found the typo.", "You cleared customs."]
  })
}

test "a blank note of their own gives way to the shared one, which may otherwise be blank" {
  play(() => {
    (desk, blank) = (open_desk(), each("", " \u{3000}", "\u{200b}"))
    desk.sato.send(desk.thank([desk.to("ito", 1, blank)]))
    desk.sato.send(
      desk.thank([desk.to("abe", 1, "Quick work."), desk.to("ono", 1, "Careful work.")], blank)
    )
    expect desk.notes() == ["Thank you all.", "Quick work.", "Careful work."]
  })
}

test "one fault refuses all the passes, and the refusal names the first helper at fault" {
  play(() => {
    (desk, ito) = (open_desk(), signed_in("ito"))
    desk.sato.send(desk.thank([desk.to("ito", 20), desk.to("abe", 16), desk.to("ono", 16)]))
    desk.mori.send(Server.people.set_disabled(desk.to("oda", 1).helper.person_id, true))
    wait(1m)

    (tanaka, since) = (desk.to("tanaka", 5), checkpoint())
    for (call, refusal) in [
      (
        desk.thank([desk.to("tanaka", 15), desk.to("kato", 6)]),
        "Nothing was passed on, since you now hold only 20.",
      ),
      (desk.thank([tanaka, tanaka]), "tanaka is listed twice."),
      (desk.thank([tanaka, desk.to("abe", 5)]), "abe is already in this diagram."),
      (desk.thank([tanaka, desk.to("mori", 5)]), "mori is already in this diagram."),
      (desk.thank([tanaka, desk.to("oda", 5)]), "oda has left the company."),
      (desk.thank([tanaka, desk.to("nobody", 5)]), "That person isn't in the directory."),
      (
        desk.thank([tanaka, desk.to("abe", 5), desk.to("oda", 5)]),
        "abe is already in this diagram.",
      ),
      (
        desk.thank([desk.to("tanaka", 5, "Quick work."), desk.to("kato", 5)], "\u{200b}"),
        "Say what kato did, in up to 600 characters.",
      ),
    ] {
      expect ito.send(call) fails e and e.message == refusal
    }

    // The parameters' types rule out no points and no helpers, so these are written by hand.
    two = desk.thank([tanaka, desk.to("kato", 7)])
    no_helpers = "\{\"id\":\"{desk.id}\",\"passes\":[],\"note\":\"Thanks.\"}"
    for (body, refusal) in [
      (two.body.replace(`"points":7`, `"points":0`), "whole number"),
      (no_helpers, "1 to 20 helpers"),
    ] {
      reply = ito.post_call(ExportCall { ..two, body })
      expect reply.status() == 400 and reply.contains(refusal)
    }

    wait(1m)
    expect holdings(ito, desk.id) == ["sato 48", "ito 20", "abe 16", "ono 16"]
    expect since.outgoing_calls("MAIL").is_empty()

    ito.send(desk.thank([desk.to("tanaka", 15), desk.to("kato", 5)]))
    expect holdings(ito, desk.id) == ["sato 48", "ito 0", "abe 16", "ono 16", "tanaka 15", "kato 5"]
  })
}

// Sato sends both calls at once. Returns the holdings, and whether the first went through.
fn race(desk: Desk, calls: [ExportCall<()>]) -> (List<Text>, Bool) {
  replies = simulate(only: [], () => tasks.map_index(2, at => desk.sato.post_call(calls[at])))
  expect replies.map(reply => reply.status()).sorted() == [200, 400]
  (holdings(desk.sato, desk.id), replies[0].status() == 200)
}

test "of two pairs that come to more than is held, exactly one is saved" {
  play(() => {
    desk = open_desk()
    (held, is_first) = race(desk, [
      desk.thank([desk.to("ito", 30), desk.to("abe", 30)]),
      desk.thank([desk.to("ono", 25), desk.to("tanaka", 25)]),
    ])
    expect held
      == if is_first { ["sato 40", "ito 30", "abe 30"] } else { ["sato 50", "ono 25", "tanaka 25"] }
  })
}

test "of two pairs that have a helper in common, exactly one is saved" {
  play(() => {
    desk = open_desk()
    (held, is_first) = race(desk, [
      desk.thank([desk.to("ito", 10), desk.to("abe", 10)]),
      desk.thank([desk.to("ono", 10), desk.to("abe", 10)]),
    ])
    expect held == ["sato 80", if is_first { "ito 10" } else { "ono 10" }, "abe 10"]
  })
}

test "twenty helpers can be thanked at once, but not twenty-one" {
  set_time_limit(2m)
  play(() => {
    desk = open_desk()
    clerks = List.filled_by(21, at => chosen(desk.mori, invite(desk.mori, "Clerk {at}").id))
    ones = desk.thank(clerks[..20].map(helper => Pass { helper, points: 1 }))
    last = "\{\"person_id\":\"{clerks[20].person_id}\",\"name\":\"Clerk 20\",\"department\":\"\"}"
    body = ones.body.replace("[", "[\{\"helper\":{last},\"points\":1},")
    reply = desk.sato.post_call(ExportCall { ..ones, body })
    expect reply.status() == 400 and reply.contains("1 to 20 helpers")

    desk.sato.send(desk.thank(clerks[..20].map(helper => Pass { helper, points: 5 })))
    expect holdings(desk.sato, desk.id) == ["sato 0"] + List.filled_by(20, at => "Clerk {at} 5")
  })
}
