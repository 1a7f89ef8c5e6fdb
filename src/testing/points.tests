// Giving points by a direct call, and reading back where they are.
import calls { ExportCall }
import server/scenarios { TestClient }
import ../commendations
import ../directory { Chosen }
import ../passes { Note, Pass, Points }
import ../reading
import ../state { Title }
import ../waiting
import ./accounts { as_chosen }

// Returns the commendation's id.
pub fn commend(head: TestClient, recipient: TestClient, title: Title = "Steel order") -> Text {
  head.send(Server.commendations.post(as_chosen(recipient), title, "Well done."))
}

// Returns the call, for the giver to send.
pub fn pass(id: Str, helper: TestClient, points: Points, note: Note = "Thanks.") -> ExportCall<()> {
  pass_to(id, as_chosen(helper), points, note)
}

// The same, for someone who can't sign in.
pub fn pass_to(id: Str, helper: Chosen, points: Points, note: Note) -> ExportCall<()> {
  Server.passes.pass_on(id, [Pass { helper, points }], note)
}

// Returns lines such as "sato 70", in the order that people were given points.
pub fn holdings(reader: TestClient, id: Str) -> List<Text> {
  reader.send(Server.reading.one(id)).branches.map(it => "{it.person.name} {it.held}")
}

// These two return the titles on the first page of each list of waiting commendations.
pub fn received_by(reader: TestClient) -> List<Text> {
  reader.send(Server.waiting.lists(1, 1)).received.entries.map(it => it.title)
}

pub fn posted_by(reader: TestClient) -> List<Text> {
  reader.send(Server.waiting.lists(1, 1)).posted.entries.map(it => it.title)
}
