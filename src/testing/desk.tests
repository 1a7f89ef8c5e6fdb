// One commendation that nothing has been passed on from, and the colleagues who might be thanked.
import calls { ExportCall }
import server/scenarios { TestClient }
import ../directory { Chosen }
import ../passes { Pass, Passes, Points, Words }
import ../reading
import ./accounts { chosen, hire, invite, own_id }
import ./points { commend }

// `id` is the commendation's. `ids` has people's, by the names that they started with.
pub data Desk { id: Text, mori: TestClient, sato: TestClient, ids: Map<Text, Text> }

// Mori, a head in Metals, has commended Sato, in Steel Sales. Both lists are of names and
// departments. Those who are only invited may have any name, so their logins are clerk0, clerk1 and
// so on.
pub fn open_desk(hired: [(Str, Str)] = [], invited: [(Str, Str)] = []) -> Desk {
  mori = hire("Mori", :head, department: "Metals")
  sato = hire("Sato", department: "Steel Sales")
  var ids = Map<Text, Text>()
  ids["Mori"] = own_id(mori)
  for (name, department) in hired { ids[name] = own_id(hire(name, department: department)) }
  for at, (name, department) in invited {
    ids[name] = invite(mori, name, department: department, login: "clerk{at}").id
  }

  Desk { id: commend(mori, sato), mori, sato, ids }
}

// A department to hire, for a scene that needs several helpers.
pub const papers: [(Str, Str)] = [
  ("Ito", "Papers"), ("Abe", "Papers"), ("Ono", "Papers"), ("Tanaka", "Papers"), ("Kato", "Papers"),
  ("Oda", "Papers"),
]

// A name that isn't in `ids` gives a pass to someone who isn't in the directory.
pub fn Desk.to(self, name: Str, points: Points, own_note: Words = "") -> Pass {
  stranger = Chosen { person_id: name, name, department: "" }
  Pass { helper: @ids.get(name).map(id => chosen(@mori, id)) else stranger, points, own_note }
}

// Returns the same pass, from a form that still shows its helper by a former name, Ken.
pub fn out_of_date(pass: Pass) -> Pass {
  Pass { ..pass, helper: Chosen { ..pass.helper, name: "Ken" } }
}

// Returns the call, for the giver to send.
pub fn Desk.thank(self, passes: Passes, note: Words = "Thank you all.") -> ExportCall<()> {
  Server.passes.pass_on(@id, passes, note)
}

// Returns the notes of the passes so far.
pub fn Desk.notes(self) -> List<Text> {
  @sato.send(Server.reading.one(@id)).branches[1..].map(it => Text(it.note))
}
