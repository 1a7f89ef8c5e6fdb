// The passes that someone is putting together. The screen keeps them, so that both the form and the
// diagram can show them.
import unicode
import ../../src/directory { Colleague }
import ../../src/passes { Points }
import ../../src/reading { Branch, Commendation }
import ./person { as_now }

// `row` numbers their fields in the form, and stays the same when another helper is removed.
// `own_note` is none until its field has been opened.
pub data Helper { key row: Int, person: Colleague, typed_points: Text = "", own_note: Text? = none }

pub fn Helper.points(self) -> Points? { Points.of(try whole_number(@typed_points)) }

// A Japanese keyboard types full-width digits.
pub fn whole_number(typed: Str) -> Int? { unicode.nfkc(typed).trim().to_int() }

pub data Plan { helpers: List<Helper> = [], shared_note: Text = "" }

pub fn Plan.total(self) -> Int { @helpers.sum(helper => Int(helper.points() else 0)) }
pub fn Plan.lists(self, id: Str) -> Bool { @helpers.any(helper => helper.person.id == id) }

// Lists just these people. Those who were already listed keep what was typed.
pub fn Plan.choose(edit self, people: [Colleague]) {
  spec kept = (old @helpers).filter(helper => people.any(person => person.id == helper.person.id))

  // Those who stay come first, in their order and with their points and notes.
  claim @helpers.size >= kept.size and @helpers[..kept.size] == kept
  claim @shared_note == old @shared_note

  // Everyone chosen is listed, and nobody is added with points or without being chosen.
  claim every person in people {
    any helper in @helpers { helper.person.id == person.id }
  }

  claim every helper in @helpers[kept.size..] {
    people.has(helper.person) and helper.typed_points == "" and helper.own_note is none
  }

  next_row = 1 + (@helpers.map(helper => helper.row).max() else 0)
  @helpers.retain(helper => people.any(person => person.id == helper.person.id))
  for at, person in people {
    if not @lists(person.id) { @helpers.push(Helper { row: next_row + at, person }) }
  }
}

// Gives each helper the name and department that they have now. One who is no longer among `people`
// stays as they were, for the server to refuse.
pub fn Plan.follow(edit self, people: [Colleague]) {
  // Each row stays with the same person, and keeps what was typed.
  claim @shared_note == old @shared_note and @helpers.size == (old @helpers).size
  claim every at, was in old @helpers {
    now = @helpers[at].person
    now.id == was.person.id
      and @helpers[at] == Helper { ..was, person: now }
      and if people.any(it => it.id == now.id) { people.has(now) } else { now == was.person }
  }

  @helpers = @helpers.map(helper => Helper { ..helper, person: as_now(helper.person, people) })
}

pub fn is_in(commendation: Commendation, person: Colleague) -> Bool {
  person.id == commendation.head.id or commendation.branches.any(it => it.person.id == person.id)
}

// Returns the branches as they'd be after the passes that have points so far, or none if there are
// no such passes, or they couldn't be made.
pub fn Plan.preview(self, commendation: Commendation, giver: Size) -> List<Branch>? {
  var branches = copy commendation.branches
  if not (0 < @total() <= branches[giver].held) { return none }

  for helper in @helpers {
    if is_in(commendation, helper.person) { return none }
    points = helper.points() else continue
    branches[giver].held -= points
    branches.push(Branch {
      ..branches[giver],
      person: helper.person,
      giver,
      received: points,
      held: points,
    })
  }

  branches
}
