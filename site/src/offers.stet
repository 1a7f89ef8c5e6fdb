// What the lists under "Recipient" and "Helpers" offer for what's been typed, and in what order.
import locale
import ../../share/names { exact_key, loose_key }
import ../../src/directory { Colleague }
import ./departments { Department }
import ./person { label_of }

const most_people = 50

// Someone who can be offered. Their keys are worked out once, and not at each keystroke.
pub type Candidate { person: Colleague, label: Text, name_keys: Keys, label_keys: Keys }

data Keys { exact: Text, loose: Text }

fn Keys.new(spelling: Str) -> Keys {
  exact = exact_key(spelling)
  Keys { loose: loose_key(exact), exact }
}

// They're in order of label, which settles any tie below.
pub fn candidates_of(people: [Colleague]) -> List<Candidate> {
  var candidates = people.map(person => {
    label = label_of(person)
    Candidate { person, name_keys: Keys(person.name), label_keys: Keys(label), label }
  })

  locale.sort_by(edit candidates, it => it.label)
  candidates
}

pub fn for_recipient(candidates: [Candidate], typed: Str) -> List<Colleague> {
  found = people_matching(candidates, Keys(typed))
  found[..min(found.size, most_people)].map(it => it.person)
}

pub type Offer = person(Colleague) | everyone_in(Department) | already_listed(name: Text)

// Enter picks the first offer, so the order is:
// 1. A notice, if the name is a listed helper's and Enter would otherwise pick somebody else.
// 2. People whose name matches. They go before any department, since "Ito" is also in "Auditors".
// 3. Departments. They go before their own people, who would otherwise bury them.
// 4. People who match only with their department.
pub fn for_helpers(
  unlisted: [Candidate],
  departments: [Department],
  listed: [Colleague],
  typed: Str,
) -> List<Offer> {
  wanted = Keys(typed)
  found = people_matching(unlisted, wanted)
  by_name = found.filter(it => it.name_keys.loose.contains(wanted.loose))
  by_department = found.filter(it => not it.name_keys.loose.contains(wanted.loose))
  offers = first_people(by_name, most_people)
    + departments_matching(departments, wanted).map(it => Offer.everyone_in(it))
    + first_people(by_department, max(0, most_people - by_name.size))

  helper = listed.first_where(it => exact_key(it.name) == wanted.exact) else return offers
  if offers.is_empty() or by_name.any(it => it.name_keys.exact == wanted.exact) { return offers }
  [Offer.already_listed(helper.name)] + offers
}

fn first_people(found: [Candidate], most: Size) -> List<Offer> {
  found[..min(found.size, most)].map(it => Offer.person(it.person))
}

// Whoever has just the name that was typed, with or without their department, comes first. Next are
// those who have it with other accents.
fn people_matching(candidates: [Candidate], wanted: Keys) -> List<Candidate> {
  candidates
    .filter(it => it.label_keys.loose.contains(wanted.loose))
    .sorted_by(
      it => (
        it.name_keys.exact != wanted.exact,
        it.label_keys.exact != wanted.exact,
        it.name_keys.loose != wanted.loose,
      )
    )
}

// None matches until something has been typed. One whose whole name was typed comes first.
fn departments_matching(departments: [Department], wanted: Keys) -> List<Department> {
  if wanted.exact.is_empty() { return [] }
  departments
    .filter(department => loose_key(department.key).contains(wanted.loose))
    .sorted_by(department => department.key != wanted.exact)
}
