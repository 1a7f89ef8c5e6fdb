import messages
import ./offers { for_helpers }

with Intl = messages.English {}

fn staff(entries: [(Str, Str)]) -> List<Colleague> {
  entries.map(((name, department)) => Colleague { id: name, name, department, has_left: false })
}

// Returns lines such as "Steel: Ito Kato".
fn offered(people: [Colleague], typed: Str, except: [Str] = []) -> List<Text> {
  addable_ids = Set.of(people.map(person => person.id).filter(id => not except.has(id)))
  for_helpers([], with_only(departments_of(people), addable_ids), [], typed).map(offer => {
    :everyone_in(department) = offer else panic("no person is a candidate")
    "{department.name}: {department.people.map(person => person.name).join(" ")}"
  })
}

test "departments that differ only in case, width, spaces or invisible characters are one" {
  people = staff([
    ("Noda", "船積書類"),
    ("Hara", "船積 書類"),
    ("Ueno", "\u{feff}船\u{200b}積\u{3000}書類\u{2800}"),
    ("Kudo", "ＩＴ"),
    ("Imai", "it"),
    ("Doi", "ｶﾞｽ"),
    ("Endo", "ガス"),
  ])
  expect offered(people, "船積") == ["船積 書類: Hara Noda Ueno"]
  expect offered(people, "積\u{200b} 書") == ["船積 書類: Hara Noda Ueno"]
  expect offered(people, "Ｉt") == ["it: Imai Kudo"] and offered(people, "ガ") == ["ｶﾞｽ: Doi Endo"]
}

test "departments that differ in anything else are apart, though one search may find both" {
  people = staff([
    ("Sano", "Shipping Documents 2"), ("Ito", "Shipping Documents"), ("Abe", "Cafe"),
    ("Ono", "Café"), ("Doi", "ガス"), ("Endo", "カス"),
  ])
  expect offered(people, "ship") == ["Shipping Documents: Ito", "Shipping Documents 2: Sano"]
  expect offered(people, "cafe") == ["Cafe: Abe", "Café: Ono"]
  expect offered(people, "ス").sorted() == ["カス: Endo", "ガス: Doi"]
}

test "a department whose whole name is typed comes before those that only contain it" {
  people = staff([("Endo", "Auditors"), ("Kudo", "ＩＴ"), ("Ono", "Credit")])
  expect offered(people, "it") == ["ＩＴ: Kudo", "Auditors: Endo", "Credit: Ono"]
}

test "nothing blank is a department, or matches one" {
  blank = each("", " ", "\u{3000}", "\u{200b}", "\u{3164}\t")
  expect departments_of(staff([("Ota", blank), ("Oda", blank)])) == []
  expect offered(staff([("Ito", "Steel Sales")]), blank) == []
}

test "a department has just the people that it would add, and keeps its spelling" {
  people = staff([("Ueda", "STEEL"), ("ito", "Steel"), ("Kato", "steel")])
  expect offered(people, "steel") == ["Steel: ito Kato Ueda"]
  expect offered(people, "steel", except: ["ito"]) == ["Steel: Kato Ueda"]
  expect offered(people, "steel", except: ["ito", "Kato", "Ueda"]) == []
  expect offered(people, "Kato") == []
}
