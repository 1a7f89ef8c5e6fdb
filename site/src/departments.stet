// Departments, whose people can all be listed as helpers at once.
import locale
import ../../share/names { exact_key }
import ../../src/directory { Colleague }

// `name` is as the first of its people has it, and they're in order of name.
pub data Department { key: Text, name: Text, people: List<Colleague> }

// Returns the departments that these people are in, in order of name.
pub fn departments_of(take people: List<Colleague>) -> List<Department> {
  locale.sort_by(edit people, person => person.name)
  var by_key = Map<Text, Department>()
  for person in people {
    key = exact_key(person.department)
    if key.is_empty() { continue }
    edit department =
      by_key.get_or_insert(key, Department { key, name: person.department, people: [] })
    department.people.push(person)
  }

  var departments = by_key.values()
  locale.sort_by(edit departments, department => department.name)
  departments
}

// Returns each department with just the people that it would add, unless that's nobody.
pub fn with_only(departments: [Department], ids: Set<Text>) -> List<Department> {
  claim every offer in result {
    offer.people.size > 0 and every person in offer.people { ids.has(person.id) }
  }

  // Nobody who could be added is forgotten.
  claim every department in departments {
    every person in department.people {
      not ids.has(person.id)
        or any offer in result { offer.key == department.key and offer.people.has(person) }
    }
  }

  departments
    .map(it => Department { ..it, people: it.people.filter(person => ids.has(person.id)) })
    .filter(department => not department.people.is_empty())
}
