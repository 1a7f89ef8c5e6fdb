// The names and departments that everyone in the company may see.
import calls { Edit }
import server/backend { User }
import ./access
import ./namesakes
import ./state { Department, Person, State, UserName }

pub data Colleague { key id: Text, name: Text, department: Text, has_left: Bool }

// The part of a directory entry that people type.
pub data Profile { name: UserName, department: Department = "" }

pub fn Profile.new(person: Person) -> Profile {
  Profile { name: person.name, department: person.department }
}

pub fn Profile.to_person(self, has_left: Bool) -> Person {
  Person { name: @name, department: @department, has_left }
}

pub fn Colleague.new(id: Str, person: Person) -> Colleague {
  Colleague { id, name: person.name, department: person.department, has_left: person.has_left }
}

// This is for the id of an account or of someone in a diagram, and not for one that a caller sent.
pub fn colleague(db: State, id: Str) -> Colleague {
  Colleague(id, db.people.get(id) else panic("they were put in the directory when invited"))
}

// Everyone who can be thanked, which leaves out those who have left.
pub fn current_colleagues(db: State) -> List<Colleague> {
  db.people.all().map(row => Colleague(row.key(), row.value())).filter(it => not it.has_left)
}

// People are chosen by name and department, so a namesake could get another's points.
pub fn check_is_distinct(db: State, id: Str, profile: Profile) {
  for row in db.people.all() {
    if row.key() != id and Profile(row.value()).identity() == profile.identity() {
      fail calls.invalid(
        "Someone in that department has that name. Add something to tell them apart."
      )
    }
  }
}

fn Profile.identity(self) -> Text { namesakes.key(@name, @department) }

export query list(_user: User, db: State) -> List<Colleague> { current_colleagues(db) }

export mutation correct(user: User, edit db: State, id: Text, change: Edit<Profile>) -> Profile {
  saved = access.person_to_correct(db, user, id)
  profile = change.over(Profile(saved))
  check_is_distinct(db, id, profile)
  db.people.put(id, profile.to_person(saved.has_left))
  profile
}
