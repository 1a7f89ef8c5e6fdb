// The names and departments that everyone in the company may see.
import calls { CallError, Edit }
import server/backend { Staff, Tx, User }
import ../share/names { label, namesake_key }
import ./access
import ./blank_text { is_all_blank }
import ./direction_marks { without_direction_marks }
import ./state { Department, Person, State, UserName }

pub data Colleague { key id: Text, name: Text, department: Text, has_left: Bool }

// Someone who is to be given points, as the giver was shown them.
pub data Chosen { person_id: Text, name: Text, department: Text }

pub spec fn Chosen.is_as_listed(self, db: State) -> Bool {
  db.people.row(@person_id) is some(person)
    and @name == person.name
    and @department == person.department
}

// Why someone can't be given points. If there are several reasons, the first of these is given.
pub type Obstacle = not_listed | has_left(name: Text) | has_changed(now: Person)

// A commendation and a pass both ask this, and each words its own refusal.
pub fn Chosen.obstacle(self, db: State) -> Obstacle? {
  claim (result is none) == (db.people.row(@person_id)?.has_left == false and @is_as_listed(db))

  person = db.people.get(@person_id) else return :not_listed
  if person.has_left { return :has_left(person.name) }
  if @differs_from(person) { return :has_changed(person) }
  none
}

pub fn Chosen.differs_from(self, person: Person) -> Bool {
  @name != person.name or @department != person.department
}

// This names no field, since a field's message would vanish as the form caught up with the change.
pub fn Chosen.refusal_of_change(self, now: Person) -> CallError {
  calls.invalid(`{was} is now {now}. Nothing was sent. Check, and send again.`)
    .with_value("was", label(@name, @department))
    .with_value("now", label(now.name, now.department))
}

// The part of a directory entry that people type.
pub data Profile { name: UserName, department: Department = "" }

pub fn Profile.new(person: Person) -> Profile {
  Profile { name: person.name, department: person.department }
}

pub fn Profile.to_new_person(self) -> Person {
  Person { name: name_to_save(@name), department: without_direction_marks(@department) }
}

// A name that wasn't edited stays as it is, even one that an earlier build shouldn't have saved.
fn Profile.applied_to(self, saved: Person) -> Person {
  name = if @name == saved.name { saved.name } else { name_to_save(@name) }
  Person { ..saved, name, department: without_direction_marks(@department) }
}

// Direction marks are dropped and not refused, since a pasted name may bring one that nobody can
// see.
fn name_to_save(typed: Str) -> UserName {
  UserName.of(without_direction_marks(typed))
    else fail calls.invalid("Enter a name of up to 100 characters.", field: "name")
}

pub fn Colleague.new(id: Str, person: Person) -> Colleague {
  Colleague { id, name: person.name, department: person.department, has_left: person.has_left }
}

pub spec fn Colleague.is_as_listed(self, db: State) -> Bool {
  db.people.row(@id) is some(person)
    and @name == person.name
    and @department == person.department
    and @has_left == person.has_left
}

// This is for someone in a diagram. Every saved State is valid, so each caller proves that it can't
// reach the panic.
pub fn colleague(db: State, id: Str) -> Colleague {
  proved require if db.is_valid() { db.people.row(id) is not none }

  Colleague(id, db.people.get(id) else panic("everyone in a diagram is in the directory"))
}

// Everyone who can be thanked, which leaves out those who have left.
pub fn current_colleagues(db: State) -> List<Colleague> {
  db.people.all().map(row => Colleague(row.key(), row.value())).filter(it => not it.has_left)
}

// Adds or replaces an entry, unless that would give them a blank name, or make them someone's
// namesake.
pub fn save(edit db: State, id: Str, person: Person) {
  // This doesn't go by the index, as the rule in rules.stet does.
  spec has_namesake = any other_id: Text {
    other_id != id
      and (old db).people.row(other_id) is some(other)
      and not other.has_left
      and namesake_key(other.name, other.department) == namesake_key(person.name, person.department)
  }

  spec is_made_blank = is_all_blank(person.name) and (old db).people.row(id)?.name != person.name
  claim fails == (is_made_blank or (has_namesake and not person.has_left))

  if db.people.get(id)?.name != person.name { blank_text.check_name(person.name) }
  if is_taken(db, id, person) {
    fail calls.invalid(
      "Someone in that department has that name. Add something to tell them apart."
    )
  }

  db.people.put(id, person)
}

// This is for an account that has just been made. It never refuses, or a colleague called Admin
// could keep the server from getting an admin.
pub fn add_admin(edit db: State, id: Str) {
  if db.people.has(id) { panic("a new account has no entry") }
  var person = Person { name: "Admin" }, number = 1
  while is_taken(db, id, person) {
    number += 1
    person.name = "Admin {number}"
  }

  save(edit db, id, person) catch _ { panic("that name is free, and isn't blank") }
}

fn is_taken(db: State, id: Str, person: Person) -> Bool {
  key = person.chosen_by() else return false
  db.people.all_with_key(it => it.chosen_by, key).keys().any(other_id => other_id != id)
}

export query list(_user: User, db: State) -> List<Colleague> { current_colleagues(db) }

export mutation correct(
  _: Staff,
  edit db: State,
  edit tx: Tx,
  id: Text,
  change: Edit<Profile>,
) -> Profile {
  saved = access.person(db, id)
  corrected = change.over(Profile(saved)).applied_to(saved)
  if corrected.name != saved.name { access.check_may_rename(db, tx.role, id) }
  save(edit db, id, corrected)
  Profile(corrected)
}
