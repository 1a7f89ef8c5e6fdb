// A form's fields for choosing one colleague, or several.
import json
import locale
import messages { translate }
import widgets/combobox { MultiSelect, Option, SearchableSelect }
import ../../share/names { key_of, search_key }
import ../../src/directory { Chosen, Colleague }
import ./departments { Department, search, with_only }
import ./person { label_of }

table Say                                | text: Literal? {
  everyone(department: Text, count: Int) | `Everyone in {department} ({count, plural, one {# person} other {# people}})`
  too_many(department: Text, total: Int, most: Int) | `Nobody was added. Everyone in {department} would make {total, number} helpers, and you can thank up to {most} at a time.`
  already_listed(name: Text)             | `{name} is already listed`
}

Say is translated

const most_options = 50

// A form sends the name and department that it shows, for the server to check.
pub fn form_value(person: Colleague) -> Text {
  json.encode(Chosen { person_id: person.id, name: person.name, department: person.department })
}

// This gives the form their `person_id`.
pub view PersonPicker(label: Str, people: List<Colleague>) {
  var typed = ""

  <div>
    <label>
      {label}
      <SearchableSelect
        name="person_id"
        options={options_for(matching(people, @typed))}
        placeholder={translate("Type a name or a department")}
        not_an_option={translate("Choose a colleague from the list.")}
        required
        on.search={@typed = value}
      />
    </label>
  </div>
}

// Someone who is chosen stays so, even if they're no longer among `people`. Once `most` are chosen,
// the list says `when_full`. Picking a department chooses those of `people` who are in it.
pub view PeoplePicker(
  label: Str,
  people: List<Colleague>,
  departments: List<Department>,
  chosen: List<Colleague>,
  most: Int,
  when_full: Str,
  on.choose: List<Colleague>,
) {
  var typed = ""
  var refusal: Say? = none
  live is_full = chosen.size >= most
  live others = people.filter(person => not chosen.any(it => it.id == person.id))
  live addable = with_only(departments, Set.of(@others.map(person => person.id)))

  task forget_refusal {
    restart on chosen.size

    @refusal = none
  }

  fn add_everyone(department: Department) {
    total = chosen.size + department.people.size
    if total > most {
      @refusal = :too_many(department.name, total, most)

      // On a phone, the field may be the last thing in view.
      Window.scroll_into_view("people-refusal")
    } else {
      on.choose(chosen + copy department.people)
    }
  }

  fn choose(options: [Option]) {
    if @addable.first_where(it => options.has(everyone_in(it))) is some(department) {
      return add_everyone(department)
    }

    known = chosen + people
    on.choose(options.filter_map(option => copy known.first_where(it => it.id == option.value)))
  }

  <div class="people-picker">
    <label for="people-picker">{label}</label>
    <MultiSelect
      id="people-picker"
      name="person_ids"
      chosen={chosen.map(person => Option { value: person.id, label: label_of(person) })}
      options={if @is_full { [] } else { helper_options(@others, @addable, chosen, @typed) }}
      no_options={if @is_full { some(when_full) } else { none }}
      placeholder={translate("Type a name or a department")}
      required={chosen.is_empty()}
      on.search={@typed = value}
      on.change={choose(value)}
    >
      view chip(option) {
        {chosen.first_where(it => it.id == option.value)?.name else ""}
      }
    </MultiSelect>
    if @refusal is some(refusal) {
      <small id="people-refusal" class="danger" role="alert">{say(refusal)}</small>
    }
  </div>
}

// Whoever has just the name that was typed, with or without their department, comes first. Next are
// those who have it with other accents.
fn matching(people: [Colleague], typed: Str) -> List<Colleague> {
  (key, wanted) = (key_of(typed), search_key(typed))
  var found = people.filter(person => search_key(label_of(person)).contains(wanted))
  locale.sort_by(edit found, person => label_of(person))
  found.sorted_by(person => {
    (key_of(person.name) != key, key_of(label_of(person)) != key, search_key(person.name) != wanted)
  })
}

fn named(people: [Colleague], typed: Str) -> Colleague? {
  key = key_of(typed)
  copy people.first_where(person => key_of(person.name) == key)
}

fn options_for(people: [Colleague]) -> List<Option> {
  people[..min(people.size, most_options)].map(person => Option {
    value: person.id,
    label: label_of(person),
  })
}

// If the name is a listed helper's, Enter would pick somebody else. So the first option then says
// that they're listed, and adds nobody.
fn helper_options(
  others: [Colleague],
  departments: [Department],
  chosen: [Colleague],
  typed: Str,
) -> List<Option> {
  options = options_with_departments(others, departments, typed)
  helper = named(chosen, typed) else return options
  if options.is_empty() or named(others, typed) is not none { return options }
  [Option { value: "nobody", label: say(:already_listed(helper.name)) }] + options
}

// Enter picks the first option, so a name goes before any department: "Ito" is also in "Auditors".
// A department goes before its own people, who would otherwise bury it.
fn options_with_departments(
  people: [Colleague],
  departments: [Department],
  typed: Str,
) -> List<Option> {
  wanted = search_key(typed)
  found = matching(people, typed).sorted_by(person => not search_key(person.name).contains(wanted))
  options = options_for(found)
  by_name = found[..options.size].count(person => search_key(person.name).contains(wanted))
  options[..by_name] + search(departments, typed).map(everyone_in) + options[by_name..]
}

fn everyone_in(department: Department) -> Option {
  Option {
    value: "everyone in {department.key}",
    label: say(:everyone(department.name, department.people.size)),
  }
}
