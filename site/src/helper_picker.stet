// The "Helpers" field of the form for passing points.
import calls { CallError }
import messages { translate }
import widgets/combobox { MultiSelect, Option }
import ../../share/helpers { most_helpers }
import ../../src/directory { Colleague }
import ./departments { Department, with_only }
import ./offers { candidates_of, for_helpers, Offer }
import ./person { label_of }

table Say                                | text: Literal? {
  everyone(department: Text, count: Int) | `Everyone in {department} ({count, plural, one {# person} other {# people}})`
  too_many(department: Text, total: Int, most: Int) | `Nobody was added. Everyone in {department} would make {total, number} helpers, and you can thank up to {most} at a time.`
  already_listed(name: Text)             | `{name} is already listed`
}

Say is translated

// Someone who is listed stays so, even if they're no longer among `people`. Picking a department
// lists those of `people` who are in it.
pub view HelperPicker(
  people: List<Colleague>,
  departments: List<Department>,
  listed: List<Colleague>,
  on.choose: List<Colleague>,
) {
  var typed = ""
  var refusal: Say? = none
  live is_full = listed.size >= most_helpers
  live unlisted = people.filter(person => not listed.any(it => it.id == person.id))
  live candidates = candidates_of(@unlisted)
  live addable = with_only(departments, Set.of(@unlisted.map(person => person.id)))

  task forget_refusal {
    restart on listed.size

    @refusal = none
  }

  fn add_everyone(department: Department) {
    total = listed.size + department.people.size
    if total > most_helpers {
      @refusal = :too_many(department.name, total, most_helpers)

      // On a phone, the field may be the last thing in view.
      Window.scroll_into_view("people-refusal")
    } else {
      on.choose(listed + copy department.people)
    }
  }

  // MultiSelect gives its chips as they would now be, with one more or one fewer. By then it has
  // cleared what was typed, so this looks among all that could have been offered.
  fn change(chips: [Option]) {
    possible = @unlisted.map(person => Offer.person(person))
      + @addable.map(department => Offer.everyone_in(department))
      + listed.map(helper => Offer.already_listed(helper.name))
    match possible.first_where(offer => is_among(option_for(offer), chips)) {
      some(:person(person)) => on.choose(listed + [person])
      some(:everyone_in(department)) => add_everyone(department)
      some(:already_listed(_)) => {}
      none => on.choose(listed.filter(person => is_among(chip_for(person), chips)))
    }
  }

  <div class="people-picker">
    <label for="people-picker">{translate("Helpers")}</label>
    // The name puts a refusal of the whole list under this field.
    <fieldset name="person_ids">
      <MultiSelect
        id="people-picker"
        name="person_ids"
        chosen={listed.map(chip_for)}
        options={
          if @is_full {
            []
          } else {
            for_helpers(@candidates, @addable, listed, @typed).map(option_for)
          }
        }
        no_options={if @is_full { some(translate("Choose from 1 to 20 helpers.")) } else { none }}
        placeholder={translate("Type a name or a department")}
        required={listed.is_empty()}
        on.search={@typed = value}
        on.change={change(value)}
      >
        view chip(option) {
          {listed.first_where(person => chip_for(person).value == option.value)?.name else ""}
        }
      </MultiSelect>
    </fieldset>
    if @refusal is some(refusal) {
      <small id="people-refusal" class="danger" role="alert">{say(refusal)}</small>
    }
  </div>
}

// This is for a form that's sent with nobody listed. It moves to the field, and returns the refusal
// that will be shown there.
pub fn ask_for_a_helper() -> CallError {
  Window.focus("people-picker")
  calls.invalid("Choose a colleague from the list.", field: "person_ids")
}

// Each value begins with its kind, so that no offer can be taken for another.
fn option_for(offer: Offer) -> Option {
  match offer {
    :person(person) => chip_for(person)
    :everyone_in(department) => Option {
      value: "department {department.key}",
      label: say(:everyone(department.name, department.people.size)),
    }
    :already_listed(name) => Option { value: "notice", label: say(:already_listed(name)) }
  }
}

fn chip_for(person: Colleague) -> Option {
  Option { value: "person {person.id}", label: label_of(person) }
}

fn is_among(option: Option, chips: [Option]) -> Bool { chips.any(it => it.value == option.value) }
