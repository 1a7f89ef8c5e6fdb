// A form's fields for choosing one colleague, or several.
import locale
import messages { translate }
import widgets/combobox { Combobox, MultiSelect, Option }
import ../../share/names { exact_key, is_whole_label, loose_key }
import ../../src/directory { Colleague }
import ./departments { Department, search, with_only }
import ./person { as_now, label_of }

table Say                                | text: Literal? {
  everyone(department: Text, count: Int) | `Everyone in {department} ({count, plural, one {# person} other {# people}})`
  too_many(department: Text, total: Int, most: Int) | `Nobody was added. Everyone in {department} would make {total, number} helpers, and you can thank up to {most} at a time.`
  already_listed(name: Text)             | `{name} is already listed`
}

Say is translated

const most_options = 50

// This gives the form its `recipient`, who is chosen by a pick or by typing their whole label. The
// field then follows them if that changes, as a SearchableSelect's wouldn't.
pub view PersonPicker(label: Str, people: List<Colleague>) {
  var typed = ""
  var chosen: Colleague? = none
  var last_pick: Text? = none
  live candidates = candidates_of(people)
  live text = if @typed.is_empty() and @chosen is some(person) { label_of(person) } else { @typed }

  fn show(person: Colleague?) {
    @chosen = person
    @typed = ""
  }

  task follow_directory {
    restart on people

    if @chosen is some(was) and as_now(was, people) != was { show(as_now(was, people)) }
  }

  <div on.keydown.escape={show(people.first_where(person => person.id == @last_pick))}>
    <label>
      {label}
      <Combobox
        name="recipient.person_id"
        text={@text}
        options={options_for(matching(@candidates, @typed))}
        placeholder={translate("Type a name or a department")}
        required
        form-value={@chosen?.id else ""}
        form-problem={
          if @chosen is none and not @typed.is_empty() {
            translate("Choose a colleague from the list.")
          }
        }
        on.input={
          @typed = value
          @chosen = people.first_where(it => is_whole_label(value, label_of(it)))
        }
        on.pick={
          @last_pick = value.value
          show(people.first_where(person => person.id == value.value))
        }
      >
        view row(option) { {option.label} }
      </Combobox>
    </label>
    <input type="hidden" name="recipient.name" value={@chosen?.name else ""}/>
    <input type="hidden" name="recipient.department" value={@chosen?.department else ""}/>
  </div>
}

// Someone who is chosen stays so, even if they're no longer among `people`. Once `most` are chosen,
// the list says `when_full`. Picking a department chooses those of `people` who are in it.
pub view PeoplePicker(
  label: Str,
  people: List<Colleague>,
  departments: List<Department>,
  chosen: List<Colleague>,
  most: Int,
  when_full: Str,
  on.choose: List<Colleague>,
) {
  var typed = ""
  var refusal: Say? = none
  live is_full = chosen.size >= most
  live others = people.filter(person => not chosen.any(it => it.id == person.id))
  live candidates = candidates_of(@others)
  live addable = with_only(departments, Set.of(@others.map(person => person.id)))

  task forget_refusal {
    restart on chosen.size

    @refusal = none
  }

  fn add_everyone(department: Department) {
    total = chosen.size + department.people.size
    if total > most {
      @refusal = :too_many(department.name, total, most)

      // On a phone, the field may be the last thing in view.
      Window.scroll_into_view("people-refusal")
    } else {
      on.choose(chosen + copy department.people)
    }
  }

  fn choose(options: [Option]) {
    if @addable.first_where(it => options.has(everyone_in(it))) is some(department) {
      return add_everyone(department)
    }

    known = chosen + people
    on.choose(options.filter_map(option => copy known.first_where(it => it.id == option.value)))
  }

  <div class="people-picker">
    <label for="people-picker">{label}</label>
    // The name puts a refusal of the whole list under this field.
    <fieldset name="person_ids">
      <MultiSelect
        id="people-picker"
        name="person_ids"
        chosen={chosen.map(option_for)}
        options={if @is_full { [] } else { helper_options(@candidates, @addable, chosen, @typed) }}
        no_options={if @is_full { some(when_full) } else { none }}
        placeholder={translate("Type a name or a department")}
        required={chosen.is_empty()}
        on.search={@typed = value}
        on.change={choose(value)}
      >
        view chip(option) {
          {chosen.first_where(it => it.id == option.value)?.name else ""}
        }
      </MultiSelect>
    </fieldset>
    if @refusal is some(refusal) {
      <small id="people-refusal" class="danger" role="alert">{say(refusal)}</small>
    }
  </div>
}

// Someone who can be offered. Their keys are worked out once, and not at each keystroke.
data Candidate { option: Option, name: Keys, label: Keys }
data Keys { exact: Text, loose: Text }

fn Keys.new(spelling: Str) -> Keys {
  exact = exact_key(spelling)
  Keys { loose: loose_key(exact), exact }
}

fn option_for(person: Colleague) -> Option { Option { value: person.id, label: label_of(person) } }

// They're in order of label.
fn candidates_of(people: [Colleague]) -> List<Candidate> {
  var candidates = people.map(person => Candidate {
    option: option_for(person),
    name: Keys(person.name),
    label: Keys(label_of(person)),
  })

  locale.sort_by(edit candidates, it => it.option.label)
  candidates
}

// Whoever has just the name that was typed, with or without their department, comes first. Next are
// those who have it with other accents.
fn matching(candidates: [Candidate], typed: Str) -> List<Candidate> {
  Keys { exact, loose } = Keys(typed)
  candidates
    .filter(it => it.label.loose.contains(loose))
    .sorted_by(it => (it.name.exact != exact, it.label.exact != exact, it.name.loose != loose))
}

fn options_for(found: [Candidate]) -> List<Option> {
  found[..min(found.size, most_options)].map(it => it.option)
}

// If the name is a listed helper's, Enter would pick somebody else. So the first option then says
// that they're listed, and adds nobody.
fn helper_options(
  others: [Candidate],
  departments: [Department],
  chosen: [Colleague],
  typed: Str,
) -> List<Option> {
  (options, key) = (options_with_departments(others, departments, typed), exact_key(typed))
  helper = chosen.first_where(person => exact_key(person.name) == key) else return options
  if options.is_empty() or others.any(it => it.name.exact == key) { return options }
  [Option { value: "nobody", label: say(:already_listed(helper.name)) }] + options
}

// Enter picks the first option, so a name goes before any department: "Ito" is also in "Auditors".
// A department goes before its own people, who would otherwise bury it.
fn options_with_departments(
  candidates: [Candidate],
  departments: [Department],
  typed: Str,
) -> List<Option> {
  wanted = Keys(typed).loose
  found = matching(candidates, typed).sorted_by(it => not it.name.loose.contains(wanted))
  options = options_for(found)
  named = found[..options.size].count(it => it.name.loose.contains(wanted))
  options[..named] + search(departments, typed).map(everyone_in) + options[named..]
}

fn everyone_in(department: Department) -> Option {
  Option {
    value: "everyone in {department.key}",
    label: say(:everyone(department.name, department.people.size)),
  }
}
