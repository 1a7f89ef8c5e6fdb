// A form's field for choosing a colleague, which gives the form their `person_id`.
import locale
import messages { translate }
import text_search
import unicode
import widgets/combobox { Option, SearchableSelect }
import ../../src/directory { Colleague }

const most_options = 50

// `on.choose` hears whom the field names now, if anyone.
pub view PersonPicker(label: Str, people: List<Colleague>, on.choose: Colleague?) {
  var typed = ""

  <div>
    <label>
      {label}
      <SearchableSelect
        name="person_id"
        options={options_for(people, @typed)}
        placeholder={translate("Type a name or a department")}
        not_an_option={translate("Choose a colleague from the list.")}
        required
        on.search={@typed = value}
        on.change={on.choose(people.first_where(person => label_of(person) == value))}
      />
    </label>
  </div>
}

fn options_for(people: [Colleague], typed: Str) -> List<Option> {
  wanted = without_spaces(typed)
  var options = people
    .map(person => Option { value: person.id, label: label_of(person) })
    .filter(option => text_search.contains(without_spaces(option.label), wanted))
  locale.sort_by(edit options, option => option.label)
  options.truncate(most_options)
  options
}

// A Japanese name is written with a wide space, a narrow one or none.
fn without_spaces(text: Str) -> Text { unicode.nfkc(text).replace(" ", "") }

// The server doesn't let two people have both the same name and the same department.
fn label_of(person: Colleague) -> Text {
  if person.department.is_empty() { person.name } else { "{person.name} · {person.department}" }
}
