// A form's fields for choosing one colleague, or several.
import locale
import messages { translate }
import text_search
import unicode
import widgets/combobox { MultiSelect, Option, SearchableSelect }
import ../../src/directory { Colleague }
import ./person { label_of }

const most_options = 50

// This gives the form their `person_id`.
pub view PersonPicker(label: Str, people: List<Colleague>) {
  var typed = ""

  <div>
    <label>
      {label}
      <SearchableSelect
        name="person_id"
        options={options_for(people, @typed)}
        placeholder={translate("Type a name or a department")}
        not_an_option={translate("Choose a colleague from the list.")}
        required
        on.search={@typed = value}
      />
    </label>
  </div>
}

// Someone who is chosen stays so, even if they're no longer among `people`. Once `most` are chosen,
// the list says `when_full`.
pub view PeoplePicker(
  label: Str,
  people: List<Colleague>,
  chosen: List<Colleague>,
  most: Int,
  when_full: Str,
  on.choose: List<Colleague>,
) {
  var typed = ""
  live is_full = chosen.size >= most
  live others = people.filter(person => not chosen.any(it => it.id == person.id))

  fn choose(options: [Option]) {
    known = chosen + people
    on.choose(options.filter_map(option => copy known.first_where(it => it.id == option.value)))
  }

  <div class="people-picker">
    <label for="people-picker">{label}</label>
    <MultiSelect
      id="people-picker"
      name="person_ids"
      chosen={chosen.map(person => Option { value: person.id, label: label_of(person) })}
      options={if @is_full { [] } else { options_for(@others, @typed) }}
      no_options={if @is_full { some(when_full) } else { none }}
      placeholder={translate("Type a name or a department")}
      required={chosen.is_empty()}
      on.search={@typed = value}
      on.change={choose(value)}
    >
      view chip(option) {
        {chosen.first_where(it => it.id == option.value)?.name else ""}
      }
    </MultiSelect>
  </div>
}

fn options_for(people: [Colleague], typed: Str) -> List<Option> {
  wanted = without_spaces(typed)
  var options = people
    .map(person => Option { value: person.id, label: label_of(person) })
    .filter(option => text_search.contains(without_spaces(option.label), wanted))
  locale.sort_by(edit options, option => option.label)
  options.truncate(most_options)
  options
}

// A Japanese name is written with a wide space, a narrow one or none.
fn without_spaces(text: Str) -> Text { unicode.nfkc(text).replace(" ", "") }
