// The "Recipient" field of "Commend someone".
import messages { translate }
import widgets/combobox { Combobox }
import ../../share/names { is_whole_label }
import ../../src/directory { Colleague }
import ./offers { candidates_of, for_recipient }
import ./person { as_now, label_of }

// This gives the form its `recipient`, who is chosen by a pick or by typing their whole label. The
// field then follows them if that changes, as a SearchableSelect's wouldn't.
pub view RecipientPicker(people: List<Colleague>) {
  var typed = ""
  var chosen: Colleague? = none

  // Typing over a pick unchooses that person, so this remembers whom Escape should bring back.
  var last_picked_id: Text? = none

  live candidates = candidates_of(people)
  live text = if @typed.is_empty() and @chosen is some(person) { label_of(person) } else { @typed }

  fn show(person: Colleague?) {
    @chosen = person
    @typed = ""
  }

  task follow_directory {
    restart on people

    if @chosen is some(was) and as_now(was, people) != was { show(as_now(was, people)) }
  }

  <div on.keydown.escape={show(people.first_where(person => person.id == @last_picked_id))}>
    <label>
      {translate("Recipient")}
      <Combobox
        name="recipient.person_id"
        text={@text}
        options={for_recipient(@candidates, @typed)}
        placeholder={translate("Type a name or a department")}
        required
        form-value={@chosen?.id else ""}
        form-problem={
          if @chosen is none and not @typed.is_empty() {
            translate("Choose a colleague from the list.")
          }
        }
        on.input={
          @typed = value
          @chosen = people.first_where(person => is_whole_label(value, label_of(person)))
        }
        on.pick={
          @last_picked_id = value.id
          show(value)
        }
      >
        view row(person) { {label_of(person)} }
      </Combobox>
    </label>
    <input type="hidden" name="recipient.name" value={@chosen?.name else ""}/>
    <input type="hidden" name="recipient.department" value={@chosen?.department else ""}/>
  </div>
}
