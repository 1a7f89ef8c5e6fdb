// The ways that a colleague is named on the page.
import icons { Icon }
import messages { translate }
import ../../share/names
import ../../src/directory { Colleague }

pub view PersonLink(person: Colleague) {
  <span>
    <a class="person" href="/colleagues/{person.id}">{person.name}</a>
    if person.has_left { " " <span class="badge">{translate("Has left")}</span> }
  </span>
}

pub view OnlyThroughOthers() {
  <span class="badge gold only-through-others">
    <Icon name={icons.sparkles}/>
    {translate("Only through others")}
  </span>
}

pub fn label_of(person: Colleague) -> Text { names.label(person.name, person.department) }

// Someone who isn't among `people` is returned as they were.
pub fn as_now(person: Colleague, people: [Colleague]) -> Colleague {
  people.first_where(it => it.id == person.id) else person
}
