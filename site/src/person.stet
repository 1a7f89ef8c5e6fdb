// The ways that a colleague is named on the page.
import icons { Icon }
import messages { translate }
import ../../src/directory { Colleague }

pub view PersonLink(person: Colleague) {
  <span>
    <a class="person" href="/colleagues/{person.id}">{person.name}</a>
    if person.has_left { " " <span class="badge">{translate("Has left")}</span> }
  </span>
}

pub view OnlyThroughOthers() {
  <span class="badge gold only-through-others">
    <Icon name={icons.sparkles}/>
    {translate("Only through others")}
  </span>
}

// The server doesn't let two people have both the same name and the same department.
pub fn label_of(person: Colleague) -> Text {
  if person.department.is_empty() { person.name } else { "{person.name} · {person.department}" }
}
