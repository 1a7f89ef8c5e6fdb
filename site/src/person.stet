// The ways that a colleague is named on the page.
import messages { translate }
import ../../src/directory { Colleague }

pub view PersonLink(person: Colleague) {
  <span>
    <strong>{person.name}</strong>
    if person.has_left { " " <span class="badge">{translate("Has left")}</span> }
  </span>
}
