// A head's words, set out like the paper certificate that they'd hand over.
import messages { translate }
import ../../src/reading { Commendation }
import ./person { PersonLink }
import ./words { japan_date }

table Say              | text: Literal? {
  reworded(date: Text) | `Reworded {date}`
}

Say is translated

pub view Certificate(commendation: Commendation) {
  live first = commendation.branches[0]

  <section class="certificate">
    <p class="kind">{translate("Commendation")}</p>
    <h1>{commendation.title}</h1>
    <p class="recipient">
      <PersonLink person={@first.person}/>
      <small>{@first.person.department}</small>
    </p>
    <p class="citation written">{@first.note}</p>
    if commendation.reworded_at is some(at) {
      <p class="reworded badge">{say(:reworded(japan_date(at)))}</p>
    }
    <p class="signature">
      <span>{japan_date(@first.given_at)}</span>
      <span>{commendation.head.department} " " <PersonLink person={commendation.head}/></span>
    </p>
  </section>
}
