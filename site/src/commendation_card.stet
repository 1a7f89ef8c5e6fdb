// A commendation as it's shown in a list.
import messages
import ../../src/reading { Commendation }
import ./diagram { Diagram }
import ./words { japan_date }

table Say                                | text: Literal? {
  commended(head: Text, recipient: Text) | `{head} commended {recipient}`
}

Say is translated

pub view CommendationCard(commendation: Commendation) {
  live first = commendation.branches[0]

  <article class="card stack">
    <hgroup>
      <h2><a href="/commendations/{commendation.id}">{commendation.title}</a></h2>
      <Byline commendation={commendation}/>
    </hgroup>
    <p class="citation">{@first.note}</p>
    <Diagram head={commendation.head} branches={commendation.branches}/>
  </article>
}

pub view Byline(commendation: Commendation) {
  live first = commendation.branches[0]
  live who = say(:commended(commendation.head.name, @first.person.name))

  <p class="byline muted">"{@who} · {japan_date(@first.given_at)}"</p>
}
