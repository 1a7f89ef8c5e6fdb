// A commendation as it's shown in a list.
import messages
import ../../src/reading { Commendation }
import ./diagram { Diagram }
import ./words { japan_date }

table Say                                | text: Literal? {
  commended(head: Text, recipient: Text) | `{head} commended {recipient}`
  notes(count: Int)                      | `{count, plural, one {Read the note of thanks} other {Read # notes of thanks}}`
  pass_some(held: Int)                   | `You hold {held}. Pass some on`
}

Say is translated

pub view CommendationCard(commendation: Commendation, reader_id: Str) {
  live held = commendation.branches.first_where(it => it.person.id == reader_id)?.held else 0
  live first = commendation.branches[0]

  <article class="card stack">
    <hgroup>
      <h2><a href="/commendations/{commendation.id}">{commendation.title}</a></h2>
      <Byline commendation={commendation}/>
    </hgroup>
    <p class="citation">{@first.note}</p>
    <Diagram head={commendation.head} branches={commendation.branches}/>
    <p class="row">
      if commendation.branches.size > 1 {
        <a href="/commendations/{commendation.id}">{say(:notes(commendation.branches.size - 1))}</a>
      }
      if @held > 0 {
        <a class="button end" href="/commendations/{commendation.id}">{say(:pass_some(@held))}</a>
      }
    </p>
  </article>
}

view Byline(commendation: Commendation) {
  live first = commendation.branches[0]
  live who = say(:commended(commendation.head.name, @first.person.name))

  <p class="byline muted">"{@who} · " <span class="date">{japan_date(@first.given_at)}</span></p>
}
