// A commendation as it's shown in a list.
import messages { translate }
import ../../src/reading { Branch, Commendation }
import ./diagram { Diagram }
import ./words { japan_date }

table Say                                | text: Literal? {
  commended(head: Text, recipient: Text) | `{head} commended {recipient}`
  notes(count: Int)                      | `{count, plural, one {Read the note of thanks} other {Read # notes of thanks}}`
  pass_some(held: Int)                   | `You hold {held}. Pass some on`
  more(count: Int, held: Int)            | `{count, plural, one {# more helper holds} other {# more helpers hold}} {held, plural, one {# point} other {# points}}.`
}

Say is translated

const most_drawn_helpers = 5

// The branches that a card draws, how many more there are, and what those hold together.
data Excerpt { drawn: List<Branch>, more: Size, held_by_more: Int }

// The recipient is first, and the helpers follow in the order that they were thanked. So whoever is
// drawn has their giver drawn too.
fn excerpt_of(branches: [Branch]) -> Excerpt {
  claim result.drawn == branches[..min(branches.size, 6)]

  // No person and no point goes missing, or is counted twice.
  claim result.drawn.size + result.more == branches.size
  claim result.drawn.sum(it => it.held) + result.held_by_more == branches.sum(it => it.held)

  end = min(branches.size, 1 + most_drawn_helpers)
  rest = branches[end..]
  Excerpt { drawn: branches[..end], more: rest.size, held_by_more: rest.sum(it => it.held) }
}

pub view CommendationCard(commendation: Commendation, reader_id: Str) {
  live held = commendation.branches.first_where(it => it.person.id == reader_id)?.held else 0
  live first = commendation.branches[0]
  live excerpt = excerpt_of(commendation.branches)

  <article class="card stack">
    <hgroup>
      <h2><a href="/commendations/{commendation.id}">{commendation.title}</a></h2>
      <Byline commendation={commendation}/>
    </hgroup>
    <p class="citation">{@first.note}</p>
    <Diagram head={commendation.head} branches={@excerpt.drawn}/>
    if @excerpt.more > 0 {
      <p class="more">
        "{say(:more(@excerpt.more, @excerpt.held_by_more))} "
        <a href="/commendations/{commendation.id}">{translate("See everyone")}</a>
      </p>
    }
    <p class="row">
      if commendation.branches.size > 1 {
        <a href="/commendations/{commendation.id}">{say(:notes(commendation.branches.size - 1))}</a>
      }
      if @held > 0 {
        <a class="button end" href="/commendations/{commendation.id}">{say(:pass_some(@held))}</a>
      }
    </p>
  </article>
}

view Byline(commendation: Commendation) {
  live first = commendation.branches[0]
  live who = say(:commended(commendation.head.name, @first.person.name))

  <p class="byline muted">"{@who} · " <span class="date">{japan_date(@first.given_at)}</span></p>
}
