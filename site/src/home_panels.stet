// The two panels beside the list of commendations.
import avatar { Avatar }
import locale
import messages { translate }
import ../../src/totals { Record, Standing }
import ./person { PersonLink }

table Say                                     | text: Literal? {
  gift(received: Int, giver: Text, held: Int) | `Given {received} by {giver}, kept {held}`
  earlier(kept: Int, count: Int)              | `You kept {kept, number} from {count, plural, one {# more commendation} other {# more commendations}}.`
}

Say is translated

const most_entries = 3

pub view OwnPoints(record: Record) {
  live listed = min(most_entries, record.thanks.size)

  <section class="card stack own-points">
    <hgroup>
      <h2>{translate("Points you've kept")}</h2>
      <p class="amount">{locale.number(record.standing.kept)}</p>
    </hgroup>
    if record.thanks.is_empty() {
      <p class="muted">{translate("When someone thanks you, it will show up here.")}</p>
    } else {
      <ul class="list">
        for thanks in record.thanks[..@listed] {
          <li>
            <div>
              <a href="/commendations/{thanks.commendation_id}">{thanks.title}</a>
              " "
              <small>{say(:gift(thanks.received, thanks.giver.name, thanks.held))}</small>
            </div>
          </li>
        }
      </ul>
    }
    earlier = record.thanks[@listed..]
    if not earlier.is_empty() {
      <p class="earlier">
        "{say(:earlier(earlier.sum(thanks => thanks.held), earlier.size))} "
        <a href="/colleagues/{record.standing.person.id}">{translate("Your thanks")}</a>
      </p>
    }
  </section>
}

pub view BehindTheScenes(standings: List<Standing>) {
  if standings.is_empty() { return }
  <section class="card stack behind">
    <hgroup>
      <h2>{translate("Behind the scenes")}</h2>
      <p>{translate("Thanks have reached these people only through others.")}</p>
    </hgroup>
    <ul class="list">
      for standing in standings key standing.person.id {
        <li>
          <Avatar name={standing.person.name} aria-hidden="true"/>
          <div>
            <PersonLink person={standing.person}/><small>{standing.person.department}</small>
          </div>
          <span class="number">{locale.number(standing.kept)}</span>
        </li>
      }
    </ul>
    <a href="/totals">{translate("See all the totals")}</a>
  </section>
}
