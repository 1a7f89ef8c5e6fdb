// What each giver wrote to their helper, in the order that the points were passed on.
import avatar { Avatar }
import icons { Icon }
import messages { translate }
import ../../src/directory { Colleague }
import ../../src/reading { Branch, Commendation }
import ./diagram { giver_of }
import ./person { PersonLink }
import ./words { japan_date, points_text }

pub view Notes(commendation: Commendation) {
  <section class="card stack">
    <h2>{translate("Notes of thanks")}</h2>
    <ol class="list notes">
      for branch in commendation.branches if branch.giver is not none key branch.person.id {
        <Note giver={giver_of(branch, commendation.head, commendation.branches)} branch={branch}/>
      }
    </ol>
    if commendation.branches.size == 1 {
      <p class="empty">{translate("No points have been passed on yet.")}</p>
    }
  </section>
}

view Note(giver: Colleague, branch: Branch) {
  <li>
    <Avatar name={giver.name} aria-hidden="true"/>
    <div class="note">
      <p class="row">
        <PersonLink person={giver}/>
        <Icon name={icons.arrow_right}/>
        <span class="sr-only">{translate("thanked")}</span>
        <PersonLink person={branch.person}/>
        <span class="badge gold">{points_text(branch.received)}</span>
      </p>
      <p class="written">{branch.note}</p>
      <small>{japan_date(branch.given_at)}</small>
    </div>
  </li>
}
