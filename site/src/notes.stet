// What each giver wrote to their helper, in the order that the points were passed on.
import avatar { Avatar }
import editing { Draft }
import icons { Icon }
import messages { translate }
import ../../src/passes
import ../../src/reading { Branch, Commendation }
import ./diagram { giver_of }
import ./form_parts { SaveOrCancel }
import ./person { PersonLink }
import ./words { japan_date, points_text }

pub view Notes(commendation: Commendation, reader_id: Str) {
  <section class="card stack">
    <h2>{translate("Notes of thanks")}</h2>
    <ol class="list notes">
      for branch in commendation.branches if branch.giver is not none key branch.person.id {
        <Note commendation={commendation} branch={branch} reader_id={reader_id}/>
      }
    </ol>
    if commendation.branches.size == 1 {
      <p class="empty">{translate("No points have been passed on yet.")}</p>
    }
  </section>
}

view Note(commendation: Commendation, branch: Branch, reader_id: Str) {
  live giver = giver_of(branch, commendation.head, commendation.branches)
  var is_editing = false

  <li>
    <Avatar name={@giver.name} aria-hidden="true"/>
    <div class="note">
      <p class="row">
        <PersonLink person={@giver}/>
        <Icon name={icons.arrow_right}/>
        <span class="sr-only">{translate("thanked")}</span>
        <PersonLink person={branch.person}/>
        <span class="badge gold">{points_text(branch.received)}</span>
      </p>
      if @is_editing {
        <NoteEditor id={commendation.id} branch={branch} on.close={@is_editing = false}/>
      } else {
        <p class="written">{branch.note}</p>
      }
      <small>{japan_date(branch.given_at)}</small>
    </div>
    if @giver.id == reader_id and not @is_editing {
      <button class="ghost small" on.click={@is_editing = true}>{translate("Reword")}</button>
    }
  </li>
}

view NoteEditor(id: Text, branch: Branch, on.close) {
  var draft = Draft.of(branch.note)

  <form
    edits={edit @draft}
    key={branch.person.id}
    on.submit={
      await Server.passes.reword(id, branch.person.id, form)
      on.close()
    }
  >
    <div>
      <textarea aria-label={translate("Your note")} value={edit @draft} autofocus></textarea>
    </div>
    <SaveOrCancel on.cancel={on.close()}/>
  </form>
}
