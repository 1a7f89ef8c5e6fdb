// What the head who posted a commendation can do to correct it.
import editing { Draft }
import icons { Icon }
import messages { translate }
import router
import widgets/dialog
import widgets/toasts
import ../../src/commendations { Wording }
import ../../src/reading { Commendation }
import ./form_parts { Field, SaveOrCancel }

pub view HeadActions(commendation: Commendation) {
  live may_withdraw = Server.commendations.may_withdraw(commendation.id)
  var is_editing = false

  <div class="row">
    <button on.click={@is_editing = true}><Icon name={icons.pencil}/>{translate("Reword")}</button>
    if @may_withdraw == true {
      <button on.click={await withdraw(commendation.id)}>
        <Icon name={icons.undo_2}/>
        {translate("Withdraw")}
      </button>
    }
  </div>
  if @is_editing {
    <WordingEditor commendation={commendation} on.close={@is_editing = false}/>
  }
}

fn withdraw(id: Text) {
  is_sure = await dialog.confirm(
    translate("Withdraw this commendation?"),
    detail: translate("It will be deleted, and its recipient will lose its 100 points."),
    accept: translate("Withdraw it"),
    is_destructive: true,
  )
  if not is_sure { return }

  await Server.commendations.withdraw(id)
  router.replace("/")
  toasts.show(translate("The commendation has been withdrawn."))
}

view WordingEditor(commendation: Commendation, on.close) {
  var draft = Draft.of(Wording { title: commendation.title, note: commendation.branches[0].note })

  <dialog.AlertDialog aria-label={translate("Reword this commendation")} on.close={on.close()}>
    <form
      edits={edit @draft}
      key={commendation.id}
      on.submit={
        await Server.commendations.reword(commendation.id, form)
        on.close()
      }
    >
      <h2>{translate("Reword this commendation")}</h2>
      <Field label={translate("What it's for")} value={edit @draft.title}/>
      <div>
        <label>
          {translate("Your words to them")} <textarea value={edit @draft.note}></textarea>
        </label>
      </div>
      <SaveOrCancel on.cancel={on.close()}/>
    </form>
  </dialog.AlertDialog>
}
