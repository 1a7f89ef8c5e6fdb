// The recipient's choice to keep all of a commendation, for when nobody helped.
import messages { translate }
import widgets/dialog
import ../../src/waiting { Keeping }

pub view KeepAll(id: Text, keeping: Keeping) {
  match keeping {
    :offered => <section class="card stack">
      <p class="muted">{translate("If nobody helped this time, you can keep all the points.")}</p>
      <button on.click={await keep_all(id)}>{translate("Keep all 100")}</button>
    </section>
    :chosen => <p class="alert" role="status">
      {translate("You've chosen to keep all 100. You can still pass some on.")}
    </p>
    :not_offered => {}
  }
}

fn keep_all(id: Text) {
  is_sure = await dialog.confirm(
    translate("Keep all 100 points?"),
    detail: translate(
      "This can't be undone, but you can still pass points on later. Only you and the head who posted it can tell."
    ),
    accept: translate("Keep them"),
  )
  if is_sure { await Server.waiting.keep_all(id) }
}
