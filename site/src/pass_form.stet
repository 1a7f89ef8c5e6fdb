// The form with which someone passes some of their points to a helper.
import messages { translate }
import widgets/dialog
import widgets/toasts
import ../../src/directory { Colleague }
import ../../src/passes { Note, Pass, Points }
import ../../src/reading { Branch, Commendation }
import ./person_picker { PersonPicker }
import ./words { points_text }

table Say                              | text: Literal? {
  you_hold(held: Int)                  | `You hold {held, plural, one {# point} other {# points}}. Pass some to a colleague who made this possible.`
  you_keep(kept: Int)                  | `You'll keep {kept, plural, one {# point} other {# points}}.`
  too_many(held: Int)                  | `You hold only {held}.`
  question(points: Text, helper: Text) | `Pass {points} to {helper}?`
  done(points: Text, helper: Text)     | `You passed {points} to {helper}.`
}

Say is translated

// What's been chosen so far. The screen keeps it, so that the diagram can show it too.
pub data Plan { helper: Colleague? = none, points: Points? = none }

pub view PassForm(commendation: Commendation, held: Int, edit plan: Plan) {
  live colleagues = Server.directory.list()
  live newcomers = (@colleagues else []).filter(person => not is_in(commendation, person))

  // Returns false if nothing was sent.
  fn send(person_id: Text, points: Points, note: Note) -> Bool {
    if points > held {
      Window.focus("points")  // The field is already saying what's wrong.
      return false
    }

    helper = copy (@colleagues else []).first_where(person => person.id == person_id)?.name else ""
    is_sure = await dialog.confirm(
      say(:question(points_text(points), helper)),
      detail: translate("Everyone will see your note, and a pass can't be taken back."),
      accept: translate("Pass them on"),
    )
    if not is_sure { return false }

    await Server.passes.pass_on(commendation.id, [Pass { person_id, points }], note)
    toasts.show(say(:done(points_text(points), helper)), kind: :success)
    @plan = Plan {}
    true
  }

  // allow(unchecked-edit): It only adds a pass, and its fields start out blank.
  <form class="card" on.submit={if await send(form) { form.reset() }}>
    <hgroup>
      <h2>{translate("Did someone help you?")}</h2>
      <p>{say(:you_hold(held))}</p>
    </hgroup>
    <PersonPicker label={translate("Helper")} people={@newcomers} on.choose={@plan.helper = value}/>
    <PointsField held={held} points={edit @plan.points}/>
    <div>
      <label>
        {translate("What they did")} <textarea name="note" rows="3" required></textarea>
      </label>
    </div>
    <button class="primary">{translate("Pass the thanks along")}</button>
  </form>
}

view PointsField(held: Int, edit points: Points?) {
  <div class="points">
    <label>
      {translate("Points")}
      <input
        id="points"
        name="points"
        inputmode="numeric"
        autocomplete="off"
        required
        value={edit @points}
      />
    </label>
    <input
      type="range"
      aria-label={translate("Points, on a slider")}
      min="0"
      max={held}
      value={Int(@points else 0)}
      on.input={@points = Points.of(value)}
    />
    if @points is some(points) {
      <output class={if points > held { "danger" } else { "muted" }}>
        {say(if points > held { :too_many(held) } else { :you_keep(held - points) })}
      </output>
    }
  </div>
}

fn is_in(commendation: Commendation, person: Colleague) -> Bool {
  person.id == commendation.head.id or commendation.branches.any(it => it.person.id == person.id)
}

// Returns the branches as they'd be after this pass, or none if it couldn't be made.
pub fn Plan.preview(self, commendation: Commendation, giver: Size) -> List<Branch>? {
  (helper, points) = (try @helper, try @points)
  var branches = copy commendation.branches
  if points > branches[giver].held or is_in(commendation, helper) { return none }

  branches[giver].held -= points
  branches.push(Branch { ..branches[giver], person: helper, giver, received: points, held: points })
  branches
}
