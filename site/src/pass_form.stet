// The form with which someone passes some of their points to their helpers.
import messages { translate }
import unicode
import widgets/dialog
import widgets/toasts
import ../../share/names
import ../../src/directory
import ../../src/passes { Pass, Passes, Words }
import ../../src/reading { Commendation }
import ./departments { departments_of }
import ./even_split { EvenSplit }
import ./helper_picker { ask_for_a_helper, HelperPicker }
import ./pass_plan { Helper, is_in, Plan }
import ./person { label_of }
import ./words { points_text }

table Say                                        | text: Literal? {
  you_hold(held: Int)                            | `You hold {held, plural, one {# point} other {# points}}. Pass some to a colleague who made this possible.`
  you_keep(kept: Int)                            | `You'll keep {kept, plural, one {# point} other {# points}}.`
  too_many(held: Int)                            | `You hold only {held}.`
  question(points: Text, helper: Text)           | `Pass {points} to {helper}?`
  done(points: Text, helper: Text)               | `You passed {points} to {helper}.`
  question_for_several(points: Text, count: Int) | `Pass {points} to {count} helpers?`
  done_for_several(points: Text, count: Int)     | `You passed {points} to {count} helpers.`
  line(helper: Text, points: Text)               | `{helper}: {points}`
  points_for(helper: Text)                       | `Points for {helper}`
  note_for(helper: Text)                         | `A note just for {helper}`
  add_note_for(helper: Text)                     | `Write their own note: {helper}`
  needs_points(helper: Text)                     | `Give {helper} a whole number of points, from 1 to 100.`
  needs_note(helper: Text)                       | `Say what {helper} did, in up to 600 characters.`
}

Say is translated

pub view PassForm(commendation: Commendation, held: Int, edit plan: Plan) {
  live colleagues = Server.directory.list()
  live newcomers = (@colleagues else []).filter(person => not is_in(commendation, person))
  live departments = departments_of(@colleagues else [])
  live people = @plan.helpers.map(helper => helper.person)
  live left = held - @plan.total()

  task follow_directory {
    restart on @colleagues

    @plan.follow(@colleagues else [])
  }

  // Returns false if nothing was sent.
  fn send(passes: List<Pass>, note: Words) -> Bool {
    // Any text under "Helpers" satisfies `required`, though it lists nobody. The picker stops
    // at 20.
    if passes.is_empty() { fail ask_for_a_helper() }

    if @left < 0 {
      // The line under the last helper is already saying what's wrong.
      Window.focus("points-{@plan.helpers[@plan.helpers.size - 1].row}")
      return false
    }

    (question, done) = summaries(copy passes)
    warning = translate("Everyone will see your note, and a pass can't be taken back.")
    is_sure = await dialog.confirm(
      question,
      detail: "{listing(passes)}\n\n{warning}",
      accept: translate("Pass them on"),
    )
    if not is_sure { return false }

    await Server.passes.pass_on(commendation.id, copy passes, note)
    toasts.show(done, kind: :success)
    @plan = Plan {}
    true
  }

  // allow(unchecked-edit): It only adds passes, and its fields start out blank.
  <form class="card" on.submit={if await send(form) { form.reset() }}>
    <hgroup>
      <h2>{translate("Did someone help you?")}</h2>
      <p>{say(:you_hold(held))}</p>
    </hgroup>
    <HelperPicker
      people={@newcomers}
      departments={@departments}
      listed={@people}
      on.choose={@plan.choose(value)}
    />
    if @people.size > 1 { <EvenSplit held={held} plan={edit @plan}/> }
    for at, helper in @plan.helpers {
      <HelperFields helper={edit @plan.helpers[at]} held={held} is_alone={@people.size == 1}/>
    }
    if @plan.total() > 0 {
      <output class={if @left < 0 { "danger" } else { "muted" }}>
        {say(if @left < 0 { :too_many(held) } else { :you_keep(@left) })}
      </output>
    }
    <SharedNote helpers={@plan.helpers} note={edit @plan.shared_note}/>
    <button class="primary">{translate("Pass the thanks along")}</button>
  </form>
}

// Returns what to ask before the passes are sent, and what to say afterward.
fn summaries(passes: Passes) -> (Text, Text) {
  points = points_text(passes.sum(pass => Int(pass.points)))
  if passes.size > 1 {
    return (
      say(:question_for_several(points, passes.size)),
      say(:done_for_several(points, passes.size)),
    )
  }

  name = passes[0].helper.name
  (say(:question(points, name)), say(:done(points, name)))
}

// This goes by the passes themselves, so what's confirmed is what's sent.
fn listing(passes: [Pass]) -> Text {
  passes
    .map(
      pass => say(
        :line(names.label(pass.helper.name, pass.helper.department), points_text(pass.points))
      )
    )
    .join("\n")
}

view HelperFields(edit helper: Helper, held: Int, is_alone: Bool) {
  live row = @helper.row
  live name = @helper.person.name
  live label = label_of(@helper.person)

  // The name puts a refusal of this person under their row.
  <fieldset class="helper" name="passes[{@row}].helper.person_id">
    <input type="hidden" name="passes[{@row}].helper.person_id" value={@helper.person.id}/>
    <input type="hidden" name="passes[{@row}].helper.name" value={@name}/>
    <input type="hidden" name="passes[{@row}].helper.department" value={@helper.person.department}/>
    <div class="points">
      <p><strong>{@name}</strong> " " <small>{@helper.person.department}</small></p>
      <input
        id="points-{@row}"
        name="passes[{@row}].points"
        aria-label={say(:points_for(@label))}
        placeholder={translate("Points")}
        inputmode="numeric"
        autocomplete="off"
        form-problem={if @helper.points() is none { say(:needs_points(@name)) }}
        value={edit @helper.typed_points}
      />
    </div>
    if is_alone {
      <input
        type="range"
        aria-label={translate("Points, on a slider")}
        min="0"
        max={held}
        value={Int(@helper.points() else 0)}
        on.input={@helper.typed_points = "{value}"}
      />
    }
    if @helper.own_note is some(own_note) {
      <div>
        <textarea
          name="passes[{@row}].own_note"
          rows="2"
          aria-label={say(:note_for(@label))}
          placeholder={say(:note_for(@name))}
          autofocus
          form-problem={if Words.of(own_note) is none { say(:needs_note(@name)) }}
          on.input={@helper.own_note = value}
        ></textarea>
      </div>
    } else if not is_alone {
      <button
        type="button"
        class="link"
        aria-label={say(:add_note_for(@label))}
        on.click={@helper.own_note = ""}
      >
        {translate("Write their own note")}
      </button>
    }
  </fieldset>
}

// It may be left blank only if each helper has their own. The server finds the rarer blanks.
view SharedNote(helpers: List<Helper>, edit note: Text) {
  live without_note =
    helpers.first_where(helper => unicode.trim(helper.own_note else "").is_empty())

  <div>
    <label>
      {translate("What they did")}
      <textarea
        name="note"
        rows="3"
        form-problem={
          if @without_note is some(helper) and unicode.trim(@note).is_empty() {
            say(:needs_note(helper.person.name))
          }
        }
        value={edit @note}
      ></textarea>
    </label>
    if helpers.size > 1 {
      <small class="muted">
        {translate("This goes to each helper who has no note of their own.")}
      </small>
    }
  </div>
}
