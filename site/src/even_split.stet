// "Split evenly", which fills in the same number of points for every helper.
import messages { translate }
import ../../src/passes { Points }
import ./pass_plan { Plan, whole_number }

table Say             | text: Literal? {
  not_a_number        | `Enter a whole number of points to split.`
  too_many(held: Int) | `That's more than the {held} that you hold.`
  too_few(count: Int) | `That's less than one each. Split at least {count}.`
}

Say is translated

// Returns what each of `count` helpers gets, or fails with why they can't.
pub fn even_share(amount: Int, count: Size, held: Points) -> Points {
  require count > 0

  claim succeeds == (count <= amount <= held)

  // Nobody could be given one more, and together they get no more than the amount.
  claim if succeeds { result * count <= amount < (result + 1) * count }

  if amount > held { fail Say.too_many(held) }
  if amount < count { fail Say.too_few(count) }
  amount / count
}

pub view EvenSplit(held: Points, edit plan: Plan) {
  var typed = ""
  var problem: Say? = none

  fn split() {
    @problem = none
    amount = whole_number(@typed) else {
      @problem = :not_a_number
      return
    }

    share = even_share(amount, @plan.helpers.size, held) catch reason {
      @problem = reason
      return
    }

    for edit helper in @plan.helpers { helper.typed_points = "{share}" }
  }

  // The amount isn't one of the form's fields, and Enter in it doesn't send the form.
  <div class="even-split">
    <label>
      {translate("Points to split")}
      <input
        inputmode="numeric"
        autocomplete="off"
        value={edit @typed}
        on.input={@problem = none}
        on.keydown.enter.prevent={split()}
      />
    </label>
    <button type="button" on.click={split()}>{translate("Split evenly")}</button>
    if @problem is some(problem) { <small class="danger" role="alert">{say(problem)}</small> }
  </div>
}
