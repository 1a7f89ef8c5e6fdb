// Calls that compete are started in every order, so closely that they overlap. The replies and
// what's saved have to be what the model gives for some order, and each such outcome has to occur.
import tasks
import server/scenarios { wait }
import ../main { play }
import ../testing/model { Amount, Clerk, found_company, Model, Step }

with scenarios

// Returns every order of the numbers below `count`.
fn orders(count: Int) -> List<List<Int>> {
  if count == 0 { return [[]] }
  var longer = List<List<Int>>()
  for shorter in orders(count - 1) {
    for at in 0..count {
      var order = copy shorter
      order.insert(at, count - 1)
      longer.push(order)
    }
  }

  longer
}

expect Set.of(orders(4)).size == 24

data Outcome { accepted: List<Bool>, model: Model }

fn one_at_a_time(take model: Model, steps: [Step], order: [Int]) -> Outcome {
  var accepted = List.filled(steps.size, false)
  for at in order { accepted[at] = model.apply(steps[at]) }
  Outcome { accepted, model }
}

// Mori has commended Sato, and the steps in `after` have been taken. Each racing step then starts
// after its delay. Returns which of them went through.
fn race_once(steps: [Step], delays: [Duration], after: [Step]) -> List<Bool> {
  var accepted = List<Bool>()
  play(() => {
    var (company, model) = found_company()
    for step in after { company.take_step(edit model, step) }
    accepted = tasks.map_index(steps.size, at => {
      wait(delays[at])
      company.send(steps[at])
    })

    allowed = orders(steps.size).map(order => one_at_a_time(model, steps, order))
    outcome = allowed.first_where(it => it.accepted == accepted)
      else panic("no order of the steps explains the replies")
    company.expect_to_match(outcome.model)
  })

  accepted
}

// Starts the steps in every order, and returns how many different sets of them went through.
fn race(steps: [Step], after: [Step] = []) -> Int {
  var seen = Set<List<Bool>>()
  for turns in orders(steps.size) {
    for gap in [1ms, 3ms] {
      seen.add(race_once(steps, turns.map(turn => gap * turn), after))
    }
  }

  seen.size
}

test "any two of three passes of 40 go through, but never all three" {
  set_time_limit(5m)
  expect race([:pass(:sato, :ito, :forty), :pass(:sato, :abe, :forty), :pass(:sato, :ono, :forty)])
    == 3
}

test "when two people each thank the same two clerks, each clerk is thanked once" {
  set_time_limit(5m)
  steps: List<Step> = [
    :pass(:sato, :abe, :one),
    :pass(:ito, :abe, :one),
    :pass(:sato, :ono, :one),
    :pass(:ito, :ono, :one),
  ]
  expect race(steps, after: [:pass(:sato, :ito, :forty)]) == 4
}

test "a withdrawal races with a pass, and with a pass of those same points" {
  set_time_limit(5m)
  expect race([:withdraw(:mori), :pass(:sato, :ito, :sixty), :pass(:ito, :abe, :sixty)]) == 3
}

test "a pass races with its helper's leaving, and with the deletion of their invitation" {
  set_time_limit(5m)
  expect race([:pass(:sato, :abe, :one), :set_left(:abe, true), :uninvite(:abe)]) == 3
}

test "a pair of passes races with another pair, and with a helper's leaving" {
  set_time_limit(5m)
  expect race([
    :pass_to_two(:sato, :ito, :abe, :one), :pass_to_two(:sato, :ono, :abe, :one),
    :set_left(:ono, true),
  ]) == 2
}

test "keeping it all races with a pair of passes, and with a withdrawal" {
  set_time_limit(5m)
  expect race([:keep_all(:sato), :pass_to_two(:sato, :ito, :abe, :forty), :withdraw(:mori)]) == 4
}

test "two people race for one name" {
  set_time_limit(5m)
  expect race([:rename_to_ken(:abe), :rename_to_ken(:ono)]) == 2
  expect race([:set_left(:abe, false), :rename_to_ken(:ono)], after: [
    :rename_to_ken(:abe), :set_left(:abe, true),
  ]) == 2
}

test "a head's renaming of a clerk races with a pass to them" {
  set_time_limit(5m)
  expect race([:rename_to_ken(:abe), :pass(:sato, :abe, :one)]) == 2
}

test "a pair of passes races with an admin's changes to both helpers" {
  set_time_limit(5m)
  expect race([
    :pass_to_two(:sato, :ito, :abe, :one), :move_to_foods(:ito), :admin_renames_to_ken(:abe),
  ]) == 2
}

test "two corrections race for one address, as one of their owners leaves" {
  set_time_limit(5m)
  expect race([:give_kens_address(:abe), :give_kens_address(:ono), :set_left(:abe, true)]) == 2
}

type Lag = Int where 0 <= it <= 4

// Stet runs the server's tasks in a different order for each input.
test "any four passes at once end as they would in some order" (
  racers: [(Bool, Clerk, Amount, Lag); 4],
) {
  set_time_limit(5m)
  steps = racers.map(((is_satos, to, amount, _)) => {
    Step.pass(if is_satos { :sato } else { :ito }, to, amount)
  })

  _ = race_once(steps, racers.map(racer => 1ms * racer.3), [:pass(:sato, :ito, :forty)])
}
