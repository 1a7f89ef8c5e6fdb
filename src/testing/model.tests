// A plain model of NOTES.md, which uses none of the server's code, and a Company that takes the
// same steps on the real server.
import calls { Edit, ExportCall }
import server/scenarios { Checkpoint, TestClient, checkpoint, wait }
import ../commendations { Wording }
import ../diagram { Points }
import ../directory { Chosen, Profile }
import ../fiscal { Period }
import ../passes { Pass }
import ../people { Address }
import ../reading
import ../totals
import ../waiting
import ./accounts { chosen, hire, invite, own_id, signed_in }
import ./forms { send }
import ./inbox { reminders_to }
import ./points { commend, pass, pass_to }

// Mori is a head. Abe and Ono are only invited, so they can be thanked but can't act.
pub type Who = mori | sato | ito | abe | ono
pub type Actor = Who where it is :mori | :sato | :ito
pub type Clerk = Who where it is :abe | :ono

pub table Amount | points: Points {
  one            | 1
  forty          | 40
  sixty          | 60
  everything     | 100
}

// Passing, keeping, withdrawing or retitling is of the latest commendation. The admin renames as
// an admin, gives an address and moves people, and Mori takes the other steps that are about a
// clerk. Everyone's forms show the directory as it was at the last `look_again`.
pub type Step =
  | commend(head: Actor, to: Who)
  | pass(from: Actor, to: Who, amount: Amount)
  | pass_to_two(from: Actor, first: Who, second: Who, each_gets: Amount)
  | keep_all(Actor)
  | wait_four_days
  | withdraw(Actor)
  | retitle(Actor)
  | set_left(Clerk, Bool)
  | uninvite(Clerk)
  | rename_to_ken(Clerk)
  | admin_renames_to_ken(Clerk)
  | give_kens_address(Clerk)
  | move_to_foods(Actor)
  | look_again

data Gift { from: Who, to: Who, points: Int }

pub data Model {
  // Each commendation is a list of gifts, with the head's first. A withdrawn one is empty.
  commendations: List<List<Gift>> = [],
  has_left: [Bool; 5] = [false; 5],
  is_deleted: [Bool; 5] = [false; 5],
  is_ken: [Bool; 5] = [false; 5],
  has_kens_address: Who? = none,
  is_in_foods: [Bool; 5] = [false; 5],
  has_changed_unseen: [Bool; 5] = [false; 5],

  // For each commendation that has been retitled, by its position, whether that followed a pass.
  retitled: Map<Int, Bool> = Map(),

  // These go by a commendation's position too.
  kept: Set<Int> = Set(),
  days_old: List<Int> = [],
  reminders: [Int; 5] = [0; 5],
}

fn Model.is_waiting(self, at: Int) -> Bool {
  @commendations[at].size == 1 and not @kept.has(at) and @is_here(@commendations[at][0].to)
}

fn Model.is_here(self, who: Who) -> Bool { not @has_left[Int(who)] and not @is_deleted[Int(who)] }

fn Model.can_be_given_points(self, who: Who) -> Bool {
  @is_here(who) and not @has_changed_unseen[Int(who)]
}

fn Model.has_another_ken(self, who: Who) -> Bool {
  Who.all.any(other => other != who and @is_here(other) and @is_ken[Int(other)])
}

fn received(gifts: [Gift], who: Who) -> Int {
  gifts.filter(it => it.to == who).sum(it => it.points)
}

fn held(gifts: [Gift], who: Who) -> Int {
  received(gifts, who) - gifts.filter(it => it.from == who).sum(it => it.points)
}

// Returns whether the step is allowed.
pub fn Model.apply(edit self, step: Step) -> Bool {
  match step {
    :commend(from, to) => {
      if from != :mori or to == from or not @can_be_given_points(to) { return false }
      @commendations.push([Gift { from, to, points: 100 }])
      @days_old.push(0)
    }
    :pass(from, to, amount) => {
      if not @can_be_given_points(to) { return false }
      edit gifts = @commendations[@commendations.size - 1]
      if held(gifts, from) < amount.points { return false }
      if gifts.any(it => it.from == to or it.to == to) { return false }
      gifts.push(Gift { from, to, points: amount.points })
    }
    :pass_to_two(from, first, second, amount) => {
      var trial = copy self
      if not (trial.apply(:pass(from, first, amount))
          and trial.apply(:pass(from, second, amount))) {
        return false
      }

      self = trial
    }
    :keep_all(who) => {
      at = @commendations.size - 1
      if not @is_waiting(at) or @commendations[at][0].to != who { return false }
      @kept.add(at)
    }
    :wait_four_days => {
      for at in 0..@commendations.size {
        @days_old[at] += 4
        if @days_old[at] == 8 and @is_waiting(at) and Clerk.of(@commendations[at][0].to) is none {
          @reminders[Int(@commendations[at][0].to)] += 1
        }
      }
    }
    :withdraw(who) => {
      if @days_old[@commendations.size - 1] > 7 { return false }
      edit gifts = @commendations[@commendations.size - 1]
      if gifts.size != 1 or gifts[0].from != who { return false }
      gifts.clear()
    }
    :retitle(who) => {
      at = @commendations.size - 1
      if @commendations[at].first()?.from != who or @retitled.has(at) { return false }
      @retitled[at] = @commendations[at].size > 1
    }
    :set_left(who, has_left) => {
      if @is_deleted[Int(who)] { return false }
      if not has_left and @is_ken[Int(who)] and @has_another_ken(who) { return false }
      @has_left[Int(who)] = has_left
    }
    :uninvite(who) => {
      if @is_deleted[Int(who)] or @commendations.any(it => received(it, who) > 0) { return false }
      @is_deleted[Int(who)] = true
      if @has_kens_address == who { @has_kens_address = none }
    }
    :rename_to_ken(who) | :admin_renames_to_ken(who) => {
      if @is_deleted[Int(who)] or @is_ken[Int(who)] { return false }  // That edit is out of date.
      if step is :rename_to_ken(_) and @commendations.any(it => received(it, who) > 0) {
        return false
      }

      if @is_here(who) and @has_another_ken(who) { return false }
      @is_ken[Int(who)] = true
      @has_changed_unseen[Int(who)] = true
    }
    :give_kens_address(who) => {
      if not @is_here(who) or @has_kens_address is not none { return false }
      @has_kens_address = who
    }
    :move_to_foods(who) => {
      if @is_in_foods[Int(who)] { return false }  // That edit is out of date.
      @is_in_foods[Int(who)] = true
      @has_changed_unseen[Int(who)] = true
    }
    :look_again => @has_changed_unseen = [false; 5]
  }

  true
}

pub data Company {
  admin: TestClient,
  actors: List<TestClient>,
  ids: List<Text>,
  founded: Checkpoint,
  latest_id: Text = "",
  shown: List<Chosen> = [],
}

// Mori has just commended Sato.
pub fn found_company() -> (Company, Model) {
  actors: List<TestClient> = [hire("mori", :head), hire("sato"), hire("ito")]
  ids = actors.map(actor => own_id(actor)) + ["abe", "ono"].map(name => invite(actors[0], name).id)
  var company = Company { admin: signed_in("admin"), actors, ids, founded: checkpoint() }
  company.shown = company.ids.map(id => chosen(company.admin, id))
  var model = Model {}
  company.take_step(edit model, :commend(:mori, :sato))
  (company, model)
}

// Returns whether the server accepts the step. A refusal has to be the mutation's own, and not the
// 500 of a broken store rule.
pub fn Company.send(self, step: Step) -> Bool {
  mori = @actors[0]
  reply = match step {
    :commend(from, to) => {
      @actors[Int(from)].post_call(
        Server.commendations.post(@shown[Int(to)], "Steel", "Well done.")
      )
    }
    :pass(from, to, amount) => {
      passing = pass_to(@latest_id, @shown[Int(to)], amount.points, "Thanks.")
      @actors[Int(from)].post_call(passing)
    }
    :pass_to_two(from, first, second, amount) => {
      passes = [first, second].map(to => Pass { helper: @shown[Int(to)], points: amount.points })
      @actors[Int(from)].post_call(Server.passes.pass_on(@latest_id, passes, "Thanks."))
    }
    :keep_all(who) => @actors[Int(who)].post_call(Server.waiting.keep_all(@latest_id))
    :wait_four_days => {
      wait(24h * 4)
      return true
    }
    :withdraw(who) => @actors[Int(who)].post_call(Server.commendations.withdraw(@latest_id))
    :retitle(who) => {
      posted = Wording { title: "Steel", note: "Well done." }
      change = Edit.of(posted, Wording { ..posted, title: "Iron" })
      @actors[Int(who)].post_call(Server.commendations.reword(@latest_id, change))
    }
    :set_left(who, has_left) => mori.post_call(Server.people.set_disabled(@ids[Int(who)], has_left))
    :uninvite(who) => mori.post_call(Server.people.withdraw(@ids[Int(who)]))
    :rename_to_ken(who) => mori.post_call(@renaming(who))
    :admin_renames_to_ken(who) => @admin.post_call(@renaming(who))
    :give_kens_address(who) => {
      change =
        Edit.of(Address { email: "{who.name}@example.com" }, Address { email: "ken@example.com" })
      @admin.post_call(Server.people.correct_address(@ids[Int(who)], change))
    }
    :move_to_foods(who) => {
      change = Edit.of(Profile { name: who.name }, Profile { name: who.name, department: "Foods" })
      @admin.post_call(Server.directory.correct(@ids[Int(who)], change))
    }
    :look_again => return true
  }

  expect reply.status() < 500
  reply.status() == 200
}

fn Company.renaming(self, who: Who) -> ExportCall<Profile> {
  Server.directory.correct(
    @ids[Int(who)],
    Edit.of(Profile { name: who.name }, Profile { name: "Ken" }),
  )
}

pub fn Company.take_step(edit self, edit model: Model, step: Step) {
  is_accepted = @send(step)
  expect is_accepted == model.apply(step)
  if step is :wait_four_days {  // Their sessions would end otherwise.
    (@admin, @actors) = (signed_in("admin"), ["mori", "sato", "ito"].map(name => signed_in(name)))
  }

  if step is :look_again {
    for who in Who.all {
      if not model.is_deleted[Int(who)] { @shown[Int(who)] = chosen(@admin, @ids[Int(who)]) }
    }
  }

  if is_accepted and step is :commend(_, _) {
    @latest_id = copy @actors[0].send(Server.reading.feed("", none)).commendations[0].id
  }
}

fn Company.who(self, id: Str) -> Who {
  Who.all[@ids.find_where(it => it == id) else panic("they're one of the five")]
}

pub fn Company.expect_to_match(self, model: Model) {
  reader = @actors[2]
  standing = model.commendations.filter(gifts => not gifts.is_empty())
  shown = reader.send(Server.reading.feed("", none)).commendations
  expect shown.size == min(standing.size, 10)
  var position = model.commendations.size
  for commendation in shown {
    position =
      model.commendations[..position].find_last_where(gifts => not gifts.is_empty()) else never
    gifts = model.commendations[position]
    expect (commendation.title == "Iron") == model.retitled.has(position)
    expect (commendation.reworded_at is not none) == (model.retitled.get(position) == true)
    branches = commendation.branches.map(branch => {
      giver = branch.giver.map(it => commendation.branches[it].person) else commendation.head
      "{@who(giver.id).name} {@who(branch.person.id).name} {branch.received} {branch.held}"
    })

    expect branches.sorted()
      == gifts.map(it => "{it.from.name} {it.to.name} {it.points} {held(gifts, it.to)}").sorted()
  }

  @expect_follow_ups_to_match(model)
  rows = reader.send(Server.totals.over(Period {})).standings
  listed = reader.send(Server.directory.list())
  accounts = @admin.send(Server.people.list())
  for who in Who.all {
    id = @ids[Int(who)]
    name = if model.is_ken[Int(who)] { "Ken" } else { who.name }
    expect listed.any(it => it.id == id and it.name == name) == model.is_here(who)
    email = if model.has_kens_address == who { "ken@example.com" } else { "{who.name}@example.com" }
    expect accounts.any(it => it.id == id and it.email == email) != model.is_deleted[Int(who)]

    theirs = standing.filter(gifts => received(gifts, who) > 0)
    expect rows.count(it => it.person.id == id) == min(theirs.size, 1)
    row = rows.first_where(it => it.person.id == id) else continue
    direct = theirs.filter(gifts => gifts[0].to == who)
    expect row.kept == theirs.sum(gifts => held(gifts, who))
    expect row.tally.kept_when_commended == direct.sum(gifts => held(gifts, who))
    expect row.tally.passed_on == theirs.sum(gifts => received(gifts, who) - held(gifts, who))
    expect row.is_only_through_others == direct.is_empty()
    expect row.person.has_left == model.has_left[Int(who)]
    expect reader.send(Server.totals.record_of(id)).standing == row
  }
}

fn Company.expect_follow_ups_to_match(self, model: Model) {
  var recipients = List<Who>()
  for at, gifts in model.commendations {
    if model.is_waiting(at) { recipients.push(gifts[0].to) }
  }

  for at, actor in @actors {
    lists = actor.send(Server.waiting.lists(1, 1))
    posted = if Who.all[at] is :mori { copy recipients } else { [] }
    expect lists.received.total == recipients.count(who => who == Who.all[at])
    expect lists.posted.total == posted.size
    expect lists.posted.entries.map(it => @who(it.recipient.id)) == posted[..min(5, posted.size)]
  }

  for who in Who.all {
    expect reminders_to(who.name, @founded).size == model.reminders[Int(who)]
  }
}
