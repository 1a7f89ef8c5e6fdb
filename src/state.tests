// These tests break each of the store's rules on purpose. The mutations never do, so nothing else
// would notice if a rule were weakened or removed.

import ./changes

const posted_at = Moment.epoch()

fn commendation(head_id: Str, recipient_id: Str, at: Moment = posted_at) -> Commendation {
  diagram = Diagram(head_id, recipient_id, "Well done.", at) catch _ { panic("they differ") }
  Commendation { title: "Steel order", diagram }
}

fn with_pass(take saved: Commendation, from: Str, to: Str, points: diagram.Points) -> Commendation {
  saved.diagram.pass_on(from, to, points, "Thanks.", posted_at) catch _ { panic("it's allowed") }
  saved
}

fn add_pass(edit db: State, from: Str, to: Str) {
  saved = db.commendations.get("steel") else panic("it's in the sample")
  db.commendations.put("steel", with_pass(saved, from, to, 5))
}

// Returns whether the rules let `user_id` make this edit. Mori has commended Sato twice, and Sato
// has passed Ito 30 points from the steel. Abe has no points, and Ono has left.
fn is_allowed(
  user_id: Str,
  role: Role = :member,
  later: Duration = 0s,
  make_edit: fn(edit State),
) -> Bool {
  var before = State {}
  for name in ["mori", "sato", "ito", "abe", "ono"] {
    before.people.insert(name, Person { name, has_left: name == "ono" })
  }

  before.commendations.insert("steel", with_pass(commendation("mori", "sato"), "sato", "ito", 30))
  before.commendations.insert("coffee", commendation("mori", "sato"))
  var after = copy before, tx = saved_state.fake_tx(user_id, posted_at + later, role.rank())
  make_edit(edit after)
  saved_state.run_rules(before, after, edit tx)
  tx.broken_rule is none
}

test "a colleague changes no directory entry, not even their own" {
  changed = each(Person { name: "Abe" }, Person { name: "abe", department: "Steel" })
  expect not is_allowed(each("abe", "ito"), db => db.people.put("abe", changed))
  expect not is_allowed("new", db => db.people.put("new", Person { name: "Ken" }))
  expect is_allowed("mori", :head, db => db.people.put("abe", changed))
}

test "only an admin renames someone who is in a diagram" {
  id = each("mori", "sato", "ito")
  expect not is_allowed("mori", :head, db => db.people.put(id, Person { name: "Ken" }))
  expect is_allowed("mori", :admin, db => db.people.put(id, Person { name: "Ken" }))
  expect is_allowed("mori", :head, db => db.people.put(id, Person {
    name: id,
    department: "Steel",
  }))

  // Nor can one change both rename someone and thank them.
  expect not is_allowed("ito", :head, db => {
    db.people.put("abe", Person { name: "Ken" })
    add_pass(edit db, "ito", "abe")
  })
}

test "nobody takes another's name and department, unless that person has left" {
  for id in ["abe", "ono", "new"] {
    expect not is_allowed("mori", :head, db => db.people.put(id, Person { name: "SA\tTO" }))
    expect is_allowed("mori", :head, db => db.people.put(id, Person { name: "ono" }))
    expect is_allowed("mori", :head, db => {
      db.people.put(id, Person { name: "sato", department: "Foods" })
    })
  }

  expect not is_allowed("mori", :head, db => {
    db.people.put("new", Person { name: "ono" })
    _ = db.people.update("ono", person => { person.has_left = false })
  })
}

test "no name or department is given any of Unicode's direction marks" {
  ranges = unicode.property_ranges("Bidi_Control") else panic("it's a property")
  for range in ranges.chunks(2) {
    for code in range[0]..=range[1] {
      text = "A{Char.of(code) else never}be"
      for person in [Person { name: text }, Person { name: "Abe", department: text }] {
        expect not is_allowed("mori", :head, db => db.people.put("abe", person))
      }
    }
  }

  // A name may need a variation selector, a joiner, or letters that run from right to left.
  for name in ["辻\u{e0100}本", "علی\u{200c}رضا"] {
    expect is_allowed("mori", :head, db => db.people.put("abe", Person { name }))
  }
}

test "only a head posts a commendation, in their own name" {
  by_mori = commendation("mori", "sato")
  expect is_allowed("mori", :head, db => db.commendations.put("new", by_mori))
  expect not is_allowed("mori", :member, db => db.commendations.put("new", by_mori))
  expect not is_allowed("ito", :head, db => db.commendations.put("new", by_mori))

  misdated = commendation("mori", "sato", posted_at + 1h)
  expect not is_allowed("mori", :head, db => db.commendations.put("new", misdated))

  already_split = with_pass(by_mori, "sato", "ito", 30)
  expect not is_allowed("mori", :head, db => db.commendations.put("new", already_split))
}

test "nobody passes on another's points, or undoes a pass" {
  expect is_allowed("ito", db => add_pass(edit db, "ito", "abe"))
  expect not is_allowed(each("sato", "abe", "mori"), :admin, db => add_pass(edit db, "ito", "abe"))

  undone = commendation("mori", "sato")
  (reduced, redirected) =
    (with_pass(undone, "sato", "ito", 29), with_pass(undone, "sato", "abe", 30))
  expect not is_allowed("sato", db => db.commendations.put("steel", undone))
  expect not is_allowed("sato", db => db.commendations.put("steel", reduced))
  expect not is_allowed("sato", db => db.commendations.put("steel", redirected))
}

test "points go only to colleagues who haven't left" {
  outsider = each("ono", "nobody")
  expect not is_allowed("ito", db => add_pass(edit db, "ito", outsider))
  expect not is_allowed("mori", :head, db => {
    db.commendations.put("new", commendation("mori", outsider))
  })
}

test "everyone in a diagram stays in the directory" {
  expect is_allowed("mori", :head, db => db.people.remove("abe"))
  expect not is_allowed("mori", :head, db => db.people.remove(each("mori", "sato", "ito")))
  expect not is_allowed("nobody", :head, db => {
    db.commendations.put("new", commendation("nobody", "sato"))
  })
}

// These two mark a change to the head's words, so that they don't break that rule too.
fn reword(edit db: State, at: Size, note: diagram.Note = "Reworded.") {
  _ = db.commendations.update("steel", saved => saved.diagram.reword(at, note))
  if at == 0 { mark(edit db, posted_at) }
}

fn retitle(edit db: State, title: Title = "Iron") {
  _ = db.commendations.update("steel", saved => { saved.title = title })
  mark(edit db, posted_at)
}

fn mark(edit db: State, at: Moment?) {
  _ = db.commendations.update("steel", saved => { saved.reworded_at = at })
}

test "only its writer rewords something" {
  expect is_allowed("mori", :head, db => retitle(edit db))
  expect is_allowed("mori", :head, db => reword(edit db, 0))
  expect is_allowed("sato", db => reword(edit db, 1))
  expect not is_allowed("sato", :admin, db => retitle(edit db))
  expect not is_allowed("sato", :admin, db => reword(edit db, 0))
  expect not is_allowed(each("mori", "ito"), :admin, db => reword(edit db, 1))
}

test "only its head withdraws a commendation, within a week and before any pass" {
  expect is_allowed("mori", :head, later: 168h, db => db.commendations.remove("coffee"))
  expect not is_allowed("mori", :head, later: 168h + 1ms, db => db.commendations.remove("coffee"))
  expect not is_allowed("mori", :head, db => db.commendations.remove("steel"))
  expect not is_allowed("sato", :admin, db => db.commendations.remove("coffee"))
}

test "a pass is dated when it's made, and keeps that date" {
  // `add_pass` dates its pass at the time of the posting.
  expect is_allowed("ito", db => add_pass(edit db, "ito", "abe"))
  expect not is_allowed("ito", later: each(1ms, -1ms), db => add_pass(edit db, "ito", "abe"))

  var redated = commendation("mori", "sato")
  redated.diagram.pass_on("sato", "ito", 30, "Thanks.", posted_at + 1h)
  expect not is_allowed("sato", later: 1h, db => db.commendations.put("steel", redated))
}

test "a head who has been made a colleague can't reword or withdraw their commendation" {
  expect not is_allowed("mori", :member, db => retitle(edit db))
  expect not is_allowed("mori", :member, db => reword(edit db, 0))
  expect not is_allowed("mori", :member, db => db.commendations.remove("coffee"))
}

test "no name, title or note is made blank" {
  blank = "\u{200b}"
  expect not is_allowed("mori", :head, db => db.people.put(each("abe", "new"), Person {
    name: blank,
  }))

  expect not is_allowed("mori", :head, db => retitle(edit db, blank))
  expect not is_allowed("mori", :head, db => reword(edit db, 0, blank))
  expect not is_allowed("sato", db => reword(edit db, 1, blank))
  expect not is_allowed("ito", db => {
    add_pass(edit db, "ito", "abe")
    reword(edit db, 2, blank)
  })

  var (untitled, wordless) = (commendation("mori", "sato"), commendation("mori", "sato"))
  untitled.title = blank
  wordless.diagram.reword(0, blank)
  expect not is_allowed("mori", :head, db => db.commendations.put("new", untitled))
  expect not is_allowed("mori", :head, db => db.commendations.put("new", wordless))
}

test "a commendation is marked just when it's reworded after a pass" {
  expect not is_allowed("mori", :head, db => {
    retitle(edit db)
    mark(edit db, none)
  })

  expect not is_allowed("mori", :head, db => {
    reword(edit db, 0)
    mark(edit db, none)
  })

  expect not is_allowed("mori", :head, later: each(1ms, -1ms), db => retitle(edit db))

  // Nothing else clears a mark, or makes one.
  passed = with_pass(commendation("mori", "sato"), "sato", "ito", 30)
  tx = saved_state.fake_tx("mori", posted_at, Role.head.rank())
  expect not changes.marks_late_rewording(
    Commendation { ..passed, reworded_at: posted_at },
    passed,
    tx,
  )
  expect not is_allowed("mori", :head, db => retitle(edit db, "Steel order"))
  expect not is_allowed("sato", db => {
    reword(edit db, 1)
    mark(edit db, posted_at)
  })

  coffee = Commendation { ..commendation("mori", "sato"), title: "Coffee" }
  id = each("coffee", "new")
  expect is_allowed("mori", :head, db => db.commendations.put(id, coffee))
  expect not is_allowed("mori", :head, db => db.commendations.put(id, Commendation {
    ..coffee,
    reworded_at: posted_at,
  }))
}

fn keep(edit db: State, id: Str) {
  _ = db.commendations.update(id, saved => { saved.is_kept = true })
}

test "only its recipient keeps a waiting commendation, for good and moving no points" {
  expect is_allowed("sato", db => keep(edit db, "coffee"))
  expect not is_allowed(each("mori", "ito"), :admin, db => keep(edit db, "coffee"))
  expect not is_allowed("sato", db => keep(edit db, "steel"))

  waiting = commendation("mori", "sato")
  kept = Commendation { ..waiting, is_kept: true }
  expect not is_allowed("mori", :head, db => db.commendations.put("new", kept))
  expect not is_allowed(
    "sato",
    db => db.commendations.put("coffee", with_pass(kept, "sato", "ito", 1)),
  )

  var db = State {}
  tx = saved_state.fake_tx("sato", posted_at, Role.member.rank())
  db.people.put("sato", Person { name: "sato" })
  expect not changes.is_kept_fairly(kept, waiting, tx, db)
  db.people.put("sato", Person { name: "sato", has_left: true })
  expect not changes.is_kept_fairly(waiting, kept, tx, db)
}

fn post_with_reminder(edit db: State, due_at: Moment?) {
  db.commendations.put("new", commendation("mori", "sato"))
  db.reminders.put(("sato", "new"), Reminder { due_at })
}

test "a reminder is only added as its commendation is posted" {
  due_at = each(none, some(posted_at + 168h))
  expect is_allowed("mori", :head, db => post_with_reminder(edit db, due_at))
  expect not is_allowed(
    "mori",
    :head,
    db => db.reminders.put(("sato", each("coffee", "nothing")), Reminder { due_at }),
  )
}

test "a reminder's time is set once, to 168 hours later" {
  off = each(1ms, -1ms)
  expect not is_allowed("mori", :head, db => post_with_reminder(edit db, posted_at + 168h + off))

  tx = saved_state.fake_tx("sato", posted_at, Role.member.rank())
  (held, timed) = (Reminder { due_at: none }, Reminder { due_at: posted_at + 168h })
  mistimed = Reminder { due_at: posted_at + 168h + off }
  expect changes.is_timed_fairly("sato", held, timed, tx)
  expect not changes.is_timed_fairly("ito", held, timed, tx)
  for (was, now) in [(held, mistimed), (mistimed, timed), (timed, held)] {
    expect not changes.is_timed_fairly("sato", was, now, tx)
  }
}
