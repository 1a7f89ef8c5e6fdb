import calls { Edit }
import server/access_test { Customer }
import server/scenarios { TestClient, anonymous }
import server/two_worlds
import ./commendations { Wording }
import ./diagram { Note }
import ./directory { Profile }
import ./main { play }
import ./passes
import ./people { Address }
import ./state { Title }
import ./testing/accounts { chosen, correct_entry, hire, id_of, invite, own_id, signed_in }
import ./testing/points { commend, pass, pass_to }
import ./waiting

// This fails if a user can see or change what's another's, or use what's only for staff. It finds
// each export by itself. What the whole company is meant to see is listed as `:shared`.
test "each route keeps users apart" with scenarios {
  set_time_limit(5m)
  access_test.run(play, set_up_users, [
    :shared("/_calls/account/join"),
    :shared("/_calls/reset/*"),
    :shared("/_calls/directory/list"),
    :shared("/_calls/reading/*"),
    :shared("/_calls/totals/*"),
    :shared("/_calls/commendations/post"),
    :shared("/_calls/commendations/possible_recipients"),
    :shared_input("/_calls/passes/pass_on", "person_id"),
  ])
}

// The test above lets a `:shared` route send anything. This one plays a scene twice, changing only
// a secret, and fails if any route then sends an outsider something different.
test "only heads and admins can tell what a member's email address is" with scenarios {
  set_time_limit(5m)
  two_worlds.run(play, worlds => {
    (admin, bo) = (signed_in("admin"), hire("bo"))
    _ = worlds.secretly_either(
      owner: admin,
      outsiders: [bo, anonymous()],
      () => admin.post_call(
        Server.people.invite(Profile { name: "Ann" }, "ann@example.com", :member)
      ),
      () => admin.post_call(
        Server.people.invite(Profile { name: "Ann" }, "amy@example.com", :member)
      ),
    )

    // A refusal could name the address too, so Bo meets each one that's about Ann.
    ann_id = copy bo.send(Server.directory.list()).filter(it => it.name == "Ann")[0].id
    to_ann = pass_to(commend(admin, bo), chosen(admin, ann_id), 10, "Thanks.")
    bo.send(to_ann)
    expect bo.send(to_ann) fails e and e.message.contains("already in this diagram")
    renaming = Edit.of(Profile { name: "bo" }, Profile { name: "Ann" })
    expect bo.send(Server.directory.correct(own_id(bo), renaming)) fails e and e.kind is :forbidden
    for outsider in [copy bo, anonymous()] {
      expect outsider.send(Server.people.invite_again(ann_id)) fails _
      guess = Edit.of(Address { email: "ann@example.com" }, Address { email: "amy@example.com" })
      expect outsider.send(Server.people.correct_address(ann_id, guess)) fails _
    }

    admin.send(Server.people.set_disabled(ann_id, true))
    expect bo.send(to_ann) fails e and e.message.contains("has left")
  })
}

test "only its recipient and its head can tell whether a commendation was kept" with scenarios {
  set_time_limit(5m)
  two_worlds.run(play, worlds => {
    (mori, sato, ito, oda) = (hire("mori", :head), hire("sato"), hire("ito"), hire("oda", :head))
    (id, admin) = (commend(mori, sato), signed_in("admin"))
    _ = worlds.secretly(owner: sato, outsiders: [ito, oda, admin], () => {
      sato.post_call(Server.waiting.keep_all(id))
    })

    for outsider in [copy ito, copy oda, copy admin] {
      expect outsider.send(Server.waiting.keep_all(id)) fails _
    }

    // The test can't find arguments for this route by itself.
    oda.send(Server.people.invite_again(invite(oda, "ono").id))
  })
}

test "a visitor or a leaver can't tell who works here, or what they were commended for"
    with scenarios {
  set_time_limit(5m)
  two_worlds.run(play, worlds => {
    (admin, sato, leaver) = (signed_in("admin"), hire("sato"), hire("ono"))
    (sato_id, leaver_id) = (own_id(sato), own_id(leaver))
    admin.send(Server.people.set_disabled(leaver_id, true))
    _ = worlds.secretly(owner: sato, outsiders: [leaver, anonymous()], () => {
      _ = commend(admin, sato, "A secret deal")
      renaming = Edit.of(Profile { name: "sato" }, Profile { name: "Ken Sato" })
      admin.post_call(Server.directory.correct(sato_id, renaming))
    })
  })
}

// List what a lower role may use after `except`, so that a route that's added later is refused too.
const only_for_admins = """
  /_calls/people/* except /_calls/people/list /_calls/people/invite /_calls/people/withdraw
  /_calls/people/invite_again /_calls/people/set_disabled
  """

// This is called for each of two users, on one server. If the test can't make an export work, it
// prints a line to add here, and a release waits for that.
fn set_up_users(name: Str) -> Customer {
  (user, signed_out, admin) = (hire(name), hire("old-{name}"), signed_in("admin"))
  expect signed_out.post("/_calls/sign_out", "").status() == 204
  (head, leaver) = (hire("head-{name}", :head), hire("left-{name}", :head))

  // With `own_id` the leaver would send a call twice, and the test would skip their try at a pass.
  leaver_id = id_of(admin, "left-{name}")
  correct_entry(head, own_id(user), name)
  correct_entry(head, leaver_id, "left-{name}")
  id = commend(head, user, "Order for {name}")
  user.send(pass(id, leaver, 10, "Papers for {name}"))
  thanks = Edit.of(Note.of("Papers for {name}") else never, "Invoice for {name}")
  _ = user.send(Server.passes.reword(id, leaver_id, thanks))
  user.send(Server.waiting.keep_all(commend(head, user, "Kept by {name}")))
  _ = commend(head, user, "Waiting for {name}")
  correct_mistakes(head, user, "Mistake about {name}")
  Customer {
    people: [user],
    staff: [copy admin, copy head],  // They may see every user's data.
    staff_only: ["/_calls/people/*", "/_calls/commendations/*", "/_calls/directory/correct"],
    refused: [(signed_out, "/_calls/account/me"), (head, only_for_admins)],
    leavers: [(leaver, admin.new_call(Server.people.set_disabled(leaver_id, true)))],
  }
}

fn correct_mistakes(head: TestClient, recipient: TestClient, title: Title) {
  (reworded, withdrawn) = (commend(head, recipient, title), commend(head, recipient, title))
  wording = Wording { title, note: "Well done." }
  _ = head.send(Server.commendations.reword(reworded, Edit.of(wording, wording)))
  head.send(Server.commendations.withdraw(withdrawn))
}
