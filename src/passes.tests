import calls { ExportCall }
import tasks
import server/scenarios { TestClient, kill, start }
import ./main { play }
import ./people
import ./reading
import ./testing/accounts { chosen, hire, invite, own_id, signed_in }
import ./testing/points { commend, holdings, pass, pass_to }

test "points are passed on, and on again, and are still there after a restart" with scenarios {
  play(() => {
    (sato, ito, abe) = (hire("sato"), hire("ito"), hire("abe"))
    id = commend(signed_in("admin"), sato)
    sato.send(pass(id, ito, 30))
    ito.send(pass(id, abe, 30))
    kill()
    start([])
    expect holdings(abe, id) == ["sato 70", "ito 0", "abe 30"]
  })
}

test "nobody passes on more than they hold" with scenarios {
  play(() => {
    (head, sato, ito, abe) = (signed_in("admin"), hire("sato"), hire("ito"), hire("abe"))
    id = commend(head, sato)
    for outsider in [copy head, copy ito] {
      expect outsider.send(pass(id, abe, 1)) fails e
        and e.message == "You weren't given any points from this commendation."
    }

    sato.send(pass(id, ito, 30))
    expect ito.send(pass(id, abe, 31)) fails e
      and e.message == "Nothing was passed on, since you now hold only 30."
    sato.send(pass(id, abe, 70))
    expect sato.send(pass(id, hire("ono"), 1)) fails e
      and e.message == "Nothing was passed on, since you have no points left."
    expect holdings(sato, id) == ["sato 0", "ito 30", "abe 70"]
  })
}

test "a caller can't send part of a point, none or a negative number" with scenarios {
  play(() => {
    (sato, ito) = (hire("sato"), hire("ito"))
    id = commend(signed_in("admin"), sato)
    call = pass(id, ito, 7)
    for points in ["2.5", "0", "-7", "101"] {
      body = call.body.replace(`"points":7`, "\"points\":{points}")
      expect sato.post_call(ExportCall { ..call, body }).status() == 400
    }

    expect holdings(sato, id) == ["sato 100"]
  })
}

test "a caller can't send a pass without a note" with scenarios {
  play(() => {
    (sato, ito) = (hire("sato"), hire("ito"))
    id = commend(signed_in("admin"), sato)
    call = pass(id, ito, 7)
    for note in ["", " ", "\u{3000}"] {
      body = call.body.replace("Thanks.", note)
      expect sato.post_call(ExportCall { ..call, body }).status() == 400
    }

    expect holdings(sato, id) == ["sato 100"]
  })
}

test "points never go to someone in the diagram, even on another branch" with scenarios {
  play(() => {
    (head, sato, ito, abe) = (signed_in("admin"), hire("sato"), hire("ito"), hire("abe"))
    id = commend(head, sato)
    sato.send(pass(id, ito, 30))
    sato.send(pass(id, abe, 70))
    for (there, name) in [(head, "Admin"), (sato, "sato"), (ito, "ito"), (abe, "abe")] {
      expect ito.send(pass(id, there, 1)) fails e
        and e.message == "{name} is already in this diagram."
    }

    // Each commendation has a diagram of its own.
    ito.send(pass(commend(head, ito), sato, 1))
  })
}

test "of four passes of 40 that are sent at once, exactly two go through" with scenarios {
  play(() => {
    sato = hire("sato")
    id = commend(signed_in("admin"), sato)
    passes = ["ito", "abe", "ono", "oda"].map(name => pass(id, hire(name), 40))
    replies = simulate(only: [], () => tasks.map_index(passes.size, i => sato.post_call(passes[i])))
    expect replies.count(reply => reply.status() == 200) == 2
    expect sato.send(Server.reading.one(id)).branches.map(it => it.held) == [20, 40, 40]
  })
}

test "when two people thank the same clerk at once, only one pass goes through" with scenarios {
  play(() => {
    givers = [hire("sato"), hire("ito")]
    id = commend(signed_in("admin"), givers[0])
    givers[0].send(pass(id, givers[1], 50))
    to_abe = pass(id, hire("abe"), 10)
    replies = simulate(only: [], () => tasks.map_index(2, i => givers[i].post_call(to_abe)))
    expect replies.count(reply => reply.status() == 200) == 1
    expect holdings(givers[0], id).size == 3
  })
}

test "a pass is saved once, even if the server crashes or its disk fails" with scenarios {
  set_time_limit(5m)
  play(() => {
    (sato, ito) = (hire("sato"), hire("ito"))
    id = commend(signed_in("admin"), sato)
    (same_call, to_ito) = (sato.with_header("idempotency-key", "first-pass"), pass(id, ito, 30))
    _ = simulate(() => same_call.post_call(to_ito))
    same_call.send(to_ito)
    expect holdings(sato, id) == ["sato 70", "ito 30"]
  })
}

test "someone can be thanked before they first sign in, and then isn't deleted" with scenarios {
  play(() => {
    (admin, sato) = (signed_in("admin"), hire("sato"))
    (ito_id, id) = (invite(admin, "ito").id, commend(admin, sato))
    sato.send(pass_to(id, chosen(signed_in("admin"), ito_id), 30, "Thanks."))
    expect admin.send(Server.people.withdraw(ito_id)) fails e
      and e.message == "They've already been thanked, so mark them as having left instead."
  })
}

test "someone who has left keeps their points, and gets no more" with scenarios {
  play(() => {
    (admin, sato, ito) = (signed_in("admin"), hire("sato"), hire("ito"))
    ito_id = own_id(ito)
    (first, second) = (commend(admin, sato), commend(admin, sato))
    sato.send(pass(first, ito, 30))
    too_late = pass(second, ito, 30)
    admin.send(Server.people.set_disabled(ito_id, true))
    expect sato.send(too_late) fails e and e.message == "ito has left the company."
    expect holdings(sato, first) == ["sato 70", "ito 30"]
  })
}
