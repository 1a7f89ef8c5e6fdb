import calls { Edit }
import server/scenarios {
  Checkpoint, anonymous, checkpoint, kill, move_clock, set_peer, start, wait,
}
import ./commendations { Wording }
import ./main { play }
import ./people
import ./testing/accounts { accept, chosen, hire, invite, own_id, reset_password, signed_in }
import ./testing/inbox { mailed_code, mails_to, reminders_to }
import ./testing/points { commend, pass, posted_by, received_by }
import ./waiting

with scenarios

// Waits until it's this long after `since`.
fn wait_until(since: Checkpoint, time: Duration) {
  wait(time - Duration.from_ms(checkpoint().at - since.at))
}

// Mori posts A, B, C and D to Sato, a minute apart. A day later only A is waiting, and it has a new
// title. Returns A's id, and when it was posted.
fn post_four() -> (Text, Checkpoint) {
  (mori, sato, ito, oda) = (hire("mori", :head), hire("sato"), hire("ito"), hire("oda", :head))
  since = checkpoint()
  var ids = List<Text>()
  for title in ["A", "B", "C", "D"] {
    ids.push(commend(mori, sato, title))
    wait(1m)
  }

  expect received_by(sato) == ["A", "B", "C", "D"] and posted_by(mori) == ["A", "B", "C", "D"]
  expect posted_by(oda) == []

  wait(24h)
  sato.send(pass(ids[1], ito, 1))
  sato.send(Server.waiting.keep_all(ids[2]))
  mori.send(Server.commendations.withdraw(ids[3]))
  posted = Wording { title: "A", note: "Well done." }
  _ = mori.send(Server.commendations.reword(ids[0], Edit.of(posted, Wording {
    ..posted,
    title: "Aluminum",
  })))

  expect received_by(sato) == ["Aluminum"] and posted_by(mori) == ["Aluminum"]
  (ids[0], since)
}

test "what's still waiting after 168 hours causes one reminder, with its current title" {
  play(() => {
    (id, since) = post_four()
    wait_until(since, 168h - 1s)
    expect reminders_to("sato", since) == []
    wait_until(since, 169h)
    [mail] = reminders_to("sato", since) else panic("Sato should have one reminder")
    expect mail.contains("\nAluminum\n") and mail.contains("https://app.example/commendations/{id}")
    expect mail.contains("このご案内は今回限りです。")

    kill()
    start([])
    wait(24h * 30)
    expect reminders_to("sato", since).size == 1
    expect reminders_to("ito", since) == [] and reminders_to("mori", since) == []
    expect received_by(signed_in("sato")) == ["Aluminum"]
  })
}

test "a reminder that falls due while the server is down goes once it's back" {
  play(() => {
    (_, since) = post_four()
    wait_until(since, 24h * 6)
    kill()
    wait(24h * 2)
    expect reminders_to("sato", since) == []
    start([])
    wait(1m)
    [mail] = reminders_to("sato", since) else panic("Sato should have one reminder")
    expect mail.contains("Aluminum")
  })
}

test "for someone who was only invited, the hours start when they accept, and only then" {
  play(() => {
    (mori, ono, since) = (hire("mori", :head), invite(signed_in("admin"), "ono"), checkpoint())
    _ = mori.send(Server.commendations.post(chosen(mori, ono.id), "A clean audit", "Well done."))
    expect posted_by(mori) == ["A clean audit"]
    wait(24h * 4)
    accepted = checkpoint()
    accept(ono.code)
    wait(24h)
    expect mails_to("ono", since).size == 1

    reset_password("ono")
    wait_until(accepted, 168h - 1s)
    expect reminders_to("ono", since) == []
    wait_until(accepted, 169h)
    expect reminders_to("ono", since).size == 1
  })
}

test "someone who accepts weeks later still gets their week, and their reminder" {
  play(() => {
    admin = signed_in("admin")
    (ono_id, since) = (invite(admin, "ono").id, checkpoint())
    _ = admin.send(Server.commendations.post(chosen(admin, ono_id), "A clean audit", "Well done."))
    wait(24h * 20)
    accepted = checkpoint()
    signed_in("admin").send(Server.people.invite_again(ono_id))
    accept(mailed_code("ono", accepted))
    wait_until(accepted, 168h - 1s)
    expect reminders_to("ono", since) == []
    wait(1h)
    expect reminders_to("ono", since).size == 1
  })
}

test "a leaver who is let back in is reminded only if that's before the time" {
  play(() => {
    (mori, abe, since) = (hire("mori", :head), hire("abe"), checkpoint())
    abe_id = own_id(abe)
    _ = commend(mori, abe, "A")
    wait(24h * 2)
    mori.send(Server.people.set_disabled(abe_id, true))
    expect posted_by(mori) == []

    days = each(6, 9)
    wait_until(since, 24h * days)
    signed_in("mori").send(Server.people.set_disabled(abe_id, false))
    expect posted_by(signed_in("mori")) == ["A"] and received_by(signed_in("abe")) == ["A"]
    wait(24h * 30)
    expect reminders_to("abe", since).size == if days < 7 { 1 } else { 0 }
  })
}

test "nor are they reminded if they're let back in before the server has noticed the time" {
  play(() => {
    (mori, abe, since) = (hire("mori", :head), hire("abe"), checkpoint())
    abe_id = own_id(abe)
    _ = commend(mori, abe)
    mori.send(Server.people.set_disabled(abe_id, true))
    wait(167h)
    move_clock(2h)
    mori.send(Server.people.set_disabled(abe_id, false))
    wait(2h)
    expect reminders_to("abe", since) == []
  })
}

type Meanwhile = nothing | passed | kept | left

test "a reminder waits out a mail outage, and is dropped if its commendation stops waiting" {
  play(() => {
    (mori, sato, ito) = (hire("mori", :head), hire("sato"), hire("ito"))
    sato_id = own_id(sato)
    (id, meanwhile) = (commend(mori, sato), each(Meanwhile.all))
    wait(167h)
    set_peer("smtp", :down)
    wait(2h)
    match meanwhile {
      :nothing => {}
      :passed => sato.send(pass(id, ito, 1))
      :kept => sato.send(Server.waiting.keep_all(id))
      :left => mori.send(Server.people.set_disabled(sato_id, true))
    }

    since = checkpoint()
    set_peer("smtp", :ok)
    wait(1h)
    expect reminders_to("sato", since).size == if meanwhile is :nothing { 1 } else { 0 }
  })
}

test "once its head has left or been demoted, only its recipient follows a commendation up" {
  play(() => {
    (mori, sato, oda, admin) =
      (hire("mori", :head), hire("sato"), hire("oda", :head), signed_in("admin"))
    mori_id = own_id(mori)
    since = checkpoint()
    _ = commend(mori, sato, "A")
    admin.send(
      each(Server.people.set_disabled(mori_id, true), Server.people.set_role(mori_id, :member))
    )
    expect received_by(sato) == ["A"] and posted_by(oda) == [] and posted_by(admin) == []

    wait(169h)
    expect reminders_to("sato", since).size == 1
    expect ["mori", "oda", "admin"].all(name => reminders_to(name, since).is_empty())
  })
}
