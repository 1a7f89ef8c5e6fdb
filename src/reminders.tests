import calls { Edit }
import server/scenarios {
  Checkpoint, anonymous, checkpoint, kill, move_clock, set_peer, start, wait,
}
import ./account { mailed_code, signed_in }
import ./commendations { commend, Wording }
import ./main { play }
import ./passes { pass }
import ./people { chosen, invited }
import ./reset
import ./thanks_mail { invite, mails_to }
import ./waiting { posted_by, received_by }

with scenarios

pub fn reminders_to(name: Str, since: Checkpoint) -> List<Text> {
  mails_to(name, since).filter(mail => mail.contains("This is the only reminder."))
}

// Waits until it's this long after `since`.
fn wait_until(since: Checkpoint, time: Duration) {
  wait(time - Duration.from_ms(checkpoint().at - since.at))
}

// Mori posts A, B, C and D to Sato, a minute apart. A day later only A is waiting, and it has a new
// title. Returns A's id, and when it was posted.
fn post_four() -> (Text, Checkpoint) {
  ((mori, _), (sato, _), (ito, _), (oda, _)) =
    (invited("mori", :head), invited("sato"), invited("ito"), invited("oda", :head))
  since = checkpoint()
  var ids = List<Text>()
  for title in ["A", "B", "C", "D"] {
    ids.push(commend(mori, sato, title))
    wait(1m)
  }

  expect received_by(sato) == ["A", "B", "C", "D"] and posted_by(mori) == ["A", "B", "C", "D"]
  expect posted_by(oda) == []

  wait(24h)
  sato.send(pass(ids[1], ito, 1))
  sato.send(Server.waiting.keep_all(ids[2]))
  mori.send(Server.commendations.withdraw(ids[3]))
  posted = Wording { title: "A", note: "Well done." }
  _ = mori.send(Server.commendations.reword(ids[0], Edit.of(posted, Wording {
    ..posted,
    title: "Aluminum",
  })))

  expect received_by(sato) == ["Aluminum"] and posted_by(mori) == ["Aluminum"]
  (ids[0], since)
}

test "what's still waiting after 168 hours causes one reminder, with its current title" {
  play(() => {
    (id, since) = post_four()
    wait_until(since, 168h - 1s)
    expect reminders_to("sato", since) == []
    wait_until(since, 169h)
    [mail] = reminders_to("sato", since) else panic("Sato should have one reminder")
    expect mail.contains("\nAluminum\n") and mail.contains("https://app.example/commendations/{id}")
    expect mail.contains("このご案内は今回限りです。")

    kill()
    start([])
    wait(24h * 30)
    expect reminders_to("sato", since).size == 1
    expect reminders_to("ito", since) == [] and reminders_to("mori", since) == []
    expect received_by(signed_in("sato")) == ["Aluminum"]
  })
}

test "a reminder that falls due while the server is down goes once it's back" {
  play(() => {
    (_, since) = post_four()
    wait_until(since, 24h * 6)
    kill()
    wait(24h * 2)
    expect reminders_to("sato", since) == []
    start([])
    wait(1m)
    [mail] = reminders_to("sato", since) else panic("Sato should have one reminder")
    expect mail.contains("Aluminum")
  })
}

test "for someone who was only invited, the hours start when they accept, and only then" {
  play(() => {
    ((mori, _), (ono_id, code), since) = (invited("mori", :head), invite("ono"), checkpoint())
    _ = mori.send(Server.commendations.post(chosen(mori, ono_id), "A clean audit", "Well done."))
    expect posted_by(mori) == ["A clean audit"]
    wait(24h * 4)
    accepted = checkpoint()
    anonymous().send(Server.reset.set_password(code, "a-password"))
    wait(24h)
    expect mails_to("ono", since).size == 1

    later = checkpoint()
    anonymous().send(Server.reset.send_link("ono@example.com"))
    anonymous().send(Server.reset.set_password(mailed_code("ono", later), "a-password"))
    wait_until(accepted, 168h - 1s)
    expect reminders_to("ono", since) == []
    wait_until(accepted, 169h)
    expect reminders_to("ono", since).size == 1
  })
}

test "someone who accepts weeks later still gets their week, and their reminder" {
  play(() => {
    ((ono_id, _), since) = (invite("ono"), checkpoint())
    admin = signed_in("admin")
    _ = admin.send(Server.commendations.post(chosen(admin, ono_id), "A clean audit", "Well done."))
    wait(24h * 20)
    accepted = checkpoint()
    signed_in("admin").send(Server.people.invite_again(ono_id))
    anonymous().send(Server.reset.set_password(mailed_code("ono", accepted), "a-password"))
    wait_until(accepted, 168h - 1s)
    expect reminders_to("ono", since) == []
    wait(1h)
    expect reminders_to("ono", since).size == 1
  })
}

test "a leaver who is let back in is reminded only if that's before the time" {
  play(() => {
    ((mori, _), (abe, abe_id), since) = (invited("mori", :head), invited("abe"), checkpoint())
    _ = commend(mori, abe, "A")
    wait(24h * 2)
    mori.send(Server.people.set_disabled(abe_id, true))
    expect posted_by(mori) == []

    days = each(6, 9)
    wait_until(since, 24h * days)
    signed_in("mori").send(Server.people.set_disabled(abe_id, false))
    expect posted_by(signed_in("mori")) == ["A"] and received_by(signed_in("abe")) == ["A"]
    wait(24h * 30)
    expect reminders_to("abe", since).size == if days < 7 { 1 } else { 0 }
  })
}

test "nor are they reminded if they're let back in before the server has noticed the time" {
  play(() => {
    ((mori, _), (abe, abe_id), since) = (invited("mori", :head), invited("abe"), checkpoint())
    _ = commend(mori, abe)
    mori.send(Server.people.set_disabled(abe_id, true))
    wait(167h)
    move_clock(2h)
    mori.send(Server.people.set_disabled(abe_id, false))
    wait(2h)
    expect reminders_to("abe", since) == []
  })
}

type Meanwhile = nothing | passed | kept | left

test "a reminder waits out a mail outage, and is dropped if its commendation stops waiting" {
  play(() => {
    ((mori, _), (sato, sato_id), (ito, _)) =
      (invited("mori", :head), invited("sato"), invited("ito"))
    (id, meanwhile) = (commend(mori, sato), each(Meanwhile.all))
    wait(167h)
    set_peer("smtp", :down)
    wait(2h)
    match meanwhile {
      :nothing => {}
      :passed => sato.send(pass(id, ito, 1))
      :kept => sato.send(Server.waiting.keep_all(id))
      :left => mori.send(Server.people.set_disabled(sato_id, true))
    }

    since = checkpoint()
    set_peer("smtp", :ok)
    wait(1h)
    expect reminders_to("sato", since).size == if meanwhile is :nothing { 1 } else { 0 }
  })
}

test "once its head has left or been demoted, only its recipient follows a commendation up" {
  play(() => {
    ((mori, mori_id), (sato, _), (oda, _), admin) =
      (invited("mori", :head), invited("sato"), invited("oda", :head), signed_in("admin"))
    since = checkpoint()
    _ = commend(mori, sato, "A")
    admin.send(
      each(Server.people.set_disabled(mori_id, true), Server.people.set_role(mori_id, :member))
    )
    expect received_by(sato) == ["A"] and posted_by(oda) == [] and posted_by(admin) == []

    wait(169h)
    expect reminders_to("sato", since).size == 1
    expect ["mori", "oda", "admin"].all(name => reminders_to(name, since).is_empty())
  })
}
