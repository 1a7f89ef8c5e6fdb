// Scenes that start on earlier_data/waiting/, which is a DATA folder that the build at 159e7d1
// wrote, before there were reminders. In it Mori, a head, has posted "Steel order" to Sato, and
// then "A clean audit" to Ono, who is only invited. Nothing has been passed on, to Ito, Abe or
// anyone.
import server/scenarios { anonymous, checkpoint, wait }
import ./main { play_on }
import ./passes { holdings, Pass }
import ./people
import ./testing/accounts { accept, chosen, id_of, reset_password, signed_in }
import ./testing/inbox { mailed_code, mails_to, reminders_to }
import ./waiting { posted_by, received_by }

with scenarios

const first_file: [u8] = embed "earlier_data/waiting/state.0"
const second_file: [u8] = embed "earlier_data/waiting/state.1"
const end_file: [u8] = embed "earlier_data/waiting/state.end"

fn play_on_waiting_data(scene: fn()) {
  play_on(
    [("data/state.0", first_file), ("data/state.1", second_file), ("data/state.end", end_file)],
    scene,
  )
}

test "an earlier build's commendations are listed, and never cause a reminder" {
  play_on_waiting_data(() => {
    since = checkpoint()
    for login in ["mori", "sato"] { reset_password(login) }
    (mori, sato) = (signed_in("mori"), signed_in("sato"))
    expect posted_by(mori) == ["Steel order", "A clean audit"]
      and received_by(sato) == ["Steel order"]

    mori.send(Server.people.invite_again(id_of(mori, "ono")))
    accept(mailed_code("ono", since))
    wait(24h * 30)
    expect mails_to("ono", since).count(mail => mail.contains("mori gave you 100 points.")) == 1
    expect reminders_to("sato", since) == [] and reminders_to("ono", since) == []
    expect posted_by(signed_in("mori")) == ["Steel order", "A clean audit"]
  })
}

test "an earlier build's commendation can be kept, or passed to several helpers" {
  play_on_waiting_data(() => {
    for login in ["mori", "sato"] { reset_password(login) }
    (mori, sato) = (signed_in("mori"), signed_in("sato"))
    id = copy sato.send(Server.waiting.lists(1, 1)).received.entries[0].id
    if each(true, false) {
      sato.send(Server.waiting.keep_all(id))
      expect holdings(sato, id) == ["sato 100"]
    } else {
      passes =
        ["ito", "abe"].map(name => Pass { helper: chosen(mori, id_of(mori, name)), points: 15 })
      sato.send(Server.passes.pass_on(id, passes, "Thank you both."))
      expect holdings(sato, id) == ["sato 70", "ito 15", "abe 15"]
    }

    expect posted_by(mori) == ["A clean audit"] and received_by(sato) == []
  })
}
