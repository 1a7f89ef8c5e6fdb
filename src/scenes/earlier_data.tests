// Scenes that start on a DATA folder that an earlier build wrote.
import calls { Edit }
import test_tabs
import server/scenarios { Checkpoint, TestClient, wait }
import ../diagram { Note }
import ../directory { Profile }
import ../main { play_on }
import ../passes { Pass }
import ../people
import ../reading
import ../testing/accounts { accept, chosen, id_of, reset_password, signed_in }
import ../testing/inbox { mailed_code, mails_to, reminders_to }
import ../testing/points { holdings, pass_to, posted_by, received_by }
import ../waiting

with scenarios

// The build at 93e9d27 wrote this. Mori, a head, has commended Sato, with U+200B for a title and
// U+2800 for a note. Sato has passed 30 points to a clerk whose name is U+3164, with NUL for a
// note. Ito has no points.
const with_blank_text = embed "earlier_data/blank_text/"

// The build at 159e7d1 wrote this. Mori, a head, has posted "Steel order" to Sato, and then "A
// clean audit" to Ono, who is only invited. Nothing has been passed on, to Ito, Abe or anyone.
const before_reminders = embed "earlier_data/before_reminders/"

// The scene is given Mori and Sato.
fn play_on_saved(folder: [(Str, [u8])], scene: fn(TestClient, TestClient)) {
  paths = folder.map(((name, _)) => "data/{name}")
  play_on(List.filled_by(folder.size, at => (paths[at][..], folder[at].1)), () => {
    // A test hashes passwords in its own way, so the saved ones don't work.
    for login in ["mori", "sato"] { reset_password(login) }
    scene(signed_in("mori"), signed_in("sato"))
  })
}

test "blank text that's already saved blocks no pass, nor marking someone as having left" {
  play_on_saved(with_blank_text, (mori, sato) => {
    id = copy sato.send(Server.reading.feed("", none)).commendations[0].id
    sato.send(pass_to(id, chosen(mori, id_of(mori, "ito")), 10, "Thanks."))
    mori.send(Server.people.set_disabled(id_of(mori, "clerk"), true))

    shown = sato.send(Server.reading.one(id))
    expect shown.title == "\u{200b}" and shown.branches[1].person.has_left
    expect shown.reworded_at is none
    expect shown.branches.map(it => it.note) == ["\u{2800}", "\u{0}", "Thanks."]
    expect holdings(sato, id) == ["sato 60", "\u{3164} 30", "ito 10"]
    mori.send(Server.people.set_disabled(id_of(mori, "clerk"), false))
  })
}

test "the field beside a blank one can be edited, and the blank one can be mended" with test_tabs {
  play_on_saved(with_blank_text, (mori, sato) => {
    id = copy sato.send(Server.reading.feed("", none)).commendations[0].id
    clerk = Profile { name: "\u{3164}" }
    moving = Edit.of(clerk, Profile { ..clerk, department: "Customs" })
    expect mori.send(Server.directory.correct(id_of(mori, "clerk"), moving)).name == "\u{3164}"

    tab = mori.open_tab("/commendations/{id}")
    for (field, words) in [("What it's for", "Steel order"), ("Your words to them", "Well done.")] {
      tab.click("Reword")
      tab.type(field, words)
      tab.click("Save")
      expect tab.is_visible(words)
    }

    mending = Server.passes.reword(id, id_of(mori, "clerk"), Edit<Note>.of("\u{0}", "Thanks."))
    expect sato.send(mending) == "Thanks."
  })
}

test "an earlier build's commendations are listed, and never cause a reminder" {
  play_on_saved(before_reminders, (mori, sato) => {
    since = Checkpoint {}  // That's the start of the scene.
    expect posted_by(mori) == ["Steel order", "A clean audit"]
      and received_by(sato) == ["Steel order"]

    mori.send(Server.people.invite_again(id_of(mori, "ono")))
    accept(mailed_code("ono", since))
    wait(24h * 30)
    expect mails_to("ono", since).count(mail => mail.contains("mori gave you 100 points.")) == 1
    expect reminders_to("sato", since) == [] and reminders_to("ono", since) == []
    expect posted_by(signed_in("mori")) == ["Steel order", "A clean audit"]
  })
}

test "an earlier build's commendation can be kept, or passed to several helpers" {
  play_on_saved(before_reminders, (mori, sato) => {
    id = copy sato.send(Server.waiting.lists(1, 1)).received.entries[0].id
    if each(true, false) {
      sato.send(Server.waiting.keep_all(id))
      expect holdings(sato, id) == ["sato 100"]
    } else {
      passes =
        ["ito", "abe"].map(name => Pass { helper: chosen(mori, id_of(mori, name)), points: 15 })
      sato.send(Server.passes.pass_on(id, passes, "Thank you both."))
      expect holdings(sato, id) == ["sato 70", "ito 15", "abe 15"]
    }

    expect posted_by(mori) == ["A clean audit"] and received_by(sato) == []
  })
}
