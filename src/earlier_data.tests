// Scenes that start on earlier_data/, which is a DATA folder that the build at 93e9d27 wrote. In it
// Mori, a head, has commended Sato, with U+200B for a title and U+2800 for a note. Sato has passed
// 30 points to a clerk whose name is U+3164, with NUL for a note. Ito has no points.
import calls { Edit }
import test_tabs
import server/scenarios { TestClient, anonymous, checkpoint }
import ./diagram { Note }
import ./directory { Profile }
import ./main { play_on }
import ./passes { holdings, pass_to }
import ./people
import ./reading
import ./testing/accounts { chosen, id_of, reset_password, signed_in }

with scenarios

const first_file: [u8] = embed "earlier_data/state.0"
const second_file: [u8] = embed "earlier_data/state.1"
const end_file: [u8] = embed "earlier_data/state.end"

// The scene is given Mori, Sato and the commendation's id.
fn play_on_earlier_data(scene: fn(TestClient, TestClient, Text)) {
  files: [(Str, [u8])] = [
    ("data/state.0", first_file),
    ("data/state.1", second_file),
    ("data/state.end", end_file),
  ]
  play_on(files, () => {
    for login in ["mori", "sato"] { reset_password(login) }
    (mori, sato) = (signed_in("mori"), signed_in("sato"))
    scene(mori, sato, copy sato.send(Server.reading.feed("", none)).commendations[0].id)
  })
}

test "blank text that's already saved blocks no pass, nor marking someone as having left" {
  play_on_earlier_data((mori, sato, id) => {
    sato.send(pass_to(id, chosen(mori, id_of(mori, "ito")), 10, "Thanks."))
    mori.send(Server.people.set_disabled(id_of(mori, "clerk"), true))

    shown = sato.send(Server.reading.one(id))
    expect shown.title == "\u{200b}" and shown.branches[1].person.has_left
    expect shown.reworded_at is none
    expect shown.branches.map(it => it.note) == ["\u{2800}", "\u{0}", "Thanks."]
    expect holdings(sato, id) == ["sato 60", "\u{3164} 30", "ito 10"]
    mori.send(Server.people.set_disabled(id_of(mori, "clerk"), false))
  })
}

test "the field beside a blank one can be edited, and the blank one can be mended" with test_tabs {
  play_on_earlier_data((mori, sato, id) => {
    clerk = Profile { name: "\u{3164}" }
    moving = Edit.of(clerk, Profile { ..clerk, department: "Customs" })
    expect mori.send(Server.directory.correct(id_of(mori, "clerk"), moving)).name == "\u{3164}"

    tab = mori.open_tab("/commendations/{id}")
    for (field, words) in [("What it's for", "Steel order"), ("Your words to them", "Well done.")] {
      tab.click("Reword")
      tab.type(field, words)
      tab.click("Save")
      expect tab.is_visible(words)
    }

    mending = Server.passes.reword(id, id_of(mori, "clerk"), Edit<Note>.of("\u{0}", "Thanks."))
    expect sato.send(mending) == "Thanks."
  })
}
