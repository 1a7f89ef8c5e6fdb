// Scenes in which someone looks for a colleague by typing their name.
import test_tabs { css, role }
import server/scenarios
import ./commendations { commend }
import ./directory { Profile }
import ./main { play }
import ./people { id_of, invited }
import ./several_helpers { Desk }
import ./whole_department { choose_first, listed, offers, open_form }

with scenarios, test_tabs

// Mori has commended Sato, and has invited these people to these departments.
pub fn desk_with(entries: [(Str, Str)]) -> Desk {
  ((mori, _), (sato, _)) = (invited("Mori", :head), invited("Sato"))
  var ids = Map<Text, Text>()
  for at, (name, department) in entries {
    mori.send(Server.people.invite(Profile { name, department }, "clerk{at}@example.com", :member))
    ids[name] = id_of(mori, "clerk{at}")
  }

  Desk { id: commend(mori, sato), mori, sato, ids }
}

test "whoever has just the name that was typed comes first, accents included" {
  set_time_limit(2m)
  play(() => {
    desk = desk_with([
      ("Ono", "Steel"), ("Ōno", "Steel"), ("Yuki Kato", "Steel"), ("Yūki Katō", "Foods"),
      ("ナカタ", "Steel"), ("ナカダ", "Steel"), ("Ōta", "Steel"),
    ])
    (tab, heads_tab) = (open_form(desk), desk.mori.open_tab("/commend"))
    cases: List<(Str, List<Text>)> = [
      ("Ōno", ["Ōno · Steel", "Ono · Steel"]),
      ("o\u{304}no", ["Ōno · Steel", "Ono · Steel"]),
      ("ONO", ["Ono · Steel", "Ōno · Steel"]),
      ("Ōno · Steel", ["Ōno · Steel", "Ono · Steel"]),
      ("Yuki Kato", ["Yuki Kato · Steel", "Yūki Katō · Foods"]),
      ("Yūki Katō", ["Yūki Katō · Foods", "Yuki Kato · Steel"]),
      ("ナカタ", ["ナカタ · Steel"]),
      ("ナカダ", ["ナカダ · Steel"]),
      ("Ota", ["Ōta · Steel"]),
    ]

    for (typed, offered) in cases {
      expect offers(tab, typed) == offered
      tab.press_in("Helpers", "enter")
      expect tab.texts(css("fieldset.helper p")) == [offered[0].replace(" · ", " ")]
      tab.click("Remove: {offered[0]}")

      heads_tab.type("Recipient", typed)
      expect heads_tab.texts(role(:option)) == offered
    }
  })
}

test "typing the name of a helper who is already listed doesn't make Enter list another" {
  play(() => {
    tab = open_form(desk_with([("Ono", "Steel"), ("Ōno", "Steel"), ("Ono", "Foods")]))
    for _ in 0..3 { choose_first(tab, "Ono") }
    expect listed(tab) == ["Ono", "Ono"]

    expect offers(tab, "ono") == ["Ono is already listed", "Ōno · Steel"]
    tab.click("Ōno · Steel")
    expect listed(tab) == ["Ono", "Ono", "Ōno"]
  })
}
