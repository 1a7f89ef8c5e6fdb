// Scenes in which someone sends a title, a note or a name that has nothing to see.
import calls { Edit }
import test_tabs
import unicode
import server/scenarios { TestClient }
import ./commendations { Wording }
import ./diagram { Note }
import ./directory { Profile }
import ./main { play }
import ./passes
import ./people
import ./reading
import ./testing/accounts { chosen, hire, own_id, signed_in }
import ./testing/points { commend, pass, pass_to }

with scenarios

table Place           | refusal: Str {
  title               | "Say what it's for, in up to 100 characters."
  heads_note          | "Say what they did, in up to 600 characters."
  pass_note           | "Say what abe did, in up to 600 characters."
  invited_name        | "Enter a name of up to 100 characters."
  reworded_title      | "Say what it's for, in up to 100 characters."
  reworded_heads_note | "Say what they did, in up to 600 characters."
  reworded_pass_note  | "Say what they did, in up to 600 characters."
  corrected_name      | "Enter a name of up to 100 characters."
}

// The admin has commended Sato, who has passed some points to Ito and none to Abe.
data Deal { id: Text, admin: TestClient, sato: TestClient, ito_id: Text, abe_id: Text }

fn close_deal() -> Deal {
  (admin, sato, ito, abe_id) = (signed_in("admin"), hire("sato"), hire("ito"), own_id(hire("abe")))
  ito_id = own_id(ito)
  id = commend(admin, sato)
  sato.send(pass(id, ito, 10))
  Deal { id, admin, sato, ito_id, abe_id }
}

fn Deal.send(self, place: Place, text: Text) {
  match place {
    :title =>
      _ = @admin.send(Server.commendations.post(chosen(@admin, @abe_id), text, "Well done."))
    :heads_note =>
      _ = @admin.send(Server.commendations.post(chosen(@admin, @abe_id), "Steel order", text))
    :pass_note => @sato.send(pass_to(@id, chosen(@admin, @abe_id), 10, text))
    :invited_name =>
      @admin.send(Server.people.invite(Profile { name: text }, "ono@example.com", :member))
    :reworded_title => @reword(Wording { title: text, note: "Well done." })
    :reworded_heads_note => @reword(Wording { title: "Steel order", note: text })
    :reworded_pass_note =>
      _ = @sato.send(Server.passes.reword(@id, @ito_id, Edit<Note>.of("Thanks.", text)))
    :corrected_name => {
      renaming = Edit.of(Profile { name: "abe" }, Profile { name: text })
      _ = @admin.send(Server.directory.correct(@abe_id, renaming))
    }
  }
}

fn Deal.reword(self, wording: Wording) {
  posted = Wording { title: "Steel order", note: "Well done." }
  _ = @admin.send(Server.commendations.reword(@id, Edit.of(posted, wording)))
}

// Returns every title, note and name.
fn Deal.texts(self) -> List<Text> {
  var texts = @sato.send(Server.directory.list()).map(it => it.name)
  for commendation in @sato.send(Server.reading.feed("", none)).commendations {
    texts.push(commendation.title)
    for branch in commendation.branches { texts.push(branch.note) }
  }

  texts
}

test "text of only spaces and invisible characters is refused, whether new or reworded" {
  play(() => {
    (deal, place) = (close_deal(), each(Place.all))
    texts = deal.texts()
    for blank in ["\u{200b}", "\u{3164}", "\u{2800}", "\u{0}", " \u{200b}\u{3000}"] {
      expect deal.send(place, blank) fails e and e.message == place.refusal
    }

    expect deal.texts() == texts
  })
}

test "an emoji that's joined by invisible characters is saved unchanged" {
  play(() => {
    (deal, bow) = (close_deal(), "🙇\u{200d}♀\u{fe0f}")
    deal.send(each(Place.all), bow)
    expect deal.texts().count(it => it == bow) == 1
  })
}

fn characters_with(property: Str) -> Text {
  var characters = ""
  for range in (unicode.property_ranges(property) else panic("it's a property")).chunks(2) {
    for code in range[0]..=range[1] { characters.push_char(Char.of(code) else never) }
  }

  characters
}

test "all that Unicode calls a space, ignorable, a control or a format is blank" {
  blanks = characters_with(each("White_Space", "Default_Ignorable_Code_Point", "Control", "Format"))
  expect is_all_blank(blanks)
  for visible in ["a", "佐", "。", "ー", "-", "0", "⠁", "🙇"] {
    expect not is_all_blank("{blanks}{visible}") and not is_all_blank("{visible}{blanks}")
  }
}

test "a form says that a blank title or note is missing, and keeps what was typed" with test_tabs {
  play(() => {
    deal = close_deal()
    (heads_tab, satos_tab) = (
      deal.admin.open_tab("/commendations/{deal.id}"),
      deal.sato.open_tab("/commendations/{deal.id}"),
    )
    heads_tab.click("Reword")
    heads_tab.type("What it's for", "\u{3164}")
    heads_tab.type("Your words to them", "Very well done.")
    heads_tab.click("Save")
    expect heads_tab.is_visible(Place.title.refusal)
    expect heads_tab.value("Your words to them") == "Very well done."

    satos_tab.click("Reword")
    satos_tab.type("Your note", "\u{2800}")
    satos_tab.click("Save")
    expect satos_tab.is_visible(Place.reworded_pass_note.refusal)
  })
}
