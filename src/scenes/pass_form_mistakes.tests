// Scenes in which the form for passing points is sent with something missing or mistyped.
import test_tabs { BrowserTab, css }
import server/scenarios
import ../main { play }
import ../testing/desk { open_desk }
import ../testing/forms { choose_first, listed, open_form, problems, send, split }
import ../testing/points { holdings }

with scenarios, test_tabs

const note = "You found the typo."

test "with nobody listed, the form asks for someone from the list, and keeps what was typed" {
  play(() => {
    desk = open_desk(invited: [("Ito", "Ship")])
    (tab, typed) = (open_form(desk), each("Suzuki", "Mori", "Ito"))
    tab.type("Helpers", typed)
    tab.type("What they did", note)
    if typed == "Ito" {
      tab.click("Pass the thanks along")
    } else {
      tab.press_in("Helpers", "enter")
    }

    expect tab.texts(css(".people-picker .field-error")) == ["Choose a colleague from the list."]
    expect problems(tab).size == 1 and tab.count(css("dialog")) == 0 and tab.is_focused("Helpers")
    expect tab.value("Helpers") == typed and holdings(desk.mori, desk.id) == ["Sato 100"]

    choose_first(tab, "Ito")
    expect problems(tab) == []
    tab.type("Points for Ito · Ship", "10")
    send(tab)
    expect holdings(desk.mori, desk.id) == ["Sato 90", "Ito 10"] and desk.notes() == [note]
  })
}

test "text that's left under Helpers is ignored once someone is listed" {
  play(() => {
    desk = open_desk(invited: [("Abe", "Ship")])
    tab = open_form(desk)
    choose_first(tab, "Abe")
    tab.type("Points for Abe · Ship", "10")
    tab.type("Helpers", "Suzuki")
    tab.type("What they did", note)
    tab.click("Pass the thanks along")
    expect tab.is_visible("Pass 10 points to Abe?")
    tab.click("Pass them on")
    expect holdings(desk.mori, desk.id) == ["Sato 90", "Abe 10"]
  })
}

// Any of these may be typed in any of the form's fields.
table Entry  | text: Str {
  nothing    | ""
  spaces     | " \u{3000}"
  invisible  | "\u{200b}"
  stranger   | "Suzuki"
  head       | "Mori"
  clerk      | "Ito"
  department | "Ship"
  seven      | "７"
  hundred    | "100"
  zero       | "0"
  negative   | "-9223372036854775808"
  huge       | "99999999999999999999"
  fraction   | "2.5"
  too_long   | "感".repeat(601)
}

// A step does nothing if its field isn't there.
type Step =
  | search(Entry)
  | enter_name(Entry)
  | remove_first
  | points(Entry)
  | split(Entry)
  | own_note(Entry)
  | shared_note(Entry)

type Steps = List<Step> where 10 <= it.size <= 20

fn take_step(tab: BrowserTab, step: Step) {
  (row, count) = ("fieldset.helper:nth-of-type(1)", listed(tab).size)
  match step {
    :search(entry) => tab.type("Helpers", entry.text)
    :enter_name(entry) => choose_first(tab, entry.text)
    :remove_first if count > 0 => {
      tab.click("Remove: {tab.texts(css("{row} p"))[0].replace(" ", " · ")}")
    }
    :points(entry) if count > 0 => tab.type(css("{row} .points input"), entry.text)
    :split(entry) if count > 1 => split(tab, entry.text)
    :own_note(entry) if count > 1 => {
      if tab.count(css("{row} textarea")) == 0 { tab.click(css("{row} button")) }
      tab.type(css("{row} textarea"), entry.text)
    }
    :shared_note(entry) => tab.type("What they did", entry.text)
    else => {}
  }
}

// A panic in the page fails the test too.
test "whatever is typed or left out, sending the form either asks to confirm or says what's wrong" (
  steps: Steps,
) {
  set_time_limit(5m)
  play(() => {
    tab = open_form(open_desk(invited: [("Ito", "Ship"), ("Abe", "Ship")]))
    tab.type("What they did", note)
    for step in steps {
      take_step(tab, step)
      if tab.count(css("dialog")) == 0 { tab.press_in("Pass the thanks along", "enter") }
      if tab.count(css("dialog")) == 0 {
        expect tab.count(css("form .field-error, form output.danger")) > 0
      } else {
        expect not listed(tab).is_empty()
        tab.click("Cancel")
      }
    }
  })
}
