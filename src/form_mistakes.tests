// Scenes in which the form for passing points is sent with something missing or mistyped.
import test_tabs { css }
import server/scenarios
import ./finding_people { desk_with }
import ./main { play }
import ./passes { holdings }
import ./passing_by_page { send }
import ./several_by_page { problems }
import ./whole_department { choose_first, listed, open_form }

with scenarios, test_tabs

const note = "You found the typo."

test "with nobody listed, the form asks for someone from the list, and keeps what was typed" {
  play(() => {
    desk = desk_with([("Ito", "Ship")])
    (tab, typed) = (open_form(desk), each("Suzuki", "Mori", "Ito"))
    tab.type("Helpers", typed)
    tab.type("What they did", note)
    if typed == "Ito" {
      tab.click("Pass the thanks along")
    } else {
      tab.press_in("Helpers", "enter")
    }

    expect tab.texts(css(".people-picker .field-error")) == ["Choose a colleague from the list."]
    expect problems(tab).size == 1 and tab.count(css("dialog")) == 0 and tab.is_focused("Helpers")
    expect tab.value("Helpers") == typed and holdings(desk.mori, desk.id) == ["Sato 100"]

    choose_first(tab, "Ito")
    expect problems(tab) == []
    tab.type("Points for Ito · Ship", "10")
    send(tab)
    expect holdings(desk.mori, desk.id) == ["Sato 90", "Ito 10"] and desk.notes() == [note]
  })
}

test "text that's left under Helpers is ignored once someone is listed" {
  play(() => {
    desk = desk_with([("Abe", "Ship")])
    tab = open_form(desk)
    choose_first(tab, "Abe")
    tab.type("Points for Abe · Ship", "10")
    tab.type("Helpers", "Suzuki")
    tab.type("What they did", note)
    tab.click("Pass the thanks along")
    expect tab.is_visible("Pass 10 points to Abe?")
    tab.click("Pass them on")
    expect holdings(desk.mori, desk.id) == ["Sato 90", "Abe 10"]
  })
}
