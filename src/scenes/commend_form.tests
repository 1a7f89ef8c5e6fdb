// Scenes in which a head writes a commendation with the form.
import test_tabs { css, role }
import server/scenarios { wait }
import ../main { play }
import ../people
import ../testing/accounts { hire }
import ../testing/desk { open_desk }
import ../testing/forms { problems, start_commending }
import ../testing/office { open_office }

with scenarios, test_tabs

test "a head writes a commendation, and is told what's missing" {
  play(() => {
    tab = open_office().mori.open_tab("/")
    tab.click("Commend someone")
    tab.type("Recipient", "Akira")
    expect tab.count(role(:option)) == 0
    tab.type("What it's for", "\u{3000}")
    tab.type("Your words to them", "No shipment was late all year.")
    tab.click("Post commendation")
    expect tab.is_visible("Choose a colleague from the list.")
    expect tab.is_visible("Say what it's for, in up to 100 characters.")

    tab.type("Recipient", "customs")
    tab.click("Daichi Ono · Customs Desk")
    tab.type("What it's for", "A clean audit")
    tab.click("Post commendation")
    expect tab.texts(css("h1")) == ["A clean audit"]
    expect tab.texts(css(".holdings li")) == ["Daichi Ono 100", "Total 100"]
    expect tab.is_visible("No points have been passed on yet.")
  })
}

test "a colleague isn't offered the form for a commendation" {
  play(() => {
    tab = hire("sato").open_tab("/")
    expect not tab.is_visible("Commend someone")
    tab.visit("/commend")
    expect tab.count(css("form")) == 0
  })
}

test "typing over the recipient unchooses them, and Escape takes that back" {
  play(() => {
    tab = open_office().mori.open_tab("/commend")
    tab.click("Post commendation")
    expect problems(tab)[0] == "This is required."
    tab.type("What it's for", "A clean audit")
    tab.type("Your words to them", "No shipment was late all year.")
    tab.type("Recipient", "ono")
    tab.click("Daichi Ono · Customs Desk")
    tab.type("Recipient", "Abe")
    tab.press_in("Recipient", "enter")
    expect problems(tab) == ["Choose a colleague from the list."]
    tab.press_in("Recipient", "down")
    tab.press_in("Recipient", "enter")
    expect tab.value("Recipient") == "Naoko Abe · Trade Finance" and problems(tab) == []

    tab.type("Recipient", "Ito")
    tab.press_in("Recipient", "escape")  // This only closes the list.
    expect tab.value("Recipient") == "Ito"
    tab.press_in("Recipient", "escape")
    tab.click("Post commendation")
    expect tab.texts(css(".holdings li")) == ["Naoko Abe 100", "Total 100"]
  })
}

test "a recipient who has left meanwhile is refused, and another can be picked" {
  play(() => {
    desk = open_desk(invited: [("Noda", "Ship"), ("Abe", "Ship")])
    tab = start_commending(desk, "nod")
    expect tab.value("Recipient") == "Noda · Ship"
    desk.mori.send(Server.people.set_disabled(desk.ids["Noda"], true))
    wait(each(0s, 1m))
    tab.click("Post commendation")
    expect problems(tab) == ["That person has left the company."]
    expect tab.value("What it's for") == "A clean audit"

    tab.type("Recipient", "Abe")
    tab.click("Abe · Ship")
    expect problems(tab) == []
    tab.click("Post commendation")
    expect tab.texts(css(".holdings li")) == ["Abe 100", "Total 100"]
  })
}

test "typing a label chooses its owner in any case, but not with other spaces or widths" {
  play(() => {
    tab = start_commending(open_desk(invited: [("Noda", "Ship")]), "nod")
    (typed, is_chosen) = each((" NODA · ship", true), ("Noda·Ship", false), ("Ｎoda · Ship", false))
    tab.type("Recipient", typed)
    expect tab.texts(role(:option)) == ["Noda · Ship"]
    tab.press_in("Post commendation", "enter")
    expect problems(tab) == if is_chosen { [] } else { ["Choose a colleague from the list."] }
    expect tab.address().starts_with("/commendations/") == is_chosen
  })
}
