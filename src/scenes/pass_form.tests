// Scenes in which someone passes points to one helper with the form.
import test_tabs { BrowserTab, css, role }
import server/scenarios { becomes_true, wait }
import ../main { play }
import ../people
import ../testing/accounts { own_id }
import ../testing/desk { open_desk }
import ../testing/forms { fill_in, listed, open_form, send, sign_in_by_form }
import ../testing/office { open_office }
import ../testing/points { holdings, pass }

with scenarios, test_tabs

const note = "You stayed late for the invoice."

// This is the only helper's field for their points.
fn points_field() -> Text { css(".points input") }

test "a pass is previewed, confirmed, and then seen by everyone" {
  play(() => {
    office = open_office()
    address = "/commendations/{office.coffee_id}"
    (ito, onlooker) = (office.ito.open_tab(address), office.abe.open_tab(address))
    fill_in(ito, [("ono", "7")], note)
    expect ito.is_visible("You'll keep 15 points.")
    expect ito.texts(css(".holder .held")) == ["70", "15", "8", "7"]
    expect ito.texts(css(".holder.draft .name")) == ["Daichi Ono"]

    ito.click("Pass the thanks along")
    expect ito.is_visible("Pass 7 points to Daichi Ono?")
    ito.click("Cancel")
    expect holdings(office.ito, office.coffee_id).size == 3 and ito.value(points_field()) == "7"

    send(ito)
    expect ito.is_visible("You passed 7 points to Daichi Ono.")
    expect ito.count(css(".draft")) == 0 and ito.count(css(".chip, .points input")) == 0
    expect ito.value("Helpers") == "" and ito.value("What they did") == ""
    expect becomes_true(2s, () => onlooker.is_visible(note))
    expect onlooker.texts(css(".holdings li"))
      == ["Yuki Tanaka 70", "Haruka Ito 15", "Kenji Sato 8", "Daichi Ono 7", "Total 100"]
  })
}

test "after one pass, the form offers everyone who is left for the next" {
  play(() => {
    office = open_office()
    tab = office.tanaka.open_tab("/commendations/{office.coffee_id}")
    fill_in(tab, [("ono", "7")], note)
    send(tab)
    tab.press_in("Helpers", "down")
    expect tab.texts(role(:option)) == ["Admin", "Naoko Abe · Trade Finance"]
  })
}

test "only holders get the form, and it offers only people who aren't in the diagram" {
  play(() => {
    office = open_office()
    address = "/commendations/{office.coffee_id}"
    expect office.abe.open_tab(address).count(css("form")) == 0
    expect office.mori.open_tab(address).count(css("form")) == 0

    tab = office.sato.open_tab(address)
    tab.type("Helpers", "a")
    expect tab.texts(role(:option)) == [
      "Admin",
      "Daichi Ono · Customs Desk",
      "Naoko Abe · Trade Finance",
      "Everyone in Trade Finance (1 person)",
    ]
  })
}

test "too many points or part of one is explained, and what was typed stays" {
  play(() => {
    office = open_office()
    tab = office.sato.open_tab("/commendations/{office.coffee_id}")
    fill_in(tab, [("ono", "9")], note)
    tab.click("Pass the thanks along")
    expect tab.is_visible("You hold only 8.")
      and tab.is_focused(points_field())
      and tab.count(css(".draft")) == 0
    tab.type(points_field(), "2.5")
    tab.click("Pass the thanks along")
    expect tab.has_text(css(".field-error"), "whole number")

    tab.type("Points, on a slider", "8")
    send(tab)
    expect tab.is_visible("You've passed on all of your points.") and tab.count(css("form")) == 0
  })
}

test "the same points can't be passed from two screens" {
  play(() => {
    office = open_office()
    address = "/commendations/{office.coffee_id}"
    laptop = office.tanaka.open_tab(address)
    phone = office.tanaka.open_tab(address, browser: "phone")
    fill_in(laptop, [("ono", "50")], note)
    fill_in(phone, [("abe", "50")], note)

    // Both screens show 70 points when they're pressed, and the laptop's request arrives first.
    phone.set_network(:late_request(2s))
    send(phone)
    send(laptop)
    wait(10s)
    expect phone.is_visible("Nothing was passed on, since you now hold only 20.")
    expect holdings(office.tanaka, office.coffee_id)
      == ["Yuki Tanaka 20", "Haruka Ito 22", "Kenji Sato 8", "Daichi Ono 50"]
  })
}

test "a screen whose points have all gone meanwhile says that its pass was refused" {
  play(() => {
    office = open_office()
    tab = office.sato.open_tab("/commendations/{office.coffee_id}")
    fill_in(tab, [("ono", "5")], note)
    tab.set_network(:late_request(2s))
    send(tab)
    office.sato.send(pass(office.coffee_id, office.abe, 8))
    wait(3s)
    expect tab.has_text(css("body"), "Nothing was passed on, since you have no points left.")
  })
}

test "someone whose helper has just been thanked by another is told so" {
  play(() => {
    office = open_office()
    tab = office.tanaka.open_tab("/commendations/{office.coffee_id}")
    fill_in(tab, [("ono", "5")], note)
    tab.click("Pass the thanks along")
    office.ito.send(pass(office.coffee_id, office.ono, 2))
    wait(1s)
    tab.click("Pass them on")
    expect tab.is_visible("Daichi Ono is already in this diagram.")
    expect tab.texts(css(".holder .held")) == ["70", "20", "8", "2"]
  })
}

test "a pass is made once, whatever the network does" {
  play(() => {
    office = open_office()
    tab = office.tanaka.open_tab("/commendations/{office.coffee_id}")
    fill_in(tab, [("ono", "5")], note)
    tab.set_network(each(:lost_request(1), :lost_reply(1), :repeat(5s)))
    send(tab)
    wait(45s)
    expect tab.texts(css(".holder .held")) == ["65", "22", "8", "5"]
    expect tab.count(points_field()) == 0 and tab.count(css(".field-error")) == 0
  })
}

test "a session that ends hides the screen, and signing in again brings back the form" {
  play(() => {
    desk = open_desk(hired: [("Ito", "Ship")])
    (tab, sato_id) = (open_form(desk), own_id(desk.sato))
    fill_in(tab, [("Ito", "10")], note)
    desk.mori.send(Server.people.set_disabled(sato_id, true))
    wait(1m)
    expect tab.is_visible("Your session has ended.") and tab.title() == "Sign in again"
    expect not tab.screen().contains("Steel order")

    heads_tab = desk.mori.open_tab("/people")
    heads_tab.click("Actions for sato@example.com")
    heads_tab.click("Let them back in")
    sign_in_by_form(tab, "Sato", "a-password")
    expect listed(tab) == ["Ito 10"] and tab.value("What they did") == note
    send(tab)
    expect holdings(desk.mori, desk.id) == ["Sato 90", "Ito 10"]
  })
}
