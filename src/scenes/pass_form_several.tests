// Scenes in which someone thanks several helpers with the form.
import test_tabs { BrowserTab, css, role }
import server/scenarios { checkpoint, wait }
import ../commendations
import ../main { play }
import ../testing/accounts { chosen, hire, invite, own_id }
import ../testing/desk { open_desk, papers }
import ../testing/forms { fill_in, open_form, problems, send, split, write_own_note }
import ../testing/inbox { mails_to }
import ../testing/points { holdings }

with scenarios, test_tabs

fn points_for(name: Str) -> Text { "Points for {name} · Papers" }

test "several helpers are previewed, confirmed once and thanked in the order listed" {
  play(() => {
    desk = open_desk(hired: papers)
    tab = open_form(desk)
    fill_in(tab, [("Kato", "9"), ("Ito", ""), ("Abe", "0"), ("Ono", "3")])
    write_own_note(tab, "Kato · Papers", "This isn't sent.")
    write_own_note(tab, "Abe · Papers", "You found the typo.")
    tab.click("Remove: Kato · Papers")
    split(tab, "50")
    expect ["Ito", "Abe", "Ono"].all(name => tab.value(points_for(name)) == "16")
    expect tab.is_visible("You'll keep 52 points.")

    tab.type(points_for("Ito"), "20")
    tab.type("What they did", "Thank you all.")
    expect tab.is_visible("You'll keep 48 points.")
    expect tab.texts(css(".holder .held")) == ["48", "20", "16", "16"]
    expect tab.texts(css(".holder.draft .name")) == ["Ito", "Abe", "Ono"]

    tab.click("Pass the thanks along")
    expect tab.is_visible("Pass 52 points to 3 helpers?")
    expect tab.texts(css("dialog p"))[0].starts_with(
      "Ito · Papers: 20 points Abe · Papers: 16 points Ono · Papers: 16 points Everyone"
    )
    tab.click("Pass them on")
    expect tab.is_visible("You passed 52 points to 3 helpers.") and tab.count(css(".draft")) == 0
    expect holdings(desk.mori, desk.id) == ["Sato 48", "Ito 20", "Abe 16", "Ono 16"]
    expect desk.notes() == ["Thank you all.", "You found the typo.", "Thank you all."]
  })
}

test "an amount that's more than is held, or less than one each, fills in nothing" {
  play(() => {
    desk = open_desk(hired: papers)
    desk.sato.send(desk.thank([desk.to("Ito", 80)]))
    tab = open_form(desk)
    fill_in(tab, [("Tanaka", "7"), ("Kato", "")])
    for (amount, problem) in [
      ("1", "That's less than one each. Split at least 2."),
      ("21", "That's more than the 20 that you hold."),
      ("-4", "That's less than one each. Split at least 2."),
      ("4.5", "Enter a whole number of points to split."),
      ("", "Enter a whole number of points to split."),
    ] {
      split(tab, amount)
      expect tab.is_visible(problem)
      expect tab.value(points_for("Tanaka")) == "7" and tab.value(points_for("Kato")) == ""
    }

    split(tab, "2")
    expect tab.texts(css(".holder .held")) == ["18", "80", "1", "1"]

    // Enter splits too, and doesn't send the form. What's left in that field doesn't stop it.
    tab.type("What they did", "Thank you both.")
    tab.type("Points to split", "２０")
    tab.press_in("Points to split", "enter")
    expect tab.is_visible("You'll keep 0 points.") and tab.count(css("dialog")) == 0
    split(tab, "lots")
    send(tab)
    expect holdings(desk.sato, desk.id) == ["Sato 0", "Ito 80", "Tanaka 10", "Kato 10"]
  })
}

test "the form names each helper who lacks points or a note, and keeps what was typed" {
  play(() => {
    desk = open_desk(hired: papers)
    tab = open_form(desk)
    tab.click("Pass the thanks along")
    expect problems(tab) == ["This is required."]

    fill_in(tab, [("Tanaka", "5"), ("Kato", "0")])
    expect problems(tab) == []
    write_own_note(tab, "Tanaka · Papers", "Quick work.")
    tab.click("Pass the thanks along")
    expect problems(tab) == [
      "Give Kato a whole number of points, from 1 to 100.",
      "Say what Kato did, in up to 600 characters.",
    ]
    expect tab.value(points_for("Kato")) == "0" and tab.is_focused(points_for("Kato"))

    tab.type(points_for("Kato"), "96")
    tab.type("What they did", "\u{200b}")
    tab.click("Pass the thanks along")
    expect tab.is_visible("You hold only 100.") and tab.count(css("dialog, .draft")) == 0

    tab.type(points_for("Kato"), "5")
    send(tab)
    expect problems(tab) == ["Say what Kato did, in up to 600 characters."]
    expect holdings(desk.sato, desk.id) == ["Sato 100"]

    write_own_note(tab, "Kato · Papers", "Careful work.")
    tab.type("What they did", "")
    send(tab)
    expect desk.notes() == ["Quick work.", "Careful work."]
  })
}

test "nobody is offered twice, and one who was thanked meanwhile can be taken off the list" {
  play(() => {
    desk = open_desk(hired: papers)
    tab = open_form(desk)
    fill_in(tab, [("Kato", "1"), ("Ito", "10"), ("Abe", "10"), ("Ono", "5")])
    tab.click("Remove: Kato · Papers")
    tab.type("Helpers", "papers")
    expect tab.texts(role(:option))
      == ["Everyone in Papers (3 people)", "Kato · Papers", "Oda · Papers", "Tanaka · Papers"]
    tab.type("Helpers", "")

    tab.type("What they did", "Thank you all.")
    desk.sato.send(desk.thank([desk.to("Abe", 1)]))
    wait(1s)
    send(tab)
    expect problems(tab) == ["Abe is already in this diagram."]
      and tab.is_focused(points_for("Abe"))
    tab.click("Remove: Abe · Papers")
    send(tab)
    expect holdings(desk.sato, desk.id) == ["Sato 84", "Abe 1", "Ito 10", "Ono 5"]
  })
}

test "each pass and each mail is made once, whatever the network does" {
  play(() => {
    desk = open_desk(hired: papers)
    (tab, since) = (open_form(desk), checkpoint())
    fill_in(tab, [("Ito", "10"), ("Abe", "15")])
    tab.type("What they did", "Thank you both.")
    tab.set_network(each(:lost_request(1), :lost_reply(1), :repeat(5s)))
    send(tab)
    wait(1m)
    expect tab.texts(css(".holder .held")) == ["75", "10", "15"] and problems(tab) == []
    expect mails_to("Ito", since).size == 1 and mails_to("Abe", since).size == 1
  })
}

test "the form takes twenty helpers, and offers no more" {
  set_time_limit(5m)
  play(() => {
    desk = open_desk(hired: papers)
    for number in 10..30 { _ = invite(desk.mori, "Clerk {number}") }
    tab = open_form(desk)
    for number in 10..30 {
      tab.type("Helpers", "Clerk {number}")
      tab.click(role(:option))
    }

    tab.type("Helpers", "Ito")
    expect tab.count(role(:option)) == 0 and tab.is_visible("Choose from 1 to 20 helpers.")
    split(tab, "100")
    tab.type("What they did", "Thank you all.")
    send(tab)
    expect tab.texts(css(".holder .held")) == ["0"] + List<Text>.filled(20, "5")
  })
}

test "the waiting lists, the form and its question fit a phone, even with long words" {
  set_time_limit(2m)
  play(() => {
    (desk, long) = (open_desk(hired: papers), "W".repeat(60))
    long_id = own_id(hire("w".repeat(40), department: long))
    for _ in 0..6 {
      _ = desk.mori.send(Server.commendations.post(chosen(desk.mori, long_id), long, "Well done."))
    }

    (heads_tab, tab) = (desk.mori.open_tab("/"), open_form(desk))
    heads_tab.resize(360, 640)
    expect not heads_tab.overflows_horizontally(css("html"))
    expect heads_tab.bounding_box(css(".waiting")).height < 450.0

    tab.resize(360, 640)
    fill_in(tab, [("Ito", "1")])
    tab.type("Helpers", "www")
    expect tab.bounding_boxes(role(:option)).all(box => 0.0 <= box.x and box.x + box.width <= 360.0)
    expect not tab.overflows_horizontally(css("[role=listbox]"))
    tab.click("Everyone in {long} (1 person)")
    split(tab, "10")
    tab.type("What they did", long)
    expect not tab.overflows_horizontally(css("html"))
      and not tab.overflows_horizontally(css("form"))
    tab.click("Pass the thanks along")
    expect not tab.overflows_horizontally(css("dialog p"))
  })
}
