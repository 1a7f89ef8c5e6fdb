// Scenes in which someone thanks several helpers with the form.
import test_tabs { BrowserTab, css, role }
import server/scenarios { checkpoint, wait }
import ./commendations
import ./main { play }
import ./passing_by_page { send }
import ./several_helpers { Desk, open_desk }
import ./testing/accounts { chosen, hire, invite, own_id }
import ./testing/inbox { mails_to }
import ./testing/points { holdings }

with scenarios, test_tabs

fn open_form(desk: Desk) -> BrowserTab { desk.sato.open_tab("/commendations/{desk.id}") }
fn points_for(name: Str) -> Text { "Points for {name} · Papers" }

fn list(tab: BrowserTab, helpers: [(Str, Str)]) {
  for (name, points) in helpers {
    tab.type("Helpers", name)
    tab.click("{name} · Papers")
    tab.type(points_for(name), points)
  }
}

fn write_own_note(tab: BrowserTab, name: Str, note: Str) {
  tab.click("Write their own note: {name} · Papers")
  expect tab.is_focused("A note just for {name} · Papers")
  tab.type("A note just for {name} · Papers", note)
}

pub fn split(tab: BrowserTab, amount: Str) {
  tab.type("Points to split", amount)
  tab.click("Split evenly")
}

pub fn problems(tab: BrowserTab) -> List<Text> { tab.texts(css(".field-error, .form-error")) }

test "several helpers are previewed, confirmed once and thanked in the order listed" {
  play(() => {
    desk = open_desk()
    tab = open_form(desk)
    list(tab, [("kato", "9"), ("ito", ""), ("abe", "0"), ("ono", "3")])
    write_own_note(tab, "kato", "This isn't sent.")
    write_own_note(tab, "abe", "You found the typo.")
    tab.click("Remove: kato · Papers")
    split(tab, "50")
    expect ["ito", "abe", "ono"].all(name => tab.value(points_for(name)) == "16")
    expect tab.is_visible("You'll keep 52 points.")

    tab.type(points_for("ito"), "20")
    tab.type("What they did", "Thank you all.")
    expect tab.is_visible("You'll keep 48 points.")
    expect tab.texts(css(".holder .held")) == ["48", "20", "16", "16"]
    expect tab.texts(css(".holder.draft .name")) == ["ito", "abe", "ono"]

    tab.click("Pass the thanks along")
    expect tab.is_visible("Pass 52 points to 3 helpers?")
    expect tab.texts(css("dialog p"))[0].starts_with(
      "ito · Papers: 20 points abe · Papers: 16 points ono · Papers: 16 points Everyone"
    )
    tab.click("Pass them on")
    expect tab.is_visible("You passed 52 points to 3 helpers.") and tab.count(css(".draft")) == 0
    expect holdings(desk.mori, desk.id) == ["sato 48", "ito 20", "abe 16", "ono 16"]
    expect desk.notes() == ["Thank you all.", "You found the typo.", "Thank you all."]
  })
}

test "an amount that's more than is held, or less than one each, fills in nothing" {
  play(() => {
    desk = open_desk()
    desk.sato.send(desk.thank([desk.to("ito", 80)]))
    tab = open_form(desk)
    list(tab, [("tanaka", "7"), ("kato", "")])
    for (amount, problem) in [
      ("1", "That's less than one each. Split at least 2."),
      ("21", "That's more than the 20 that you hold."),
      ("-4", "That's less than one each. Split at least 2."),
      ("4.5", "Enter a whole number of points to split."),
      ("", "Enter a whole number of points to split."),
    ] {
      split(tab, amount)
      expect tab.is_visible(problem)
      expect tab.value(points_for("tanaka")) == "7" and tab.value(points_for("kato")) == ""
    }

    split(tab, "2")
    expect tab.texts(css(".holder .held")) == ["18", "80", "1", "1"]

    // Enter splits too, and doesn't send the form. What's left in that field doesn't stop it.
    tab.type("What they did", "Thank you both.")
    tab.type("Points to split", "２０")
    tab.press_in("Points to split", "enter")
    expect tab.is_visible("You'll keep 0 points.") and tab.count(css("dialog")) == 0
    split(tab, "lots")
    send(tab)
    expect holdings(desk.sato, desk.id) == ["sato 0", "ito 80", "tanaka 10", "kato 10"]
  })
}

test "the form names each helper who lacks points or a note, and keeps what was typed" {
  play(() => {
    desk = open_desk()
    tab = open_form(desk)
    tab.click("Pass the thanks along")
    expect problems(tab) == ["This is required."]

    list(tab, [("tanaka", "5"), ("kato", "0")])
    expect problems(tab) == []
    write_own_note(tab, "tanaka", "Quick work.")
    tab.click("Pass the thanks along")
    expect problems(tab) == [
      "Give kato a whole number of points, from 1 to 100.",
      "Say what kato did, in up to 600 characters.",
    ]
    expect tab.value(points_for("kato")) == "0" and tab.is_focused(points_for("kato"))

    tab.type(points_for("kato"), "96")
    tab.type("What they did", "\u{200b}")
    tab.click("Pass the thanks along")
    expect tab.is_visible("You hold only 100.") and tab.count(css("dialog, .draft")) == 0

    tab.type(points_for("kato"), "5")
    send(tab)
    expect problems(tab) == ["Say what kato did, in up to 600 characters."]
    expect holdings(desk.sato, desk.id) == ["sato 100"]

    write_own_note(tab, "kato", "Careful work.")
    tab.type("What they did", "")
    send(tab)
    expect desk.notes() == ["Quick work.", "Careful work."]
  })
}

test "nobody is offered twice, and one who was thanked meanwhile can be taken off the list" {
  play(() => {
    desk = open_desk()
    tab = open_form(desk)
    list(tab, [("kato", "1"), ("ito", "10"), ("abe", "10"), ("ono", "5")])
    tab.click("Remove: kato · Papers")
    tab.type("Helpers", "papers")
    expect tab.texts(role(:option))
      == ["Everyone in Papers (3 people)", "kato · Papers", "oda · Papers", "tanaka · Papers"]
    tab.type("Helpers", "")

    tab.type("What they did", "Thank you all.")
    desk.sato.send(desk.thank([desk.to("abe", 1)]))
    wait(1s)
    send(tab)
    expect problems(tab) == ["abe is already in this diagram."]
      and tab.is_focused(points_for("abe"))
    tab.click("Remove: abe · Papers")
    send(tab)
    expect holdings(desk.sato, desk.id) == ["sato 84", "abe 1", "ito 10", "ono 5"]
  })
}

test "each pass and each mail is made once, whatever the network does" {
  play(() => {
    desk = open_desk()
    (tab, since) = (open_form(desk), checkpoint())
    list(tab, [("ito", "10"), ("abe", "15")])
    tab.type("What they did", "Thank you both.")
    tab.set_network(each(:lost_request(1), :lost_reply(1), :repeat(5s)))
    send(tab)
    wait(1m)
    expect tab.texts(css(".holder .held")) == ["75", "10", "15"] and problems(tab) == []
    expect mails_to("ito", since).size == 1 and mails_to("abe", since).size == 1
  })
}

test "the form takes twenty helpers, and offers no more" {
  set_time_limit(5m)
  play(() => {
    desk = open_desk()
    for number in 10..30 { _ = invite(desk.mori, "Clerk {number}") }
    tab = open_form(desk)
    for number in 10..30 {
      tab.type("Helpers", "Clerk {number}")
      tab.click(role(:option))
    }

    tab.type("Helpers", "ito")
    expect tab.count(role(:option)) == 0 and tab.is_visible("Choose from 1 to 20 helpers.")
    split(tab, "100")
    tab.type("What they did", "Thank you all.")
    send(tab)
    expect tab.texts(css(".holder .held")) == ["0"] + List<Text>.filled(20, "5")
  })
}

test "the waiting lists, the form and its question fit a phone, even with long words" {
  set_time_limit(2m)
  play(() => {
    (desk, long) = (open_desk(), "W".repeat(60))
    long_id = own_id(hire("w".repeat(40), department: long))
    for _ in 0..6 {
      _ = desk.mori.send(Server.commendations.post(chosen(desk.mori, long_id), long, "Well done."))
    }

    (heads_tab, tab) = (desk.mori.open_tab("/"), open_form(desk))
    heads_tab.resize(360, 640)
    expect not heads_tab.overflows_horizontally(css("html"))
    expect heads_tab.bounding_box(css(".waiting")).height < 450.0

    tab.resize(360, 640)
    list(tab, [("ito", "1")])
    tab.type("Helpers", "www")
    expect tab.bounding_boxes(role(:option)).all(box => 0.0 <= box.x and box.x + box.width <= 360.0)
    expect not tab.overflows_horizontally(css("[role=listbox]"))
    tab.click("Everyone in {long} (1 person)")
    split(tab, "10")
    tab.type("What they did", long)
    expect not tab.overflows_horizontally(css("html"))
      and not tab.overflows_horizontally(css("form"))
    tab.click("Pass the thanks along")
    expect not tab.overflows_horizontally(css("dialog p"))
  })
}
