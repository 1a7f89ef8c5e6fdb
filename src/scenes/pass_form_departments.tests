// Scenes in which someone lists a whole department as helpers.
import calls { Edit }
import test_tabs { BrowserTab, css, role }
import server/scenarios { anonymous, checkpoint, wait }
import ../main { play }
import ../people
import ../testing/accounts { accept, correct_entry, invite }
import ../testing/desk { Desk, open_desk }
import ../testing/forms {
  choose_first, listed, offers, open_form, problems, send, split, write_own_note,
}
import ../testing/inbox { mails_to }
import ../testing/points { holdings }

with scenarios, test_tabs

const shipping = "Shipping Documents"

// Shipping Documents has Ito, Kato and Ueda, who is only invited.
const staff: [(Str, Str)] = [("Kato", shipping), ("Ito", shipping), ("Abe", "Trade Finance")]
const ueda: [(Str, Str)] = [("Ueda", shipping)]

test "choosing a department only fills in the form, and its people are then thanked as usual" {
  play(() => {
    desk = open_desk(hired: staff)
    (code, tab) = (invite(desk.mori, "Ueda", department: shipping).code, open_form(desk))
    wait(1m)
    since = checkpoint()
    expect offers(tab, "ship") == [
      "Everyone in Shipping Documents (3 people)",
      "Ito · Shipping Documents",
      "Kato · Shipping Documents",
      "Ueda · Shipping Documents",
    ]
    tab.click("Everyone in Shipping Documents (3 people)")
    wait(1m)
    expect listed(tab) == ["Ito", "Kato", "Ueda"] and tab.value("Helpers") == ""
    expect holdings(desk.mori, desk.id) == ["Sato 100"] and since.outgoing_calls("MAIL").is_empty()

    split(tab, "50")
    tab.type("What they did", "Thank you all.")
    send(tab)
    wait(1m)
    expect holdings(desk.mori, desk.id) == ["Sato 52", "Ito 16", "Kato 16", "Ueda 16"]
    expect ["ito", "kato", "ueda"].map(name => mails_to(name, since).size) == [1, 1, 0]

    accept(code)
    wait(1m)
    expect mails_to("ueda", since).count(mail => mail.contains("Sato gave you 16 points.")) == 1
  })
}

test "helpers who are already listed keep their place, points and note" {
  play(() => {
    desk = open_desk(hired: staff, invited: ueda)
    (tab, katos_note) = (open_form(desk), "A note just for Kato · Shipping Documents")
    choose_first(tab, "Abe")
    choose_first(tab, "Kato")
    tab.type("Points for Abe · Trade Finance", "10")
    tab.type("Points for Kato · Shipping Documents", "7")
    write_own_note(tab, "Kato · Shipping Documents", "You found the typo.")

    expect offers(tab, "ship")[0] == "Everyone in Shipping Documents (2 people)"
    tab.press_in("Helpers", "enter")
    expect listed(tab) == ["Abe 10", "Kato 7", "Ito", "Ueda"]
    expect tab.value(katos_note) == "You found the typo."
    expect tab.count(css("dialog, .field-error")) == 0  // Enter didn't try to send the form.
    expect offers(tab, "ship") == []

    tab.click("Remove: Ueda · Shipping Documents")
    expect offers(tab, "shipping")[0] == "Everyone in Shipping Documents (1 person)"
    tab.type("Points for Ito · Shipping Documents", "3")
    tab.type("What they did", "Thank you all.")
    send(tab)
    expect holdings(desk.mori, desk.id) == ["Sato 80", "Abe 10", "Kato 7", "Ito 3"]
    expect desk.notes() == ["Thank you all.", "You found the typo.", "Thank you all."]
  })
}

test "points go to just the people in the confirmation, whoever moves before or during it" {
  play(() => {
    desk = open_desk(hired: staff, invited: ueda)
    tab = open_form(desk)
    choose_first(tab, "ship")
    correct_entry(desk.mori, desk.ids["Abe"], "Abe", shipping)
    correct_entry(desk.mori, desk.ids["Kato"], "Kato", "Foods")
    wait(2s)
    expect offers(tab, "ship") == ["Everyone in Shipping Documents (1 person)", "Abe · {shipping}"]
    split(tab, "15")
    expect listed(tab) == ["Ito 5", "Kato 5", "Ueda 5"]

    tab.type("What they did", "Thank you all.")
    tab.click("Pass the thanks along")
    _ = invite(desk.mori, "Sano", department: shipping)
    wait(2s)
    expect tab.texts(css("dialog p"))[0].starts_with(
      "Ito · {shipping}: 5 points Kato · Foods: 5 points Ueda · {shipping}: 5 points Everyone will"
    )
    tab.click("Pass them on")
    expect holdings(desk.mori, desk.id) == ["Sato 85", "Ito 5", "Kato 5", "Ueda 5"]
  })
}

test "a department leaves out its leavers, and whoever is in the diagram" {
  play(() => {
    desk = open_desk(hired: staff, invited: ueda)
    desk.mori.send(Server.people.set_disabled(desk.ids["Kato"], true))
    desk.sato.send(desk.thank([desk.to("Ito", 1)]))
    tab = open_form(desk)
    expect offers(tab, "metals") == [] and offers(tab, "steel") == []
    expect offers(tab, "ship")[0] == "Everyone in Shipping Documents (1 person)"
    tab.press_in("Helpers", "enter")
    expect listed(tab) == ["Ueda"]
  })
}

fn invite_clerks(desk: Desk, department: Str, count: Int) {
  for number in 10..10 + count {
    _ = invite(desk.mori, "{department} {number}", department: department)
  }
}

test "a department that would make more than twenty helpers adds nobody, and the form says why" {
  set_time_limit(5m)
  play(() => {
    desk = open_desk(hired: staff, invited: ueda)
    invite_clerks(desk, "Accounts", 20)
    invite_clerks(desk, "Logistics", 21)
    (tab, refusal) = (open_form(desk), css(".people-picker .danger"))
    tab.resize(390, 800)
    tab.type("Helpers", "logi")
    tab.click("Everyone in Logistics (21 people)")
    expect listed(tab) == [] and tab.count(css(".chip")) == 0
    expect not tab.screen().contains("Added")
    box = tab.bounding_box(refusal)
    expect 0.0 < box.y and box.y + box.height <= tab.bounding_box(css(".shell > header nav")).y
    expect tab.texts(refusal) == [
      "Nobody was added. Everyone in Logistics would make 21 helpers, and you can thank up to 20 at a time.",
    ]

    choose_first(tab, "Abe")
    tab.type("Points for Abe · Trade Finance", "10")
    expect tab.count(refusal) == 0
    tab.type("Helpers", "acc")
    tab.click("Everyone in Accounts (20 people)")
    expect listed(tab) == ["Abe 10"] and tab.has_text(refusal, "Accounts would make 21 helpers")

    tab.click("Remove: Abe · Trade Finance")
    tab.type("Helpers", "acc")
    tab.click("Everyone in Accounts (20 people)")
    expect listed(tab) == List.filled_by(20, at => "Accounts {10 + at}") and tab.count(refusal) == 0
    split(tab, "80")
    tab.type("What they did", "Thank you all.")
    send(tab)
    expect holdings(desk.mori, desk.id)
      == ["Sato 20"] + List.filled_by(20, at => "Accounts {10 + at} 4")

    tab.click("日本語")
    tab.type("贈る相手", "logi")
    tab.click("Logisticsの全員（21人）")
    expect tab.texts(refusal) == [
      "Logisticsの全員を加えると21人になるため、誰も追加しませんでした。一度に贈れるのは20人までです。",
    ]
  })
}

test "a department is offered once however it's spelled, and only to someone passing points on" {
  set_time_limit(2m)
  play(() => {
    desk = open_desk(hired: staff, invited: ueda)
    for (name, department) in [
      ("Hara", "船積 書類"), ("Noda", "船積書類"), ("Kudo", "ＩＴ"), ("Imai", "it"),
      ("Sano", "Shipping Documents 2"), ("Ota", ""), ("Oda", "\u{200b}"),
    ] {
      _ = invite(desk.mori, name, department: department)
    }

    tab = open_form(desk)
    expect offers(tab, "船積")
      == ["Everyone in 船積 書類 (2 people)", "Hara · 船積 書類", "Noda · 船積書類"]
    expect offers(tab, "it").filter(it => it.starts_with("Everyone"))
      == ["Everyone in it (2 people)"]
    for typed in ["", " ", "\u{200b}", "Ota", "Oda"] {
      expect not offers(tab, typed).any(it => it.starts_with("Everyone"))
    }

    choose_first(tab, "Kato")
    expect listed(tab) == ["Kato"]
    choose_first(tab, "Shipping Documents")
    expect listed(tab) == ["Kato", "Ito", "Ueda"]

    heads_tab = desk.mori.open_tab("/commend")
    heads_tab.type("Recipient", "船積")
    expect heads_tab.texts(role(:option)) == ["Hara · 船積 書類", "Noda · 船積書類"]
  })
}

test "Enter chooses the person who is named, even if a department or another name has that in it" {
  play(() => {
    desk = open_desk(hired: staff, invited: ueda)
    _ = invite(desk.mori, "Endo", department: "Auditors")
    _ = invite(desk.mori, "Aito")
    tab = open_form(desk)
    expect offers(tab, "ｉｔｏ")
      == ["Ito · Shipping Documents", "Aito", "Everyone in Auditors (1 person)", "Endo · Auditors"]
    tab.press_in("Helpers", "enter")
    expect listed(tab) == ["Ito"]
  })
}

test "a helper whose invitation was deleted is refused at their row, and can be removed" {
  play(() => {
    desk = open_desk(invited: [("Abe", "Ship"), ("Noda", "Ship")])
    tab = open_form(desk)
    tab.type("Helpers", "ship")
    tab.click("Everyone in Ship (2 people)")
    split(tab, "20")
    tab.type("What they did", "Thank you both.")
    desk.mori.send(Server.people.withdraw(desk.ids["Noda"]))
    wait(each(0s, 1m))
    send(tab)
    expect problems(tab) == ["That person isn't in the directory."]
    expect tab.is_focused("Points for Noda · Ship") and holdings(desk.mori, desk.id) == ["Sato 100"]

    tab.click("Remove: Noda · Ship")
    send(tab)
    expect holdings(desk.mori, desk.id) == ["Sato 90", "Abe 10"]
  })
}
