// Scenes in which someone's name or department changes after they've been chosen in a form.
import calls { Edit }
import test_tabs { BrowserTab, css, role }
import server/scenarios { checkpoint, wait }
import ../main { play }
import ../reading
import ../testing/accounts { correct_entry, invite, signed_in }
import ../testing/desk { Desk, open_desk }
import ../testing/forms {
  choose_first, fill_in, listed, open_form, problems, send, start_commending, write_own_note,
}
import ../testing/inbox { mails_to }
import ../testing/points { holdings }

with scenarios, test_tabs

const note = "You found the typo."

test "the form and its confirmation follow a renamed helper, and not whoever takes their name" {
  play(() => {
    desk = open_desk(invited: [("Ueda", "Ship")])
    tab = open_form(desk)
    fill_in(tab, [("Ueda", "40")], note)
    correct_entry(signed_in("admin"), desk.ids["Ueda"], "Umeda", "Ship")
    _ = invite(desk.mori, "Ueda", department: "Ship")
    wait(1m)
    expect listed(tab) == ["Umeda 40"] and tab.value("What they did") == note
    expect tab.is_visible("Remove: Umeda · Ship") and tab.texts(css(".draft .name")) == ["Umeda"]

    tab.click("Pass the thanks along")
    expect tab.is_visible("Pass 40 points to Umeda?")
    tab.click("Pass them on")
    expect holdings(desk.mori, desk.id) == ["Sato 60", "Umeda 40"]
  })
}

test "if a helper changes during the confirmation, nothing is saved until it's sent again" {
  play(() => {
    (name, department) = each(("Umeda", "Ship"), ("Ueda", "Foods"))
    desk = open_desk(hired: [("Abe", "Ship")], invited: [("Ueda", "Ship")])
    tab = open_form(desk)
    fill_in(tab, [("Abe", "10"), ("Ueda", "40")], note)
    write_own_note(tab, "Ueda · Ship", "Quick work.")
    tab.click("Pass the thanks along")
    if each(false, true) { tab.set_network(:offline) }  // The page then doesn't hear of it.
    correct_entry(signed_in("admin"), desk.ids["Ueda"], name, department)
    wait(5s)
    since = checkpoint()
    tab.click("Pass them on")
    tab.set_network(:ok)
    wait(1m)
    expect holdings(desk.mori, desk.id) == ["Sato 100"] and mails_to("abe", since) == []

    label = "{name} · {department}"
    expect problems(tab) == ["Ueda · Ship is now {label}. Nothing was sent. Check, and send again."]
    expect listed(tab) == ["Abe 10", "{name} 40"] and tab.value("What they did") == note
    expect tab.value("A note just for {label}") == "Quick work."

    send(tab)
    wait(1m)
    expect holdings(desk.mori, desk.id) == ["Sato 50", "Abe 10", "{name} 40"]
    expect desk.notes() == [note, "Quick work."] and mails_to("abe", since).size == 1
  })
}

test "the refusal names every helper who has changed, in Japanese too" {
  play(() => {
    desk = open_desk(invited: [("Abe", "Ship"), ("Ueda", "Ship"), ("Noda", "Ship")])
    tab = open_form(desk)
    tab.click("日本語")
    for (name, points) in [("Ueda", "40"), ("Abe", "10"), ("Noda", "5")] {
      tab.type("贈る相手", name)
      tab.press_in("贈る相手", "enter")
      tab.type("{name} · Shipへのポイント", points)
    }

    tab.type("してくれたこと", note)
    tab.click("感謝をつなぐ")
    correct_entry(signed_in("admin"), desk.ids["Ueda"], "Umeda", "Ship")
    correct_entry(signed_in("admin"), desk.ids["Noda"], "Ueda", "Ship")
    wait(5s)
    tab.click("贈る")
    expect listed(tab) == ["Umeda 40", "Abe 10", "Ueda 5"]
    expect problems(tab).map(it => Text(it.cut_text("。").0)) == [
      "「Ueda · Ship」は「Umeda · Ship」に変更されました",
      "「Noda · Ship」は「Ueda · Ship」に変更されました",
    ]
  })
}

test "on a phone, the refusal is clear of the bottom bar" {
  set_time_limit(2m)
  play(() => {
    desk = open_desk(invited: [("Abe", "Ship"), ("Ueda", "Ship")])
    tab = open_form(desk)
    fill_in(tab, [("Abe", "10"), ("Ueda", "40")], note)
    tab.resize(390, 800)
    tab.click("Pass the thanks along")
    correct_entry(signed_in("admin"), desk.ids["Ueda"], "Umeda", "Ship")
    wait(5s)

    // The button is now just above the bar.
    button = tab.bounding_box("Pass the thanks along")
    tab.resize(390, (button.y + button.height).to_int_clamped(0, 800) + 70)
    tab.click("Pass them on")
    box = tab.bounding_box(css(".form-error"))
    expect 0.0 < box.y and box.y + box.height <= tab.bounding_box(css(".shell > header nav")).y
  })
}

test "a name or a department with odd characters isn't taken for one that has changed" {
  play(() => {
    (name, department) = (" \"U\\e\r\nd\u{0}a\u{304}\u{e0100} ", "\tＳhip ")
    desk = open_desk(invited: [(name, department)])
    (tab, heads_tab) = (open_form(desk), desk.mori.open_tab("/commend"))
    choose_first(tab, "eda")
    tab.type(css(".points input"), "40")
    tab.type("What they did", note)
    send(tab)
    expect holdings(desk.mori, desk.id) == ["Sato 60", "{name} 40"]

    heads_tab.type("Recipient", "eda")
    heads_tab.click(role(:option))
    heads_tab.type("What it's for", "A clean audit")
    heads_tab.type("Your words to them", note)
    heads_tab.click("Post commendation")
    expect recipients(desk) == [name, "Sato"]
  })
}

test "saving a helper's entry unchanged, or renaming someone else, doesn't stop a pass" {
  play(() => {
    desk = open_desk(invited: [("Abe", "Ship"), ("Ueda", "Ship"), ("Noda", "Ship")])
    tab = open_form(desk)
    fill_in(tab, [("Abe", "10"), ("Ueda", "40")], note)
    tab.click("Pass the thanks along")
    correct_entry(signed_in("admin"), desk.ids["Ueda"], "Ueda", "Ship")
    correct_entry(signed_in("admin"), desk.ids["Noda"], "Nomura", "Ship")
    wait(5s)
    tab.click("Pass them on")
    expect holdings(desk.mori, desk.id) == ["Sato 50", "Abe 10", "Ueda 40"]
  })
}

// The newest is first.
fn recipients(desk: Desk) -> List<Text> {
  feed = desk.mori.send(Server.reading.feed("", none))
  feed.commendations.map(it => it.branches[0].person.name)
}

test "the recipient's field follows them, and not whoever takes their name" {
  play(() => {
    desk = open_desk(invited: [("Noda", "Ship")])
    tab = start_commending(desk, "nod")
    if each(false, true) { tab.type("Recipient", "noda · ship") }  // That chooses them too.
    correct_entry(signed_in("admin"), desk.ids["Noda"], "Nomura", "Ship")
    _ = invite(desk.mori, "Noda", department: "Ship")
    wait(1m)
    expect tab.value("Recipient") == "Nomura · Ship"
    tab.click("Post commendation")
    expect recipients(desk) == ["Nomura", "Sato"]
  })
}

test "a commendation is refused if its recipient has changed unseen, and can be sent again" {
  play(() => {
    desk = open_desk(invited: [("Noda", "Ship")])
    tab = start_commending(desk, "nod")
    tab.set_network(:offline)
    correct_entry(signed_in("admin"), desk.ids["Noda"], "Nomura", "Ship")
    _ = invite(desk.mori, "Noda", department: "Ship")
    expect tab.value("Recipient") == "Noda · Ship"
    tab.click("Post commendation")
    tab.set_network(:ok)
    wait(1m)
    expect recipients(desk) == ["Sato"] and tab.value("Recipient") == "Nomura · Ship"
    expect problems(tab)
      == ["Noda · Ship is now Nomura · Ship. Nothing was sent. Check, and send again."]
    expect tab.value("What it's for") == "A clean audit"
      and tab.value("Your words to them") == "Well done."

    tab.click("Post commendation")
    expect recipients(desk) == ["Nomura", "Sato"]
  })
}
