// Scenes in which someone looks for a colleague by typing their name.
import test_tabs { css, role }
import server/scenarios { wait }
import ../main { play }
import ../testing/accounts { invite }
import ../testing/desk { open_desk }
import ../testing/forms { choose_first, listed, offers, open_form, problems }
import ../testing/points { commend }

with scenarios, test_tabs

test "whoever has just the name that was typed comes first, accents included" {
  set_time_limit(2m)
  play(() => {
    desk = open_desk(invited: [
      ("Ono", "Steel"), ("Ōno", "Steel"), ("Yuki Kato", "Steel"), ("Yūki Katō", "Foods"),
      ("ナカタ", "Steel"), ("ナカダ", "Steel"), ("Ōta", "Steel"),
    ])
    (tab, heads_tab) = (open_form(desk), desk.mori.open_tab("/commend"))
    cases: List<(Str, List<Text>)> = [
      ("Ōno", ["Ōno · Steel", "Ono · Steel"]),
      ("o\u{304}no", ["Ōno · Steel", "Ono · Steel"]),
      ("ONO", ["Ono · Steel", "Ōno · Steel"]),
      ("Ōno · Steel", ["Ōno · Steel", "Ono · Steel"]),
      ("Yuki Kato", ["Yuki Kato · Steel", "Yūki Katō · Foods"]),
      ("Yūki Katō", ["Yūki Katō · Foods", "Yuki Kato · Steel"]),
      ("ナカタ", ["ナカタ · Steel"]),
      ("ナカダ", ["ナカダ · Steel"]),
      ("Ota", ["Ōta · Steel"]),
    ]

    for (typed, offered) in cases {
      expect offers(tab, typed) == offered
      tab.press_in("Helpers", "enter")
      expect tab.texts(css("fieldset.helper p")) == [offered[0].replace(" · ", " ")]
      tab.click("Remove: {offered[0]}")

      heads_tab.type("Recipient", typed)
      expect heads_tab.texts(role(:option)) == offered
    }
  })
}

test "typing the name of a helper who is already listed doesn't make Enter list another" {
  play(() => {
    tab = open_form(open_desk(invited: [("Ono", "Steel"), ("Ōno", "Steel"), ("Ono", "Foods")]))
    for _ in 0..3 { choose_first(tab, "Ono") }
    expect listed(tab) == ["Ono", "Ono"]

    expect offers(tab, "ono") == ["Ono is already listed", "Ōno · Steel"]
    tab.click("Ōno · Steel")
    expect listed(tab) == ["Ono", "Ono", "Ōno"]
  })
}

test "clicking the entry that says a helper is already listed changes nothing, in Japanese too" {
  play(() => {
    tab = open_form(open_desk(invited: [("Ono", "Steel"), ("Ōno", "Steel")]))
    choose_first(tab, "Ono")
    tab.click("日本語")
    tab.type("贈る相手", "Ono")
    expect tab.texts(role(:option)) == ["Onoさんはすでに選ばれています", "Ōno · Steel"]
    tab.click("Onoさんはすでに選ばれています")
    expect listed(tab) == ["Ono"] and problems(tab) == [] and tab.count(css(".danger")) == 0
  })
}

test "both lists offer the first fifty people, and a closer search finds the rest" {
  set_time_limit(5m)
  play(() => {
    desk = open_desk()
    for number in reverse 10..=64 { _ = invite(desk.mori, "Clerk {number}", department: "Ship") }
    (tab, heads_tab) = (open_form(desk), desk.mori.open_tab("/commend"))
    fifty = List.filled_by(50, at => "Clerk {10 + at} · Ship")
    expect offers(tab, "ship") == ["Everyone in Ship (55 people)"] + fifty
    expect offers(tab, "Clerk 64") == ["Clerk 64 · Ship"]
    heads_tab.type("Recipient", "ship")
    expect heads_tab.texts(role(:option)) == fifty
  })
}

// As it's pasted from the staff register. U+E0100 only selects a form of 辻.
const tsujimoto = "辻\u{e0100}本 誠"
const kaneko = "Ka\u{200b}neko"
const ken = "佐藤\u{3000}健"

const register: [(Str, Str)] = [
  (tsujimoto, "経理"),
  ("辻本 誠一", "総務"),
  (kaneko, "船\u{200b}積 書類"),
  (ken, "Steel"),
]

test "someone is offered when their name is typed without its invisible characters" {
  play(() => {
    desk = open_desk(invited: register)
    tab = open_form(desk)
    choose_first(tab, "辻本 誠")
    choose_first(tab, "Kaneko")
    expect tab.texts(css("fieldset.helper small")) == ["経理", "船\u{200b}積 書類"]

    heads_tab = desk.mori.open_tab("/commend")
    heads_tab.type("Recipient", "辻本")
    expect heads_tab.texts(role(:option)) == ["{tsujimoto} · 経理", "辻本 誠一 · 総務"]
  })
}

test "each search finds a name or a department without its invisible characters or its spaces" {
  set_time_limit(2m)
  play(() => {
    desk = open_desk(invited: register)
    desk.sato.send(desk.thank([tsujimoto, kaneko, ken].map(name => desk.to(name, 5))))
    _ = commend(desk.mori, desk.sato, "Coffee order")
    (home, totals, people) =
      (desk.mori.open_tab("/"), desk.mori.open_tab("/totals"), desk.mori.open_tab("/people"))
    for (search, name, address) in [
      ("辻本", tsujimoto, "clerk0@example.com"),
      ("辻\u{e0100}本誠 経理", tsujimoto, "clerk0@example.com"),
      ("Kaneko", kaneko, "clerk2@example.com"),
      ("船積書類", kaneko, "clerk2@example.com"),
      ("佐藤健", ken, "clerk3@example.com"),
      ("佐\u{e0100}藤 健", ken, "clerk3@example.com"),
    ] {
      for tab in [copy home, copy totals, copy people] { tab.type("Search", search) }
      wait(2s)
      expect home.texts(css("article h2")) == ["Steel order"]
      expect people.count(css("tbody a.person")) == if search == "辻本" { 2 } else { 1 }
      expect people.is_visible(address) and totals.count(css("tbody a.person")) == 1

      totals.click("Download")
      rows = (totals.downloads().last() else never).text().lines()
      expect rows.size == 2 and rows[1].replace("\"", "").starts_with("{name},")
    }
  })
}

// What may come between two letters without changing a name.
table Gap            | text: Str {
  nothing            | ""
  space              | " "
  wide_space         | "\u{3000}"
  no_break_space     | "\u{a0}"
  zero_width_space   | "\u{200b}"
  joiner             | "\u{200d}"
  soft_hyphen        | "\u{ad}"
  variation_selector | "\u{e0100}"
  byte_order_mark    | "\u{feff}"
  hangul_filler      | "\u{3164}"
  empty_braille      | "\u{2800}"
}

fn spelled(letters: [Str; 3], gaps: [Gap; 2]) -> Text {
  "{letters[0]}{gaps[0].text}{letters[1]}{gaps[1].text}{letters[2]}"
}

test "all five places find a name and a department, whatever is saved or typed between its letters" (
  saved: [Gap; 2],
  typed: [Gap; 2],
) {
  set_time_limit(5m)
  play(() => {
    (name, department): ([Str; 3], [Str; 3]) = (["辻", "本", "誠"], ["経", "ﾘ", "ﾌﾞ"])
    desk =
      open_desk(invited: [(spelled(name, saved), spelled(department, saved)), ("辻本 明", "総務")])
    searches = [spelled(name, typed), spelled(department, typed)]
    (tab, heads_tab) = (open_form(desk), desk.mori.open_tab("/commend"))
    for search in searches {
      heads_tab.type("Recipient", search)
      [found] = heads_tab.texts(role(:option)) else panic("one person should be offered")
      expect found.contains("誠") and offers(tab, search).last() == found
    }

    tab.close()
    desk.sato.send(desk.thank([desk.to(spelled(name, saved), 5)]))
    _ = commend(desk.mori, desk.sato, "Coffee order")
    for (path, results, wanted) in [
      ("/", "article h2", "Steel order"),
      ("/totals", "tbody a.person", "誠"),
      ("/people", "tbody a.person", "誠"),
    ] {
      heads_tab.visit(path)
      for search in searches {
        heads_tab.type("Search", search)
        wait(1s)
        [found] = heads_tab.texts(css(results)) else panic("there should be one result")
        expect found.contains(wanted)
      }
    }
  })
}
