import calls { ExportCall }
import test_tabs { css }
import server/scenarios { anonymous, becomes_true }
import ./commendations
import ./main { play }
import ./people
import ./testing/accounts { chosen, hire, invite, own_id, signed_in }
import ./testing/office { open_office }
import ./testing/points { commend, pass }

test "a visitor can't read any commendation" with scenarios {
  play(() => {
    id = commend(signed_in("admin"), hire("sato"))
    expect anonymous().send(Server.reading.one(id)) fails e and e.kind is :signed_out
    expect anonymous().send(Server.reading.feed("", none)) fails e and e.kind is :signed_out
  })
}

test "a search finds titles, names, departments and notes, however they're typed" with scenarios {
  play(() => {
    (head, sato, ito) = (signed_in("admin"), hire("sato"), hire("ito", department: "物流部"))
    sato.send(pass(commend(head, sato, "Steel order"), ito, 30, "You fixed the L/C."))
    _ = commend(head, sato, "Coffee order")

    for search in ["steel", "ITO", "物流", "l/c", "ｓｔｅｅｌ\u{3000}sato "] {
      found = sato.send(Server.reading.feed(search, none)).commendations
      expect found.map(it => it.title) == ["Steel order"]
    }

    expect sato.send(Server.reading.feed("coffee ito", none)).commendations.is_empty()
  })
}

test "a name is found without its space, and so is the head's department" with scenarios {
  play(() => {
    mori = hire("mori", :head, department: "Metals")
    sato = chosen(mori, invite(mori, "佐藤\u{3000}健", login: "sato").id)
    _ = mori.send(Server.commendations.post(sato, "Steel order", "Well done."))
    expect mori.send(Server.reading.feed("佐藤健", none)).commendations.size == 1
    expect mori.send(Server.reading.feed("metals", none)).commendations.size == 1
  })
}

test "a whole note can be searched for, but nothing longer" with scenarios {
  play(() => {
    (admin, sato, note) = (signed_in("admin"), hire("sato"), "感 謝 ".repeat(150))
    sato_id = own_id(sato)
    _ = admin.send(
      Server.commendations.post(chosen(admin, sato_id), "Steel order", Note.of(note) else never)
    )
    call = Server.reading.feed("WORDS", none)
    searching_for_note = ExportCall { ..call, body: call.body.replace("WORDS", note) }
    expect sato.send(searching_for_note).commendations.size == 1

    too_long = ExportCall { ..call, body: call.body.replace("WORDS", "{note}感") }
    expect sato.post_call(too_long).status() == 400
  })
}

test "each diagram shows who gave what to whom, and what they kept" with scenarios, test_tabs {
  play(() => {
    tab = open_office().abe.open_tab("/?search=steel+coil")
    tab.resize(each(1280, 390), 800)
    expect tab.texts(css(".holder")) == [
      "Kenji Sato 45 Steel Sales kept",
      "Haruka Ito 20 Shipping Documents kept",
      "Naoko Abe 20 Trade Finance kept",
      "Daichi Ono 15 Customs Desk kept",
    ]
    expect tab.texts(css(".diagram .points")) == ["100", "35", "20", "15"]
    expect tab.texts(css(".holder.helper .name")) == ["Haruka Ito", "Naoko Abe", "Daichi Ono"]
    expect tab.name_of(css(".diagram"))
      == "Akira Mori gave Kenji Sato 100, who kept 45. Kenji Sato gave Haruka Ito 35, who kept 20. "
        + "Kenji Sato gave Naoko Abe 20, who kept 20. Haruka Ito gave Daichi Ono 15, who kept 15."
  })
}

test "a ribbon runs from its giver to its helper, as thick as its points"
    with scenarios, test_tabs {
  play(() => {
    tab = open_office().abe.open_tab("/?search=steel+coil")

    // This is Ito's 15 points for Ono. Ito's card ends at 560, and Ono's begins at 616.
    ribbon = css(".ribbon:nth-of-type(4)")
    expect tab.attribute(ribbon, "d") == "M560 32 C588 32 588 32 616 32"
    expect (tab.attribute(ribbon, "stroke-width")?.to_float() else 0.0).to_fixed(1) == "5.4"
  })
}

test "a commendation's screen has its notes, and who holds its points" with scenarios, test_tabs {
  play(() => {
    tab = open_office().abe.open_tab("/")
    tab.click(css("h2 a", text: "4,000 tons of steel coil to Haiphong"))
    expect tab.texts(css(".holdings li"))
      == ["Kenji Sato 45", "Haruka Ito 20", "Naoko Abe 20", "Daichi Ono 15", "Total 100"]
    expect tab.texts(css(".note .row")) == [
      "Kenji Sato thanked Haruka Ito 35 points",
      "Kenji Sato thanked Naoko Abe 20 points",
      "Haruka Ito thanked Daichi Ono 15 points",
    ]
    expect tab.texts(css(".note .written"))[1]
      == "You caught the wrong date in the letter of credit."
  })
}

test "someone who has left keeps their place, and is marked" with scenarios, test_tabs {
  play(() => {
    office = open_office()
    office.mori.send(Server.people.set_disabled(own_id(office.ito), true))
    tab = office.abe.open_tab("/commendations/{office.coffee_id}")
    expect tab.texts(css(".holdings li"))
      == ["Yuki Tanaka 70", "Haruka Ito Has left 22", "Kenji Sato 8", "Total 100"]
  })
}

test "no screen is wider than a phone or a tablet, even with long words" with scenarios, test_tabs {
  set_time_limit(2m)
  play(() => {
    (head, long) = (signed_in("admin"), "W".repeat(60))
    (sato, ito) = (hire("sato", department: long), hire("ito"))
    sato_id = own_id(sato)
    id = commend(head, sato, Title.of(long) else never)
    sato.send(pass(id, ito, 5, Note.of(long) else never))
    tab = head.open_tab("/")
    for width in [360, 800] {
      tab.resize(width, 800)
      for path in ["/", "/totals", "/people", "/commendations/{id}", "/colleagues/{sato_id}"] {
        tab.visit(path)
        expect not tab.overflows_horizontally(css("html"))
      }
    }
  })
}

table Space | text: Str {
  nothing   | ""
  narrow    | " "
  wide      | "\u{3000}"
  unbroken  | "\u{a0}"
  tab       | "\t"
}

fn someone(name: Str, department: Str) -> Colleague {
  Colleague { id: name, name, department, has_left: false }
}

test "everyone's name and department is found, however it's spaced" (saved: Space, typed: Space) {
  parts = [
    ("森", "明"), ("金属", "本部"), ("佐藤", "健"), ("鉄鋼", "一課"), ("伊東", "遥"),
    ("船積", "二係"),
  ]
  texts = parts.map(((first, last)) => "{first}{saved.text}{last}")
  first = Branch {
    person: someone(texts[2], texts[3]),
    giver: none,
    received: 100,
    held: 70,
    note: "A visit of note.",
    given_at: Moment.epoch(),
  }

  pass = Branch { ..first, person: someone(texts[4], texts[5]), giver: 0, received: 30, held: 30 }
  commendation = Commendation {
    reworded_at: none,
    id: "1",
    title: "Steel",
    head: someone(texts[0], texts[1]),
    branches: [first, pass],
  }

  for (start, end) in parts {
    expect commendation.mentions(search_words("{start}{typed.text}{end}"))
  }

  // A name doesn't run on into a department, nor one word of a note into the next.
  for absent in ["健鉄鋼", "ito", "佐藤{typed.text}明子"] {
    expect not commendation.mentions(search_words(absent))
  }
}
