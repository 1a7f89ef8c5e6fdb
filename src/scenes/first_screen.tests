// Scenes of the list of commendations on the first screen.
import test_tabs { BrowserTab, css }
import server/scenarios { becomes_true, wait }
import ../commendations
import ../main { play }
import ../passes { Pass }
import ../testing/accounts { as_chosen, chosen, hire, invite, signed_in }
import ../testing/desk { open_desk, papers }
import ../testing/points { commend }

with scenarios, test_tabs

test "the first screen shows new commendations as they're posted" {
  play(() => {
    (mori, sato) = (hire("mori", :head), hire("sato"))
    tab = hire("ito").open_tab("/")
    expect tab.has_text(css(".empty"), "Nobody has been commended yet.")
    _ = commend(mori, sato)
    expect becomes_true(2s, () => tab.is_visible("mori commended sato · Mar 1, 2027"))
  })
}

test "a title or a note is found with the invisible characters that it was written with" {
  play(() => {
    (mori, sato, bow) = (hire("mori", :head), hire("sato"), "🙇\u{200d}♀\u{fe0f}")
    _ = commend(mori, sato, "辻\u{e0100}本商店 order")
    _ = mori.send(Server.commendations.post(as_chosen(sato), "Tea order", "Thank you {bow}"))
    _ = commend(mori, sato, "Steel order")
    tab = sato.open_tab("/")
    for (search, title) in [("辻\u{e0100}本商店", "辻\u{e0100}本商店 order"), (bow, "Tea order")] {
      tab.type("Search", search)
      wait(2s)
      expect tab.texts(css("article h2")) == [title]
    }
  })
}

// ## Cards with many helpers

fn drawn(tab: BrowserTab) -> List<Text> {
  held = tab.texts(css(".holder .held"))
  names = tab.texts(css(".holder .name"))
  List.filled_by(names.size, at => "{names[at]} {held[at]}")
}

fn more(tab: BrowserTab) -> List<Text> { tab.texts(css("article .more")) }

test "a card draws the first five helpers, and says what the others hold" {
  set_time_limit(2m)
  play(() => {
    desk = open_desk(hired: papers)
    clerks = List.filled_by(19, at => invite(desk.mori, "Clerk {19 - at}").id)
    desk.sato.send(
      desk.thank(
        [desk.to("Ito", 4)] + clerks.map(id => Pass { helper: chosen(desk.mori, id), points: 4 })
      )
    )
    (tab, four) = (desk.mori.open_tab("/"), [19, 18, 17, 16].map(number => "Clerk {number} 4"))
    expect drawn(tab) == ["Sato 20", "Ito 4"] + four
    expect more(tab) == ["15 more helpers hold 60 points. See everyone"]

    signed_in("Ito").send(desk.thank([desk.to("Abe", 3)]))
    wait(2s)
    expect drawn(tab) == ["Sato 20", "Ito 1"] + four
    expect more(tab) == ["16 more helpers hold 63 points. See everyone"]
    for width in [1280, 360] {
      tab.resize(width, 800)
      expect tab.bounding_box(css("article")).height < 700.0
      expect not tab.overflows_horizontally(css("html"))
    }

    tab.click("See everyone")
    expect tab.address() == "/commendations/{desk.id}" and drawn(tab).size == 22

    // Abe isn't drawn, but can find the card, and it knows what she holds.
    abes = signed_in("Abe").open_tab("/?search=abe")
    expect abes.texts(css("article .row")) == ["Read 21 notes of thanks You hold 3. Pass some on"]
    abes.click("日本語")
    expect more(abes) == ["ほか16人の手元に、合計63ポイント。 全員を見る"]
  })
}

test "five helpers are all drawn, and points that move among the others are counted once" {
  play(() => {
    desk = open_desk(hired: papers)
    five = ["Ito", "Abe", "Ono", "Tanaka", "Kato"]
    desk.sato.send(desk.thank(five.map(name => desk.to(name, 10))))
    tab = desk.sato.open_tab("/")
    expect drawn(tab) == ["Sato 50"] + five.map(name => "{name} 10") and more(tab) == []

    desk.sato.send(desk.thank([desk.to("Oda", 1)]))
    wait(2s)
    expect more(tab) == ["1 more helper holds 1 point. See everyone"]

    ueda = chosen(desk.mori, invite(desk.mori, "Ueda").id)
    signed_in("Oda").send(desk.thank([Pass { helper: ueda, points: 1 }]))
    wait(2s)
    expect drawn(tab) == ["Sato 49"] + five.map(name => "{name} 10")
    expect more(tab) == ["2 more helpers hold 1 point. See everyone"]
  })
}

// ## Older pages

test "older commendations are on the next page, and a search starts again" {
  play(() => {
    (head, sato) = (signed_in("admin"), hire("sato"))
    for number in 1..=12 { _ = commend(head, sato, "Order {number}") }
    (tab, titles) = (sato.open_tab("/"), css("article h2"))
    expect tab.texts(titles).size == 10 and tab.texts(titles)[0] == "Order 12"
    tab.click("Older")
    expect tab.texts(titles) == ["Order 2", "Order 1"]
    tab.type("Search", "11")
    expect becomes_true(2s, () => tab.texts(titles) == ["Order 11"])
    tab.type("Search", "tuna")
    expect becomes_true(2s, () => tab.is_visible("No commendation matches that."))

    // A link with too long a search still opens the screen.
    tab.visit("/?search={"x".repeat(601)}")
    expect tab.texts(titles).size == 10
  })
}

const none_older = "There are no older commendations."

test "an older page that has been emptied says so, and leads to the newest" {
  play(() => {
    (mori, sato) = (hire("mori", :head), hire("sato"))
    ids = List.filled_by(11, _ => commend(mori, sato))
    tab = each(hire("ito"), mori).open_tab(each("/", "/?search=steel"))
    tab.click("Older")
    mori.send(Server.commendations.withdraw(ids[0]))
    wait(2s)
    expect tab.texts(css(".empty")) == [none_older] and not tab.is_visible("Invite your colleagues")
    tab.reload()
    expect tab.texts(css(".empty")) == [none_older]
    tab.click("日本語")
    expect tab.texts(css(".empty")) == ["これより前の表彰はありません。"]
    tab.click("English")
    tab.click("Newest")
    expect tab.count(css("article")) == 10
  })
}

// The withdrawals go in the order of `turns`. Only the oldest and the newest aren't about steel.
test "whatever is withdrawn, each page shows its commendations or says truly why it has none" (
  turns: [u8; 13],
) {
  set_time_limit(5m)
  play(() => {
    (mori, sato) = (hire("mori", :head), hire("sato"))
    is_steel = List.filled_by(13, at => 0 < at < 12)
    ids = is_steel.map(it => commend(mori, sato, if it { "Steel order" } else { "Coffee order" }))

    // Each page has its search, and how many of the oldest commendations it could show.
    pages = [("", 13), ("", 3), ("steel", 13), ("steel", 2)]
    tabs = pages.map(((search, reach)) => {
      tab = sato.open_tab("/?search={search}", browser: "{search} {reach}")
      if reach < 13 { tab.click("Older") }
      tab
    })

    var standing = List.filled_by(13, at => at)
    for withdrawn in standing.sorted_by(at => turns[at]) {
      mori.send(Server.commendations.withdraw(ids[withdrawn]))
      standing.retain(at => at != withdrawn)
      wait(2s)
      for page, (search, reach) in pages {
        matches = standing.filter(at => search.is_empty() or is_steel[at])
        shown = min(10, matches.count(at => at < reach))
        expect tabs[page].count(css("article")) == shown
        expect tabs[page].texts(css(".empty"))
          == if shown > 0 {
            []
          } else if not matches.is_empty() {
            [none_older]
          } else if search.is_empty() {
            ["Nobody has been commended yet. A department head posts the first one."]
          } else {
            ["No commendation matches that."]
          }
      }
    }
  })
}
