// Scenes in which a commendation has more helpers than its card on the first screen draws.
import test_tabs { BrowserTab, css }
import server/scenarios { wait }
import ./main { play }
import ./passes { Pass }
import ./testing/accounts { chosen, invite, signed_in }
import ./testing/desk { open_desk, papers }

with scenarios, test_tabs

fn drawn(tab: BrowserTab) -> List<Text> {
  held = tab.texts(css(".holder .held"))
  names = tab.texts(css(".holder .name"))
  List.filled_by(names.size, at => "{names[at]} {held[at]}")
}

fn more(tab: BrowserTab) -> List<Text> { tab.texts(css("article .more")) }

test "a card draws the first five helpers, and says what the others hold" {
  set_time_limit(2m)
  play(() => {
    desk = open_desk(hired: papers)
    clerks = List.filled_by(19, at => invite(desk.mori, "Clerk {19 - at}").id)
    desk.sato.send(
      desk.thank(
        [desk.to("Ito", 4)] + clerks.map(id => Pass { helper: chosen(desk.mori, id), points: 4 })
      )
    )
    (tab, four) = (desk.mori.open_tab("/"), [19, 18, 17, 16].map(number => "Clerk {number} 4"))
    expect drawn(tab) == ["Sato 20", "Ito 4"] + four
    expect more(tab) == ["15 more helpers hold 60 points. See everyone"]

    signed_in("Ito").send(desk.thank([desk.to("Abe", 3)]))
    wait(2s)
    expect drawn(tab) == ["Sato 20", "Ito 1"] + four
    expect more(tab) == ["16 more helpers hold 63 points. See everyone"]
    for width in [1280, 360] {
      tab.resize(width, 800)
      expect tab.bounding_box(css("article")).height < 700.0
      expect not tab.overflows_horizontally(css("html"))
    }

    tab.click("See everyone")
    expect tab.address() == "/commendations/{desk.id}" and drawn(tab).size == 22

    // Abe isn't drawn, but can find the card, and it knows what she holds.
    abes = signed_in("Abe").open_tab("/?search=abe")
    expect abes.texts(css("article .row")) == ["Read 21 notes of thanks You hold 3. Pass some on"]
    abes.click("日本語")
    expect more(abes) == ["ほか16人の手元に、合計63ポイント。 全員を見る"]
  })
}

test "five helpers are all drawn, and points that move among the others are counted once" {
  play(() => {
    desk = open_desk(hired: papers)
    five = ["Ito", "Abe", "Ono", "Tanaka", "Kato"]
    desk.sato.send(desk.thank(five.map(name => desk.to(name, 10))))
    tab = desk.sato.open_tab("/")
    expect drawn(tab) == ["Sato 50"] + five.map(name => "{name} 10") and more(tab) == []

    desk.sato.send(desk.thank([desk.to("Oda", 1)]))
    wait(2s)
    expect more(tab) == ["1 more helper holds 1 point. See everyone"]

    ueda = chosen(desk.mori, invite(desk.mori, "Ueda").id)
    signed_in("Oda").send(desk.thank([Pass { helper: ueda, points: 1 }]))
    wait(2s)
    expect drawn(tab) == ["Sato 49"] + five.map(name => "{name} 10")
    expect more(tab) == ["2 more helpers hold 1 point. See everyone"]
  })
}
