import test_tabs { BrowserTab, css }
import server/scenarios { TestClient, anonymous, wait }
import ./commendations
import ./main { play }
import ./testing/accounts { chosen, hire, invite, own_id, signed_in }
import ./testing/desk { open_desk }
import ./testing/office { open_office }
import ./testing/points { commend, pass, pass_to }

// Returns lines such as "Haruka Ito 42 *", where the star is for being reached only through others.
fn summary(reader: TestClient, period: Period = Period {}) -> List<Text> {
  reader.send(Server.totals.over(period)).standings.map(it => {
    "{it.person.name} {it.kept}{if it.is_only_through_others { " *" } else { "" }}"
  })
}

test "the totals are what people kept, and mark those whom no head commended" with scenarios {
  play(() => {
    office = open_office()
    expect summary(office.abe)
      == ["Yuki Tanaka 70", "Kenji Sato 53", "Haruka Ito 42 *", "Naoko Abe 20 *", "Daichi Ono 15 *"]

    // Ito is now commended herself, and Abe passes everything on.
    _ = commend(office.mori, office.ito)
    office.abe.send(pass(office.steel_id, office.tanaka, 20))
    expect summary(office.abe)
      == ["Haruka Ito 142", "Yuki Tanaka 90", "Kenji Sato 53", "Daichi Ono 15 *", "Naoko Abe 0 *"]
    expect anonymous().send(Server.totals.over(Period {})) fails e and e.kind is :signed_out
  })
}

test "a pass in April counts in the year of its commendation" with scenarios {
  play(() => {
    office = open_office()
    wait(24h * 32)
    (mori, tanaka, ito) = (signed_in("mori"), signed_in("tanaka"), signed_in("ito"))
    tanaka.send(pass(office.coffee_id, signed_in("ono"), 10))
    _ = commend(mori, ito)

    expect summary(ito, Period { year: 2026 })
      == ["Yuki Tanaka 60", "Kenji Sato 53", "Haruka Ito 42 *", "Daichi Ono 25 *", "Naoko Abe 20 *"]
    expect summary(ito, Period { year: 2026, half: :first }).is_empty()
    expect summary(ito, Period { year: 2027, half: :first }) == ["Haruka Ito 100"]
    expect ito.send(Server.totals.over(Period { year: 2026 })).years == [2027, 2026]
  })
}

test "the Totals screen has each person's figures, and their sums" with scenarios, test_tabs {
  play(() => {
    tab = open_office().abe.open_tab("/")
    tab.click("Totals")
    expect tab.texts(css("tbody tr")) == [
      "YT Yuki Tanaka Foods Sales Directly 70 70 0 30",
      "KS Kenji Sato Steel Sales Directly 53 45 8 55",
      "HI Haruka Ito Shipping Documents Only through others 42 0 42 15",
      "NA Naoko Abe Trade Finance Only through others 20 0 20 0",
      "DO Daichi Ono Customs Desk Only through others 15 0 15 0",
    ]
    expect tab.texts(css(".stats dd")) == ["2", "200", "85", "3"]

    tab.type("Year", "Fiscal 2026")
    tab.type("Part of the year", "April to September")
    expect tab.is_visible("Nobody was commended in this period.")
    expect tab.texts(css(".stats dd")) == ["0", "0", "0", "0"]
    tab.type("Part of the year", "October to March")
    expect tab.address() == "/totals?year=2026&half=second" and tab.count(css("tbody tr")) == 5
  })
}

test "the totals can be downloaded as a spreadsheet" with scenarios, test_tabs {
  play(() => {
    tab = open_office().mori.open_tab("/totals?year=2026")
    tab.click("Download")
    file = copy tab.downloads()[0]
    expect file.name == "thanks-2026.csv"
    expect file.body.starts_with("\u{feff}")  // Without that, Excel misreads Japanese names.
    lines = file.text().lines()
    expect lines.size == 6
    expect lines[0].ends_with(
      "Name,Department,Reached,Kept,Kept from heads,Kept from colleagues,Passed on"
    )
    expect lines[2] == "Kenji Sato,Steel Sales,Directly,53,45,8,55"
    expect lines[3] == "Haruka Ito,Shipping Documents,Only through others,42,0,42,15"
  })
}

// Returns Sato, who is one of ten recipients. He has thanked "Clerk 01" to "Clerk 30", with 1, 2 or
// 3 points by the remainder of their number after dividing by three.
fn forty_people() -> TestClient {
  (admin, sato) = (signed_in("admin"), hire("sato"))
  id = commend(admin, sato)
  for number in reverse 1..=30 {
    clerk_id = invite(admin, "Clerk {number.zero_pad(2)}").id
    sato.send(pass_to(id, chosen(admin, clerk_id), 1 + number % 3, "Thanks."))
  }

  for number in 1..=9 {
    seller = chosen(admin, invite(admin, "Seller {number}").id)
    _ = admin.send(Server.commendations.post(seller, "Tea", "Good."))
  }

  sato
}

// Returns the file's name, and its lines.
fn download(tab: BrowserTab) -> (Text, List<Text>) {
  tab.click("Download")
  file = copy tab.downloads().last() else panic("nothing was downloaded")
  (file.name, file.text().lines().map(line => Text(line)))
}

fn downloaded_names(tab: BrowserTab) -> List<Text> {
  download(tab).1[1..].map(line => Text(line.cut(',').0))
}

test "the download has just the matching rows, from every page, in the table's order"
    with scenarios, test_tabs {
  set_time_limit(2m)
  play(() => {
    tab = forty_people().open_tab("/totals")
    expect downloaded_names(tab).size == 40
    tab.click("Filter by Reached")
    tab.click(css("label", text: "Only through others 30"))
    tab.press("escape")
    tab.click(css("th button", text: "Name"))
    expect tab.count(css("tbody tr")) == 25
    clerks = List.filled_by(30, at => "Clerk {(at + 1).zero_pad(2)}")
    expect downloaded_names(tab) == clerks

    tab.click(css("th button", text: "Name"))
    tab.click("Next page")
    expect downloaded_names(tab) == clerks.reversed()
    tab.type("Search", "clerk 3")
    expect downloaded_names(tab) == tab.texts(css("tbody .person"))
    expect downloaded_names(tab)[..3] == ["Clerk 30", "Clerk 29", "Clerk 26"]
    tab.type("Search", "seller")
    expect downloaded_names(tab) == []
  })
}

test "a colleague's screen has all their thanks, the latest first" with scenarios, test_tabs {
  play(() => {
    office = open_office()
    tab = office.abe.open_tab("/totals")
    tab.click("Kenji Sato")
    expect tab.texts(css(".stats dd")) == ["53", "55", "1", "1"]
    expect tab.texts(css(".thanks h2"))
      == ["First coffee contract in Colombia", "4,000 tons of steel coil to Haiphong"]
    expect tab.texts(css(".thanks .row"))
      == ["Yuki Tanaka Mar 1, 2027 Given 8, kept 8", "Akira Mori Mar 1, 2027 Given 100, kept 45"]
    expect not tab.is_visible("Only through others") and tab.count(css(".thanks .button")) == 0

    tab.click("Your thanks")
    expect tab.is_visible("Only through others") and tab.count(css(".thanks .button")) == 1

    // Posting a commendation isn't being thanked.
    tab.visit("/colleagues/{own_id(office.mori)}")
    expect tab.texts(css(".stats dd")) == ["0", "0", "0", "0"]
      and tab.is_visible("Nothing has reached them yet.")
    tab.visit("/colleagues/nobody")
    expect tab.is_visible("That person isn't in the directory.")
  })
}

test "the first screen has your own points, and those behind the scenes" with scenarios, test_tabs {
  play(() => {
    tab = open_office().ito.open_tab("/")
    expect tab.texts(css(".own-points .amount")) == ["42"]
    expect tab.texts(css(".own-points li")) == [
      "First coffee contract in Colombia Given 22 by Yuki Tanaka, kept 22",
      "4,000 tons of steel coil to Haiphong Given 35 by Kenji Sato, kept 20",
    ]
    expect tab.texts(css("article .row")) == [
      "Read 2 notes of thanks You hold 22. Pass some on",
      "Read 3 notes of thanks You hold 20. Pass some on",
    ]
    expect tab.texts(css(".behind .person")) == ["Haruka Ito", "Naoko Abe", "Daichi Ono"]
    expect tab.texts(css(".behind .number")) == ["42", "20", "15"]
  })
}

test "your own points say what was kept from the entries that aren't listed"
    with scenarios, test_tabs {
  play(() => {
    office = open_office()  // Sato has kept 45, and then 8.
    _ = commend(office.mori, office.sato, "Tuna order")
    (tab, earlier) = (office.sato.open_tab("/"), css(".own-points .earlier"))
    expect tab.count(css(".own-points li")) == 3 and tab.count(earlier) == 0

    _ = commend(office.mori, office.sato, "Tea order")
    wait(2s)
    expect tab.texts(css(".own-points .amount")) == ["253"]
    expect tab.texts(css(".own-points li small")) == [
      "Given 100 by Akira Mori, kept 100",
      "Given 100 by Akira Mori, kept 100",
      "Given 8 by Yuki Tanaka, kept 8",
    ]
    expect tab.texts(earlier) == ["You kept 45 from 1 more commendation. Your thanks"]

    // One that he passed on in full is still an entry.
    office.sato.send(pass(office.coffee_id, office.ono, 8))
    _ = commend(office.mori, office.sato, "Rice order")
    wait(2s)
    expect tab.texts(earlier) == ["You kept 45 from 2 more commendations. Your thanks"]
    tab.click("日本語")
    expect tab.texts(earlier) == ["ほか2件の表彰から、手元に45ポイント。 届いた感謝"]
    tab.click(css(".own-points .earlier a"))
    expect tab.texts(css("h1")) == ["Kenji Sato"] and tab.count(css(".thanks li")) == 5
  })
}

test "the first screen is sent only the five people that it shows" with scenarios, test_tabs {
  set_time_limit(2m)
  play(() => {
    sato = forty_people()
    tab = sato.open_tab("/?search=nothing")  // The diagrams would have the other names.
    expect tab.texts(css(".behind .person"))
      == ["Clerk 02", "Clerk 05", "Clerk 08", "Clerk 11", "Clerk 14"]
    expect tab.received_text().contains("Clerk 14")
    expect not tab.received_text().contains("Clerk 17")
      and not tab.received_text().contains("Seller")

    everyone = sato.send(Server.totals.over(Period {})).standings
    expect sato.send(Server.totals.behind_the_scenes())
      == everyone.filter(it => it.is_only_through_others)[..5]
  })
}

test "late thanks on an old commendation come first, with Japan's date" with scenarios, test_tabs {
  play(() => {
    office = open_office()
    office.tanaka.send(pass(commend(office.mori, office.tanaka, "Tuna order"), office.abe, 9))
    _ = commend(office.mori, office.abe, "A clean audit")
    wait(7h)  // It's now past midnight in Japan, but not in UTC.
    office.tanaka.send(pass(office.coffee_id, office.abe, 4))
    office.abe.send(pass(office.coffee_id, office.ono, 4))

    tab = office.abe.open_tab("/colleagues/{own_id(office.abe)}")
    expect tab.texts(css(".stats dd")) == ["129", "4", "1", "3"]
    expect tab.texts(css(".thanks .row"))[0] == "Yuki Tanaka Mar 2, 2027 Given 4, kept 0"
    expect tab.count(css(".thanks li")) == 4 and tab.count("Pass some on") == 3
    expect tab.texts(css(".thanks .from-head h2")) == ["A clean audit"]
    expect tab.texts(css(".thanks .written"))
      == ["Thanks.", "Well done.", "Thanks.", "You caught the wrong date in the letter of credit."]

    tab.visit("/commendations/{office.coffee_id}")
    expect tab.texts(css(".note small"))
      == ["Mar 1, 2027", "Mar 1, 2027", "Mar 2, 2027", "Mar 2, 2027"]
  })
}

test "the bars are as long as the points that they stand for" with scenarios, test_tabs {
  play(() => {
    office = open_office()

    // Sato kept 45 from a head and 8 from a colleague, on a scale that ends at Tanaka's 70.
    tab = office.abe.open_tab("/totals")
    expect shares_of(tab, css("tbody tr:nth-child(2) .bar span"), 70) == [45, 8, 17]
    tab.visit("/commendations/{office.steel_id}")
    expect shares_of(tab, css(".holdings .bar span"), 100) == [45, 20, 20, 15]
  })
}

// Divides `whole` among the elements by their widths.
fn shares_of(tab: BrowserTab, target: Str, whole: Int) -> List<Int> {
  widths = tab.bounding_boxes(target).map(box => box.width)
  var total = 0.0
  for width in widths { total += width }
  widths.map(width => (width / total * F64(whole)).round().to_int() else panic("it has a width"))
}

test "a download is named for its period, and a spreadsheet doesn't run a name in it"
    with scenarios, test_tabs {
  play(() => {
    desk = open_desk(invited: [("=1+1", "Ship, East")])
    desk.sato.send(desk.thank([desk.to("=1+1", 5)]))
    tab = desk.sato.open_tab("/totals")
    (name, lines) = download(tab)
    expect name == "thanks-all-time.csv" and lines[2].starts_with(`"'=1+1","Ship, East",`)

    tab.visit("/totals?year=2026&half=second")
    expect download(tab) == ("thanks-2026-second-half.csv", lines)

    tab.visit("/totals?year=2019")
    expect tab.value("Year") == "2019" and tab.is_visible("Nobody was commended in this period.")
    expect download(tab) == ("thanks-2019.csv", lines[..1])
  })
}
