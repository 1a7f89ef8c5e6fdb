// Scenes in which commendations are withdrawn while a page of them is open.
import test_tabs { css }
import server/scenarios { wait }
import ./commendations
import ./main { play }
import ./testing/accounts { hire }
import ./testing/points { commend }

with scenarios, test_tabs

const none_older = "There are no older commendations."

test "an older page that has been emptied says so, and leads to the newest" {
  play(() => {
    (mori, sato) = (hire("mori", :head), hire("sato"))
    ids = List.filled_by(11, _ => commend(mori, sato))
    tab = each(hire("ito"), mori).open_tab(each("/", "/?search=steel"))
    tab.click("Older")
    mori.send(Server.commendations.withdraw(ids[0]))
    wait(2s)
    expect tab.texts(css(".empty")) == [none_older] and not tab.is_visible("Invite your colleagues")
    tab.reload()
    expect tab.texts(css(".empty")) == [none_older]
    tab.click("日本語")
    expect tab.texts(css(".empty")) == ["これより前の表彰はありません。"]
    tab.click("English")
    tab.click("Newest")
    expect tab.count(css("article")) == 10
  })
}

// The withdrawals go in the order of `turns`. Only the oldest and the newest aren't about steel.
test "whatever is withdrawn, each page shows its commendations or says truly why it has none" (
  turns: [u8; 13],
) {
  set_time_limit(5m)
  play(() => {
    (mori, sato) = (hire("mori", :head), hire("sato"))
    is_steel = List.filled_by(13, at => 0 < at < 12)
    ids = is_steel.map(it => commend(mori, sato, if it { "Steel order" } else { "Coffee order" }))

    // Each page has its search, and how many of the oldest commendations it could show.
    pages = [("", 13), ("", 3), ("steel", 13), ("steel", 2)]
    tabs = pages.map(((search, reach)) => {
      tab = sato.open_tab("/?search={search}", browser: "{search} {reach}")
      if reach < 13 { tab.click("Older") }
      tab
    })

    var standing = List.filled_by(13, at => at)
    for withdrawn in standing.sorted_by(at => turns[at]) {
      mori.send(Server.commendations.withdraw(ids[withdrawn]))
      standing.retain(at => at != withdrawn)
      wait(2s)
      for page, (search, reach) in pages {
        matches = standing.filter(at => search.is_empty() or is_steel[at])
        shown = min(10, matches.count(at => at < reach))
        expect tabs[page].count(css("article")) == shown
        expect tabs[page].texts(css(".empty"))
          == if shown > 0 {
            []
          } else if not matches.is_empty() {
            [none_older]
          } else if search.is_empty() {
            ["Nobody has been commended yet. A department head posts the first one."]
          } else {
            ["No commendation matches that."]
          }
      }
    }
  })
}
