// Scenes in which commendations are withdrawn while a page of them is open.
import test_tabs { css }
import server/scenarios { wait }
import ./account { joined }
import ./commendations { commend }
import ./main { play }
import ./people { invited }

with scenarios, test_tabs

const none_older = "There are no older commendations."

test "an older page that has been emptied says so, and leads to the newest" {
  play(() => {
    ((mori, _), sato) = (invited("mori", :head), joined("sato"))
    ids = List.filled_by(11, _ => commend(mori, sato))
    tab = each(joined("ito"), mori).open_tab(each("/", "/?search=steel"))
    tab.click("Older")
    mori.send(Server.commendations.withdraw(ids[0]))
    wait(2s)
    expect tab.texts(css(".empty")) == [none_older] and not tab.is_visible("Invite your colleagues")
    tab.reload()
    expect tab.texts(css(".empty")) == [none_older]
    tab.click("日本語")
    expect tab.texts(css(".empty")) == ["これより前の表彰はありません。"]
    tab.click("English")
    tab.click("Newest")
    expect tab.count(css("article")) == 10
  })
}
