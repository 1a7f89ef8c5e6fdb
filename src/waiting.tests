import calls { Edit }
import test_tabs { BrowserTab, css }
import server/scenarios { TestClient, wait }
import ./commendations
import ./fiscal { Period }
import ./main { play }
import ./people
import ./reading
import ./testing/accounts { hire, own_id, signed_in }
import ./testing/points { commend, holdings, pass, posted_by, received_by }
import ./totals

with scenarios, test_tabs

test "only its recipient can keep a commendation, which moves no points" {
  play(() => {
    (mori, sato, ito) = (hire("mori", :head), hire("sato"), hire("ito"))
    id = commend(mori, sato)
    (shown, sums) = (ito.send(Server.reading.one(id)), ito.send(Server.totals.over(Period {})))
    for is_kept in [false, true] {
      if is_kept { sato.send(Server.waiting.keep_all(id)) }
      for other in [copy mori, copy ito, signed_in("admin")] {
        expect other.send(Server.waiting.keep_all(id)) fails e
          and e.message == "Only its recipient can choose to keep a commendation's points."
      }
    }

    expect ito.send(Server.reading.one(id)) == shown
    expect ito.send(Server.totals.over(Period {})) == sums
    sato.send(pass(id, ito, 10))
    expect holdings(ito, id) == ["sato 90", "ito 10"]
  })
}

test "only a waiting commendation can be kept, and a kept one can still be withdrawn" {
  play(() => {
    (mori, sato, ito) = (hire("mori", :head), hire("sato"), hire("ito"))
    (kept, passed) = (commend(mori, sato), commend(mori, sato))
    sato.send(Server.waiting.keep_all(kept))
    sato.send(pass(passed, ito, 1))
    for id in [kept, passed] {
      expect sato.send(Server.waiting.keep_all(id)) fails e
        and e.message == "You've already passed some on, or chosen to keep them all."
    }

    expect ito.send(Server.waiting.keep_all(passed)) fails e and e.kind is :forbidden
    wait(167h)
    mori.send(Server.commendations.withdraw(kept))
    expect sato.send(Server.waiting.keep_all(kept)) fails e and e.kind is :not_found
  })
}

test "the recipient is asked before keeping it all, and still has the form afterward" {
  play(() => {
    (mori, sato, ito) = (hire("mori", :head), hire("sato"), hire("ito"))
    id = commend(mori, sato)
    (tab, heads_tab) = (sato.open_tab("/commendations/{id}"), mori.open_tab("/commendations/{id}"))
    expect not heads_tab.is_visible("Keep all 100")
    tab.click("Keep all 100")
    tab.click("Cancel")
    tab.click("Keep all 100")
    tab.click("Keep them")
    expect tab.is_visible("You've chosen to keep all 100. You can still pass some on.")
    expect not tab.is_visible("Keep all 100") and tab.count(css("form")) == 1

    sato.send(pass(id, ito, 10))
    wait(2s)
    expect not tab.screen().contains("eep all 100")
    expect not ito.open_tab("/commendations/{id}").is_visible("Keep all 100")
  })
}

fn entries_in(tab: BrowserTab, list: Str) -> List<Text> {
  tab.texts(css("section[aria-label='{list}'] li"))
}

test "the first screen lists what's waiting for you, and what you posted that's waiting" {
  play(() => {
    (mori, sato, ito, oda) =
      (hire("mori", :head), hire("sato", department: "Steel"), hire("ito"), hire("oda", :head))
    ids = [
      commend(mori, sato, "A"),
      commend(mori, sato, "B"),
      commend(mori, sato, "C"),
      commend(mori, sato, "D"),
    ]
    wait(7h)  // It's now past midnight in Japan, but not in UTC.
    _ = commend(signed_in("admin"), mori, "E")
    (satos, moris) = (sato.open_tab("/"), mori.open_tab("/"))
    expect satos.texts(css(".waiting li a")) == ["A", "B", "C", "D"]
    expect entries_in(moris, "Posted by you, and waiting")
      == ["A", "B", "C", "D"].map(title => "{title} sato · Steel Mar 1, 2027")
    expect entries_in(moris, "Waiting for you") == ["E Mar 2, 2027"]
    expect posted_by(signed_in("admin")) == ["E"] and satos.count(css(".waiting")) == 1

    sato.send(pass(ids[1], ito, 1))
    sato.send(Server.waiting.keep_all(ids[2]))
    mori.send(Server.commendations.withdraw(ids[3]))
    wait(2s)
    expect entries_in(satos, "Waiting for you") == ["A Mar 1, 2027"]
    expect entries_in(moris, "Posted by you, and waiting") == ["A sato · Steel Mar 1, 2027"]
    for other in [copy oda, copy ito] { expect other.open_tab("/").count(css(".waiting")) == 0 }

    satos.click(css(".waiting li a"))
    expect satos.address() == "/commendations/{ids[0]}"
  })
}

test "a head who has been made a colleague no longer has their list" {
  play(() => {
    (mori, sato) = (hire("mori", :head), hire("sato"))
    mori_id = own_id(mori)
    _ = commend(mori, sato, "A")
    signed_in("admin").send(Server.people.set_role(mori_id, :member))
    expect posted_by(signed_in("mori")) == [] and received_by(sato) == ["A"]
  })
}

test "a long list has five to a page, and its last page can go" {
  play(() => {
    (mori, sato) = (hire("mori", :head), hire("sato"))
    ids = List.filled_by(11, at => commend(mori, sato, "Deal {at + 1}"))
    tab = sato.open_tab("/")
    expect tab.texts(css(".waiting h2")) == ["Waiting for you 11"]
    expect tab.texts(css(".waiting li a")) == List.filled_by(5, at => "Deal {at + 1}")
    tab.click("Page 3")
    expect tab.texts(css(".waiting li a")) == ["Deal 11"]

    sato.send(Server.waiting.keep_all(ids[0]))
    wait(2s)
    expect tab.texts(css(".waiting li a")) == List.filled_by(5, at => "Deal {at + 7}")
    for (wanted, number) in [(Int.min_value(), 1), (0, 1), (2, 2), (Int.max_value(), 2)] {
      expect mori.send(Server.waiting.lists(1, wanted)).posted.number == number
    }
  })
}
