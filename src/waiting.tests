import test_tabs { css }
import server/scenarios { wait }
import ./account { own_id, signed_in }
import ./commendations { commend }
import ./fiscal { Period }
import ./main { play }
import ./passes { holdings, pass }
import ./people { invited }
import ./reading
import ./totals

with scenarios, test_tabs

test "only its recipient can keep a commendation, which moves no points" {
  play(() => {
    ((mori, _), (sato, _), (ito, _)) = (invited("mori", :head), invited("sato"), invited("ito"))
    id = commend(mori, sato)
    (shown, sums) = (ito.send(Server.reading.one(id)), ito.send(Server.totals.over(Period {})))
    for is_kept in [false, true] {
      if is_kept { sato.send(Server.waiting.keep_all(id)) }
      for other in [copy mori, copy ito, signed_in("admin")] {
        expect other.send(Server.waiting.keep_all(id)) fails e
          and e.message == "Only its recipient can choose to keep a commendation's points."
      }
    }

    expect ito.send(Server.reading.one(id)) == shown
    expect ito.send(Server.totals.over(Period {})) == sums
    sato.send(pass(id, ito, 10))
    expect holdings(ito, id) == ["sato 90", "ito 10"]
  })
}

test "only a waiting commendation can be kept, and a kept one can still be withdrawn" {
  play(() => {
    ((mori, _), (sato, _), (ito, _)) = (invited("mori", :head), invited("sato"), invited("ito"))
    (kept, passed) = (commend(mori, sato), commend(mori, sato))
    sato.send(Server.waiting.keep_all(kept))
    sato.send(pass(passed, ito, 1))
    for id in [kept, passed] {
      expect sato.send(Server.waiting.keep_all(id)) fails e
        and e.message == "You've already passed some on, or chosen to keep them all."
    }

    expect ito.send(Server.waiting.keep_all(passed)) fails e and e.kind is :forbidden
    wait(167h)
    mori.send(Server.commendations.withdraw(kept))
    expect sato.send(Server.waiting.keep_all(kept)) fails e and e.kind is :not_found
  })
}

test "the recipient is asked before keeping it all, and still has the form afterward" {
  play(() => {
    ((mori, _), (sato, _), (ito, _)) = (invited("mori", :head), invited("sato"), invited("ito"))
    id = commend(mori, sato)
    (tab, heads_tab) = (sato.open_tab("/commendations/{id}"), mori.open_tab("/commendations/{id}"))
    expect not heads_tab.is_visible("Keep all 100")
    tab.click("Keep all 100")
    tab.click("Cancel")
    tab.click("Keep all 100")
    tab.click("Keep them")
    expect tab.is_visible("You've chosen to keep all 100. You can still pass some on.")
    expect not tab.is_visible("Keep all 100") and tab.count(css("form")) == 1

    sato.send(pass(id, ito, 10))
    wait(2s)
    expect not tab.screen().contains("eep all 100")
    expect not ito.open_tab("/commendations/{id}").is_visible("Keep all 100")
  })
}
