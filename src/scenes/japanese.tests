// Scenes in which the page is in Japanese.
import test_tabs { css, open_blank_tab, role }
import server/scenarios { anonymous, checkpoint, wait }
import ../main { play }
import ../people
import ../testing/accounts { accept, hire, invite, Invitee, signed_in }
import ../testing/office { open_office }
import ../testing/points { commend, pass }

with scenarios, test_tabs

test "a Japanese browser gets the page in Japanese, and can switch to English" {
  play(() => {
    tab = open_blank_tab()
    tab.set_language("ja")
    tab.visit("/")
    expect tab.title() == "感謝のバトン" and tab.texts(css(".seal text")) == ["森"]
    tab.click("English")
    expect tab.is_visible("No deal is closed alone.")
  })
}

test "points can be typed in full-width digits, and a refusal is in Japanese" {
  play(() => {
    office = open_office()
    tab = office.tanaka.open_tab("/commendations/{office.coffee_id}")
    tab.click("日本語")
    tab.type("贈る相手", "ｏｎｏ")
    tab.click(role(:option))
    tab.type("Daichi Ono · Customs Deskへのポイント", "５０")
    tab.type("してくれたこと", "通関を急いでくれてありがとう。")
    expect tab.is_visible("手元に20ポイント残ります。")
    tab.click("感謝をつなぐ")
    expect tab.is_visible("Daichi Onoさんに50ポイントを贈りますか？")

    office.tanaka.send(pass(office.coffee_id, office.abe, 40))
    wait(1s)
    tab.click("贈る")
    expect tab.is_visible("手元のポイントが30しかないため、贈れませんでした。")
    tab.visit("/commendations/gone")
    expect tab.is_visible("この表彰は見つかりません。取り下げられた可能性があります。")
  })
}

test "waiting, keeping and thanking several helpers are in Japanese" {
  play(() => {
    office = open_office()
    id = commend(office.mori, office.sato)
    tab = office.sato.open_tab("/")
    tab.click("日本語")
    expect tab.texts(css(".waiting h2")) == ["あなたへの未対応の表彰 1"]
    tab.click(css(".waiting li a"))
    tab.click("100ポイントすべて残す")
    tab.click("手元に残す")
    for name in ["ito", "abe"] {
      tab.type("贈る相手", name)
      tab.click(role(:option))
    }

    tab.type("分けるポイント", "２５")
    tab.click("均等に分ける")
    tab.type("してくれたこと", "ありがとうございました。")
    tab.click("感謝をつなぐ")
    expect tab.is_visible("2人に合計24ポイントを贈りますか？")

    office.sato.send(pass(id, office.abe, 1))
    wait(1s)
    tab.click("贈る")
    expect tab.is_visible("Naoko Abeさんは、すでにこの表彰の図に含まれています。")
  })
}

test "switching the language keeps the period of the totals, and a search" {
  play(() => {
    tab = open_office().abe.open_tab("/totals?year=2026&half=first")
    tab.click("日本語")
    expect tab.is_visible("この期間の表彰はありません。")
    tab.visit("/?search=coffee")
    tab.click("English")
    expect tab.texts(css("article h2")) == ["First coffee contract in Colombia"]
    tab.click("日本語")
    expect tab.value("検索") == "coffee"
  })
}

const catalog: [u8] = embed "../../site/catalogs/ja.json"

type Meanwhile = accepted | deleted | promoted | left

// `stet build` doesn't list the account library's refusals among what's untranslated.
test "whatever overtakes a change to an account, the refusal is in Japanese" {
  play(() => {
    (admin, mori) = (signed_in("admin"), hire("mori", :head))
    Invitee { id, code } = invite(mori, "sato")
    match each(Meanwhile.all) {
      :accepted => accept(code)
      :deleted => admin.send(Server.people.withdraw(id))
      :promoted => admin.send(Server.people.set_role(id, :head))
      :left => admin.send(Server.people.set_disabled(id, true))
    }

    var refusals = List<Text>()
    for call in [
      Server.people.invite_again(id),
      Server.people.set_disabled(id, true),
      Server.people.set_disabled(id, false),
      Server.people.withdraw(id),
    ] {
      mori.send(call) catch refusal { refusals.push(refusal.message) }
    }

    expect refusals.filter(message => not catalog.contains("\"text: {message}\": ")) == []
  })
}

test "a head is told in Japanese that an invitation was accepted before it could be deleted" {
  play(() => {
    mori = hire("mori", :head)
    (code, tab) = (invite(mori, "sato").code, mori.open_tab("/people"))
    tab.click("日本語")
    tab.click("sato@example.comの操作")
    tab.set_network(:late_request(2s))
    tab.click("招待を削除")
    accept(code)
    wait(3s)
    expect tab.has_text(css("body"), "招待を削除できません。")
  })
}
