import test_tabs { css }
import server/scenarios { TestClient, anonymous, checkpoint, start, wait }
import ./account
import ./directory
import ./main { play }
import ./people
import ./reset
import ./testing/accounts { accept, hire, id_of, invite, reset_password, signed_in }
import ./testing/inbox { mailed_code }

const two_domains = "INVITE_DOMAINS=example.co.jp, example.com"
const refusal = "Invitations can go only to addresses at these domains: example.co.jp, example.com"
const insiders: List<Text> = ["a@EXAMPLE.co.jp", "b@example.com"]
const outsiders: List<Text> = ["c@mail.example.com", "d@notexample.com", "e@example.com.test"]

test "only an address at a listed domain is invited, even by an admin" with scenarios {
  play(() => {
    (admin, mori) = (signed_in("admin"), hire("mori", :head))
    start([each(two_domains, "INVITE_DOMAINS=\u{3000}example.co.jp\t,, example.com\u{a0},")])
    (staff, since) = (each(copy admin, copy mori), checkpoint())
    for address in outsiders {
      expect invite(staff, address) fails e and e.message == refusal
    }

    for address in insiders { _ = invite(staff, address) }

    wait(1m)
    expect since.outgoing_calls("MAIL").size == 2
    expect admin.send(Server.people.list())[2..].map(it => it.email) == insiders
    expect admin.send(Server.directory.list())[2..].map(it => it.name) == insiders
  })
}

test "any domain will do if the setting is unset or empty" with scenarios {
  play(() => {
    if each(none, some(""), some(" , ")) is some(value) { start(["INVITE_DOMAINS={value}"]) }
    (admin, since) = (signed_in("admin"), checkpoint())
    for address in insiders + outsiders { _ = invite(admin, address) }
    wait(1m)
    expect since.outgoing_calls("MAIL").size == 5
  })
}

test "a domain has to be the whole of what follows the @" {
  domains = InviteDomains { names: ["Example.com"] }
  domains.check("a@eXAMPLE.COM")
  for address in [
    "",
    "example.com",
    "a@",
    "a@example.co",
    "a@xample.com",
    "a@example.com.",
    "a@ex\u{430}mple.com",
    "example.com@evil.test",
    "a@example.com@evil.test",
    "a@evil.test@example.com",
  ] {
    expect domains.check(address) fails _
  }
}

test "the setting stops a resend, but no sent link, accepted account or first admin"
    with scenarios {
  play(() => {
    (admin, sato, since) = (signed_in("admin"), hire("sato"), checkpoint())
    code = invite(admin, "ito").code
    start(["INVITE_DOMAINS=example.co.jp", "ADMIN_EMAIL=rescue@example.com"])

    expect admin.send(Server.people.invite_again(id_of(admin, "ito"))) fails e
      and e.message.ends_with(": example.co.jp")
    wait(1m)
    expect since.outgoing_calls("MAIL").size == 1
    accept(code)
    expect signed_in("ito").send(Server.directory.list()).size == 4
    expect signed_in("rescue").send(Server.account.me()).is_admin

    expect sato.send(Server.account.me()).profile.name == "sato"
    reset_password("sato", "another-password")
  })
}

test "a lost link from before the setting is replaced, and lasts no longer" with scenarios {
  play(() => {
    _ = invite(signed_in("admin"), "ito")
    wait(24h * 6)
    start(["INVITE_DOMAINS=example.co.jp"])
    since = checkpoint()
    anonymous().send(Server.reset.send_link("ito@example.com"))
    accepting = Server.reset.set_password(mailed_code("ito", since), "a-password")
    is_in_time = each(true, false)
    wait(if is_in_time { 23h } else { 25h })
    expect (anonymous().post_call(accepting).status() == 200) == is_in_time
  })
}

test "the form lists the domains, in both languages" with scenarios, test_tabs {
  play(() => {
    start([two_domains])
    tab = signed_in("admin").open_tab("/people")
    tab.click("Invite someone")
    tab.type("Their name", "ono")
    tab.type("Their email", "ono@home.test")
    tab.click("Invite")
    expect tab.is_visible(refusal)

    tab.visit("/people?lang=ja")
    tab.click("メンバーを招待")
    tab.type("氏名", "ono")
    tab.type("メールアドレス", "ono@home.test")
    tab.click("招待する")
    expect tab.is_visible(
      "招待できるのは、次のドメインのメールアドレスだけです：example.co.jp, example.com"
    )
  })
}

test "a refused resend lists the domains, in Japanese alone" with scenarios, test_tabs {
  play(() => {
    admin = signed_in("admin")
    _ = invite(admin, "ono@home.test")
    start([two_domains])
    tab = admin.open_tab("/people?lang=ja")
    tab.click("ono@home.testの操作")
    tab.click("招待を再送")
    expect tab.is_visible(
      "招待できるのは、次のドメインのメールアドレスだけです：example.co.jp, example.com"
    )
  })
}
