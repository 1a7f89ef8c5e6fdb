import calls { ExportCall }
import test_tabs { BrowserTab, css, open_tab }
import server/scenarios { anonymous, checkpoint, wait }
import ./main { play }
import ./testing/accounts { hire, signed_in }
import ./testing/forms { sign_in_by_form }
import ./testing/points { commend }

test "signing in takes the right password, which its owner can change" with scenarios, test_tabs {
  play(() => {
    (_, tab) = (hire("ann"), open_tab("/"))
    sign_in_by_form(tab, "ann", "a-wrong-one")
    expect tab.is_visible("Those details don't match an account.")
    sign_in_by_form(tab, "ann", "a-password")
    tab.visit("/account")
    tab.type("Current password", "a-password")
    tab.type("New password", "another-password")
    tab.click("Change password")
    expect tab.is_visible("Your password has been changed.")
  })
}

test "nobody joins without an invitation, whether or not they bring a code" with scenarios {
  play(() => {
    since = checkpoint()
    for code in [none, some(""), some("k7qm-2x9d")] {
      joining = Server.account.join("ann", "ann@example.com", "a-password", code)
      expect anonymous().send(joining) fails e
        and e.kind is :forbidden
        and e.message == "You need an invitation to join."
    }

    by_hand = `{"name":"ann","email":"ann@example.com","password":"a-password"}`
    joining_by_hand = ExportCall { ..Server.account.join("bo", "", "x", none), body: by_hand }
    expect anonymous().post_call(joining_by_hand).contains("You need an invitation to join.")

    wait(1m)
    expect since.outgoing_calls("MAIL").is_empty()
    expect anonymous().send(Server.account.sign_in("ann@example.com", "a-password")) fails _
  })
}

test "a visitor sees an example, and signing in opens the link they came by"
    with scenarios, test_tabs {
  play(() => {
    id = commend(signed_in("admin"), hire("ann"), "A secret deal")
    tab = open_tab("/commendations/{id}")
    expect tab.count(css(".diagram")) == 1 and not tab.screen().contains("A secret deal")
    sign_in_by_form(tab, "ann", "a-password")
    expect tab.texts(css("h1")) == ["A secret deal"]
    tab.click("Your account")
    tab.click("Sign out")
    expect tab.is_visible("Sign in") and not tab.screen().contains("A secret deal")
  })
}
