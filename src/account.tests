import test_tabs { BrowserTab, css, open_tab }
import server/scenarios {
  Checkpoint, Reply, TestClient, anonymous, as_user, becomes_true, checkpoint, last_as_reply,
}
import ./main { play }
import ./testing/accounts { hire, signed_in }
import ./testing/forms { sign_in_by_form }
import ./testing/inbox { mailed_code }
import ./testing/points { commend }

fn post_join(name: Str, code: Text?) -> Reply {
  anonymous().post_call(Server.account.join(name, "{name}@example.com", "a-password", code))
}

test "signing in takes the right password, which its owner can change" with scenarios, test_tabs {
  play(() => {
    (_, tab) = (hire("ann"), open_tab("/"))
    sign_in_by_form(tab, "ann", "a-wrong-one")
    expect tab.is_visible("Those details don't match an account.")
    sign_in_by_form(tab, "ann", "a-password")
    tab.visit("/account")
    tab.type("Current password", "a-password")
    tab.type("New password", "another-password")
    tab.click("Change password")
    expect tab.is_visible("Your password has been changed.")
  })
}

test "nobody joins without the code that was mailed to their address" with scenarios {
  play(() => {
    since = checkpoint()
    _ = post_join("ann", none)
    code = if anyone_may_join { mailed_code("ann", since) } else { "" }
    refusal = if anyone_may_join { "That code is wrong" } else { "You need an invitation" }
    expect post_join("bo", code).contains(refusal)
    expect anonymous().send(Server.account.sign_in("bo@example.com", "a-password")) fails _
  })
}

// The other tests follow `anyone_may_join`, so they'd all pass if it were turned on.
test "nobody joins without an invitation" with scenarios {
  play(() => {
    expect post_join("ann", none).contains("You need an invitation to join.")
  })
}

test "a visitor sees an example, and signing in opens the link they came by"
    with scenarios, test_tabs {
  play(() => {
    id = commend(signed_in("admin"), hire("ann"), "A secret deal")
    tab = open_tab("/commendations/{id}")
    expect tab.count(css(".diagram")) == 1 and not tab.screen().contains("A secret deal")
    sign_in_by_form(tab, "ann", "a-password")
    expect tab.texts(css("h1")) == ["A secret deal"]
    tab.click("Your account")
    tab.click("Sign out")
    expect tab.is_visible("Sign in") and not tab.screen().contains("A secret deal")
  })
}
