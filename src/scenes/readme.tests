// The example under "Trying it" in README.md, step by step.
import test_tabs { css, open_tab }
import server/scenarios { checkpoint }
import ../main { play }
import ../testing/forms { choose_first, send, sign_in_by_form }
import ../testing/inbox { mailed_code }

with scenarios, test_tabs

test "the example leads from a new server to a commendation, a pass and the Totals" {
  play(() => {
    (tab, since) = (open_tab("/"), checkpoint())
    sign_in_by_form(tab, "admin", "a-password")
    tab.click("People")
    for (name, department) in [("Sato", "Sales"), ("Ito", "Shipping")] {
      tab.click("Invite someone")
      tab.type("Their name", name)
      tab.type("Their department", department)
      tab.type("Their email", "{name.lower_ascii()}@example.com")
      tab.click("Invite")
    }

    tab.click("Commendations")
    tab.click("Commend someone")
    tab.type("Recipient", "Sato")
    tab.click("Sato · Sales")
    tab.type("What it's for", "Steel order")
    tab.type("Your words to them", "Well done.")
    tab.click("Post commendation")

    tab.visit("/reset#{mailed_code("Sato", since)}")
    tab.type("Password", "another-long-one")
    tab.click("Set password")
    tab.click("Sign in with it")
    sign_in_by_form(tab, "Sato", "another-long-one")

    tab.click(css("article h2 a", text: "Steel order"))
    choose_first(tab, "Ito")
    tab.type("Points for Ito · Shipping", "30")
    tab.type("What they did", "You redid the papers.")
    send(tab)

    tab.click("Totals")
    expect tab.texts(css("tbody tr"))
      == ["S Sato Sales Directly 70 70 0 30", "I Ito Shipping Only through others 30 0 30 0"]
  })
}
