import server/scenarios { TestClient, anonymous }
import ./main { play }
import ./people
import ./testing/accounts { as_chosen, hire }
import ./testing/desk { open_desk, out_of_date }

test "a head commends a colleague, but not themselves or a stranger" with scenarios {
  play(() => {
    (mori, sato) = (hire("mori", :head), hire("sato"))
    _ = mori.send(Server.commendations.post(as_chosen(sato), "Steel order", "Well done."))
    expect mori.send(
      Server.commendations.post(as_chosen(mori), "Steel order", "Well done.")
    ) fails e and e.message == "You can't commend yourself."
    stranger = Chosen { ..as_chosen(sato), person_id: "nobody" }
    expect mori.send(Server.commendations.post(stranger, "Steel order", "Well done.")) fails e
      and e.message == "That person isn't in the directory."
  })
}

test "nobody but a head can post a commendation" with scenarios {
  play(() => {
    (sato, ito) = (hire("sato"), hire("ito"))
    posting = Server.commendations.post(as_chosen(ito), "Steel order", "Well done.")
    expect sato.send(posting) fails e and e.kind is :forbidden
    expect anonymous().send(posting) fails e and e.kind is :signed_out
  })
}

test "of several faults in a commendation, the refusal is of the first, at its field"
    with scenarios {
  play(() => {
    desk = open_desk(invited: [("Noda", "Ship")])
    desk.mori.send(Server.people.set_disabled(desk.ids["Noda"], true))
    (stranger, leaver, head) = (desk.to("Oda", 1), desk.to("Noda", 1), desk.to("Mori", 1))
    (blank, person) = ("\u{200b}", "recipient.person_id")
    for (recipient, title, note, refusal, field) in [
      (stranger.helper, blank, blank, "Say what it's for, in up to 100 characters.", "title"),
      (stranger.helper, "Tea", blank, "Say what they did, in up to 600 characters.", "note"),
      (stranger.helper, "Tea", "Good.", "That person isn't in the directory.", person),
      (out_of_date(leaver).helper, "Tea", "Good.", "That person has left the company.", person),
      (out_of_date(head).helper, "Tea", "Good.", "Ken · Metals is now Mori · Metals.", ""),
      (head.helper, "Tea", "Good.", "You can't commend yourself.", person),
    ] {
      expect desk.mori.send(Server.commendations.post(recipient, title, note)) fails e
        and e.message.starts_with(refusal)
        and (e.field else "") == field
    }
  })
}
