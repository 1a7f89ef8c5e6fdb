import server/scenarios { TestClient, anonymous }
import ./account { own_id }
import ./main { play }
import ./people { invited }

// Returns the commendation's id.
pub fn commend(head: TestClient, recipient: TestClient, title: Title = "Steel order") -> Text {
  head.send(Server.commendations.post(own_id(recipient), title, "Well done."))
}

test "a head commends a colleague, but not themselves or a stranger" with scenarios {
  play(() => {
    ((mori, mori_id), (_, sato_id)) = (invited("mori", :head), invited("sato"))
    _ = mori.send(Server.commendations.post(sato_id, "Steel order", "Well done."))
    expect mori.send(Server.commendations.post(mori_id, "Steel order", "Well done.")) fails e
      and e.message == "You can't commend yourself."
    expect mori.send(Server.commendations.post("nobody", "Steel order", "Well done.")) fails e
      and e.message == "That person isn't in the directory."
  })
}

test "nobody but a head can post a commendation" with scenarios {
  play(() => {
    ((sato, _), (_, ito_id)) = (invited("sato"), invited("ito"))
    posting = Server.commendations.post(ito_id, "Steel order", "Well done.")
    expect sato.send(posting) fails e and e.kind is :forbidden
    expect anonymous().send(posting) fails e and e.kind is :signed_out
  })
}
