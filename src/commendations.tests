import server/scenarios { TestClient, anonymous }
import ./main { play }
import ./testing/accounts { as_chosen, hire }

test "a head commends a colleague, but not themselves or a stranger" with scenarios {
  play(() => {
    (mori, sato) = (hire("mori", :head), hire("sato"))
    _ = mori.send(Server.commendations.post(as_chosen(sato), "Steel order", "Well done."))
    expect mori.send(
      Server.commendations.post(as_chosen(mori), "Steel order", "Well done.")
    ) fails e and e.message == "You can't commend yourself."
    stranger = Chosen { ..as_chosen(sato), person_id: "nobody" }
    expect mori.send(Server.commendations.post(stranger, "Steel order", "Well done.")) fails e
      and e.message == "That person isn't in the directory."
  })
}

test "nobody but a head can post a commendation" with scenarios {
  play(() => {
    (sato, ito) = (hire("sato"), hire("ito"))
    posting = Server.commendations.post(as_chosen(ito), "Steel order", "Well done.")
    expect sato.send(posting) fails e and e.kind is :forbidden
    expect anonymous().send(posting) fails e and e.kind is :signed_out
  })
}
