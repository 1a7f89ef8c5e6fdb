// A small trading house with a few commendations, for scenes and for screenshots.
import server/scenarios { TestClient, anonymous, checkpoint }
import ../commendations
import ./accounts { as_chosen, hire }
import ./points { pass }

pub data Office {
  mori: TestClient,
  sato: TestClient,
  tanaka: TestClient,
  ito: TestClient,
  abe: TestClient,
  ono: TestClient,
  steel_id: Text,
  coffee_id: Text,
}

// From the steel, Sato keeps 45, Ito 20, Abe 20 and Ono 15. From the coffee, Tanaka keeps 70, Ito
// 22 and Sato 8.
pub fn open_office() -> Office {
  mori = hire("Akira Mori", :head, department: "Metals Division", login: "mori")
  (sato, tanaka) = (
    hire("Kenji Sato", department: "Steel Sales", login: "sato"),
    hire("Yuki Tanaka", department: "Foods Sales", login: "tanaka"),
  )
  (ito, abe) = (
    hire("Haruka Ito", department: "Shipping Documents", login: "ito"),
    hire("Naoko Abe", department: "Trade Finance", login: "abe"),
  )
  ono = hire("Daichi Ono", department: "Customs Desk", login: "ono")

  steel_id = mori.send(
    Server.commendations.post(
      as_chosen(sato),
      "4,000 tons of steel coil to Haiphong",
      "You won back our largest customer in Vietnam, and shipped a week ahead of the contract.",
    )
  )
  sato.send(pass(steel_id, ito, 35, "You redid the bill of lading twice when the vessel changed."))
  sato.send(pass(steel_id, abe, 20, "You caught the wrong date in the letter of credit."))
  ito.send(
    pass(steel_id, ono, 15, "You took the certificate of origin round by hand, in the rain.")
  )

  coffee_id = mori.send(
    Server.commendations.post(
      as_chosen(tanaka),
      "First coffee contract in Colombia",
      "Two years of patient visits have opened a new origin for the whole company.",
    )
  )
  tanaka.send(pass(coffee_id, ito, 22, "Every plant health certificate was right the first time."))
  tanaka.send(pass(coffee_id, sato, 8, "You introduced me to your forwarder in Buenaventura."))
  Office { mori, sato, tanaka, ito, abe, ono, steel_id, coffee_id }
}
