import server/scenarios { TestClient, anonymous, wait }
import ./account { signed_in }
import ./commendations { commend }
import ./main { play }
import ./office { open_office }
import ./passes { pass }

// Returns lines such as "Haruka Ito 42 *", where the star is for being reached only through others.
fn summary(reader: TestClient, period: Period = Period {}) -> List<Text> {
  reader.send(Server.totals.over(period)).standings.map(it => {
    "{it.person.name} {it.kept}{if it.is_only_through_others { " *" } else { "" }}"
  })
}

test "the totals are what people kept, and mark those whom no head commended" with scenarios {
  play(() => {
    office = open_office()
    expect summary(office.abe)
      == ["Yuki Tanaka 70", "Kenji Sato 53", "Haruka Ito 42 *", "Naoko Abe 20 *", "Daichi Ono 15 *"]

    // Ito is now commended herself, and Abe passes everything on.
    _ = commend(office.mori, office.ito)
    office.abe.send(pass(office.steel_id, office.tanaka, 20))
    expect summary(office.abe)
      == ["Haruka Ito 142", "Yuki Tanaka 90", "Kenji Sato 53", "Daichi Ono 15 *", "Naoko Abe 0 *"]
    expect anonymous().send(Server.totals.over(Period {})) fails e and e.kind is :signed_out
  })
}

test "a pass in April counts in the year of its commendation" with scenarios {
  play(() => {
    office = open_office()
    wait(24h * 32)
    (mori, tanaka, ito) = (signed_in("mori"), signed_in("tanaka"), signed_in("ito"))
    tanaka.send(pass(office.coffee_id, signed_in("ono"), 10))
    _ = commend(mori, ito)

    expect summary(ito, Period { year: 2026 })
      == ["Yuki Tanaka 60", "Kenji Sato 53", "Haruka Ito 42 *", "Daichi Ono 25 *", "Naoko Abe 20 *"]
    expect summary(ito, Period { year: 2026, half: :first }).is_empty()
    expect summary(ito, Period { year: 2027, half: :first }) == ["Haruka Ito 100"]
    expect ito.send(Server.totals.over(Period { year: 2026 })).years == [2027, 2026]
  })
}
