// Scenes in which people reword what they wrote, or withdraw a commendation.
import calls { Edit }
import tasks
import test_tabs { css, in_row }
import time
import server/scenarios { becomes_true, checkpoint, kill, move_clock, start, wait }
import ../commendations { Wording }
import ../diagram { Note }
import ../main { play }
import ../passes
import ../people
import ../reading
import ../testing/accounts { hire, own_id, signed_in }
import ../testing/office { open_office }
import ../testing/points { commend, holdings, pass }

with scenarios, test_tabs

test "a head rewords a commendation, and its points stay where they are" {
  play(() => {
    office = open_office()
    tab = office.mori.open_tab("/commendations/{office.coffee_id}")
    tab.click("Reword")
    tab.type("What it's for", "First coffee contract in Peru")
    tab.type("Your words to them", "Three years of visits.")
    tab.click("Save")
    expect tab.texts(css("h1")) == ["First coffee contract in Peru"]
    expect tab.is_visible("Three years of visits.") and not tab.is_visible("Withdraw")
    expect holdings(office.mori, office.coffee_id)
      == ["Yuki Tanaka 70", "Haruka Ito 22", "Kenji Sato 8"]
  })
}

// Moves the clock to 00:30 in Japan, when it's still the day before in UTC.
fn skip_to_may(day: Int) {
  morning = time.parse("2027-05-0{day}T00:30:00+09:00") else never
  move_clock(Duration.from_ms(morning.ms() - checkpoint().at))
}

test "a commendation says when it was last reworded after its first pass" {
  play(() => {
    skip_to_may(1)
    (mori, sato, ito, abe) = (hire("mori", :head), hire("sato"), hire("ito"), hire("abe"))
    id = commend(mori, sato)
    (posted, passed) = (
      Wording { title: "Steel order", note: "Well done." },
      Wording { title: "Steel coil", note: "Very well done." },
    )
    retitled = Wording { ..passed, title: "Iron ore" }
    tab = abe.open_tab("/commendations/{id}")

    skip_to_may(2)
    _ = mori.send(Server.commendations.reword(id, Edit.of(posted, passed)))
    skip_to_may(3)
    sato.send(pass(id, ito, 30))
    skip_to_may(4)
    _ = mori.send(Server.commendations.reword(id, Edit.of(passed, passed)))
    _ = sato.send(Server.passes.reword(id, own_id(ito), Edit<Note>.of("Thanks.", "Thank you.")))
    tab.reload()
    expect tab.is_visible("Thank you.") and not tab.screen().contains("Reworded")

    skip_to_may(5)
    _ = mori.send(Server.commendations.reword(id, Edit.of(passed, retitled)))
    for reader in [copy mori, copy sato, copy ito, copy abe] {
      expect reader.open_tab("/commendations/{id}").is_visible("Reworded May 5, 2027")
    }

    skip_to_may(6)
    _ = mori.send(Server.commendations.reword(id, Edit.of(retitled, passed)))

    // Neither the same words nor another pass moves the mark.
    skip_to_may(7)
    _ = mori.send(Server.commendations.reword(id, Edit.of(passed, passed)))
    ito.send(pass(id, abe, 10))
    tab.reload()
    expect tab.texts(css(".reworded")) == ["Reworded May 6, 2027"]
    expect tab.texts(css(".signature > span"))[0] == "May 1, 2027"

    // A change to the note alone counts too.
    _ = mori.send(Server.commendations.reword(id, Edit.of(passed, Wording {
      ..passed,
      note: "Lucky.",
    })))

    kill()
    start([])
    tab.visit("/commendations/{id}?lang=ja")
    expect tab.texts(css(".reworded")) == ["2027/05/07に文面を変更"]
  })
}

test "a rewording that overlaps the first pass is marked, unless it was saved first" {
  play(() => {
    (head, sato, ito) = (signed_in("admin"), hire("sato"), hire("ito"))
    id = commend(head, sato)
    (passing, posted) = (pass(id, ito, 30), Wording { title: "Steel order", note: "Well done." })
    rewording =
      Server.commendations.reword(id, Edit.of(posted, Wording { ..posted, title: "Iron" }))
    is_pass_first = each(true, false)
    _ = tasks.all(
      () => {
        if not is_pass_first { wait(3ms) }
        sato.send(passing)
      },
      () => {
        if is_pass_first { wait(3ms) }
        head.send(rewording)
      },
    )
    shown = ito.send(Server.reading.one(id))
    expect shown.title == "Iron" and holdings(ito, id) == ["sato 70", "ito 30"]
    expect (shown.reworded_at is not none) == is_pass_first
  })
}

test "a giver rewords their own note, and is offered no other" {
  play(() => {
    office = open_office()
    tab = office.ito.open_tab("/commendations/{office.steel_id}")
    expect tab.count("Reword") == 1
    tab.click(in_row("15 points", "Reword"))
    tab.type("Your note", "It was snow, not rain.")
    tab.click("Save")
    expect tab.texts(css(".note .written"))[2] == "It was snow, not rain."
  })
}

test "nobody else can reword or withdraw, not even an admin" {
  play(() => {
    office = open_office()
    id = commend(office.mori, office.sato)
    wording = Wording { title: "Steel order", note: "Well done." }
    for other in [signed_in("admin"), copy office.sato] {
      rewording = Server.commendations.reword(id, Edit.of(wording, wording))
      expect other.send(rewording) fails e and e.kind is :forbidden
      expect other.send(Server.commendations.withdraw(id)) fails e and e.kind is :forbidden
    }

    office.sato.send(pass(id, office.ito, 10))
    change = Edit<Note>.of("Thanks.", "Thanks a lot.")
    rewording = Server.passes.reword(id, own_id(office.ito), change)
    expect office.ito.send(rewording) fails e and e.kind is :forbidden
    expect office.mori.send(rewording) fails e and e.kind is :forbidden
    _ = office.sato.send(rewording)
    expect office.sato.send(rewording) fails e and e.code == "changed_elsewhere"
  })
}

test "a head who is made a colleague can't change their commendation by any route" {
  play(() => {
    (admin, mori, sato) = (signed_in("admin"), hire("mori", :head), hire("sato"))
    (mori_id, sato_id) = (own_id(mori), own_id(sato))
    (posted, received) = (commend(mori, sato), commend(admin, mori))
    mori.send(pass(received, sato, 10))
    admin.send(Server.people.set_role(mori_id, :member))

    wording = Wording { title: "Steel order", note: "Well done." }
    rewording =
      Server.commendations.reword(posted, Edit.of(wording, Wording { ..wording, note: "Lucky." }))
    as_a_pass = Server.passes.reword(posted, sato_id, Edit<Note>.of("Well done.", "Lucky."))
    expect mori.send(rewording) fails e and e.kind is :forbidden
    expect mori.send(as_a_pass) fails e and e.kind is :forbidden
    expect mori.send(Server.commendations.withdraw(posted)) fails e and e.kind is :forbidden
    expect sato.send(Server.reading.one(posted)).branches[0].note == "Well done."

    // The notes on their own passes are still theirs, and so is the rest once they're a head again.
    _ = mori.send(Server.passes.reword(received, sato_id, Edit<Note>.of("Thanks.", "Thank you.")))
    admin.send(Server.people.set_role(mori_id, :head))
    expect mori.send(rewording).note == "Lucky."
  })
}

test "a head withdraws a mistake, and its recipient's screen says that it's gone" {
  play(() => {
    (head, sato) = (signed_in("admin"), hire("sato"))
    address = "/commendations/{commend(head, sato)}"
    (tab, satos_tab) = (head.open_tab(address), sato.open_tab(address))
    tab.click("Withdraw")
    tab.click("Withdraw it")
    expect tab.address() == "/" and tab.is_visible("The commendation has been withdrawn.")
    expect tab.count(css("article")) == 0
    expect becomes_true(2s, () => satos_tab.has_text(css("h1"), "It may have been withdrawn."))
  })
}

test "a withdrawal is refused if points are passed on while the head is being asked" {
  play(() => {
    (head, sato, ito) = (signed_in("admin"), hire("sato"), hire("ito"))
    id = commend(head, sato)
    tab = head.open_tab("/commendations/{id}")
    tab.click("Withdraw")
    tab.set_network(:late_request(2s))
    tab.click("Withdraw it")
    sato.send(pass(id, ito, 10))
    wait(3s)
    expect tab.has_text(css("body"), "Some of its points have been passed on")
    expect holdings(ito, id) == ["sato 90", "ito 10"]
  })
}

test "after a week a commendation can't be withdrawn, but can still be passed on" {
  play(() => {
    (head, sato, ito) = (signed_in("admin"), hire("sato"), hire("ito"))
    id = commend(head, sato)
    wait(168h - 1m)
    expect head.send(Server.commendations.may_withdraw(id))
    wait(2m)
    expect not head.send(Server.commendations.may_withdraw(id))
    expect head.send(Server.commendations.withdraw(id)) fails e
      and e.message == "It was posted over a week ago, so it can't be withdrawn."
    sato.send(pass(id, ito, 10))
  })
}
