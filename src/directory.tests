import test_tabs { css }
import server/scenarios { anonymous, checkpoint, kill, start, wait }
import ./account
import ./commendations
import ./main { play }
import ./people
import ./testing/accounts { accept, chosen, hire, id_of, invite, own_id, signed_in }
import ./testing/points { commend, holdings, pass }

test "a colleague corrects no entry, and a head's correction can't undo another" with scenarios {
  play(() => {
    (mori, sato, ito) = (hire("mori", :head), hire("sato"), hire("ito"))
    sato_id = own_id(sato)
    (first, second) = (Profile { name: "sato" }, Profile { name: "Ken Sato", department: "Steel" })
    for colleague in [copy sato, copy ito] {
      for wanted in [Profile { name: "Ken Sato" }, Profile { ..first, department: "Steel" }] {
        expect colleague.send(Server.directory.correct(sato_id, Edit.of(first, wanted))) fails e
          and e.kind is :forbidden
      }
    }

    _ = mori.send(Server.directory.correct(sato_id, Edit.of(first, second)))
    third = Profile { name: "Ken Sato", department: "Foods" }
    expect mori.send(Server.directory.correct(sato_id, Edit.of(first, third))) fails e
      and e.code == "changed_elsewhere"
    _ = mori.send(Server.directory.correct(sato_id, Edit.of(second, third)))
    expect sato.send(Server.account.me()).profile.department == "Foods"
  })
}

test "once someone is in a diagram, a head changes their department and an admin their name"
    with scenarios {
  play(() => {
    (mori, sato, ono) = (hire("mori", :head), hire("sato"), hire("ono"))
    id = own_id(ono)
    named = Profile { name: "Daichi Ono" }
    _ = mori.send(Server.directory.correct(id, Edit.of(Profile { name: "ono" }, named)))
    sato.send(pass(commend(mori, sato), ono, 30))

    for wanted in [Profile { name: "Ito" }, Profile { name: "Ito", department: "Customs" }] {
      expect mori.send(Server.directory.correct(id, Edit.of(named, wanted))) fails e
        and e.kind is :forbidden
      expect ono.send(Server.account.me()).profile == named
    }

    (moved, renamed) = (
      Profile { ..named, department: "Customs" },
      Profile { name: "Dai Ono", department: "Customs" },
    )
    _ = mori.send(Server.directory.correct(id, Edit.of(named, moved)))
    _ = signed_in("admin").send(Server.directory.correct(id, Edit.of(moved, renamed)))
    expect ono.send(Server.account.me()).profile == renamed
  })
}

test "a head renames themselves in Settings, except while they head a diagram"
    with scenarios, test_tabs {
  play(() => {
    mori = hire("mori", :head)
    (id, tab) = (commend(mori, hire("sato")), mori.open_tab("/account"))
    tab.click("Edit details")
    expect tab.has_text(css("form .muted"), "ask an administrator to change their name.")
    tab.type("Name", "Akira Mori")
    tab.click("Save")
    expect tab.is_visible(
      "Only an administrator can change the name of someone who is in a diagram."
    )

    mori.send(Server.commendations.withdraw(id))
    wait(1s)
    tab.click("Save")
    expect tab.texts(css("main h2")) == ["Akira Mori"]
  })
}

// Otherwise a head, who can't rename them, couldn't change their department either.
test "a new department leaves an earlier build's direction marks in the name" {
  saved = Person { name: "\u{202a}Ono" }
  expect Profile { ..Profile(saved), department: "Customs" }.applied_to(saved)
    == Person { ..saved, department: "Customs" }
}

test "someone who has left can't be commended until they come back" with scenarios {
  play(() => {
    (admin, sato_id) = (signed_in("admin"), own_id(hire("sato")))
    posting = Server.commendations.post(chosen(admin, sato_id), "Steel order", "Well done.")
    admin.send(Server.people.set_disabled(sato_id, true))
    expect admin.send(Server.directory.list()).map(it => it.name) == ["Admin"]
    expect admin.send(posting) fails e and e.message == "That person has left the company."

    admin.send(Server.people.set_disabled(sato_id, false))
    expect admin.send(Server.directory.list()).size == 2
    _ = admin.send(posting)
  })
}

test "a visitor can't read the directory" with scenarios {
  play(() => {
    expect anonymous().send(Server.directory.list()) fails e and e.kind is :signed_out
  })
}

test "two people in one department can't have the same name" with scenarios {
  play(() => {
    (admin, ito) = (signed_in("admin"), hire("ito", :head))
    ito_id = own_id(ito)
    first = Profile { name: "佐藤 健", department: "Steel" }
    lookalike = each(
      Profile { name: "佐藤\u{3000}健 ", department: "STEEL" },
      Profile { name: "佐藤\t健", department: "Steel" },
      Profile { name: "佐藤\n健", department: "Steel" },
      Profile { name: "佐藤\u{200b}健", department: "Steel" },
      Profile { name: "佐藤 健 · Steel" },
    )
    admin.send(Server.people.invite(first, "sato@example.com", :member))
    expect admin.send(Server.people.invite(lookalike, "sato2@example.com", :member)) fails e
      and e.message.contains("tell them apart")
    renaming = Server.directory.correct(ito_id, Edit.of(Profile { name: "ito" }, lookalike))
    expect ito.send(renaming) fails e and e.message.contains("tell them apart")

    // The same person can be invited again, and another department can have a namesake.
    admin.send(Server.people.invite_again(id_of(admin, "sato")))
    namesake = Profile { ..first, department: "Foods" }
    admin.send(Server.people.invite(namesake, "sato2@example.com", :member))
  })
}

test "a name that's typed backward isn't turned round to look like another's" with scenarios {
  play(() => {
    (sato, abe) = (hire("sato"), hire("abe", :head))
    abe_id = own_id(abe)
    backward = Profile { name: "\u{202e}otas" }
    _ = abe.send(Server.directory.correct(abe_id, Edit.of(Profile { name: "abe" }, backward)))
    expect sato.send(Server.directory.list()).map(it => it.name).sorted()
      == ["Admin", "otas", "sato"]
  })
}

test "a pasted name loses its direction marks, and has to have something else" with scenarios {
  play(() => {
    (admin, id) = (signed_in("admin"), own_id(hire("ito")))
    pasted = Profile { name: "\u{202a}Sato\u{202c}", department: "\u{2067}Steel\u{200e}" }
    admin.send(Server.people.invite(pasted, "sato@example.com", :member))
    expect admin.send(Server.people.list()).last()?.profile
      == Profile { name: "Sato", department: "Steel" }

    to_mark = Edit.of(Profile { name: "ito" }, Profile { name: "\u{200f} " })
    expect admin.send(Server.directory.correct(id, to_mark)) fails e and e.field == "name"
    to_pasted = Edit.of(Profile { name: "ito" }, Profile { name: "Ito\u{200e}" })
    expect admin.send(Server.directory.correct(id, to_pasted)).name == "Ito"
  })
}

test "Settings tells a colleague whom to ask, and offers no form" with scenarios, test_tabs {
  play(() => {
    tab = hire("sato").open_tab("/")
    expect not tab.is_visible("People")
    tab.click("Your account")
    tab.click("Settings")
    expect tab.texts(css("main h2")) == ["sato"] and not tab.is_visible("Edit details")
    expect tab.has_text(css("main"), "To change your name or department, ask a department head.")
    tab.click("日本語")
    expect tab.has_text(css("main"), "氏名・部署の変更は、部長に依頼してください。")
  })
}

test "correcting a leaver or inviting them again doesn't bring them back" with scenarios {
  play(() => {
    (admin, ito) = (signed_in("admin"), Profile { name: "ito" })
    id = invite(admin, "ito").id
    admin.send(Server.people.set_disabled(id, true))

    _ = admin.send(Server.directory.correct(id, Edit.of(ito, Profile { name: "Haruka Ito" })))
    _ = admin.post_call(Server.people.invite(ito, "ito@example.com", :member))
    _ = admin.post_call(Server.people.invite_again(id))
    expect admin.send(Server.directory.list()).map(it => it.name) == ["Admin"]
    expect admin.send(Server.people.list()).count(it => it.is_disabled) == 1
  })
}

test "someone who was thanked at a mistyped address can be invited again as they were"
    with scenarios {
  play(() => {
    admin = signed_in("admin")
    mistyped = invite(admin, "sato", department: "Steel", login: "stao")
    id = admin.send(
      Server.commendations.post(chosen(admin, mistyped.id), "Steel order", "Well done.")
    )

    admin.send(Server.people.set_disabled(mistyped.id, true))
    sato_id = own_id(hire("sato", department: "Steel"))
    offered = admin.send(Server.commendations.possible_recipients())
    expect offered.map(it => it.id) == [sato_id] and holdings(admin, id) == ["sato 100"]
    expect accept(mistyped.code) fails e and e.code == "bad-link"
  })
}

test "a leaver whose name has been taken comes back only under another" with scenarios {
  play(() => {
    (admin, id, sato) = (signed_in("admin"), own_id(hire("sato")), Profile { name: "sato" })
    admin.send(Server.people.set_disabled(id, true))
    _ = invite(admin, "sato", login: "sato2")
    expect admin.send(Server.people.set_disabled(id, false)) fails e
      and e.message.contains("tell them apart")
    expect admin.send(Server.people.list()).filter(it => it.is_disabled).map(it => it.id) == [id]

    _ = admin.send(Server.directory.correct(id, Edit.of(sato, Profile { name: "Ken Sato" })))
    admin.send(Server.people.set_disabled(id, false))
    expect signed_in("sato").send(Server.directory.list()).map(it => it.name).sorted()
      == ["Admin", "Ken Sato", "sato"]
  })
}

test "an admin whom the settings add gets a name that's free" with scenarios {
  play(() => {
    _ = invite(signed_in("admin"), "admin2")
    kill()
    start(["ADMIN_EMAIL=rescue@example.com"])
    expect signed_in("rescue").send(Server.account.me()).profile.name == "Admin 3"
  })
}
