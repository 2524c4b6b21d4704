import test_tabs { css, open_tab }
import server/scenarios { TestClient, anonymous, checkpoint, kill, start }
import ./helpers {
  accepted, add_tires, at_station, close_week, Delay, detail, feb_15, id_of, invited, mailed_code,
  on_earlier_data, race, signed_in,
}
import ./main { play }
import ./people
import ./reset

test "an admin invites a coordinator, demotes them, and disables them" with scenarios, test_tabs {
  play(() => {
    (office, since) = (signed_in("admin").open_tab("/account"), checkpoint())
    office.click("People")
    office.type("Their name", "ann")
    office.type("Their email", "ann@example.com")
    office.type("Their role", "coordinator")
    office.click("Invite")
    anonymous().send(Server.reset.set_password(mailed_code("ann", since), "a-password"))

    ann = signed_in("ann")
    expect ann.send(Server.people.list()).size == 2
    office.click("Change ann@example.com")
    office.click("Make reporter")
    expect ann.send(Server.people.list()) fails e and e.kind is :forbidden
    office.click("Change ann@example.com")
    office.click("Disable")
    expect ann.send(Server.people.list()) fails e and e.kind is :signed_out
  })
}

test "a coordinator can't give a role, or change their equals or an admin" with scenarios {
  play(() => {
    ((ann, _), _) = (invited("ann", :coordinator), invited("bo", :coordinator))
    inviting = Server.people.invite("cy", "cy@example.com", :coordinator)
    expect ann.send(inviting) fails e and e.kind is :forbidden
    for person in ann.send(Server.people.list()) {
      expect ann.send(Server.people.set_disabled(person.id, true)) fails e and e.kind is :forbidden
    }
  })
}

test "an admin can disable another, even the first, but not themselves" with scenarios {
  play(() => {
    ((ann, ann_id), first) = (invited("ann", :admin), signed_in("admin"))
    ann.send(Server.people.set_disabled(id_of(ann, "admin"), true))
    expect first.send(Server.people.list()) fails e and e.kind is :signed_out
    expect ann.send(Server.people.set_disabled(ann_id, true)) fails e and e.kind is :forbidden
  })
}

test "the first admin gives their real name, and a reporter can't take another's"
    with scenarios, test_tabs {
  play(() => {
    tab = signed_in("admin").open_tab("/account")
    tab.type("Your name", "Cleo Marsh")
    tab.click("Change name")
    expect tab.has_text(css(".me"), "Cleo Marsh")

    (ann, _) = invited("ann")
    expect not ann.open_tab("/account").is_visible("Change name")
    expect ann.send(Server.people.rename_self(Edit.of("ann", "bo"))) fails e
      and e.kind is :forbidden
  })
}

const taken = "Someone else already has that name."

test "nobody is given another's name, even if they're only invited, or disabled" with scenarios {
  play(() => {
    (admin, _, (_, leaver_id)) = (signed_in("admin"), invited("ann"), invited("bo"))
    admin.send(Server.people.set_disabled(leaver_id, true))
    inviting = Server.people.invite("Sky Watch", "sky@example.com", :reporter)
    admin.send(inviting)
    for name in ["ann", "Bo ", "sky  WATCH", "Sky\u{200b} Watch"] {
      expect admin.send(Server.people.rename_self(Edit.of("Admin", name))) fails e
        and e.message == taken
      expect admin.send(Server.people.invite(name, "new@example.com", :reporter)) fails e
        and e.message == taken
    }

    // Their own name isn't someone else's, and one that's withdrawn is free again.
    admin.send(inviting)
    expect admin.send(Server.people.rename_self(Edit.of("Admin", "ADMIN"))) == "ADMIN"
    admin.send(Server.people.withdraw(id_of(admin, "sky")))
    admin.send(Server.people.invite("Sky Watch", "new@example.com", :reporter))
    expect admin.send(Server.people.list()).size == 4
  })
}

test "a coordinator corrects a reporter's name, and a closed week shows the new one"
    with scenarios, test_tabs {
  at_station(() => {
    ((cleo, _), (sky, sky_id), (_, bo_id)) =
      (invited("cleo", :coordinator), invited("sky"), invited("bo"))
    _ = cleo.send(Server.people.rename_reporter(sky_id, Edit.of("sky", "Sky Wach")))
    tires = add_tires()
    log_id = accepted(sky, "02-15", tires, ["07:00"])
    close_week(cleo, feb_15)

    tab = cleo.open_tab("/people")
    tab.click("Change sky@example.com")
    tab.click("Correct their name…")
    expect tab.value("Right name") == "Sky Wach"
    tab.type("Right name", "BO")
    tab.click("Save")
    expect tab.has_text(css("dialog[open]"), taken)
    tab.type("Right name", "Sky Watch")
    tab.click("Save")
    expect not tab.is_visible("Save") and tab.has_text(css(".people .list"), "Sky Watch")
    tab.visit("/weeks/2027-02-15/{tires}")
    expect tab.texts(css(".aired tbody td:nth-child(2)")) == ["Sky Watch"]
    expect detail(sky, log_id).history[0].by == "Sky Watch"

    expect cleo.send(Server.people.rename_reporter(bo_id, Edit.of("bo", "sky  WATCH"))) fails e
      and e.message == taken
    expect cleo.send(Server.people.rename_reporter(sky_id, Edit.of("Sky Watch", "SKY WATCH")))
      == "SKY WATCH"
    expect cleo.send(Server.people.rename_reporter(sky_id, Edit.of("Sky Wach", "Skye"))) fails e
      and e.code == "changed_elsewhere"
  })
}

test "only a reporter's name is corrected, and only by a coordinator" with scenarios, test_tabs {
  play(() => {
    (admin, (cleo, cleo_id), (ann, ann_id), (bo, _)) =
      (signed_in("admin"), invited("cleo", :coordinator), invited("ann"), invited("bo"))
    for who in [ann, bo] {
      expect who.send(Server.people.rename_reporter(ann_id, Edit.of("ann", "Amy"))) fails e
        and e.kind is :forbidden
    }

    expect admin.send(Server.people.rename_reporter(cleo_id, Edit.of("cleo", "Amy"))) fails e
      and e.kind is :forbidden
    expect cleo.send(
      Server.people.rename_reporter(id_of(cleo, "admin"), Edit.of("Admin", "Amy"))
    ) fails e and e.kind is :forbidden
    expect cleo.send(Server.people.rename_reporter("nobody", Edit.of("ann", "Amy"))) fails e
      and e.kind is :not_found

    tab = admin.open_tab("/people")
    tab.click("Change cleo@example.com")
    expect tab.is_visible("Disable") and not tab.is_visible("Correct their name…")
  })
}

test "people who already share a name keep it until one is renamed" with scenarios {
  on_earlier_data(() => {
    admin = signed_in("admin")
    admin.send(Server.people.invite("ann", "twin@example.com", :reporter))
    expect admin.send(Server.people.rename_self(Edit.of("Admin", "Admin"))) == "Admin"
    expect admin.send(Server.people.list()).map(it => it.name).sorted()
      == ["Admin", "Admin", "ann", "ann"]

    _ = admin.send(Server.people.rename_reporter(id_of(admin, "twin"), Edit.of("ann", "Ann B")))
    _ = admin.send(Server.people.rename_self(Edit.of("Admin", "Cleo")))
    expect admin.send(Server.people.rename_self(Edit.of("Cleo", "Admin"))) fails e
      and e.message == taken
  })
}

test "a second admin can be added at a start, though the first is still called Admin"
    with scenarios {
  play(() => {
    kill()
    start(["ADMIN_EMAIL=second@example.com"])
    expect signed_in("second").send(Server.people.list()).map(it => it.name) == ["Admin", "Admin"]
  })
}

test "if three calls race for a name, one gets it" (delays: [Delay; 3]) with scenarios {
  play(() => {
    (admin, (cleo, _)) = (signed_in("admin"), invited("cleo", :coordinator))
    racers = [
      admin.new_call(Server.people.invite("Sky", "sky@example.com", :reporter)),
      cleo.new_call(Server.people.invite("sky", "other@example.com", :reporter)),
      cleo.new_call(Server.people.rename_self(Edit.of("cleo", "SKY"))),
    ]

    simulate(only: [], () => {
      expect race(racers, delays).count(worked => worked) == 1
      expect admin.send(Server.people.list()).count(it => it.name.lower_ascii() == "sky") == 1
    })
  })
}
