import server/scenarios
import ./account { joined, signed_in }
import ./log_lists
import ./logs { accepted, add_tires, detail, drafted, handed_in, reading, seen }
import ./main { Delay, race }
import ./people { invited }
import ./station { at_station }

test "only a log that's handed in can be accepted, and only by a coordinator" with scenarios {
  at_station(() => {
    (ann, admin, tires) = (joined("ann"), signed_in("admin"), add_tires())
    id = drafted(ann, "02-22", tires, ["07:00"])
    expect admin.send(Server.review.accept(seen(admin, id))) fails e
      and e.message.contains("isn't handed in")
    expect admin.send(Server.review.send_back(seen(admin, id), "No")) fails e
      and e.message.contains("isn't handed in")

    ann.send(Server.logs.hand_in(seen(ann, id), ""))
    reporter = if each(true, false) { copy ann } else { joined("bo") }
    expect reporter.send(Server.review.accept(seen(ann, id))) fails e and e.kind is :forbidden
    expect reporter.send(Server.review.send_back(seen(ann, id), "No")) fails e
      and e.kind is :forbidden

    admin.send(Server.review.send_back(seen(admin, id), "Check the time."))
    expect admin.send(Server.review.accept(seen(admin, id))) fails e
      and e.message.contains("already been returned")
  })
}

test "a reporter who becomes a coordinator can't accept their own log" with scenarios {
  at_station(() => {
    (ann, ann_id) = invited("ann")
    id = handed_in(ann, "02-22", add_tires(), ["07:00"])
    signed_in("admin").send(Server.people.set_role(ann_id, :coordinator))
    promoted = signed_in("ann")
    expect detail(promoted, id).allowed == [:change, :delete]
    expect promoted.send(Server.review.accept(seen(promoted, id))) fails e
      and e.message == "Another coordinator has to decide on your own log."
  })
}

test "a log isn't accepted if it has changed since the coordinator saw it" with scenarios {
  at_station(() => {
    (ann, admin, tires) = (joined("ann"), signed_in("admin"), add_tires())
    id = handed_in(ann, "02-22", tires, ["07:00"])
    as_it_was = seen(admin, id)
    ann.send(Server.logs.add_mention(id, reading(tires, "08:00")))
    ann.send(Server.logs.hand_in(seen(ann, id), ""))
    expect admin.send(Server.review.accept(as_it_was)) fails e and e.code == "changed_elsewhere"
  })
}

test "a log that was accepted by mistake can be returned and corrected" with scenarios {
  at_station(() => {
    (ann, admin, tires) = (joined("ann"), signed_in("admin"), add_tires())
    id = accepted(ann, "02-22", tires, ["07:00"])
    admin.send(Server.review.send_back(seen(admin, id), "The 8:00 is missing."))
    ann.send(Server.logs.add_mention(id, reading(tires, "08:00")))
    expect detail(ann, id).history.map(step => step.status) == [:handed_in, :accepted, :returned]
    expect detail(ann, id).status is :returned
  })
}

test "a log that was accepted and then returned can't be deleted" with scenarios {
  at_station(() => {
    (ann, admin) = (joined("ann"), signed_in("admin"))
    id = accepted(ann, "02-22", add_tires(), ["07:00"])
    admin.send(Server.review.send_back(seen(admin, id), "That never aired."))
    expect ann.send(Server.logs.delete(seen(ann, id))) fails e
      and e.message == "A coordinator has decided on this log, so it can't be deleted."
    expect detail(admin, id).history.map(step => step.status) == [:handed_in, :accepted, :returned]
  })
}

test "if an acceptance, a return and an edit race, what's accepted is what was seen" (
  delays: [Delay; 3],
) with scenarios {
  at_station(() => {
    (ann, admin, (cleo, _), tires) =
      (joined("ann"), signed_in("admin"), invited("cleo", :coordinator), add_tires())
    id = handed_in(ann, "02-22", tires, ["07:00"])
    stamp = seen(admin, id)
    racers = [
      admin.new_call(Server.review.accept(stamp)),
      cleo.new_call(Server.review.send_back(stamp, "Check the time.")),
      ann.new_call(Server.logs.add_mention(id, reading(tires, "08:00"))),
    ]

    simulate(only: [], () => {
      worked = race(racers, delays)
      log = detail(ann, id)
      expect worked[0] == (log.status is :accepted) and worked[1] == (log.status is :returned)
      expect worked[2] == not worked[0]
      expect log.lines.size == if worked[2] { 2 } else { 1 }
    })
  })
}

test "if a return races a deletion, a log that's returned is kept" (delays: [Delay; 2])
    with scenarios {
  at_station(() => {
    (ann, admin) = (joined("ann"), signed_in("admin"))
    id = handed_in(ann, "02-22", add_tires(), ["07:00"])
    stamp = seen(ann, id)
    racers = [
      admin.new_call(Server.review.send_back(stamp, "That never aired.")),
      ann.new_call(Server.logs.delete(stamp)),
    ]

    simulate(only: [], () => {
      worked = race(racers, delays)
      expect worked[0] != worked[1]
      expect admin.send(Server.log_lists.recent()).map(it => it.status)
        == if worked[0] { [Status.returned] } else { [] }
    })
  })
}
