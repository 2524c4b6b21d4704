import calls { Edit, Seen }
import server/access_test { Customer }
import server/scenarios { anonymous, Reply, TestClient }
import server/two_worlds
import ../share/basis { Basis }
import ../share/sample_terms { drive_time }
import ./billing { Preview }
import ./closing
import ./helpers {
  accepted, add_price, add_tires, at_station, clean_logs, close_week, day, detail, drafted, feb_15,
  feb_22, handed_in, invited, issue_all, joined, march_1, previews, ready, refusals_to_change, seen,
  signed_in,
}
import ./invoices
import ./log_views { LogDetail }
import ./logs
import ./people
import ./prices
import ./review
import ./sponsors { Details, NewSponsor, Promise }
import ./statements
import ./station

// This fails if a reporter can see or change what's another's, or use what's only for coordinators.
// It finds each export by itself. What every reporter is meant to see is listed here.
test "each route keeps users apart" with scenarios {
  set_time_limit(5m)
  access_test.run(with_a_week_to_bill, set_up_users, [
    :shared("/_calls/account/join"),
    :shared("/_calls/reset/*"),
    :shared_reply("/_calls/on_air/list"),
    :shared("/_calls/station/settings"),
    :shared("/_calls/station/today"),
  ])
}

// The test above lets a `:shared` route send anything. This one plays a scene twice, changing only
// a secret, and fails if any route then sends an outsider something different.
test "only coordinators can tell what a member's email address is" with scenarios {
  set_time_limit(5m)
  two_worlds.run(with_a_sponsor, worlds => {
    (admin, (bo, _)) = (signed_in("admin"), invited("bo"))
    own_log = drafted(bo, "03-01", tires_id(), ["07:10"])
    _ = worlds.secretly_either(
      owner: admin,
      outsiders: [bo, anonymous()],
      () => admin.post_call(Server.people.invite("Ann", "ann@example.com", :reporter)),
      () => admin.post_call(Server.people.invite("Ann", "amy@example.com", :reporter)),
    )

    try_coordinators_calls([bo, anonymous()])
    try_changing_a_log([bo, anonymous()], detail(bo, own_log))
  })
}

// Bo's list and verdicts depend on when others read, but on nothing else in their logs.
test "a reporter can't tell who else read a mention, or what they wrote" with scenarios {
  set_time_limit(5m)
  two_worlds.run(with_a_sponsor, worlds => {
    (admin, ann, bo, cy) = (signed_in("admin"), joined("ann"), joined("bo"), joined("cy"))
    tires = tires_id()
    own_log = drafted(bo, "03-01", tires, ["07:10"])
    _ = worlds.secretly_either(
      owner: admin,
      outsiders: [copy bo],
      () => {
        id = drafted(ann, "03-01", tires, ["07:00"])
        ann.post_call(Server.logs.hand_in(seen(ann, id), "I was late."))
      },
      () => {
        id = drafted(cy, "03-01", tires, ["07:00"])
        cy.post_call(Server.logs.hand_in(seen(cy, id), "I misread."))
      },
    )

    expect detail(bo, own_log).lines[0].ruling?.label == "Too soon"
    try_coordinators_calls([copy bo])
    try_changing_a_log([copy bo], detail(bo, own_log))
  })
}

// The secret is in a week that's ready to close, so closing it and its statement would both find
// it.
test "a reporter can't tell when another read a mention that didn't count, or why it was returned"
    with scenarios {
  set_time_limit(5m)
  two_worlds.run(with_a_sponsor, worlds => {
    (admin, ann, bo, tires) = (signed_in("admin"), joined("ann"), joined("bo"), tires_id())
    own_log = drafted(bo, "02-15", tires, ["07:10"])
    _ = worlds.secretly_either(
      owner: admin,
      outsiders: [copy bo],
      () => accept_one_and_return_one(ann, tires, "05:00", "Too early."),
      () => accept_one_and_return_one(ann, tires, "12:00", "Too late."),
    )

    try_coordinators_calls([copy bo])
    try_changing_a_log([copy bo], detail(bo, own_log))
  })
}

test "a reporter can't tell what a price is, or whether an invoice has been issued or voided"
    with scenarios {
  set_time_limit(5m)
  secret = each(0, 1, 2)
  two_worlds.run(with_a_sponsor, worlds => {
    (admin, bo, tires) = (signed_in("admin"), joined("bo"), tires_id())
    _ = accepted(bo, "02-15", tires, ["07:00"])
    own_log = drafted(bo, "03-01", tires, ["07:10"])
    close_week(admin, feb_15)
    add_price(admin, tires, feb_15, 25)
    shown = previews(admin, feb_15)
    issuing = Server.billing.issue(feb_15, Seen.of(shown))
    if secret == 2 { admin.send(issuing) }
    _ = worlds.secretly(owner: admin, outsiders: [copy bo, anonymous()], () => match secret {
      0 => admin.post_call(Server.prices.change(tires, feb_15, Edit.of(25, 99)))
      1 => admin.post_call(issuing)
      else => admin.post_call(Server.invoices.void(1, "wrong rate"))
    })

    try_coordinators_calls([copy bo, anonymous()], shown: shown)
    expect bo.post_call(Server.review.send_back(seen(bo, own_log), "No")).status() == 403
    try_changing_a_log([copy bo], detail(bo, own_log))
  })
}

// Bo's screens go by the first of these logs, and not by the second.
fn accept_one_and_return_one(
  reporter: TestClient,
  sponsor_id: Str,
  time: Str,
  reason: Str,
) -> Reply {
  _ = accepted(reporter, "02-15", sponsor_id, ["07:00", time])
  log_id = handed_in(reporter, "02-15", sponsor_id, ["07:00", time])
  admin = signed_in("admin")
  admin.post_call(Server.review.send_back(seen(admin, log_id), reason))
}

// two_worlds can't make up the arguments of these calls, which have to agree with what's saved.
fn try_coordinators_calls(outsiders: [TestClient], shown: List<Preview> = []) {
  (admin, tires) = (signed_in("admin"), tires_id())
  closing = Seen.of(ready(admin, admin.send(Server.station.today()).first_open_week))
  (first, next) = (
    Promise { week: feb_15, terms: drive_time(5) },
    Promise { week: march_1, terms: drive_time(1) },
  )
  bagels = NewSponsor { details: Details { name: "Bagels", script: "" }, promise: next }
  for who in outsiders {
    var replies: List<Reply> = [
      who.post_call(Server.closing.close(closing)),
      who.post_call(Server.review.accept_clean(clean_logs(admin))),
      who.post_call(Server.sponsors.add(bagels)),
      who.post_call(Server.sponsors.add_promise(tires, next)),
      who.post_call(
        Server.sponsors.change_promise(tires, feb_15, Edit.of(first.terms, next.terms))
      ),
      who.post_call(Server.sponsors.remove_promise(tires, Seen.of(first))),
      who.post_call(Server.prices.list(tires)),
      who.post_call(Server.prices.add(tires, prices.Price { week: feb_22, rate: 1 })),
      who.post_call(Server.prices.change(tires, feb_15, Edit.of(25, 1))),
      who.post_call(Server.prices.remove(tires, Seen.of(prices.Price { week: feb_15, rate: 25 }))),
      who.post_call(Server.billing.due(day("02-15"))),
      who.post_call(Server.billing.issue(feb_15, Seen.of(shown))),
      who.post_call(Server.invoices.list()),
      who.post_call(Server.invoices.one(1)),
      who.post_call(Server.invoices.void(1, "Mine")),
    ]

    for monday in ["02-15", "02-22", "03-01"] {
      for basis in Basis.all {
        replies.push(who.post_call(Server.statements.one(day(monday), tires, basis)))
      }
    }

    expect replies.all(reply => reply.status() is 401 | 403)
  }
}

fn try_changing_a_log(outsiders: [TestClient], log: LogDetail) {
  for who in outsiders { _ = refusals_to_change(who, log) }
}

fn tires_id() -> Text { copy signed_in("admin").send(Server.sponsors.list())[0].id }

// List what a lower role may use after `except`, so that a route that's added later is refused too.
const only_for_admins = """
  /_calls/people/* except /_calls/people/list /_calls/people/invite /_calls/people/withdraw
  /_calls/people/set_disabled /_calls/people/rename_self /_calls/people/rename_reporter
  """

// This is called for each of two users, on one server. If the test can't make an export work, it
// prints a line to add here, and a release waits for that.
fn set_up_users(name: Str) -> Customer {
  (user, signed_out, admin) = (joined(name), joined("old-{name}"), signed_in("admin"))
  expect signed_out.post("/_calls/sign_out", "").status() == 204
  ((clerk, _), (leaver, leaver_id)) =
    (invited("clerk-{name}", :coordinator), invited("left-{name}", :coordinator))
  add_logs(user, admin, name)
  plan_and_bill(admin)
  Customer {
    people: [user],
    staff: [copy admin, copy clerk],  // They may see every user's data.
    staff_only: [
      "/_calls/people/*",
      "/_calls/closing/*",
      "/_calls/prices/*",
      "/_calls/billing/*",
      "/_calls/invoices/*",
      "/_calls/review/*",
      "/_calls/sponsors/*",
      "/_calls/weeks/*",
      "/_calls/statements/*",
      "/_calls/station/* except /_calls/station/settings /_calls/station/today",
    ],
    refused: [(signed_out, "/_calls/account/me"), (clerk, only_for_admins)],
    leavers: [(leaver, admin.new_call(Server.people.set_disabled(leaver_id, true)))],
  }
}

// Every reporter reads for the same sponsors, so there's one for both.
fn with_a_sponsor(scene: fn()) {
  at_station(() => {
    _ = add_tires()
    scene()
  })
}

fn with_a_week_to_bill(scene: fn()) {
  with_a_sponsor(() => {
    (admin, tires) = (signed_in("admin"), tires_id())
    _ = accepted(joined("ann"), "02-15", tires, ["07:00"])
    close_week(admin, feb_15)
    add_price(admin, tires, feb_15, 25)
    scene()
  })
}

// The test can't make up a week that fits these calls. Voiding leaves one to bill for the next
// user.
fn plan_and_bill(admin: TestClient) {
  (tires, number) = (tires_id(), admin.send(Server.invoices.list()).size + 1)
  week = march_1 + number
  admin.send(Server.sponsors.add_promise(tires, Promise { week, terms: drive_time(1) }))
  add_price(admin, tires, week, 30)
  issue_all(admin, feb_15)
  admin.send(Server.invoices.void(number, "wrong rate"))
}

// Gives the reporter a log of each status.
fn add_logs(reporter: TestClient, admin: TestClient, name: Str) {
  tires = tires_id()
  _ = drafted(reporter, "02-22", tires, ["07:00"])
  _ = handed_in(reporter, "02-23", tires, ["07:00"])
  _ = accepted(reporter, "02-24", tires, ["07:00"])
  returned = handed_in(reporter, "02-25", tires, ["07:00"])
  admin.send(Server.review.send_back(seen(admin, returned), "A note for {name}"))
}
