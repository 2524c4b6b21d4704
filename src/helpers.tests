// The helpers that more than one file of tests uses. `play`, which starts the server, is in
// main.tests, and share/sample_terms.tests has promises to try.
import calls { CallError, Edit, Seen }
import test_tabs { BrowserTab, css }
import time { Date }
import server/scenarios {
  anonymous, as_user, becomes_true, Call, Checkpoint, checkpoint, last_as_reply, move_clock,
  TestClient, wait,
}
import tasks
import ../share/calendar { monday_of, Week }
import ../share/money { Rate }
import ../share/sample_terms { clock, drive_time }
import ../share/terms { Terms }
import ./account
import ./billing { Preview }
import ./closing { Closing }
import ./invoices
import ./log_lists
import ./log_views { LogDetail }
import ./logs { Reading, Stamp }
import ./main { play, play_on }
import ./people
import ./prices { Price }
import ./reset
import ./review
import ./roles { Role }
import ./sponsors { Details, NewSponsor, Promise }
import ./station { Settings }

// ## Weeks and days

// A scene starts on Monday, March 1, 2027, just after 9:00 am UTC.
pub const march_1: Week = 2983
pub const feb_22: Week = march_1 - 1
pub const feb_15: Week = march_1 - 2
pub const feb_8: Week = march_1 - 3
pub const feb_1: Week = march_1 - 4

// Reads a day such as "02-22", in 2027.
pub fn day(text: Str) -> Date { Date.parse("2027-{text}") else panic("that isn't a day") }

// ## Stations to start from

// The station begins two weeks before the scene does, so there are weeks that have ended.
pub fn set_up_station(coordinator: TestClient, zone_name: Str = "UTC") {
  coordinator.send(Server.station.set_up(Settings { name: "KTRF 98.5", zone: zone_name }, 2))
}

// Runs a scene at a station that has been set up.
pub fn at_station(scene: fn()) {
  play(() => {
    set_up_station(signed_in("admin"))
    scene()
  })
}

// Ann and Bo are reporters, and `tires` is the id of a sponsor who is promised 10 a week.
pub data Cast { admin: TestClient, ann: TestClient, bo: TestClient, tires: Text }

pub fn with_cast(scene: fn(Cast)) {
  at_station(() => {
    admin = signed_in("admin")
    tires = add_sponsor(admin, "Tires", drive_time(10))
    scene(Cast { admin, ann: joined("ann"), bo: joined("bo"), tires })
  })
}

// Starts on the data folder of a release that paid make-ups first, at noon on Wednesday, January 6.
// Tires are promised 10 a week from December 14, and Ann's accepted logs count 7, 10 and 10. The
// first two weeks are closed. twin@example.com is invited as another "ann", and deputy@example.com
// as another "Admin".
pub fn on_earlier_data(scene: fn()) {
  files: [(Str, [u8])] = [
    ("data/state.0", earlier_state_0),
    ("data/state.1", earlier_state_1),
    ("data/state.end", earlier_state_end),
  ]

  play_on(files, () => {
    move_clock(-54 * 24h + 3h)

    // A scene's password hashes never match real ones.
    since = checkpoint()
    anonymous().send(Server.reset.send_link("admin@example.com"))
    anonymous().send(Server.reset.set_password(mailed_code("admin", since), "a-password"))
    scene()
  })
}

const earlier_state_0: [u8] = embed "../samples/make_ups_first/state.0"
const earlier_state_1: [u8] = embed "../samples/make_ups_first/state.1"
const earlier_state_end: [u8] = embed "../samples/make_ups_first/state.end"

// ## Calls
// `Server.FILE.NAME(…)` makes the call that the page would. A client's `send` sends it and returns
// the result, or fails as it would on the page. `post_call` returns the whole reply.

// Why the call is refused, or none if it isn't. A 500 fails the test.
pub fn refusal_of(call: fn() fails CallError) -> Text? {
  call() catch error {
    expect error.kind is not :failed
    return error.message
  }

  none
}

// How many milliseconds late a racer starts. One simulation of a server tries only a dozen orders
// of its tasks, so a race takes these as a parameter, and each input is run in another order.
pub type Delay = Int where 0 <= it <= 3

// Sends the calls together, and returns which of them worked. The rest have to be plain refusals.
pub fn race(racers: [Call], delays: [Delay]) -> List<Bool> {
  tasks.map_index(racers.size, i => {
    wait(1ms * delays[i])
    status = racers[i].send().status()
    expect status is 200 | 400..=499
    status == 200
  })
}

// ## People

// A new reporter.
pub fn joined(name: Str) -> TestClient { invited(name).0 }

// Returns someone whom the admin has invited, and their account's id.
pub fn invited(name: Str, role: Role = :reporter) -> (TestClient, Text) {
  (admin, since) = (signed_in("admin"), checkpoint())
  admin.send(Server.people.invite(name, "{name}@example.com", role))
  anonymous().send(Server.reset.set_password(mailed_code(name, since), "a-password"))
  (signed_in(name), id_of(admin, name))
}

pub fn id_of(staff: TestClient, name: Str) -> Text {
  everyone = staff.send(Server.people.list())
  copy (everyone.first_where(it => it.email == "{name}@example.com") else panic("not listed")).id
}

// The settings in `play` add an admin, who is `signed_in("admin")`.
pub fn signed_in(name: Str) -> TestClient {
  signing_in = Server.account.sign_in("{name}@example.com", "a-password")
  as_user(name).with_login(anonymous().post_call(signing_in))
}

pub fn sign_in_by_form(tab: BrowserTab, name: Str, password: Str) {
  tab.type("Email", "{name}@example.com")
  tab.type("Password", password)
  tab.click("Sign in")
}

// Returns the code in the newest mail to them, which starts with a link that ends in it.
pub fn mailed_code(name: Str, since: Checkpoint) -> Text {
  to_them: Text = "MAIL {name.lower_ascii()}@example.com"
  expect becomes_true(20s, () => not since.outgoing_calls(to_them).is_empty())
  line = copy last_as_reply(since.outgoing_calls(to_them)).body.lines()[0]
  Text(line.cut('#').1 else panic("that isn't a link"))
}

// ## Sponsors

// Adds a sponsor whose promise begins in the station's first week, unless `week` says otherwise.
pub fn add_sponsor(
  coordinator: TestClient,
  name: Str,
  terms: Terms,
  week: Week = march_1 - 2,
) -> Text {
  details = Details { name, script: "Traffic is brought to you by {name}." }
  coordinator.send(Server.sponsors.add(NewSponsor { details, promise: Promise { week, terms } }))
}

pub fn add_tires() -> Text { add_sponsor(signed_in("admin"), "Tires", drive_time(5)) }

pub fn add_price(coordinator: TestClient, sponsor_id: Str, week: Week, rate: Rate) {
  coordinator.send(Server.prices.add(sponsor_id, Price { week, rate }))
}

// ## Logs

pub fn reading(sponsor_id: Str, time: Str) -> Reading { Reading { sponsor_id, time: clock(time) } }

pub fn detail(viewer: TestClient, id: Str) -> LogDetail { viewer.send(Server.log_views.one(id)) }

// The log as it is now.
pub fn seen(viewer: TestClient, id: Str) -> Seen<Stamp> { Seen.of(detail(viewer, id).stamp) }

// Adds a sponsor's mentions to the reporter's draft for that day, and returns the log's id.
pub fn drafted(reporter: TestClient, on: Str, sponsor_id: Str, times: [Str]) -> Text {
  id = reporter.send(Server.logs.start(day(on)))
  for time in times {
    reporter.send(Server.logs.add_mention(id, reading(sponsor_id, time)))
  }

  id
}

pub fn hand_in(reporter: TestClient, id: Str, note: Str = "") {
  reporter.send(Server.logs.hand_in(seen(reporter, id), note))
}

pub fn handed_in(reporter: TestClient, on: Str, sponsor_id: Str, times: [Str]) -> Text {
  id = drafted(reporter, on, sponsor_id, times)
  hand_in(reporter, id)
  id
}

pub fn accepted(reporter: TestClient, on: Str, sponsor_id: Str, times: [Str]) -> Text {
  (id, admin) = (handed_in(reporter, on, sponsor_id, times), signed_in("admin"))
  admin.send(Server.review.accept(seen(admin, id)))
  id
}

pub fn returned(reporter: TestClient, on: Str, sponsor_id: Str, times: [Str]) -> Text {
  (id, admin) = (handed_in(reporter, on, sponsor_id, times), signed_in("admin"))
  admin.send(Server.review.send_back(seen(admin, id), "That never aired."))
  id
}

// Tries each way of changing a log that has a mention, and returns the refusals.
pub fn refusals_to_change(who: TestClient, log: LogDetail) -> List<Text?> {
  (id, entry) = (log.stamp.id, log.lines[0].entry)
  other = reading(entry.reading.sponsor_id, "08:59")
  [
    refusal_of(() => who.send(Server.logs.add_mention(id, other))),
    refusal_of(() => {
      _ = who.send(Server.logs.change_mention(id, entry.id, Edit.of(entry.reading, other)))
    }),
    refusal_of(() => who.send(Server.logs.remove_mention(id, Seen.of(entry)))),
    refusal_of(() => who.send(Server.logs.hand_in(Seen.of(log.stamp), ""))),
    refusal_of(() => who.send(Server.logs.delete(Seen.of(log.stamp)))),
  ]
}

// The logs that the button would ask about now.
pub fn clean_logs(coordinator: TestClient) -> Seen<List<Stamp>> {
  waiting = coordinator.send(Server.log_lists.cards()).to_decide
  Seen.of(waiting.filter(it => it.doubts.is_empty()).map(it => it.stamp))
}

// Ann's logs for Feb 22 to 26, of which only the second is clean.
pub fn five_histories(cast: Cast) {
  (ann, tires) = (cast.ann, cast.tires)
  hand_in(ann, drafted(ann, "02-22", tires, ["07:00"]), "Read the old copy")
  hand_in(ann, drafted(ann, "02-23", tires, ["07:00"]), "   ")
  hand_in(ann, returned(ann, "02-24", tires, ["07:00"]))

  changed = drafted(ann, "02-25", tires, ["07:00"])
  hand_in(ann, changed, "About seven")
  entry = detail(ann, changed).lines[0].entry
  correction = Edit.of(entry.reading, reading(tires, "07:05"))
  _ = ann.send(Server.logs.change_mention(changed, entry.id, correction))
  hand_in(ann, changed)

  hand_in(ann, returned(ann, "02-26", tires, ["10:00"]), "It did air")
}

// ## Weeks

pub fn ready(coordinator: TestClient, week: Week) -> Closing {
  :ready(closing) = coordinator.send(Server.closing.readiness(week)) else panic("it isn't ready")
  closing
}

pub fn close_week(coordinator: TestClient, week: Week) {
  coordinator.send(Server.closing.close(Seen.of(ready(coordinator, week))))
}

// Tires are promised 5 a week, and fall 3 short in the first. Bagels are promised 1, and get 2.
// Returns Ann, and the id of Tires.
pub fn log_first_week() -> (TestClient, Text) {
  (ann, tires) = (joined("ann"), add_tires())
  _ = accepted(ann, "02-15", tires, ["07:00", "07:10", "08:00", "12:00"])
  _ = accepted(ann, "02-16", add_sponsor(signed_in("admin"), "Bagels", drive_time(1)), [
    "07:00", "08:00",
  ])
  (ann, tires)
}

// ## Billing

pub fn previews(coordinator: TestClient, through: Week) -> List<Preview> {
  coordinator.send(Server.billing.due(monday_of(through)))?.previews else panic("it has a week")
}

// Issues all that's due.
pub fn issue_all(coordinator: TestClient, through: Week) {
  coordinator.send(Server.billing.issue(through, Seen.of(previews(coordinator, through))))
}

// Every invoice, newest first, as in "1 Tires 175.00".
pub fn issued(coordinator: TestClient) -> List<Text> {
  coordinator.send(Server.invoices.list()).map(it => "{it.number} {it.sponsor} {it.total}")
}

const mondays: List<Text> = ["02-01", "02-08", "02-15", "02-22"]

// Monday's times, each far enough from the last.
const clear_times: [Str] = [
  "06:00", "06:30", "07:00", "07:30", "08:00", "08:30", "09:00", "09:30", "15:00", "15:30", "16:00",
  "16:30", "17:00", "17:30",
]

// The station begins on Feb 1. Tires are promised 10 a week, and 7, 12, 8 and 14 count. Ann also
// reads one too soon, and has a log returned. No week is closed yet. The scene is given Tires' id.
pub fn in_february(scene: fn(TestClient, Str)) {
  play(() => {
    (admin, ann) = (signed_in("admin"), joined("ann"))
    admin.send(Server.station.set_up(Settings { name: "KTRF", zone: "UTC" }, 4))
    tires = add_sponsor(admin, "Tires", drive_time(10), week: feb_1)
    for i, count in [7, 12, 8, 14] { _ = accepted(ann, mondays[i], tires, clear_times[..count]) }
    _ = accepted(ann, "02-01", tires, ["06:10"])
    _ = returned(ann, "02-02", tires, ["07:15"])
    scene(admin, tires)
  })
}

pub fn close_february(admin: TestClient) {
  for week in feb_1..=feb_22 { close_week(admin, week) }
}

pub fn price_tires(admin: TestClient, tires: Str) {
  add_price(admin, tires, feb_1, 25)
  add_price(admin, tires, feb_8, 30)
}

// The same, with February closed, and Tires given their two prices.
pub fn after_february(scene: fn(TestClient, Str)) {
  in_february((admin, tires) => {
    close_february(admin)
    price_tires(admin, tires)
    scene(admin, tires)
  })
}

// The rows of Tires' charges for all of February.
pub const tires_february: List<Text> = [
  "Feb 1, 2027 | 10 | 7 at $25.00 | 0 | 0 | 0 | $175.00",
  "Feb 8, 2027 | 10 | 10 at $30.00 | 2 at $25.00 | 0 | 1 | $350.00",
  "Feb 15, 2027 | 10 | 8 at $30.00 | 0 | 0 | 0 | $240.00",
  "Feb 22, 2027 | 10 | 10 at $30.00 | 2 at $30.00 | 2 | 0 | $360.00",
]

// As `after_february`, with Bagels, Cars and Deli, and Mar 1 closed too. The scene is given Bagels'
// id.
pub fn with_four_sponsors(scene: fn(TestClient, Str)) {
  in_february((admin, tires) => {
    [deli, _, bagels] = ["Deli", "Cars", "Bagels"].map(
      it => add_sponsor(admin, it, drive_time(3), week: feb_1)
    ) else never
    ann = signed_in("ann")
    for monday in mondays { _ = accepted(ann, monday, bagels, clear_times[..3]) }
    close_february(admin)
    price_tires(admin, tires)
    add_price(admin, bagels, feb_1, 19.99)
    add_price(admin, deli, feb_1, 10)
    move_clock(7 * 24h)
    close_week(admin, march_1)
    scene(admin, bagels)
  })
}

// ## Reading a screen

// Each row of the table that has that class, with its cells joined.
pub fn rows(tab: BrowserTab, table: Str) -> List<Text> {
  List.filled_by(tab.count(css(".{table} tbody tr:has(td + td)")), i => {
    cells = tab.texts(css(".{table} tbody tr:nth-child({i + 1}) td"))
    cells.filter(cell => not cell.is_empty()).join(" | ")
  })
}

// What a log's screen says of each mention: its time, its badge and any reason.
pub fn verdicts(tab: BrowserTab) -> List<Text> {
  tab.texts(css(".mentions :is(time, .badge, small)"))
}

// What each waiting log's card says, as in "Mon, Feb 22, ann: Clean".
pub fn cards(tab: BrowserTab) -> List<Text> {
  List.filled_by(tab.count(css(".log-cards .doubts")), i => {
    card = ".log-cards li:nth-child({i + 1})"
    which = tab.texts(css("{card} strong, {card} a > span:not(.badge)")).join(", ")
    "{which}: {tab.texts(css("{card} .doubts .badge")).join(", ")}"
  })
}
