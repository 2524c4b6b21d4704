// Scenes run the real main on a simulated network, disk and clock.
import tasks
import server/scenarios { anonymous, Call, checkpoint, move_clock, wait }
import ./account { joined, mailed_code }  // so that stet eval has `joined`
import ./reset

// Starts the server and runs a scene. Put any settings that the server needs here, as in "LIMIT=5".
pub fn play(files: [(Str, [u8])] = [], scene: fn()) {
  settings: [Str] = [
    "ADMIN_EMAIL=admin@example.com",
    "ADMIN_PASSWORD=a-password",
    "SMTP={scenarios.mail_relay_address("smtp")}",
    "MAIL_FROM=app@example.com",
    "SITE_URL=https://app.example",
  ]

  scenarios.run(main, settings: settings, files: files, scene)
}

// Starts on the data folder of a release that paid make-ups first, at noon on Wednesday, January 6.
// Tires are promised 10 a week from December 14, and Ann's accepted logs count 7, 10 and 10. The
// first two weeks are closed. twin@example.com is invited as another "ann", and deputy@example.com
// as another "Admin".
pub fn on_earlier_data(scene: fn()) {
  files: [(Str, [u8])] = [
    ("data/state.0", earlier_state_0),
    ("data/state.1", earlier_state_1),
    ("data/state.end", earlier_state_end),
  ]

  play(files: files, () => {
    move_clock(-54 * 24h + 3h)

    // A scene's password hashes never match real ones.
    since = checkpoint()
    anonymous().send(Server.reset.send_link("admin@example.com"))
    anonymous().send(Server.reset.set_password(mailed_code("admin", since), "a-password"))
    scene()
  })
}

const earlier_state_0: [u8] = embed "../samples/make_ups_first/state.0"
const earlier_state_1: [u8] = embed "../samples/make_ups_first/state.1"
const earlier_state_end: [u8] = embed "../samples/make_ups_first/state.end"

// How many milliseconds late a racer starts. One simulation of a server tries only a dozen orders
// of its tasks, so a race takes these as a parameter, and each input is run in another order.
pub type Delay = Int where 0 <= it <= 3

// Sends the calls together, and returns which of them worked. The rest have to be plain refusals.
pub fn race(racers: [Call], delays: [Delay]) -> List<Bool> {
  tasks.map_index(racers.size, i => {
    wait(1ms * delays[i])
    status = racers[i].send().status()
    expect status is 200 | 400..=499
    status == 200
  })
}
