// Scenes run the real main on a simulated network, disk and clock.
import tasks
import server/scenarios { Call, wait }
import ./account { joined }  // so that stet eval has it

// Starts the server and runs a scene.
pub fn play(scene: fn()) { play_on([], scene) }

// The disk begins with `files`. Put any settings that the server needs here, as in "LIMIT=5".
pub fn play_on(files: [(Str, [u8])], scene: fn()) {
  settings: [Str] = [
    "ADMIN_EMAIL=admin@example.com",
    "ADMIN_PASSWORD=a-password",
    "SMTP={scenarios.mail_relay_address("smtp")}",
    "MAIL_FROM=app@example.com",
    "SITE_URL=https://app.example",
  ]

  scenarios.run(main, settings: settings, files: files, scene)
}

// How many milliseconds late a racer starts. One simulation of a server tries only a dozen orders
// of its tasks, so a race takes these as a parameter, and each input is run in another order.
pub type Delay = Int where 0 <= it <= 3

// Sends the calls together, and returns which of them worked. The rest have to be plain refusals.
pub fn race(racers: [Call], delays: [Delay]) -> List<Bool> {
  tasks.map_index(racers.size, i => {
    wait(1ms * delays[i])
    status = racers[i].send().status()
    expect status is 200 | 400..=499
    status == 200
  })
}
