import server/scenarios { anonymous, checkpoint, move_clock }
import ./account { mailed_code }
import ./main { play_on }
import ./reset

// Starts on the data folder of a release that paid make-ups first, at noon on Wednesday, January 6.
// Tires are promised 10 a week from December 14, and Ann's accepted logs count 7, 10 and 10. The
// first two weeks are closed. twin@example.com is invited as another "ann", and deputy@example.com
// as another "Admin".
pub fn on_earlier_data(scene: fn()) {
  files: [(Str, [u8])] = [
    ("data/state.0", earlier_state_0),
    ("data/state.1", earlier_state_1),
    ("data/state.end", earlier_state_end),
  ]

  play_on(files, () => {
    move_clock(-54 * 24h + 3h)

    // A scene's password hashes never match real ones.
    since = checkpoint()
    anonymous().send(Server.reset.send_link("admin@example.com"))
    anonymous().send(Server.reset.set_password(mailed_code("admin", since), "a-password"))
    scene()
  })
}

const earlier_state_0: [u8] = embed "../samples/make_ups_first/state.0"
const earlier_state_1: [u8] = embed "../samples/make_ups_first/state.1"
const earlier_state_end: [u8] = embed "../samples/make_ups_first/state.end"
