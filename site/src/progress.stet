// A sponsor's week as a row of lamps, one for each mention that's owed, in the order that they're
// paid.
import ../../share/tally { Tally }

// Any more would be too thin to count.
const max_lamps = 40

pub view Progress(tally: Tally) {
  live done = tally.owed() - tally.left()
  live first_make_up = if tally.paid_first is :make_ups { 0 } else { tally.promised }
  live label = "{@done} of {tally.owed()}"

  if tally.owed() > max_lamps {
    <progress class="lamps" aria-label={@label} value={@done} max={tally.owed()}></progress>
  } else {
    <div class="lamps" role="img" aria-label={@label}>
      for i in 0..tally.owed() {
        <i
          class.lit={i < @done}
          class.make-up={@first_make_up <= i < @first_make_up + tally.carried_in}
        ></i>
      }
    </div>
  }
}
