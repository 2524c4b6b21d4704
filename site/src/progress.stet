// A sponsor's week as a row of lamps, one for each mention that's owed. The make-ups come first.
import ../../share/tally { Tally }

// Any more would be too thin to count.
const max_lamps = 40

pub view Progress(tally: Tally) {
  live done = tally.owed() - tally.left()
  live label = "{@done} of {tally.owed()}"

  if tally.owed() > max_lamps {
    <progress class="lamps" aria-label={@label} value={@done} max={tally.owed()}></progress>
  } else {
    <div class="lamps" role="img" aria-label={@label}>
      for i in 0..tally.owed() {
        <i class.lit={i < @done} class.make-up={i < tally.carried_in}></i>
      }
    </div>
  }
}
