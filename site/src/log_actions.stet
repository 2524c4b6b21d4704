// Handing in or deleting a log, and accepting or returning one. Each passes the log as the person
// saw it, so it's stopped if someone else has changed it since.
import calls { Seen }
import icons { Icon }
import router
import widgets/dialog
import widgets/toasts
import ../../src/log_views { LogDetail }
import ../../src/logs
import ../../src/review

pub view HandIn(log: LogDetail) {
  <div class="card stack">
    if log.status is :handed_in {
      <h2>"Waiting for a coordinator"</h2>
      <p class="muted">"You can still change this log, and then hand it in again."</p>
    } else {
      <form
        on.submit={
          // allow(unchecked-edit): a coordinator's return is why they're here, so it needn't stop them.
          await Server.logs.hand_in(Seen.of(log.stamp), form)
          form.reset()
        }
      >
        <h2>"Is that everything?"</h2>
        <label>"Note (optional)" <textarea name="note" rows="2"></textarea></label>
        <button class="primary" disabled={log.lines.is_empty()}>
          <Icon name={icons.send}/>
          "Hand in"
        </button>
      </form>
    }
  </div>
}

pub view Delete(log: LogDetail) {
  live decision = calls.deciding_on(log.stamp)

  <button
    class="link delete-log"
    on.click={
      if await dialog.confirm(
        "Delete this log?",
        detail: "Its mentions will be lost.",
        accept: "Delete",
        is_destructive: true,
      ) {
        await Server.logs.delete(@decision.seen)
        router.replace("/logs")
      }
    }
  >
    "Delete this log"
  </button>
}

pub view Decide(log: LogDetail) {
  live decision = calls.deciding_on(log.stamp)
  var is_returning = false

  <div class="card stack">
    if log.allowed.has(:accept) {
      <h2>"Is this what aired?"</h2>
      <p class="muted">"Accept a true log even if some of its mentions don't count."</p>
    } else {
      <h2>"Accepted by mistake?"</h2>
      <p class="muted">"If you return it, its mentions stop counting until it's accepted again."</p>
    }
    if @is_returning {
      <form
        on.submit={
          await Server.review.send_back(@decision.seen, form)
          toasts.show("Returned to {log.reporter}")
        }
      >
        <label>"What needs fixing?" <textarea name="reason" rows="3" autofocus></textarea></label>
        <div class="row">
          <button class="primary">"Return the log"</button>
          <button type="button" on.click={@is_returning = false}>"Cancel"</button>
        </div>
      </form>
    } else {
      <div class="row">
        if log.allowed.has(:accept) {
          <button class="primary" on.click={await Server.review.accept(@decision.seen)}>
            <Icon name={icons.check}/>
            "Accept"
          </button>
        }
        <button on.click={@is_returning = true}><Icon name={icons.undo_2}/>"Return…"</button>
      </div>
    }
  </div>
}
