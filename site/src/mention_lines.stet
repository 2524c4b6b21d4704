// The mentions in a log, and the forms that add and correct them.
import calls
import editing { Draft }
import icons { Icon }
import widgets/dialog
import ../../share/calendar { minute_of }
import ../../share/wording
import ../../src/log_views { Choice, Line, LogDetail }
import ../../src/logs
import ./badges { RulingBadge }
import ./layout { Field }

pub view MentionLine(log: LogDetail, line: Line) {
  live clock = wording.clock(minute_of(line.entry.reading.time))
  live name = "{line.sponsor} at {@clock}"
  live decision = calls.deciding_on(line.entry)
  var is_editing = false

  <li>
    <time>{@clock}</time>
    <span class="what">{line.sponsor}</span>
    if line.ruling is some(ruling) {
      <RulingBadge ruling={ruling} status={log.status}/>
      if not ruling.counts { <small class="muted">{ruling.reason}</small> }
    }
    if log.allowed.has(:change) {
      <div class="row">
        <button class="ghost icon" aria-label="Correct {@name}" on.click={@is_editing = true}>
          <Icon name={icons.pencil}/>
        </button>
        <button
          class="ghost icon"
          aria-label="Remove {@name}"
          on.click={
            if await dialog.confirm("Remove {@name}?", accept: "Remove", is_destructive: true) {
              await Server.logs.remove_mention(log.stamp.id, @decision.seen)
            }
          }
        >
          <Icon name={icons.trash_2}/>
        </button>
      </div>
    }
    if @is_editing {
      <CorrectionDialog log={log} line={line} on.close={@is_editing = false}/>
    }
  </li>
}

pub view AddMentionForm(log: LogDetail) {
  <form
    class="add-mention"
    on.submit={
      await Server.logs.add_mention(log.stamp.id, form)
      form.reset()
      Window.focus("time-read")
    }
  >
    <Field label="Time read" id="time-read" name="time" type="time" required/>
    <div>
      <label>
        "Sponsor"
        <select name="sponsor_id" required>
          <option value="">"Choose…"</option>
          <SponsorOptions choices={log.choices}/>
        </select>
      </label>
    </div>
    <button><Icon name={icons.plus}/>"Add"</button>
  </form>
}

view CorrectionDialog(log: LogDetail, line: Line, on.close) {
  var draft = Draft.of(line.entry.reading)

  <dialog.Dialog aria-label="Correct a mention" on.close={on.close()}>
    <form
      edits={edit @draft}
      key={line.entry.id}
      on.submit={
        await Server.logs.change_mention(log.stamp.id, line.entry.id, form)
        on.close()
      }
    >
      <h2>"Correct a mention"</h2>
      <Field label="Right time" type="time" value={edit @draft.time} required/>
      <label>
        "Right sponsor"
        <select value={edit @draft.sponsor_id}><SponsorOptions choices={log.choices}/></select>
      </label>
      <footer>
        <button class="primary">"Save"</button>
        <button type="button" on.click={on.close()}>"Cancel"</button>
      </footer>
    </form>
  </dialog.Dialog>
}

// A log says what was really read, so it can have a sponsor who wasn't owed anything.
view SponsorOptions(choices: List<Choice>) {
  for choice in choices if choice.is_owed { <option value={choice.id}>{choice.name}</option> }
  if choices.any(choice => not choice.is_owed) {
    <optgroup label="Not on that week's list">
      for choice in choices if not choice.is_owed {
        <option value={choice.id}>{choice.name}</option>
      }
    </optgroup>
  }
}
