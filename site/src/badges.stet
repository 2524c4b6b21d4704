// The labels that several screens put on logs and mentions.
import icons { Icon }
import ../../share/log_status { Status }
import ../../share/rulings { Ruling }

pub view StatusBadge(status: Status) {
  <span
    class="badge"
    class.primary={status is :handed_in}
    class.danger={status is :returned}
    class.success={status is :accepted}
  >
    {status.label}
  </span>
}

// `status` is that of the mention's log, and `ruling` is none if that log wasn't judged.
pub view RulingBadge(ruling: Ruling?, status: Status) {
  live has_counted = ruling?.counts == true and status is :accepted

  <span
    class="badge"
    class.danger={ruling?.counts == false}
    class.primary={ruling?.counts == true and not @has_counted}
    class.success={@has_counted}
  >
    if @has_counted { <Icon name={icons.check}/> }
    {result_label(ruling, status)}
  </span>
}

// The badge's words, which a download has too.
pub fn result_label(ruling: Ruling?, status: Status) -> Text {
  judged = ruling else return "Not accepted"
  if judged.counts and status is not :accepted { "Should count" } else { judged.label }
}
