// The labels that several screens put on logs and mentions.
import icons { Icon }
import ../../share/log_status { Status }
import ../../share/rulings { Ruling }

pub view StatusBadge(status: Status) {
  <span
    class="badge"
    class.primary={status is :handed_in}
    class.danger={status is :returned}
    class.success={status is :accepted}
  >
    {status.label}
  </span>
}

// A ruling that `is_forecast` depends on logs that haven't been accepted.
pub view RulingBadge(ruling: Ruling, is_forecast: Bool) {
  if not ruling.counts {
    <span class="badge danger">{ruling.label}</span>
  } else if is_forecast {
    <span class="badge primary">"Should count"</span>
  } else {
    <span class="badge success"><Icon name={icons.check}/>{ruling.label}</span>
  }
}
