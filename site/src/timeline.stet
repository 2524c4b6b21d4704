// A drawing of a sponsor's week. Each day is a row, with the promised hours shaded, a dot for each
// mention, and a bar for the gap that follows one that counted.
import widgets/tooltips
import ../../share/calendar { Weekday, weekday_of }
import ../../share/terms { Terms }
import ../../share/wording
import ../../src/statements { Aired }

// The part of the day that's drawn, in minutes after midnight.
data Scale { start: Int, end: Int }

// It takes in the hours and every mention, with some room at each end.
fn scale_for(terms: Terms, mentions: [Aired]) -> Scale {
  minutes = terms.hours.flat_map(span => [span.start(), span.end()])
    + mentions.map(aired => Int(aired.time.minute))
  first_hour = (minutes.min() else 0) / 60 - 1
  last_hour = (minutes.max() else 0).ceil_div(60) + 1
  Scale { start: max(0, first_hour) * 60, end: min(24, last_hour) * 60 }
}

// As a percentage of the row's width.
fn Scale.position(self, minute: Int) -> F64 { @length(@start, minute) }

fn Scale.length(self, from: Int, until: Int) -> F64 {
  (F64(min(until, @end) - from) * 10_000.0 / F64(@end - @start)).round() / 100.0
}

// The hours that get a label, which are few enough to fit on a phone.
fn Scale.ticks(self) -> List<Int> {
  step = if @end - @start > 16 * 60 { 240 } else if @end - @start > 8 * 60 { 180 } else { 60 }
  var ticks = List<Int>()
  for minute in @start + 60..@end by 60 {
    if minute % step == 0 { ticks.push(minute) }
  }

  ticks
}

pub view Timeline(terms: Terms, mentions: List<Aired>) {
  live scale = scale_for(terms, mentions)

  <figure class="timeline">
    <div class="axis" aria-hidden="true">
      for minute in @scale.ticks() {
        <span style.left="{@scale.position(minute)}%">
          {wording.clock(minute).replace(":00", "")}
        </span>
      }
    </div>
    for weekday in Weekday.all {
      that_day = mentions.filter(aired => weekday_of(aired.time.day) == weekday)
      if terms.days.has(weekday) or not that_day.is_empty() {
        <DayRow weekday={weekday} terms={terms} mentions={that_day} scale={@scale}/>
      }
    }
    <figcaption>
      <span><i class="hours"></i>"Promised hours"</span>
      <span><i class="dot counts"></i>"Counts"</span>
      <span><i class="gap"></i>"The gap after it"</span>
      <span><i class="dot missed"></i>"Doesn't count"</span>
      if mentions.any(aired => aired.ruling is none) {
        <span><i class="dot"></i>"Not accepted"</span>
      }
    </figcaption>
  </figure>
  <tooltips.Tooltips/>
}

view DayRow(weekday: Weekday, terms: Terms, mentions: List<Aired>, scale: Scale) {
  <b>{weekday.short}</b>
  <div class="track" role="group" aria-label={weekday.long}>
    if terms.days.has(weekday) {
      for i, span in terms.hours key i {
        <i
          class="hours"
          style.left="{scale.position(span.start())}%"
          style.width="{scale.length(span.start(), span.end())}%"
        ></i>
      }
    }
    for aired in mentions {
      minute = aired.time.minute
      counts = aired.ruling?.counts
      label = "{wording.clock(minute)}, {aired.reporter}: {aired.ruling?.label else "Not accepted"}"
      if counts == true {
        <i
          class="gap"
          style.left="{scale.position(minute)}%"
          style.width="{scale.length(minute, minute + terms.gap)}%"
        ></i>
      }
      <i
        class="dot"
        class.counts={counts == true}
        class.missed={counts == false}
        style.left="{scale.position(minute)}%"
        role="img"
        aria-label={label}
        data-tip={label}
      ></i>
    }
  </div>
}
