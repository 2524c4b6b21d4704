// What the station promises a sponsor: a weekly number, inside certain hours, a minimum gap apart.
import time { TimeOfDay }
import ./calendar { AirTime, Minute, minute_of, minutes_per_day, Weekday, weekday_of }

// A promise of 0 a week ends or pauses a sponsorship. Its hours and gap still apply to make-ups.
pub type PerWeek = Int where 0 <= it <= 999, "Enter a number from 0 to 999."

// A gap of 0 would let one reading count twice, if two reporters logged it.
pub type Gap = Int where 1 <= it <= minutes_per_day, "Enter a gap of 1 to 1,440 minutes."

// Part of a day. It takes in the minute `from` but not the minute `until`, which may be midnight.
pub data Span { from: TimeOfDay, until: TimeOfDay }
  where minute_of(from) < minute_of(until) or minute_of(until) == 0,
    "Hours have to end after they begin. To run past midnight, use two stretches."

pub const max_spans = 4

// How long before it starts a promise or a price can be entered.
pub const max_weeks_ahead = 52

pub type Days = List<Weekday> where 1 <= it.size <= 7, "Choose at least one day."
pub type Hours = List<Span> where 1 <= it.size <= max_spans, "Give one to four stretches of hours."

pub data Terms { per_week: PerWeek, days: Days, hours: Hours, gap: Gap }

pub fn Span.start(self) -> Int { minute_of(@from) }

pub fn Span.end(self) -> Int {
  if minute_of(@until) == 0 { minutes_per_day } else { minute_of(@until) }
}

pub fn Terms.covers(self, weekday: Weekday, minute: Minute) -> Bool {
  // The counting and its claims both call this, so only this claim would notice a mistake in it.
  claim result
    == (@days.has(weekday) and any span in @hours {
      span.from.hour * 60 + span.from.minute <= minute
        and (minute < span.until.hour * 60 + span.until.minute
          or (span.until.hour == 0 and span.until.minute == 0))
    })

  @days.has(weekday) and @hours.any(span => span.start() <= minute < span.end())
}

pub data Slot { weekday: Weekday, minute: Minute }

pub fn slot_of(at: AirTime) -> Slot { Slot { weekday: weekday_of(at.day), minute: at.minute } }

fn Slot.since_monday(self) -> Int { Int(@weekday) * minutes_per_day + @minute }

pub const start_of_week = Slot { weekday: :monday, minute: 0 }

// The times that would count in the rest of a week, if each mention were read as soon as it could
// be. No other choice fits more in. This goes by the wall clock, so it may be an hour out on the
// night that clocks change.
pub fn Terms.slots_from(self, earliest: Slot) -> List<Slot> {
  claim every slot in result { @covers(slot.weekday, slot.minute) }
  claim if @covers(earliest.weekday, earliest.minute) { result.first() == earliest }
  claim every slot in result { slot.since_monday() >= earliest.since_monday() }
  claim every i in 1..result.size {
    result[i].since_monday() - result[i - 1].since_monday() >= @gap
  }

  var slots = List<Slot>(), at = earliest.since_monday()
  while at < 7 * minutes_per_day {
    invariant if @covers(earliest.weekday, earliest.minute) {
      if slots.is_empty() { at == earliest.since_monday() } else { slots[0] == earliest }
    }

    slot = Slot { weekday: Weekday.all[at / minutes_per_day], minute: at % minutes_per_day }
    if @covers(slot.weekday, slot.minute) {
      slots.push(slot)
      at += @gap
    } else {
      at += 1
    }
  }

  slots
}

// The most mentions that could count in one week.
pub fn Terms.room(self) -> Size { @slots_from(start_of_week).size }
