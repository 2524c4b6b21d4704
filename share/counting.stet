// Which of a sponsor's mentions count.
import ./calendar { AirTime, weekday_of }
import ./terms { Terms }

pub type Verdict =
  | counted
  | no_promise
  | wrong_day
  | outside_hours
  | too_soon(last_counted: AirTime)

// One reading of a sponsor's message. Ids sort in the order that mentions were logged.
pub data Airing { id: Text, time: AirTime }

// Of two in the same minute, the one that was logged first comes first.
pub fn in_time_order(airings: [Airing]) -> List<Airing> {
  claim is_permutation(result, airings)
  claim every i in 1..result.size { result[i - 1].time.instant <= result[i].time.instant }
  claim every i in 1..result.size {
    if result[i - 1].time.instant == result[i].time.instant { result[i - 1].id <= result[i].id }
  }

  airings.sorted_by(airing => (airing.time.instant, airing.id[..]))
}

// Gives a verdict on each of a week's `times`, in turn. `earlier` is the last mention that counted
// before that week, since a gap doesn't start over on Monday.
pub fn judge(times: [AirTime], terms: Terms, earlier: AirTime?) -> List<Verdict> {
  claim result.size == times.size

  // A mention counts exactly when it's within the hours, and clear of those that counted before it.
  claim every i in 0..times.size {
    (result[i] is :counted) == should_count(times, result, i, terms, earlier)
  }

  // A sponsor is never charged for two mentions that were closer together than they were promised.
  claim every i in 0..times.size {
    every j in 0..times.size {
      if i != j and result[i] is :counted and result[j] is :counted {
        (times[i].instant - times[j].instant).abs() >= terms.gap
      }
    }
  }

  // The reason that's given against a mention is true of it.
  claim every i in 0..times.size { is_true_reason(times, result, i, terms, earlier) }

  var verdicts = List<Verdict>(), last_counted = earlier
  for done, time in times {
    // `last_counted` is the latest that has counted, so being clear of it is being clear of them
    // all.
    invariant every j in 0..done {
      if verdicts[j] is :counted {
        last_counted is some(last) and times[j].instant <= last.instant
      }
    }

    invariant last_counted == earlier
      or any j in 0..done { verdicts[j] is :counted and last_counted == times[j] }

    verdict = verdict_on(time, terms, last_counted)
    if verdict is :counted { last_counted = time }
    verdicts.push(verdict)
  }

  verdicts
}

spec fn should_count(
  times: [AirTime],
  verdicts: [Verdict],
  i: Int,
  terms: Terms,
  earlier: AirTime?,
) -> Bool {
  require 0 <= i < times.size and i < verdicts.size

  terms.covers(weekday_of(times[i].day), times[i].minute)
    and is_clear(times[i], earlier, terms)
    and every j in 0..i {
      if verdicts[j] is :counted { is_clear(times[i], times[j], terms) }
    }
}

spec fn is_true_reason(
  times: [AirTime],
  verdicts: [Verdict],
  i: Int,
  terms: Terms,
  earlier: AirTime?,
) -> Bool {
  require 0 <= i < times.size and i < verdicts.size

  weekday = weekday_of(times[i].day)
  match verdicts[i] {
    :counted => true
    :no_promise => false
    :wrong_day => not terms.days.has(weekday)
    :outside_hours => terms.days.has(weekday) and not terms.covers(weekday, times[i].minute)
    :too_soon(last) => terms.covers(weekday, times[i].minute)
      and not is_clear(times[i], last, terms)
      and (last == earlier or any j in 0..i { verdicts[j] is :counted and last == times[j] })
  }
}

spec fn is_clear(time: AirTime, other: AirTime?, terms: Terms) -> Bool {
  if other is some(previous) { time.instant >= previous.instant + terms.gap } else { true }
}

fn verdict_on(time: AirTime, terms: Terms, last_counted: AirTime?) -> Verdict {
  weekday = weekday_of(time.day)
  if not terms.days.has(weekday) { return :wrong_day }
  if not terms.covers(weekday, time.minute) { return :outside_hours }
  if last_counted is some(last) and time.instant - last.instant < terms.gap {
    return :too_soon(last)
  }

  :counted
}
