import ./calendar { Weekday }
import ./sample_terms { clock, drive_time, span }

fn at(weekday: Weekday, text: Str, week: Int = 2983) -> AirTime {
  day = calendar.day_in(week, weekday)
  instant = calendar.instant_of(day.at(clock(text)))
  AirTime { day, minute: calendar.minute_of(clock(text)), instant }
}

fn on_monday(times: [Str]) -> List<Verdict> {
  judge(times.map(text => at(:monday, text)), drive_time(5), none)
}

test "exactly the gap is far enough, and a minute less isn't" {
  expect on_monday(["07:00", "07:29", "07:30"])
    == [:counted, :too_soon(at(:monday, "07:00")), :counted]
}

test "a mention that doesn't count doesn't hold up the next" {
  expect on_monday(["05:55", "06:05", "06:25", "06:40"])
    == [:outside_hours, :counted, :too_soon(at(:monday, "06:05")), :counted]
}

test "of two mentions in the same minute, only one counts" {
  expect on_monday(["07:00", "07:00"]) == [:counted, :too_soon(at(:monday, "07:00"))]
}

test "a day that wasn't promised is told apart from an hour that wasn't" {
  expect judge([at(:friday, "12:00"), at(:saturday, "07:00")], drive_time(5), none)
    == [:outside_hours, :wrong_day]
}

test "the gap reaches back into the week before" {
  all_day = Terms { ..drive_time(5), hours: [span("00:00", "00:00")] }
  sunday_night = at(:sunday, "23:50", week: 2982)
  expect judge([at(:monday, "00:10"), at(:monday, "00:20")], all_day, sunday_night)
    == [:too_soon(sunday_night), :counted]
}

test "mentions are put in time order, and a tie goes to the one that was logged first" {
  airings = [("c", "07:00"), ("a", "08:00"), ("b", "07:00")].map(((id, text)) => Airing {
    id,
    time: at(:monday, text),
  })

  expect in_time_order(airings).map(airing => airing.id) == ["b", "c", "a"]
}

expect on_monday([]).is_empty()
