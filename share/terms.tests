import ./sample_terms { clock, drive_time, span }

fn slot(weekday: Weekday, text: Str) -> Slot { Slot { weekday, minute: minute_of(clock(text)) } }

test "the hours take in their first minute, and end before their last" {
  covered = ["05:59", "06:00", "09:59", "10:00", "14:59", "15:00", "18:59", "19:00"].filter(
    text => drive_time(5).covers(:friday, minute_of(clock(text)))
  )
  expect covered == ["06:00", "09:59", "15:00", "18:59"]
  expect not drive_time(5).covers(:saturday, 7 * 60)
}

test "hours can run until midnight" {
  late = Terms { ..drive_time(5), hours: [span("22:00", "00:00")] }
  expect late.covers(:monday, 23 * 60 + 59) and not late.covers(:tuesday, 0)
}

test "the room in a week allows for the gap, even from one stretch of hours to the next" {
  expect drive_time(5).room() == 5 * 16
  expect Terms { ..drive_time(5), gap: 13 * 60 }.room() == 5
}

test "the slots that are left begin at the next time that's covered" {
  expect drive_time(5).slots_from(slot(:friday, "18:10"))
    == [slot(:friday, "18:10"), slot(:friday, "18:40")]
  expect drive_time(5).slots_from(slot(:thursday, "19:00"))[0] == slot(:friday, "06:00")
  expect drive_time(5).slots_from(slot(:friday, "19:00")).is_empty()
}
