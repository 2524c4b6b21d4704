import ./sample_terms { drive_time, span }

expect week_dates(2983) == "Mar 1 – Mar 7, 2027"
expect week_dates(2974) == "Dec 28 – Jan 3, 2027"
expect billing_period(2974, 2974) == "Dec 28, 2026 – Jan 3, 2027"
expect billing_period(2974, 2983) == "Dec 28, 2026 – Mar 7, 2027"

expect [0, 5, 425, 720, 1439].map(clock)
  == ["12:00 am", "12:05 am", "7:05 am", "12:00 pm", "11:59 pm"]

expect [1, 60, 90].map(gap) == ["1 min", "1 h", "1 h 30 min"]

expect days(drive_time(1)) == "Mon–Fri"
expect days(Terms { ..drive_time(1), days: [:friday, :monday, :wednesday] }) == "Mon, Wed, Fri"

expect hours(drive_time(1)) == "6–10 am, 3–7 pm"

expect hours(Terms { ..drive_time(1), hours: [span("22:00", "00:00"), span("11:30", "13:00")] })
  == "11:30 am–1 pm, 10 pm–midnight"
