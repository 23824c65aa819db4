test "open days are counted as a calendar would, however far off they are" (timetable: Timetable) {
  since = each(0, 7_000_000_000) + each(0..7)
  var open_days = 0
  for today in since..since + 30 {
    if today > since and not timetable.closed[today % 7] { open_days += 1 }
    expect timetable.open_days_after(since, today) == open_days
  }
}
