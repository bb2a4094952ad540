test "an account can send 100 letters a day, whatever others have sent" {
  (today, tomorrow) = (time.date(Moment.epoch()), time.date(Moment.epoch() + 24h))
  var db = state.empty_state()
  for _ in 0..100 { count_letter(edit db, "wren", today) }

  expect count_letter(edit db, "wren", today) fails e and e.message.contains("Try again tomorrow")
  count_letter(edit db, "cora", today)
  count_letter(edit db, "wren", tomorrow)
}
