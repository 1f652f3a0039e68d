import ./samples { zone_of }

test "the time that's shown is never before the wait is over" {
  now = Moment.from_seconds(1_800_000_000)
  expect deadline(now + 1ms, now) == "at 2027-01-15T08:00:01Z, in 1s"
  expect deadline(now + 60s, now + 1ms) == "at 2027-01-15T08:01:00Z, in 1m"
}

test "the last stage's file and wait are reported, though no stage is left" {
  (now, draft) = (Moment.from_seconds(1_800_000_000), zone_of([`a 60 TXT "x"`]))
  var move = Move(zone_of([`a 1h TXT "x"`]))
  move.set_draft(draft)
  move.advance(draft, [], [], now)
  expect status(move, now + 9h).ends_with("may not be written; use: write")

  move.mark_written(now)
  expect status(move, now + 1h - 1ms).ends_with("old answers expire at 2027-01-15T09:00:00Z, in 1s")
  expect status(move, now + 1h) == "no stage is left, and there's nothing to wait for"
}
