import ./samples { zone_of }

fn at(seconds: Int) -> Moment { Moment.from_seconds(1_800_000_000 + seconds) }

// Returns a move whose day-long lifetime was shortened at 0, in a file that was written at 50.
fn shortened() -> Move {
  var move = Move(zone_of([`a 1d TXT "old"`]))
  move.advance(zone_of([`a 60 TXT "old"`]), [], [], at(0))
  move.mark_written(at(50))
  move
}

test "the old lifetime is waited out, from when the file was written" {
  var move = shortened()
  stage = zone_of([`a 60 TXT "new"`])
  expect move.advance(stage, [], [], at(each(-5, 110, 86_449))) fails :too_early(_)
  move.advance(stage, [], [], at(86_450))
  expect move.live.value == stage and move.wait == 60
}

test "neither a new draft nor a clock that's set back shortens the wait" {
  var move = shortened()
  move.set_draft(zone_of([`a 0 TXT "old"`]))
  expect move.request_file()
  move.mark_written(at(-9_000))
  expect move.safe_at == at(86_450)
}

test "no stage follows one whose file isn't written, however late it is" {
  var move = shortened()
  expect move.request_file()
  expect move.advance(zone_of([]), [], [], at(1_000_000_000)) fails :unwritten
}

test "each mail change needs a confirmation of that very change" {
  var move = Move(zone_of(["@ MX 1 old.net.", "a MX 1 old.org."]))
  stage = zone_of(["@ MX 1 new.net.", "a MX 1 new.org."])
  needed = mail.changes(move.live, stage)
  others = mail.changes(move.live, zone_of(["@ MX 1 new.net.", "a MX 1 other.org."]))
  for confirmed in [needed[..0], needed[..1], needed[1..], others[..]] {
    expect move.advance(stage, [], confirmed, at(0)) fails :unconfirmed_mail
  }

  move.advance(stage, [], needed.reversed(), at(0))
  expect move.live.value == stage
}
