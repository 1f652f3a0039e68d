import random
import ./model
import ./plan
import ./records { Kind, Record }
import ./samples { moving, zone_of }

fn at(seconds: Int) -> Moment { Moment.from_seconds(1_800_000_000 + seconds) }

// Returns a move whose day-long lifetime was shortened at 0, in a file that was written at 50.
fn shortened() -> Move {
  var move = Move(zone_of([`a 1d TXT "old"`]))
  move.advance(zone_of([`a 60 TXT "old"`]), [], [], at(0))
  move.mark_written(at(50))
  move
}

test "the old lifetime is waited out, from when the file was written" {
  var move = shortened()
  stage = zone_of([`a 60 TXT "new"`])
  expect move.advance(stage, [], [], at(each(-5, 110, 86_449))) fails :too_early(_)
  move.advance(stage, [], [], at(86_450))
  expect move.live.value == stage and move.wait == 60
}

test "neither a new draft nor a clock that's set back shortens the wait" {
  var move = shortened()
  move.set_draft(zone_of([`a 0 TXT "old"`]))
  expect move.request_file()
  move.mark_written(at(-9_000))
  expect move.safe_at == at(86_450)
}

test "no stage follows one whose file isn't written, however late it is" {
  var move = shortened()
  expect move.request_file()
  expect move.advance(zone_of([]), [], [], at(1_000_000_000)) fails :unwritten
}

test "each mail change needs a confirmation of that very change" {
  var move = Move(zone_of(["@ MX 1 old.net.", "a MX 1 old.org."]))
  stage = zone_of(["@ MX 1 new.net.", "a MX 1 new.org."])
  needed = mail_changes.between(move.live, stage)
  others = mail_changes.between(move.live, zone_of(["@ MX 1 new.net.", "a MX 1 other.org."]))
  for confirmed in [needed[..0], needed[..1], needed[1..], others[..]] {
    expect move.advance(stage, [], confirmed, at(0)) fails :unconfirmed_mail(_)
  }

  move.advance(stage, [], needed.reversed(), at(0))
  expect move.live.value == stage
}

test "a lifetime that was shortened elsewhere is waited out, from the refresh" {
  var move = moving(zone_of([`a 1d TXT "old"`]), zone_of([`a 1d TXT "new"`]))
  move.refresh(zone_of([`a 60 TXT "old"`]), at(50))
  expect move.check_is_quiet(at(86_449)) fails :too_early(_)
  move.check_is_quiet(at(86_450))
}

test "a refresh during a wait can lengthen it, but never shortens it" {
  var move = shortened()
  move.refresh(zone_of([`a 60 TXT "other"`]), at(100))
  expect move.safe_at == at(86_450) and move.wait == 86_400
  move.refresh(zone_of([`a 60 TXT "other"`, `b TXT "new"`]), at(86_000))
  expect move.safe_at == at(86_900)
}

test "pasting what's live changes nothing, before a stage or after one" {
  before = each(moving(zone_of([`a TXT "old"`]), zone_of([`a TXT "new"`])), shortened())
  var move = copy before
  move.refresh(before.live, at(100_000))
  expect move == before
}

test "a refresh waits for the last stage's file" {
  var move = shortened()
  expect move.request_file()
  expect move.refresh(zone_of([]), at(1_000_000_000)) fails Obstacle.unwritten
}

test "a paste's serial may stand still or wrap around, but not fall behind" {
  (live, pasted, is_taken) =
    each((41, 41, true), (41, 40, false), (4_294_967_295, 0, true), (0, 4_294_967_295, false))
  plain = zone_of([])
  var move = Move(plain.with_soa(records.Soa { ..plain.soa, serial: u32(live) }))
  paste = zone_of([`a TXT "x"`]).with_soa(records.Soa { ..plain.soa, serial: u32(pasted) })
  move.refresh(paste, at(0)) catch _ {}
  expect (move.live.value == paste) == is_taken
}

test "a paste that can't share a zone with the draft's edits is refused, and changes nothing" {
  many = List.filled_by(999, n => "n{n} A 192.0.2.1").join("\n")
  (edited, pasted) = each(
    ("a CNAME b", `a TXT "x"`),
    (`a TXT "x"`, "a CNAME b"),
    ("a CNAME b", "b CNAME a"),
    ("a CNAME x.b", "*.b CNAME a"),
    ("a A 192.0.2.1", many[..]),
  )
  before = moving(zone_of([]), zone_of([edited]))
  var move = copy before
  expect move.refresh(zone_of([pasted]), at(0)) fails Refusal { .. }
  expect move == before
}

test "a paste that only clashes with the way back is taken, and bars that until the clash has gone" {
  var move = moving(zone_of(["a CNAME b"]), zone_of(["a A 192.0.2.1"]))
  stage = zone_of(["a 60 A 192.0.2.1"])
  move.advance(stage, [], mail_changes.between(move.live, stage, []), at(0))
  move.mark_written(at(0))

  move.refresh(zone_of(["a 60 A 192.0.2.1", `a TXT "x"`]), at(0))
  expect move.draft == zone_of(["a A 192.0.2.1", `a TXT "x"`])
  expect move.way_back() fails Refusal { .. }

  move.refresh(stage, at(0))
  expect move.way_back() == zone_of(["a CNAME b"])
}

test "a paste that has all of the draft ends the move" {
  var move = shortened()
  move.set_draft(zone_of([`a TXT "new"`]))
  move.refresh(zone_of([`a TXT "new"`]), at(100))
  expect move.is_finished() and move.way_back() == zone_of([`a TXT "new"`])
}

// Returns the zone with one record dropped or a few added, under the same SOA.
fn varied(edit rng: random.Rng, served: Zone) -> Zone {
  var lines = served.records().map(record => "{record}")
  if rng.below(2) == 0 { _ = lines.remove(rng.below(lines.size)) }
  for line in samples.mail_lines(edit rng).first_items(2) {
    lines.push(samples.Line { ..line, span: samples.Span.all[rng.below(3)] }.written())
  }

  samples.accepted(lines).with_soa(served.soa)
}

// A plain reading of NOTES.md's rule for a refresh, a set at a time.
fn plainly_refreshed(own: [Record], live: [Record], pasted: [Record]) -> Set<Record> {
  var found = Set<Record>()
  for met in own + pasted {
    sets = [own, live, pasted].map(listed => {
      listed.filter(record => record.name == met.name and record.kind() == met.kind())
    })

    found.extend(if sets[0] == sets[1] { sets[2] } else { sets[0] })
  }

  found
}

// A zone that was served until this time.
data Served { listed: List<Record>, until: Moment }

// Expects a plain resolver to remember nothing by the safe time that isn't still the answer.
fn expect_no_stale_answer(history: [Served], move: Move) {
  live = move.live.records()
  for past in history {
    for name in samples.names_around(past.listed + live) {
      for kind in Kind.all {
        (was, current) = (model.ask(past.listed, name, kind), model.ask(live, name, kind))
        if past.until + Duration.from_seconds(was.lifetime) > move.safe_at {
          expect (was.status, was.values) == (current.status, current.values)
        }
      }
    }
  }
}

// Expects a refresh to go as the plain reading does, and every later stage to keep what it brought.
fn expect_a_refresh(edit move: Move, pasted: Zone, now: Moment) {
  before = copy move
  draft = plainly_refreshed(before.draft.records(), before.live.records(), pasted.records())
  move.refresh(pasted, now) catch _ {
    expect move == before
    expect pasted.with_records(draft.keys()) fails Refusal { .. }
    return
  }

  expect move.live.value == pasted and Set.of(move.draft.records()) == draft
  expect Set.of(move.start.records)
    == if move.is_finished() {
      draft
    } else {
      plainly_refreshed(before.start.records, before.live.records(), pasted.records())
    }

  for stage in plan.stages(move.live, move.draft) {
    for record in pasted.records() {
      (name, kind) = (record.name, record.kind())
      if pasted.record_set(name, kind) == move.draft.record_set(name, kind) {
        expect stage.zone.values(name, kind).has(record.value)
      }
    }
  }
}

test "in any run of edits, stages and refreshes, nothing is lost and no wait is too short" (
  seed: u32,
) {
  set_time_limit(120s)
  var rng = random.new(seed), history = List<Served>(), now = at(0)
  var move = Move(varied(edit rng, zone_of([])))
  for _ in 0..12 {
    served = move.live.records()
    match rng.below(3) {
      0 => move.set_draft(varied(edit rng, move.draft))
      1 => expect_a_refresh(edit move, varied(edit rng, move.live), now)
      else => {
        stage = (plan.next_stage(move.live, move.draft) else continue).zone
        now = max(now, move.safe_at)
        move.advance(stage, [], mail_changes.between(move.live, stage, []), now)
        move.mark_written(now)
      }
    }

    if move.live.records() != served { history.push(Served { listed: served, until: now }) }
    expect_no_stale_answer(history, move)
    now += Duration.from_seconds(rng.below(600))
  }
}
