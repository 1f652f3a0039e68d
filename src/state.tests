import ./samples { zone_of }

// Returns whether the store would save this edit, at the start of a wait of an hour.
fn is_allowed(make_edit: fn(edit State) fails Refusal) -> Bool {
  var waiting = Move(zone_of([`a TXT "old"`])), before = State {}
  waiting.advance(zone_of([]), [], Moment.epoch())
  waiting.mark_written(Moment.epoch())
  before.moves.put("example.com", waiting)

  var after = copy before, tx = saved_state.fake_tx("", Moment.epoch())
  make_edit(edit after)
  saved_state.run_rules(before, after, edit tx)
  tx.broken_rule is none
}

test "the store refuses a change that drops a wait" {
  expect is_allowed(state => state.move_to_edit(samples.origin()).set_draft(zone_of([])))
  expect not is_allowed(state => { _ = state.moves.remove("example.com") })
  expect not is_allowed(state => { state.moves.put("example.com", Move(zone_of([]))) })
}
