import random
import ./plan
import ./samples { zone_of }

// Returns whether the store would save this edit, at the start of a wait of an hour.
fn is_allowed(make_edit: fn(edit State) fails Refusal) -> Bool {
  var waiting = Move(zone_of([`a TXT "old"`])), before = State {}
  waiting.advance(zone_of([]), [], [], Moment.epoch())
  waiting.mark_written(Moment.epoch())
  before.moves.put("example.com", waiting)

  var after = copy before, tx = saved_state.fake_tx("", Moment.epoch())
  make_edit(edit after)
  saved_state.run_rules(before, after, edit tx)
  tx.broken_rule is none
}

test "the store refuses a change that drops a wait" {
  expect is_allowed(state => {
    _ = state.moves.update("example.com", move => move.set_draft(zone_of([])))
  })

  expect not is_allowed(state => { _ = state.moves.remove("example.com") })
  expect not is_allowed(state => { state.moves.put("example.com", Move(zone_of([]))) })
}

test "the store finds every zone whose mail changes, as zones change and go" (seed: u32) {
  var rng = random.new(seed), state = State {}
  domains = ["a.com", "a.a.com", "ba.com", "b.com"]
  for round in 0..2 {
    for domain in domains {
      route = "@ MX 1 {samples.host_in(edit rng, domains)}"
      next = samples.linked_zone(edit rng, domain, domains, route)
      if round > 0 {
        live = state.move_of(next.origin()).live
        all = state.moves.all().values().map(move => move.live).filter(other => other != live)
        expect other_mail.others_changes(live, next, state.mail_users(next.origin()))
          == other_mail.others_changes(live, next, all)
      }

      state.put_move(next.origin(), Move(next))
      if round > 0 and rng.below(4) == 0 { state.forget(next.origin(), Moment.epoch()) }
    }
  }
}

test "the store finds every zone that a stage's own MX hosts lead into" (seed: u32) {
  var rng = random.new(seed), state = State {}
  domains = ["a.com", "a.a.com", "ba.com", "b.com"]
  zones = (domains[..] + ["a.com"]).map(domain => {
    route = "@ MX 1 {samples.host_in(edit rng, domains)}"
    samples.linked_zone(edit rng, domain, domains, route)
  })

  for live in zones[..4] { state.add(live, none) }
  move = samples.moving(zones[0], zones[4])
  all = zones[1..4].map(other => Frozen.of(other))
  for served in [zones[0]] + plan.stages(zones[0], zones[4]).map(stage => stage.zone) {
    expect other_mail.detours(served, state.mail_neighbors(move)) == other_mail.detours(served, all)
  }
}
