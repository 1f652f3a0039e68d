// Plans the stages from the live zone to the draft. No plan is saved. The next stage is always
// worked out afresh from those two, so the draft can be edited in the middle of a move.
import ./expiry
import ./interruptions { Steady }
import ./names { Name }
import ./ordering { Group, Handover }
import ./outages { Outage }
import ./records { Kind, Record, Soa }
import ./strays
import ./zone { Zone }

// Records in transit live this long, so that a switch, or the undoing of one, is soon over.
const short_lifetime = 300

pub table Purpose | title: Str {
  shorten         | "shorten the lifetimes of the answers that will change"
  prepare         | "set up the hosts that mail is moving to"
  reroute         | "switch, but keep the hosts that old mail routes or aliases still lead to"
  untangle        | "switch the mail routes and hosts that can't be kept apart"
  bridge          | "switch, but hold back what would leave a name without an address"
  shield          | "switch, but hold back what would interrupt mail"
  switch          | "switch to the draft's answers"
  settle          | "set the draft's lifetimes"
}

pub data Stage { purpose: Purpose, zone: Zone }

pub fn stages(live: Zone, draft: Zone) -> List<Stage> {
  // **Arrival.** The last stage has exactly the draft's records.
  claim (result.last()?.zone else live).records() == draft.records()
  claim identical(result.first(), next_stage(live, draft))

  var planned = List<Stage>(), current = copy live
  while next_stage(current, draft) is some(stage) {
    invariant identical(current, planned.last()?.zone else live)
    invariant planned.is_empty() or identical(planned.first(), next_stage(live, draft))

    current = stage.zone
    planned.push(stage)
  }

  planned
}

pub fn next_stage(live: Zone, draft: Zone) -> Stage? {
  // There's another stage until the draft is live, and each one changes something.
  claim (result is none) == (live.records() == draft.records())
  claim if result is some(stage) { stage.zone.records() != live.records() }

  // A name server only takes up a file whose serial number has risen.
  claim if result is some(stage) {
    stage.zone.soa == Soa { ..live.soa, serial: live.soa.serial +% 1 }
  }

  // **Nothing drops out.** So a record that a refresh gave both zones is in every later stage.
  claim if result is some(stage) { keeps_shared(stage.zone.records(), live, draft) }

  if live.records() == draft.records() { return none }
  planned = next_in_transit(live, draft)
    else return Stage { purpose: :settle, zone: draft.with_soa(next_soa(live)) }
  bridged = bridge(live, planned, draft) else planned
  shield(live, planned.purpose, bridged.zone, draft) else bridged
}

// Whether the list has each of the draft's records that is live already, for some lifetime.
spec fn keeps_shared(listed: [Record], live: Zone, draft: Zone) -> Bool {
  every record in draft.tree.listing().records {
    if has_value(live.tree.listing().records, record) { has_value(listed, record) }
  }
}

spec fn has_value(listed: [Record], record: Record) -> Bool {
  any kept in listed { kept.name == record.name and kept.value == record.value }
}

// Returns the next stage in mail's order, or none once only lifetimes are left to set.
fn next_in_transit(live: Zone, draft: Zone) -> Stage? {
  claim if result is some(stage) {
    stage.zone.records() != live.records() and stage.zone.soa == next_soa(live)
  }

  claim if result is some(stage) { keeps_shared(stage.zone.records(), live, draft) }

  order = ordering.between(live, draft)
  kept = in_transit(live, draft)
  switched = blend(kept, live, draft, _ => true)
  for purpose in Purpose.all {
    listed = match purpose {
      :shorten => copy kept
      :prepare => blend(kept, live, draft, group => order.early.has(group))
      :reroute => blend(kept, live, draft, group => not order.held.has(group))
      :untangle => blend(kept, live, draft, group => not order.last.has(group))
      :bridge | :shield => continue
      :switch => copy switched
      :settle => break
    }

    if listed == live.records() or (purpose is :reroute | :untangle and listed == switched) {
      continue
    }

    candidate = Zone(live.origin(), next_soa(live), listed) catch _ {
      // A mixture may loop or be over a quota. Its changes then go out with a later stage's.
      if purpose is :prepare | :reroute | :untangle { continue }
      panic("it has the answers of one valid zone or the other")
    }

    if candidate.records() == live.records() { continue }
    if purpose is :prepare | :reroute | :untangle and adds_a_risk(live, candidate, draft) {
      continue
    }

    return Stage { purpose, zone: candidate }
  }

  none
}

// Returns a stage to make instead of the planned one, if that could leave a name with no address.
fn bridge(live: Zone, planned: Stage, draft: Zone) -> Stage? {
  claim if result is some(stage) {
    stage.zone.records() != live.records() and stage.zone.soa == next_soa(live)
  }

  claim if result is some(stage) { keeps_shared(stage.zone.records(), live, draft) }

  at_risk = Set.of(outages.in_stage(live, live, planned.zone, draft))
  if at_risk.is_empty() { return none }

  (for_mail, routes) = mail_order(live, draft, planned.purpose)
  held = for_mail.union(ordering.held_for(ordering.for_sites(live, draft), routes))
  candidate = try partway(live, draft, group => not held.has(group))

  left = Set.of(outages.in_stage(live, live, candidate, draft))
  if left == at_risk or not at_risk.has_all(left) { return none }

  if risks_more(candidate, planned.zone, first => mail_at_risk(live, first, draft)) { return none }

  Stage { purpose: :bridge, zone: candidate }
}

// Returns a stage to make instead of the planned one, if that could interrupt a service. The
// purpose is that of the next stage in mail's order.
fn shield(live: Zone, purpose: Purpose, planned: Zone, draft: Zone) -> Stage? {
  claim if result is some(stage) {
    stage.zone.records() != live.records() and stage.zone.soa == next_soa(live)
  }

  claim if result is some(stage) { keeps_shared(stage.zone.records(), live, draft) }

  if purpose is :shorten { return none }  // No answer changes.

  steady = Steady(live, draft)
  at_risk = steady.interrupted(live, planned)
  if at_risk.is_empty() { return none }

  (for_mail, routes) = mail_order(live, draft, purpose)
  sites = ordering.for_sites(live, draft)
  own = ordering.for_services(live, draft, at_risk.union(steady.interrupted(live, draft)))
  held =
    for_mail.union(ordering.held_for(sites, routes)).union(ordering.held_for(own, routes + sites))

  // The other changes that are free come along, unless that's what would do harm.
  for is_alone in [false, true] {
    candidate = partway(live, draft, group => {
      not held.has(group) and (not is_alone or own.any(each => each.has(group)))
    }) else continue

    left = steady.interrupted(live, candidate)
    if left != at_risk
        and at_risk.has_all(left)
        and not risks_more(candidate, planned, first => troubles_ahead(live, first, draft)) {
      return Stage { purpose: :shield, zone: candidate }
    }
  }

  none
}

// Returns what mail's order holds back from a stage with this purpose, and the routes it keeps to.
fn mail_order(live: Zone, draft: Zone, purpose: Purpose) -> (Set<Group>, List<Handover>) {
  order = ordering.between(live, draft)
  match purpose {
    :prepare | :reroute => (order.held, order.handovers)
    :untangle => (order.last, order.handovers)
    else => (Set(), [])
  }
}

// Returns the stage that makes the changes that are due, if there are any and it's a valid zone.
fn partway(live: Zone, draft: Zone, is_due: fn(Group) -> Bool) -> Zone? {
  claim if result is some(stage) {
    stage.records() != live.records() and stage.soa == next_soa(live)
  }

  claim if result is some(stage) { keeps_shared(stage.records(), live, draft) }

  listed = blend(in_transit(live, draft), live, draft, is_due)
  candidate = Zone(live.origin(), next_soa(live), listed) catch _ { return none }
  if candidate.records() == live.records() { none } else { candidate }
}

fn risks_more<T: Key>(candidate: Zone, planned: Zone, risks: fn(Zone) -> Set<T>) -> Bool {
  found = risks(candidate)
  not found.is_empty() and not risks(planned).has_all(found)
}

// Returns the names whose mail could stray in this stage, or in those that mail's order has after
// it.
fn mail_at_risk(live: Zone, first: Zone, draft: Zone) -> Set<Name> {
  var found = Set<Name>(), before = copy live, stage = copy first
  loop {
    for stray in strays.in_stage(before, stage, draft) { found.extend(stray.names) }
    next = next_in_transit(stage, draft) else return found
    before = replace(edit stage, next.zone)
  }
}

type Trouble = stray(Name) | outage(Outage)

// The same for both mail and sites, with the stages that sites get too.
fn troubles_ahead(live: Zone, first: Zone, draft: Zone) -> Set<Trouble> {
  var found = Set<Trouble>(), before = copy live, stage = copy first
  loop {
    for stray in strays.in_stage(before, stage, draft) {
      for name in stray.names { found.add(:stray(name)) }
    }

    for outage in outages.in_stage(live, before, stage, draft) { found.add(:outage(outage)) }
    next = next_in_transit(stage, draft) else return found
    bridged = bridge(stage, next, draft) else next
    before = replace(edit stage, bridged.zone)
  }
}

// Returns whether it's safe to go straight to the draft, but not by way of this stage.
fn adds_a_risk(live: Zone, between: Zone, draft: Zone) -> Bool {
  is_safe(live, draft, draft)
    and not (is_safe(live, between, draft) and is_safe(between, draft, draft))
}

fn is_safe(before: Zone, stage: Zone, draft: Zone) -> Bool {
  strays.in_stage(before, stage, draft).is_empty()
    and ordering.reversed_aliases(before, stage).is_empty()
}

// Serial numbers wrap around (RFC 1982).
fn next_soa(live: Zone) -> Soa { Soa { ..live.soa, serial: live.soa.serial +% 1 } }

// Returns the live records, with a short lifetime for each whose answers are still to change.
fn in_transit(live: Zone, draft: Zone) -> List<Record> {
  claim keeps_shared(result, live, draft)

  superseded = expiry.superseded_sets(live, draft)
  live.records().map(record => {
    if superseded.has((record.name, record.kind())) { shortened(record) } else { record }
  })
}

// Replaces the kept records that are due to change with the draft's, which get a short lifetime.
fn blend(kept: [Record], live: Zone, draft: Zone, is_due: fn(Group) -> Bool) -> List<Record> {
  claim if keeps_shared(kept, live, draft) { keeps_shared(result, live, draft) }

  coming = draft.records().filter(record => changes_now(record, live, draft, is_due))
  kept.filter(record => not changes_now(record, live, draft, is_due))
    + coming.map(record => shortened(record))
}

fn changes_now(record: Record, live: Zone, draft: Zone, is_due: fn(Group) -> Bool) -> Bool {
  differs(live, draft, record.name, record.kind())
    and is_due(ordering.group_of(live, draft, record.name, record.kind()))
}

fn differs(live: Zone, draft: Zone, name: Name, kind: Kind) -> Bool {
  live.values(name, kind) != draft.values(name, kind)
}

fn shortened(record: Record) -> Record {
  Record { ..record, lifetime: min(record.lifetime, short_lifetime) }
}
