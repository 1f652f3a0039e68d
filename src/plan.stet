// Plans the stages from the live zone to the draft. No plan is saved. The next stage is always
// worked out afresh from those two, so the draft can be edited in the middle of a move.
import ./interruptions { Steady }
import ./names { Name }
import ./ordering { Hold, Order }
import ./outages { Outage }
import ./records { Record }
import ./strays
import ./transit { Due, is_a_stage, Transit }
import ./zone { Zone }

pub table Purpose  | title: Str {
  shorten          | "shorten the lifetimes of the answers that will change"
  prepare          | "set up the hosts that mail is moving to"
  reroute          | "switch, but keep the hosts that old mail routes or aliases still lead to"
  untangle         | "switch the mail routes and hosts that can't be kept apart"
  protect_sites    | "switch, but hold back what would leave a name without an address"
  protect_services | "switch, but hold back what would interrupt mail"
  switch           | "switch to the draft's answers"
  settle           | "set the draft's lifetimes"
}

pub data Stage { purpose: Purpose, zone: Zone }

// What the order of stages protects. Each gives way to those before it.
type Concern =
  | mail      // It mustn't stray.
  | sites     // They mustn't be unreachable.
  | services  // Mail names, SRV records and SPF records mustn't be interrupted.

pub fn stages(live: Zone, draft: Zone) -> List<Stage> {
  // **Arrival.** The last stage has exactly the draft's records.
  claim (result.last()?.zone else live).records() == draft.records()
  claim identical(result.first(), next_stage(live, draft))

  var planned = List<Stage>(), current = copy live
  while next_stage(current, draft) is some(stage) {
    invariant identical(current, planned.last()?.zone else live)
    invariant planned.is_empty() or identical(planned.first(), next_stage(live, draft))

    current = stage.zone
    planned.push(stage)
  }

  planned
}

pub fn next_stage(live: Zone, draft: Zone) -> Stage? {
  // There's another stage until the draft is live.
  claim (result is none) == (live.records() == draft.records())
  claim if result is some(stage) { is_a_stage(stage.zone, live, draft) }

  if live.records() == draft.records() { return none }
  next_in_transit(live, draft, :services)
    else Stage { purpose: :settle, zone: draft.with_soa(transit.next_soa(live)) }
}

// Returns the next stage that protects the concerns up to this one, or none once only lifetimes are
// left to set.
fn next_in_transit(live: Zone, draft: Zone, up_to: Concern) -> Stage? {
  claim if result is some(stage) { is_a_stage(stage.zone, live, draft) }

  way = Transit(live, draft)
  if unmixed(way, way.shortened) is some(zone) { return Stage { purpose: :shorten, zone } }

  var (stage, hold) = try next_for_mail(way)

  // allow(may-not-terminate): each concern only looks ahead for those before it.
  if up_to is :sites | :services { stage = protect_sites(way, stage.zone, hold) else stage }
  if up_to is :services { stage = protect_services(way, stage.zone, hold) else stage }
  stage
}

// Returns the next stage in mail's order, and what a stage in its place would have to hold back.
fn next_for_mail(way: Transit) -> (Stage, Hold)? {
  order = ordering.for_mail(way.live, way.draft)
  if mixed_for_mail(way, way.blend(:only(order.early))) is some(zone) {
    return (
      Stage { purpose: :prepare, zone },
      Hold { groups: order.held, handovers: order.handovers },
    )
  }

  switched = way.blend(:all_but(Set()))
  for (purpose, held) in [(Purpose.reroute, order.held), (Purpose.untangle, order.last)] {
    listed = way.blend(:all_but(held))
    if listed != switched and mixed_for_mail(way, listed) is some(zone) {
      return (Stage { purpose, zone }, Hold { groups: held, handovers: order.handovers })
    }
  }

  (Stage { purpose: :switch, zone: try unmixed(way, switched) }, Hold {})
}

fn unmixed(way: Transit, listed: [Record]) -> Zone? {
  way.zone_of(listed) catch _ { panic("it has the answers of one valid zone or the other") }
}

// A mixture may loop or be over a quota. Its changes then go out with a later stage's.
fn mixed(way: Transit, listed: [Record]) -> Zone? {
  way.zone_of(listed) catch _ { return none }
}

fn mixed_for_mail(way: Transit, listed: [Record]) -> Zone? {
  candidate = try mixed(way, listed)
  if adds_a_risk(way.live, candidate, way.draft) { none } else { candidate }
}

// Returns whether it's safe to go straight to the draft, but not by way of this stage.
fn adds_a_risk(live: Zone, between: Zone, draft: Zone) -> Bool {
  is_safe(live, draft, draft)
    and not (is_safe(live, between, draft) and is_safe(between, draft, draft))
}

fn is_safe(before: Zone, stage: Zone, draft: Zone) -> Bool {
  strays.in_stage(before, stage, draft).is_empty()
    and ordering.reversed_aliases(before, stage).is_empty()
}

fn protect_sites(way: Transit, planned: Zone, for_mail: Hold) -> Stage? {
  (live, draft) = (way.live, way.draft)
  zone = try less_harmful(
    way,
    planned,
    gives_way_to: :mail,
    harm: stage => Set.of(outages.in_stage(live, live, stage, draft)),
    choices: _ => [:all_but(for_mail.and_for(ordering.for_sites(live, draft)).groups)],
  )

  Stage { purpose: :protect_sites, zone }
}

fn protect_services(way: Transit, planned: Zone, for_mail: Hold) -> Stage? {
  (live, draft) = (way.live, way.draft)
  steady = Steady(live, draft)
  zone = try less_harmful(
    way,
    planned,
    gives_way_to: :sites,
    harm: stage => steady.interrupted(live, stage),
    choices: at_risk => {
      own = ordering.for_services(live, draft, at_risk.union(steady.interrupted(live, draft)))
      held = for_mail.and_for(ordering.for_sites(live, draft)).and_for(own).groups

      // The other changes that are free come along, unless that's what would do harm.
      [:all_but(held), :only(ordering.groups_in(own).difference(held))]
    },
  )

  Stage { purpose: :protect_services, zone }
}

// Returns a stage to make instead of the planned one, if that does harm. It's the first of the
// choices that does only part of that harm, and brings no new trouble to what it gives way to.
fn less_harmful<T: Key>(
  way: Transit,
  planned: Zone,
  gives_way_to: Concern,
  harm: fn(Zone) -> Set<T>,
  choices: fn(Set<T>) -> List<Due>,
) -> Zone? {
  at_risk = harm(planned)
  if at_risk.is_empty() { return none }

  for due in choices(at_risk) {
    candidate = mixed(way, way.blend(due)) else continue
    left = harm(candidate)
    if left == at_risk or not at_risk.has_all(left) { continue }

    ahead = troubles_ahead(way, candidate, gives_way_to)
    if ahead.is_empty() or troubles_ahead(way, planned, gives_way_to).has_all(ahead) {
      return candidate
    }
  }

  none
}

type Trouble = stray(Name) | outage(Outage)

// Returns what could go wrong for the concerns up to this one, in this stage and in those that they
// alone would have after it.
fn troubles_ahead(way: Transit, first: Zone, up_to: Concern) -> Set<Trouble> {
  var found = Set<Trouble>(), before = copy way.live, stage = copy first
  loop {
    for stray in strays.in_stage(before, stage, way.draft) {
      for name in stray.names { found.add(:stray(name)) }
    }

    if up_to is not :mail {
      for outage in outages.in_stage(way.live, before, stage, way.draft) {
        found.add(:outage(outage))
      }
    }

    next = next_in_transit(stage, way.draft, up_to) else return found
    before = replace(edit stage, next.zone)
  }
}
