// Plans the stages from the live zone to the draft. No plan is saved. The next stage is always
// worked out afresh from those two, so the draft can be edited in the middle of a move.
import ./expiry
import ./names { Name }
import ./ordering
import ./records { Kind, Record, Soa }
import ./zone { Zone }

// Records in transit live this long, so that a switch, or the undoing of one, is soon over.
const short_lifetime = 300

pub table Purpose | title: Str {
  shorten         | "shorten the lifetimes of the answers that will change"
  prepare         | "set up the hosts that mail is moving to"
  reroute         | "switch, but keep the hosts that old mail routes or aliases still lead to"
  switch          | "switch to the draft's answers"
  settle          | "set the draft's lifetimes"
}

pub data Stage { purpose: Purpose, zone: Zone }

pub fn stages(live: Zone, draft: Zone) -> List<Stage> {
  var planned = List<Stage>(), current = copy live
  while next_stage(current, draft) is some(stage) {
    current = stage.zone
    planned.push(stage)
  }

  planned
}

pub fn next_stage(live: Zone, draft: Zone) -> Stage? {
  order = ordering.between(live, draft)
  for purpose in Purpose.all {
    listed = match purpose {
      :shorten => blend(live, draft, _ => false)
      :prepare => blend(live, draft, record => locates(order.early, record, live, draft))
      :reroute => blend(live, draft, record => not locates(order.late, record, live, draft))
      :switch => blend(live, draft, _ => true)
      :settle => draft.records()
    }

    if purpose is :reroute and listed == blend(live, draft, _ => true) { continue }
    candidate = successor(live, listed) catch _ {
      // A mixture may loop or be over a quota. Its changes then go out with a later stage's.
      if purpose is :prepare | :reroute { continue }
      panic("it has the answers of one valid zone or the other")
    }

    if candidate.records() != live.records() { return Stage { purpose, zone: candidate } }
  }

  none
}

// Returns whether the record has to move with the address of one of these hosts. Where a name
// becomes an alias, or stops being one, all of its records do.
fn locates(hosts: Set<Name>, record: Record, live: Zone, draft: Zone) -> Bool {
  hosts.has(record.name)
    and (record.kind() is :a | :aaaa or differs(live, draft, record.name, :cname))
}

// Serial numbers wrap around (RFC 1982).
fn successor(live: Zone, listed: [Record]) -> Zone {
  Zone(live.origin(), Soa { ..live.soa, serial: live.soa.serial +% 1 }, listed)
}

// Takes the sets that are due from the draft, and the others from the live zone. Whatever has
// just changed, or is still to, gets a short lifetime.
fn blend(live: Zone, draft: Zone, is_due: fn(Record) -> Bool) -> List<Record> {
  superseded = expiry.superseded_sets(live, draft)
  var blended = List<Record>()
  for record in live.records() {
    if is_due(record) and differs(live, draft, record.name, record.kind()) { continue }
    is_superseded = superseded.has((record.name, record.kind()))
    blended.push(if is_superseded { shortened(record) } else { record })
  }

  for record in draft.records() {
    if is_due(record) and differs(live, draft, record.name, record.kind()) {
      blended.push(shortened(record))
    }
  }

  blended
}

fn differs(live: Zone, draft: Zone, name: Name, kind: Kind) -> Bool {
  live.values(name, kind) != draft.values(name, kind)
}

fn shortened(record: Record) -> Record {
  Record { ..record, lifetime: min(record.lifetime, short_lifetime) }
}
