// Makes the zones that lie between the live one and the draft. plan.stet chooses among them.
import ./expiry
import ./names { Name }
import ./ordering { Group }
import ./records { Kind, Record, Soa }
import ./zone { Zone }

// Records in transit live this long, so that a switch, or the undoing of one, is soon over.
const short_lifetime = 300

pub type Transit {
  pub readonly live: read Zone,
  pub readonly draft: read Zone,

  // The live records, with a short lifetime for each whose answers are still to change.
  pub readonly shortened: List<Record>,
}
  claim keeps_shared(@shortened, @live, @draft)

pub fn Transit.new(live: Zone, draft: Zone) -> Transit {
  superseded = expiry.superseded_sets(live, draft)
  shortened = live.records().map(record => {
    if superseded.has((record.name, record.kind())) { short_lived(record) } else { record }
  })

  Transit { live, draft, shortened }
}

// Which of the draft's changes a stage makes.
pub type Due = only(Set<Group>) | all_but(Set<Group>)

fn Due.has(self, group: Group) -> Bool {
  match self {
    :only(chosen) => chosen.has(group)
    :all_but(held) => not held.has(group)
  }
}

// Replaces the records that are due to change with the draft's, which get a short lifetime.
pub fn Transit.blend(self, due: Due) -> List<Record> {
  claim keeps_shared(result, @live, @draft)

  coming = @draft.records().filter(record => @changes_now(record, due))
  @shortened.filter(record => not @changes_now(record, due))
    + coming.map(record => short_lived(record))
}

fn Transit.changes_now(self, record: Record, due: Due) -> Bool {
  (name, kind) = (record.name, record.kind())
  @live.values(name, kind) != @draft.values(name, kind)
    and due.has(ordering.group_of(@live, @draft, name, kind))
}

fn short_lived(record: Record) -> Record {
  Record { ..record, lifetime: min(record.lifetime, short_lifetime) }
}

// Returns the stage that has these records, or none if they're live already. It fails if they don't
// make a valid zone.
pub fn Transit.zone_of(self, listed: [Record]) -> Zone? {
  claim if succeeds and result is some(stage) and keeps_shared(listed, @live, @draft) {
    is_a_stage(stage, @live, @draft)
  }

  if listed == @live.records() { return none }
  stage = Zone(@live.origin(), next_soa(@live), listed)
  if stage.records() == @live.records() { none } else { stage }
}

// Serial numbers wrap around (RFC 1982).
pub fn next_soa(live: Zone) -> Soa { Soa { ..live.soa, serial: live.soa.serial +% 1 } }

// What every stage has to be. It changes something, its serial rises so that a name server takes it
// up, and nothing drops out. So a record that a refresh gave both zones is in every later stage.
pub spec fn is_a_stage(stage: Zone, live: Zone, draft: Zone) -> Bool {
  stage.tree.listing().records != live.tree.listing().records
    and stage.soa == Soa { ..live.soa, serial: live.soa.serial +% 1 }
    and keeps_shared(stage.tree.listing().records, live, draft)
}

// Whether the list has each of the draft's records that is live already, for some lifetime.
pub spec fn keeps_shared(listed: [Record], live: Zone, draft: Zone) -> Bool {
  every record in draft.tree.listing().records {
    if has_value(live.tree.listing().records, record) { has_value(listed, record) }
  }
}

spec fn has_value(listed: [Record], record: Record) -> Bool {
  any kept in listed { kept.name == record.name and kept.value == record.value }
}
