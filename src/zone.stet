// A zone that keeps the rules on aliases. Drafts and stages are all Zones, and only Zone.new files
// their records.
import ./names { Name }
import ./records { Kind, Lifetime, Record, Soa, Value }
import ./refusal { Refusal }
import ./tree { Tree }

// These quotas keep planning quick. Resolvers give up on long chains of aliases anyway.
pub const max_records = 1_000
const max_names = 2_000
const max_aliases_in_a_row = 16

table max_set_size(kind: Kind) -> Int {
  :txt => 200
  else => 20
}

pub type Zone { pub readonly soa: Soa, pub readonly tree: Tree }
  // **Aliases.** An alias is alone at its name, and following it comes to an end.
  claim every _, node in @tree.nodes { has_sound_aliases(@tree, node) }
  // **Filing.** The tree is a true index of the zone's list of records.
  claim @tree.files(@tree.listing()) and @tree.nodes.has(@tree.origin)
  claim shares_lifetimes(@tree.listing().records)

// Only the records are saved, so a zone that is read back goes through Zone.new too. Making that
// stricter could leave saved zones unreadable.
pub data Saved { origin: Name, soa: Soa, records: List<Record> }

pub Zone is StandIn {
  fn stand_in(self) -> Saved { Saved { origin: @origin(), soa: @soa, records: @records() } }

  fn from_stand_in(take saved: Saved) -> Zone? {
    Zone(saved.origin, saved.soa, saved.records) catch _ { return none }
  }
}

pub fn Zone.new(origin: Name, take soa: Soa, listed: [Record]) -> Zone {
  claim if succeeds { result.tree.origin == origin and result.soa == soa }
  claim if succeeds { is_tidied(result.tree.listing().records, listed) }
  claim if succeeds and shares_lifetimes(listed) {
    every record: Record {
      result.tree.listing().records.has(record) == listed.has(record)
    }
  }

  for record in listed { check_position(origin, record) }
  tidy = tidied(listed)
  if tidy.size > max_records { fail Refusal("a zone has at most {max_records} records") }

  built = Tree(origin, tidy)
  if built.nodes.size > max_names { fail Refusal("a zone has at most {max_names} names") }
  check_sets(built)
  check_aliases(built)
  proof order_is_ignored(built.listing().records, tidy, listed)
  Zone { soa, tree: built }
}

proof fn order_is_ignored(filed: [Record], tidy: [Record], listed: [Record]) {
  require every record: Record { filed.has(record) == tidy.has(record) }
  require is_tidied(tidy, listed) and shares_lifetimes(tidy)
  claim is_tidied(filed, listed) and shares_lifetimes(filed)
}

// Duplicates are dropped. A set's records share a lifetime (RFC 2181), so each gets the longest.
fn tidied(listed: [Record]) -> List<Record> {
  claim is_tidied(result, listed) and shares_lifetimes(result)
  claim if shares_lifetimes(listed) {
    every record: Record { result.has(record) == listed.has(record) }
  }

  var lifetimes = Map<(Name, Kind), Lifetime>()
  for at, record in listed {
    invariant every done in listed[..at] {
      lifetimes.get((done.name, done.kind())) is some(most) and most >= done.lifetime
    }

    invariant if shares_lifetimes(listed) {
      every given in listed {
        if lifetimes.get((given.name, given.kind())) is some(most) { most == given.lifetime }
      }
    }

    edit longest = lifetimes.get_or_insert((record.name, record.kind()), record.lifetime)
    longest = max(longest, record.lifetime)
  }

  var tidy = listed.sorted_by(record => (record.name, Int(record.kind()), "{record.value}"))
  spec in_order = tidy
  prove every record in listed { in_order.has(record) }
  for edit record in tidy {
    record.lifetime = lifetimes.get((record.name, record.kind())) else panic("each set was seen")
  }

  spec shared = tidy
  prove every record in tidy {
    lifetimes.get((record.name, record.kind())) == record.lifetime
  }

  prove is_tidied(tidy, listed) and shares_lifetimes(tidy)
  tidy.dedup()
  proof order_is_ignored(tidy, shared, listed)
  tidy
}

// Whether no record is lost or made up, and no lifetime is shortened.
pub spec fn is_tidied(kept: [Record], listed: [Record]) -> Bool {
  opaque

  (every given in listed {
    any record in kept { stands_for(record, given) }
  })
    and (every record in kept {
      any given in listed { stands_for(record, given) }
    })
}

spec fn stands_for(record: Record, given: Record) -> Bool {
  record.name == given.name and record.value == given.value and record.lifetime >= given.lifetime
}

pub spec fn shares_lifetimes(listed: [Record]) -> Bool {
  opaque

  every one in listed {
    every other in listed {
      if one.name == other.name and one.kind() == other.kind() { one.lifetime == other.lifetime }
    }
  }
}

fn check_position(origin: Name, record: Record) {
  if not record.name.is_within(origin) { fail Refusal("{record.name} is outside {origin}") }
  if record.name.is_wildcard() and record.kind() is :ns {
    fail Refusal("a wildcard can't have NS records")
  }
}

fn check_sets(built: Tree) {
  if not built.records_at(built.origin).any(record => record.kind() is :ns) {
    fail Refusal("{built.origin} needs an NS record, or no name server would load the zone")
  }

  for name, node in built.nodes {
    for kind in Kind.all {
      if node.count(record => record.kind() == kind) > max_set_size(kind) {
        fail Refusal("{name} can have at most {max_set_size(kind)} {kind.title()} records")
      }
    }
  }
}

fn check_aliases(built: Tree) {
  claim if succeeds {
    every _, node in built.nodes { has_sound_aliases(built, node) }
  }

  for name, node in built.nodes { check_node(built, name, node) }
}

spec fn has_sound_aliases(built: Tree, node: [Record]) -> Bool {
  every record in node {
    if record.value is :alias(target) {
      node.size == 1 and not built.is_sent_on_more_than(target, max_aliases_in_a_row - 1)
    }
  }
}

fn check_node(built: Tree, name: Name, node: [Record]) {
  claim if succeeds { has_sound_aliases(built, node) }

  for record in node {
    :alias(target) = record.value else continue
    if node.size > 1 {
      fail Refusal("{name} can't be an alias and have another record too")
    }

    if not ends_within(built, target, max_aliases_in_a_row - 1) {
      fail endless_alias(built, name, target)
    }
  }
}

// Returns whether a lookup of the name is sent on at most this many times.
fn ends_within(built: Tree, name: Name, hops: Size) -> Bool {
  claim result == not built.is_sent_on_more_than(name, hops)

  var here = copy name
  for taken in 0..hops {
    invariant built.is_sent_on_more_than(here, hops - taken)
      == built.is_sent_on_more_than(name, hops)

    here = built.alias_target(here) else return true
  }

  built.alias_target(here) is none
}

// **Alone.** No other line of a zone's file has an alias's name.
pub proof fn an_alias_is_alone(served: Zone, alias: Record) {
  spec listing = served.tree.listing()
  claim if listing.records.has(alias) and alias.value is :alias(_) {
    listing.at(alias.name).size == 1
  }

  tree.finds_the_source(served.tree, listing, alias.name)
}

// **No loops.** That goes for any name that someone asks about, whether it's listed or not.
pub proof fn no_lookup_loops(served: Zone, name: Name) {
  claim not served.tree.is_sent_on_more_than(name, 16)
}

fn endless_alias(built: Tree, name: Name, target: Name) -> Refusal {
  var path: List<Name> = [name], next = copy target
  while not path.has(next) {
    path.push(next)
    next = built.alias_target(next)
      else return Refusal("{name} would start more than {max_aliases_in_a_row} aliases in a row")
  }

  Refusal("aliases would loop: {path.map(step => "{step}").join(" -> ")} -> {next}")
}

pub fn Zone.origin(self) -> read Name { @tree.origin }

// Returns every record but the SOA, in order of name, kind and value.
pub fn Zone.records(self) -> List<Record> {
  claim result == @tree.listing().records

  @tree.nodes.values().flat_map(node => node)
}

pub fn Zone.record_set(self, name: Name, kind: Kind) -> List<Record> {
  @tree.records_at(name).filter(record => record.kind() == kind)
}

pub fn Zone.values(self, name: Name, kind: Kind) -> List<Value> {
  @record_set(name, kind).map(record => record.value)
}

pub fn Zone.has(self, record: Record) -> Bool {
  claim result == @tree.listing().records.has(record)

  @tree.records_at(record.name).has(record)
}

pub fn Zone.with_records(self, listed: [Record]) -> Zone { Zone(@origin(), @soa, listed) }

pub fn Zone.with_soa(self, take soa: Soa) -> Zone { Zone { ..self, soa } }
