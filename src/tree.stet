// A zone's records by name, and which of them answer for a given name (RFC 1034 and RFC 4592).
import ./names { Name }
import ./records { Record }
import ./standard { Listing }

part proofs/tree

pub type Tree {
  pub readonly origin: Name,

  // A name exists if it or any name under it has a record, so some nodes are empty.
  pub readonly nodes: Map<Name, List<Record>> = Map(),

  // For each name that other servers answer for, the name whose NS records say so.
  delegations: Map<Name, Name> = Map(),
}

// The records in the order that a zone file has them.
pub spec fn Tree.listing(self) -> Listing {
  Listing { origin: @origin, records: @nodes.entry_list().flat_map(entry => entry.value) }
}

// Whether each record is filed under its own name, and just the right names exist and are
// delegated.
pub spec fn Tree.files(self, listing: Listing) -> Bool {
  opaque

  @has_nodes_of(listing) and every name: Name {
    @delegations.get(name) == if @nodes.has(name) { listing.delegation(name) } else { none }
  }
}

spec fn Tree.has_nodes_of(self, listing: Listing) -> Bool {
  @origin == listing.origin
    and (every name: Name { @nodes.has(name) == listing.has_name(name) })
    and (every name: Name { @records_at(name) == listing.at(name) })
}

// The records have to be within the origin.
pub fn Tree.new(origin: Name, listed: [Record]) -> Tree {
  spec listing = Listing { origin, records: listed }
  claim result.origin == origin and result.files(result.listing())
  claim every record: Record { result.listing().records.has(record) == listed.has(record) }

  var built = Tree { origin }
  for at, record in listed {
    invariant built.has_nodes_of(Listing { origin, records: listed[..at] })

    proof has_names_above(built, Listing { origin, records: listed[..at] })
    built.add(record)
  }

  built.delegations = built.find_delegations(proof_only(listing))
  proof files_its_own(built, listing)
  built
}

fn Tree.add(edit self, record: Record) {
  proved require @is_connected()
  claim @is_one_more_than(old self, record)

  @add_name(record.name)
  @nodes.get_or_insert(record.name, []).push(record)
}

spec fn Tree.is_one_more_than(self, before: Tree, record: Record) -> Bool {
  @origin == before.origin
    and record.name.is_at_or_under(@origin)
    and (every name: Name {
      @nodes.has(name) == (before.nodes.has(name) or @leads_down_to(name, record.name))
    })
    and @records_at(record.name) == before.records_at(record.name) + [record]
    and (every name: Name {
      name == record.name or @records_at(name) == before.records_at(name)
    })
}

// Adds the name, and those between it and the origin.
fn Tree.add_name(edit self, name: Name) {
  proved require @is_connected()
  claim @origin == old @origin and name.is_at_or_under(@origin)
  claim every other: Name {
    @nodes.has(other) == ((old @nodes).has(other) or @leads_down_to(other, name))
  }

  claim every other: Name { @records_at(other) == (old self).records_at(other) }
  decreases name.path.size

  if @nodes.has(name) { return }

  // allow(deep-input): a name has at most 127 labels.
  if name != @origin {
    @add_name(name.parent() else panic("the record is within the origin"))
  }

  @nodes[name] = []
}

spec fn Tree.leads_down_to(self, high: Name, low: Name) -> Bool {
  low.is_at_or_under(high) and high.is_at_or_under(@origin)
}

spec fn Tree.is_connected(self) -> Bool {
  every low: Name {
    if @nodes.has(low) {
      low.is_at_or_under(@origin) and every high: Name {
        if @leads_down_to(high, low) { @nodes.has(high) }
      }
    }
  }
}

fn Tree.find_delegations(self, listing: ProofOnly<Listing>) -> Map<Name, Name> {
  proved require @has_nodes_of(listing)
  claim every name: Name {
    result.get(name) == if @nodes.has(name) { listing.delegation(name) } else { none }
  }

  proof has_names_above(self, listing)

  // Each name comes after its parent, so the highest delegation wins.
  ordered = @nodes.keys().sorted_by(name => name.path.size)
  var found = Map<Name, Name>()
  for at, name in ordered {
    invariant every other: Name {
      found.get(other) == if ordered[..at].has(other) { listing.delegation(other) } else { none }
    }

    prove @nodes.has(name)
    proof has_parent(self, name)
    prove if name.parent() is some(above) { ordered.has(above) == (name != @origin) }
    prove if name.parent() is some(above) { ordered[..at].has(above) == (name != @origin) }
    if name.parent() is some(above) and found.get(above) is some(cut) {
      found[name] = cut
    } else if name != @origin and @records_at(name).any(record => record.kind() is :ns) {
      found[name] = name
    }

    prove found.get(name) == listing.delegation(name)
  }

  found
}

// Where a name falls. Names in the same place get the same answers.
pub type Place =
  | at(Name)     // It exists.
  | under(Name)  // It doesn't, and this is the nearest name above it that does.
  | outside

pub fn Tree.place(self, name: Name) -> Place {
  claim result == @spec_place(name)

  if @nodes.has(name) { :at(name) } else { @place_under(name) }
}

// Returns the place of the unlisted names directly under this one.
pub fn Tree.place_under(self, name: Name) -> Place {
  claim result == @nearest_listed(name)

  var here = copy name
  while not @nodes.has(here) {
    decreases here.path.size

    here = here.parent() else return :outside
  }

  :under(here)
}

pub spec fn Tree.spec_place(self, name: Name) -> Place {
  if @nodes.has(name) { :at(name) } else { @nearest_listed(name) }
}

pub spec fn Tree.nearest_listed(self, name: Name) -> Place {
  decreases name.path.size

  if @nodes.has(name) { return :under(name) }
  above = name.parent() else return :outside
  @nearest_listed(above)
}

// What answers for a place.
pub type Source =
  | node(Name)       // The records of this name, which may be a wildcard.
  | delegated(Name)  // The other name servers that this name lists.
  | missing
  | outside

pub fn Tree.source(self, place: Place) -> Source {
  claim result == @spec_source(place)

  match place {
    :outside => :outside
    :at(name) | :under(name) if @delegations.get(name) is some(cut) => :delegated(cut)
    :at(name) => :node(name)
    :under(name) => if @nodes.has(name.wildcard()) { :node(name.wildcard()) } else { :missing }
  }
}

// The same for lemmas, which can't suppose that a call of `source` returns.
pub spec fn Tree.spec_source(self, place: Place) -> Source {
  match place {
    :outside => :outside
    :at(name) | :under(name) if @delegations.get(name) is some(cut) => :delegated(cut)
    :at(name) => :node(name)
    :under(name) => if @nodes.has(name.spec_wildcard()) {
      :node(name.spec_wildcard())
    } else {
      :missing
    }
  }
}

// **Wildcards and delegations.** The tree answers each name from the records that the RFCs choose.
pub proof fn finds_the_source(built: Tree, listing: Listing, name: Name) {
  require built.files(listing) and built.nodes.has(built.origin)
  claim built.spec_source(built.spec_place(name)) == listing.source(name)
  claim every owner: Name { built.records_at(owner) == listing.at(owner) }

  finds_the_encloser(built, listing, name)
}

pub fn Tree.source_of(self, name: Name) -> Source { @source(@place(name)) }

pub fn Tree.records_at(self, name: Name) -> [Record] { @nodes.get(name) else return [] }

// Returns the name that a lookup of this one is sent on to.
pub fn Tree.alias_target(self, name: Name) -> Name? {
  :node(owner) = @source(@place(name)) else return none
  :alias(target) = (try @records_at(owner).first()).value else return none
  target
}

// Whether a lookup of the name is sent on more than this many times.
pub spec fn Tree.is_sent_on_more_than(self, name: Name, times: Int) -> Bool {
  target = @alias_target(name) else return false
  times <= 0 or @is_sent_on_more_than(target, times - 1)
}
