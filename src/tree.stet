// A zone's records by name, and which of them answer for a given name (RFC 1034 and RFC 4592).
import ./names { Name }
import ./records { Record }

pub type Tree {
  pub readonly origin: Name,

  // A name exists if it or any name under it has a record, so some nodes are empty.
  pub readonly nodes: Map<Name, List<Record>> = Map(),

  // For each name that other servers answer for, the name whose NS records say so.
  delegations: Map<Name, Name> = Map(),
}

// The records have to be within the origin.
pub fn Tree.new(origin: Name, listed: [Record]) -> Tree {
  var built = Tree { origin }
  for record in listed { built.add(record) }

  // Each name comes after its parent, so the highest delegation wins.
  for name in built.nodes.keys().sorted() {
    if name.parent() is some(above) and built.delegations.get(above) is some(cut) {
      built.delegations[name] = cut
    } else if name != origin and built.records_at(name).any(record => record.kind() is :ns) {
      built.delegations[name] = name
    }
  }

  built
}

fn Tree.add(edit self, record: Record) {
  @nodes.get_or_insert(record.name, []).push(record)
  var name = copy record.name
  while name != @origin {
    name = name.parent() else panic("the record is within the origin")
    if @nodes.has(name) { return }
    @nodes[name] = []
  }
}

// Where a name falls. Names in the same place get the same answers.
pub type Place =
  | at(Name)     // It exists.
  | under(Name)  // It doesn't, and this is the nearest name above it that does.
  | outside

pub fn Tree.place(self, name: Name) -> Place {
  claim result == @spec_place(name)

  if @nodes.has(name) { :at(name) } else { @place_under(name) }
}

// Returns the place of the unlisted names directly under this one.
pub fn Tree.place_under(self, name: Name) -> Place {
  claim result == @nearest_listed(name)

  var here = copy name
  while not @nodes.has(here) {
    decreases here.path.size

    here = here.parent() else return :outside
  }

  :under(here)
}

pub spec fn Tree.spec_place(self, name: Name) -> Place {
  if @nodes.has(name) { :at(name) } else { @nearest_listed(name) }
}

pub spec fn Tree.nearest_listed(self, name: Name) -> Place {
  decreases name.path.size

  if @nodes.has(name) { return :under(name) }
  above = name.parent() else return :outside
  @nearest_listed(above)
}

// What answers for a place.
pub type Source =
  | node(Name)       // The records of this name, which may be a wildcard.
  | delegated(Name)  // The other name servers that this name lists.
  | missing
  | outside

pub fn Tree.source(self, place: Place) -> Source {
  match place {
    :outside => :outside
    :at(name) | :under(name) if @delegations.get(name) is some(cut) => :delegated(cut)
    :at(name) => :node(name)
    :under(name) => if @nodes.has(name.wildcard()) { :node(name.wildcard()) } else { :missing }
  }
}

pub fn Tree.records_at(self, name: Name) -> [Record] { @nodes.get(name) else return [] }

// Returns the name that a lookup of this one is sent on to.
pub fn Tree.alias_target(self, name: Name) -> Name? {
  :node(owner) = @source(@place(name)) else return none
  :alias(target) = (try @records_at(owner).first()).value else return none
  target
}

// Whether a lookup of the name is sent on more than this many times.
pub spec fn Tree.is_sent_on_more_than(self, name: Name, times: Int) -> Bool {
  target = @alias_target(name) else return false
  times <= 0 or @is_sent_on_more_than(target, times - 1)
}
