// Where mail for a name goes (RFC 5321, section 5.1).
import ./lookup { Resolution }
import ./names { Name }
import ./records { Value }
import ./tree { Place }
import ./zone { Zone }

pub data Addresses { v4: Resolution, v6: Resolution }

pub data Exchanger {
  preference: u16,
  host: Name,
  addresses: Addresses,
  detour: Frozen<Detour>? = none,  // It's shared, since hundreds of names may have this host.
}

// The whole way from an MX host that leads into another imported zone.
pub data Detour { zone: Name, addresses: Addresses, comes_back: Bool }

// A zone's detours, by MX host.
pub type Detours = Map<Name, Frozen<Detour>>

// A route includes the aliases on the way, since a sender may remember some steps and not others.
pub type Route =
  | exchangers(via: List<Name>, all: List<Exchanger>)
  | fallback(Addresses)    // With no MX record, mail goes to the name's own address.
  | elsewhere(Resolution)  // An alias or a delegation leaves it to another zone.
  | nowhere

// Returns the names that have MX records of their own.
pub fn mx_owners(served: Zone) -> List<Name> {
  claim every record in served.tree.listing().records {
    if record.kind() is :mx { result.has(record.name) }
  }

  served.tree.nodes.filter_map((name, node) => {
    if node.any(record => record.kind() is :mx) { name } else { none }
  })
}

// Returns the names that are meant to get mail.
pub fn domains(served: Zone) -> Set<Name> { Set.of([served.origin()] + mx_owners(served)) }

// Returns the hosts that a zone's MX records name.
pub fn mx_hosts(served: Zone) -> List<Name> {
  var found = Set<Name>()
  for _, node in served.tree.nodes {
    for record in node {
      if record.value is :mail(_, host) { found.add(host) }
    }
  }

  found.keys()
}

pub fn route(served: Zone, place: Place, detours: Detours) -> Route {
  // **Routes.** It's the route that the zone's file gives, for any name in that place.
  claim every name: Name {
    if served.tree.spec_place(name) == place { served.tree.listing().routes(name, result) }
  }

  claim if place is :outside {
    result is :elsewhere(mx) and mx.via.is_empty() and mx.outcome is :outside
  }

  claim if result is :exchangers(_, all) {
    every each in all { each.detour == detours.get(each.host) }
  }

  mx = lookup.resolve_at(served, place, :mx)
  match mx.outcome {
    :found(values) => :exchangers(mx.via, values.map(value => exchanger(served, value, detours)))
    :no_records => {
      own = addresses(served, place)
      if own.v4.outcome is :found(_) or own.v6.outcome is :found(_) {
        :fallback(own)
      } else {
        :nowhere
      }
    }
    :delegated(_) | :outside => :elsewhere(mx)
    :no_name => :nowhere
  }
}

fn exchanger(served: Zone, value: Value, detours: Detours) -> Exchanger {
  claim value == :mail(result.preference, result.host)
  claim served.tree.listing().locates(result.host, result.addresses)
  claim result.detour == detours.get(result.host)

  :mail(preference, host) = value else panic("an MX lookup finds MX records")
  own = addresses(served, served.tree.place(host))
  Exchanger { preference, host, addresses: own, detour: detours.get(host) }
}

pub fn host_of(value: Value) -> Name {
  :mail(_, host) = value else panic("an MX lookup finds MX records")
  host
}

fn addresses(served: Zone, place: Place) -> Addresses {
  claim every name: Name {
    if served.tree.spec_place(name) == place { served.tree.listing().locates(name, result) }
  }

  Addresses {
    v4: lookup.resolve_for_mail(served, place, :a),
    v6: lookup.resolve_for_mail(served, place, :aaaa),
  }
}

pub fn route_for(served: Zone, name: Name, detours: Detours = Map()) -> Route {
  claim served.tree.listing().routes(name, result)

  route(served, served.tree.place(name), detours)
}
