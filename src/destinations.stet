// What a host comes to: its addresses, or the name at which another zone takes over.
import ./lookup { Outcome }
import ./mail { Addresses }
import ./names { Name }
import ./other_mail
import ./records { Kind, Value }
import ./zone { Zone }

// A name that's delegated to these servers, or is outside the zone if there are none.
pub data Foreign { name: Name, servers: List<Value> = [] }

pub type Destination =
  | address(Value)
  | foreign_host(Foreign)
  | foreign_domain(Foreign)  // Its MX records decide, so that's not the same place as its address.
  | no_address_of(Kind)      // A sender that has only IPv4, or only IPv6, has no host to try.
  | no_address
  | too_many_aliases

// Returns where an address lookup leads, if it ends at this name.
pub fn of_ending(name: Name, outcome: Outcome) -> List<Destination> {
  match outcome {
    :found(values) => values.map(value => Destination.address(value))
    :delegated(servers) => [:foreign_host(Foreign { name, servers })]
    :outside => [:foreign_host(Foreign { name })]
    :no_records | :no_name => []
  }
}

// Returns what a host comes to by lookups that have been made already.
pub fn of_addresses(host: Name, found: Addresses) -> List<Destination> {
  last = found.v4.via.last() else host
  of_ending(last, found.v4.outcome) + of_ending(last, found.v6.outcome)
}

// Returns all that these hosts come to in one zone.
pub fn of_hosts(served: Zone, hosts: [Name]) -> Set<Destination> {
  var found = Set<Destination>()
  for host in hosts {
    for kind in [Kind.a, Kind.aaaa] {
      resolved = lookup.resolve(served, host, kind)
      found.extend(of_ending(resolved.via.last() else host, resolved.outcome))
    }
  }

  found
}

// Whether a host that came to something no longer comes to just that.
pub fn has_moved(host: Name, before: Zone, after: Zone) -> Bool {
  was = of_hosts(before, [host])
  not was.is_empty() and was != of_hosts(after, [host])
}

// Returns what a host comes to if its aliases may lead back and forth between two zones.
pub fn of_host_across(other: Zone, served: Zone, host: Name) -> Set<Destination> {
  Set.of(of_addresses(host, other_mail.detour(other, served, host).addresses))
}

// Under a delegation, all that's known of a name server is which servers to ask, and its own glue.
pub fn of_name_server(served: Zone, host: Name) -> Set<Destination> {
  last = lookup.aliases_from(served, host).last() else host
  :delegated(cut) = served.tree.source_of(last) else return of_hosts(served, [host])
  servers = served.values(cut, :ns) + served.values(last, :a) + served.values(last, :aaaa)
  Set.of([:foreign_host(Foreign { name: last, servers })])
}
