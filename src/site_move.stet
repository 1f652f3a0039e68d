// The `move` command, which gives a site new addresses and leaves its mail at the old ones.
import addr { Addr }
import ./destinations
import ./edits { Edited }
import ./lookup
import ./mail
import ./mail_names
import ./move { Move }
import ./names { Name }
import ./other_mail
import ./records { Record, Value }
import ./refusal { Refusal }
import ./services { Resolver }
import ./spf
import ./state { State }
import ./zone { Zone }

// The changes are made in the order that they're safe in, so the site's own addresses come last.
pub fn apply(move: Move, saved: State, site: Name, addresses: [Addr]) -> Edited {
  // The site gets exactly the given addresses.
  claim if succeeds {
    every address: Addr {
      lists(result.draft, site, :address(address)) == addresses.has(address)
    }
  }

  // Every record that the four steps aren't about stays.
  claim if succeeds {
    hosts = mail_names.under(move.draft.origin())
    every record in move.draft.tree.listing().records {
      lists(result.draft, record.name, record.value)
        or (record.value is :address(_) | :alias(_)
          and (record.name == site or hosts.has(record.name)))
        or mail_host(record) is not none
        or spf.policy(record.value) is not none
    }
  }

  check_site(move, site)
  draft = move.draft
  old_addresses = own_addresses(move.live, site)
  staying = with_addresses(draft, [site], old_addresses)

  var prepared = with_addresses(staying, followers(staying, site), old_addresses)
  spec pinned = mail_names.under(draft.origin())
  prove keeps_all_but_hosts(draft, prepared, site, pinned)
  routes = prepared.records().filter(record => is_route_to(prepared, record, site))
  var notes = List<Text>(), repointed = List<Record>(), successors = Map<Name, Name>()
  if not routes.is_empty() {
    host = old_host(prepared, old_addresses)
    prepared = with_addresses(prepared, [host], old_addresses)
    repointed = routes.map(record => Record { ..record, value: record.value.with_host(host) })
    for replaced in routes.filter_map(record => record.value.host()) { successors[replaced] = host }
    notes.push("NOTE: mail programs that use {site} should use {host}")
  }

  prove keeps_all_but_hosts(draft, prepared, site, pinned)
  check_nothing_is_lost(staying, prepared)
  kept = prepared.records()
    .filter(record => not routes.has(record) and not locates(record, [site]))
    .map(record => spf.spell_out(record, old_addresses, name => leads_to(prepared, name, site)))
  prove every record in prepared.tree.listing().records {
    kept.has(record)
      or locates(record, [site])
      or mail_host(record) is not none
      or spf.policy(record.value) is not none
  }

  moved = rebuilt(draft, kept + repointed + address_records(draft, site, addresses))
  check_other_zones(move, saved, site, moved, successors)
  Edited { draft: moved, notes }
}

spec fn lists(served: Zone, name: Name, value: Value) -> Bool {
  any record in served.tree.listing().records { record.name == name and record.value == value }
}

spec fn keeps_all_but_hosts(before: Zone, after: Zone, site: Name, hosts: [Name]) -> Bool {
  every record in before.tree.listing().records {
    lists(after, record.name, record.value)
      or (record.value is :address(_) | :alias(_)
        and (record.name == site or hosts.has(record.name)))
  }
}

fn rebuilt(served: Zone, listed: [Record]) -> Zone {
  claim if succeeds {
    result.origin() == served.origin() and every name: Name, value: Value {
      lists(result, name, value)
        == any record in listed { record.name == name and record.value == value }
    }
  }

  served.with_records(listed)
}

fn check_site(move: Move, site: Name) {
  if mail_names.under(move.live.origin()).has(site) {
    fail Refusal("{site} is a mail name, which move leaves behind; use: set")
  }

  if site.is_wildcard() { fail Refusal("a wildcard can't be moved; use: set") }
  if own_addresses(move.live, site).is_empty() {
    fail Refusal("{site} has no live addresses of its own")
  }

  if own_addresses(move.draft, site).is_empty() {
    fail Refusal("{site} has no addresses of its own in the draft")
  }
}

// A wildcard's addresses don't count, and nor does a delegation's glue.
fn own_addresses(served: Zone, name: Name) -> List<Addr> {
  if served.tree.source_of(name) != :node(name) { return [] }
  served.tree.records_at(name)
    .filter_map(record => if record.value is :address(address) { address } else { none })
}

// Gives each host just these addresses, in place of any addresses or alias that it has.
fn with_addresses(served: Zone, hosts: [Name], addresses: [Addr]) -> Zone {
  claim if succeeds {
    result.origin() == served.origin() and every record in served.tree.listing().records {
      locates(record, hosts) or lists(result, record.name, record.value)
    }
  }

  kept = served.records().filter(record => not locates(record, hosts))
  rebuilt(served, kept + hosts.flat_map(host => address_records(served, host, addresses)))
}

fn locates(record: Record, hosts: [Name]) -> Bool {
  record.value is :address(_) | :alias(_) and hosts.has(record.name)
}

fn address_records(served: Zone, name: Name, addresses: [Addr]) -> List<Record> {
  addresses.map(address => {
    value = Value.address(address)
    replaced = served.tree.records_at(name)
      .first_where(record => edits.replaces(value.kind(), record.kind()))
    Record { name, lifetime: replaced?.lifetime else edits.default_lifetime, value }
  })
}

fn leads_to(served: Zone, name: Name, site: Name) -> Bool {
  (lookup.aliases_from(served, name).last() else name) == site
}

// Returns the mail names that would follow the site, and that no other mail name would hold back.
fn followers(served: Zone, site: Name) -> List<Name> {
  claim every name in result { mail_names.under(served.origin()).has(name) }

  all = mail_names.under(served.origin())
  all.filter(name => {
    leads_to(served, name, site)
      and not lookup.aliases_from(served, name).any(step => all.has(step))
  })
}

fn is_route_to(served: Zone, record: Record, site: Name) -> Bool {
  mail_host(record) is some(host) and leads_to(served, host, site)
}

fn mail_host(record: Record) -> Name? {
  if record.kind() is :mx or mail_names.is_service(record) { record.value.host() } else { none }
}

fn old_host(served: Zone, old_addresses: [Addr]) -> Name {
  claim if succeeds {
    mail_names.under(served.origin()).has(result)
      or every record in served.tree.listing().records { record.name != result }
  }

  usual = names.parse("mail", served.origin())
  is_missing = served.tree.source_of(usual) is :missing
  if is_missing or own_addresses(served, usual) == old_addresses { return usual }

  var number = 2
  loop {
    name = names.parse("mail{number}", served.origin())
    if not served.tree.nodes.has(name) { return name }
    number += 1
  }
}

// A new host hides a wildcard from itself and the names under it, and one that was an alias no
// longer has its target's MX records. No step of a move makes up for that.
fn check_nothing_is_lost(before: Zone, after: Zone) {
  hosts = before.records().filter_map(record => mail_host(record))
  for host in Set.of(hosts + mail_names.under(before.origin())) {
    if destinations.has_moved(host, before, after) {
      fail Refusal(
        "the mail host {host} relies on a wildcard that this would hide; "
          + "give it addresses of its own first"
      )
    }
  }

  var from = Resolver(before, before), to = Resolver(after, after), mixed = Resolver(before, after)
  for service in services.between(before, after).filter(each => each.role is :spf) {
    (was, now) = (from.follow(service)[0].certain, to.follow(service)[0].certain)
    is_kept = was.is_empty() or mixed.follow(service).all(reach => {
      services.covers(reach.certain, was) and services.covers(now, reach.possible)
    })

    if not is_kept {
      fail Refusal(
        "the SPF record at {service.name} wouldn't keep its addresses; "
          + "change its a: or mx: terms first"
      )
    }
  }
}

// A move can't change another zone's records, so it can't hold back the MX hosts that rely on them.
// `successors` has the host that takes over from each of this zone's that was replaced.
fn check_other_zones(
  move: Move,
  saved: State,
  site: Name,
  moved: Zone,
  successors: Map<Name, Name>,
) {
  var next = copy move
  next.set_draft(moved)
  others = saved.mail_neighbors(next)
  (was, now) = (other_mail.detours(move.draft, others), other_mail.detours(moved, others))

  var own = Map<Name, List<(Name, Name)>>()  // By the zone that they lead into.
  for host in mail.mx_hosts(move.draft) {
    successor = successors.get(host) else host
    detour = now.get(successor) else was.get(host) else continue
    own.get_or_insert(detour.zone, []).push((host, successor))
  }

  for other in others {
    var hosts = mail.mx_hosts(other).map(host => (host, host))
    if own.get(other.origin()) is some(more) { hosts.extend(more) }
    for (host, successor) in hosts {
      way = other_mail.detour(other, moved, successor).addresses
      found = Set.of(destinations.of_addresses(successor, way))
      if found == destinations.of_host_across(other, move.live, host) { continue }

      // A change that an earlier edit made, away from the site, isn't the move's doing.
      if (way.v4.via.last() else successor) == site
          or found != destinations.of_host_across(other, move.draft, host) {
        fail Refusal(
          "the mail host {host} would change its addresses, "
            + "because of {other.origin().plain()}'s records; change those first"
        )
      }
    }
  }
}
