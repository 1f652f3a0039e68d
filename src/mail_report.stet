// Words mail routes, and changes to them.
import ./destinations { Destination, Foreign }
import ./lookup { Outcome }
import ./mail { Addresses, Exchanger, Route }
import ./mail_changes { Change }
import ./names { Name }
import ./same_servers
import ./wording
import ./zone { Zone }

// Says whether mail is affected. The domain's own mail is what a designer most wants to know about.
pub fn headline(live: Zone, draft: Zone, changes: [Change]) -> Text {
  if changes.is_empty() { return "mail goes where it did" }

  origin = live.origin()
  var own = List<Name>(), others = List<Name>(), parts = List<Text>()
  for change in changes {
    if change.other_zone is none { own.extend(change.names) } else { others.extend(change.names) }
  }

  if not own.is_empty() {
    parts.push(if own.has(origin) { origin.plain() } else { own.size.with_noun("name", "names") })
  }

  if not others.is_empty() { parts.push(wording.list(others.map(name => name.plain()))) }
  news = "MAIL CHANGES for {parts.join(" and for ")}"
  if not own.has(origin) { return "{news}, but not for {origin.plain()} itself" }

  news + mark(same_servers.marks_summary(live, draft, changes))
}

fn mark(has_same_servers: Bool) -> Str {
  if has_same_servers { " (same servers)" } else { "" }
}

pub fn change_lines(title: Str, change: Change) -> List<Text> {
  [
    "{title} for {wording.list(change.names)}",
    "  from {route_text(change.before)}",
    "  to   {route_text(change.after)}{mark(change.has_same_servers)}",
  ]
}

pub fn route_text(route: Route) -> Text {
  match route {
    :exchangers(via, all) => path(via) + all.map(each => exchanger_text(each)).join("; ")
    :fallback(own) => "its own address, as it has no MX: {addresses_text(own)}"
    :elsewhere(mx) => path(mx.via) + outcome_text(mx.outcome)
    :nowhere => "nowhere"
  }
}

fn exchanger_text(exchanger: Exchanger) -> Text {
  record = "MX {exchanger.preference} {exchanger.host}"
  if exchanger.host.is_root() { return "{record} (takes no mail)" }  // RFC 7505

  here = "{record} -> {addresses_text(exchanger.addresses)}"
  detour = exchanger.detour else return here
  if not detour.comes_back { return here }

  // What this zone says of a name in a zone inside it is part of the route too.
  start: Text = if exchanger.addresses.v4.outcome is :outside {
    record
  } else {
    "{here}, and by way of {detour.zone.plain()}"
  }

  "{start} -> {addresses_text(detour.addresses)}"
}

// Both lookups follow the same aliases, and end alike unless one of them finds something.
fn addresses_text(addresses: Addresses) -> Text {
  (v4, v6) = (addresses.v4.outcome, addresses.v6.outcome)
  ending = match (v4, v6) {
    (:found(_), :found(_)) => "{outcome_text(v4)}, {outcome_text(v6)}"
    (_, :found(_)) => outcome_text(v6)
    else => outcome_text(v4)
  }

  path(addresses.v4.via) + ending
}

fn outcome_text(outcome: Outcome) -> Text {
  match outcome {
    :found(values) => wording.list(values)
    :no_records | :no_name => "NO ADDRESS"
    :delegated(servers) => "delegated to {wording.list(servers)}"
    :outside => "outside this zone"
  }
}

fn path(via: [Name]) -> Text { via.map(name => "{name} -> ").join("") }

pub fn destinations_text(all: [Destination]) -> Text {
  all
    .filter(each => not (each is :no_address_of(_) and all.has(:no_address)))
    .map(each => destination_text(each))
    .join(" or ")
}

fn destination_text(destination: Destination) -> Text {
  match destination {
    :address(value) => "{value}"
    :foreign_host(host) => foreign_text(host)
    :foreign_domain(domain) => "the mail hosts of {foreign_text(domain)}"
    :no_address_of(kind) => "NO {kind.title()} RECORD"
    :no_address => "NO ADDRESS"
    :too_many_aliases => "TOO MANY ALIASES"
  }
}

fn foreign_text(foreign: Foreign) -> Text {
  if foreign.servers.is_empty() { return "{foreign.name}" }
  "{foreign.name} (delegated to {wording.list(foreign.servers)})"
}
