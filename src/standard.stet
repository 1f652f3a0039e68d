// What a zone file means, by RFC 1034, RFC 2308, RFC 4592 and RFC 5321. This is only for claims. It
// reads the file's flat list of records, and must never call the code that it judges.
import ./lookup { Content, Resolution }
import ./mail { Addresses, Route }
import ./names { Name }
import ./records { Kind, Record, Soa, Value }
import ./tree { Source }

pub spec data Listing { origin: Name, records: List<Record> }

pub spec fn Listing.at(self, name: Name) -> [Record] {
  @records.filter(record => record.name == name)
}

pub spec fn Listing.has_name(self, name: Name) -> Bool {
  name.is_at_or_under(@origin) and any record in @records { record.name.is_at_or_under(name) }
}

// The highest name with NS records on the way down from the origin to this one.
pub spec fn Listing.delegation(self, name: Name) -> Name? {
  decreases name.path.size

  if name == @origin { return none }
  above = name.parent() else return none
  if @delegation(above) is some(cut) { return cut }
  if any record in @at(name) { record.kind() is :ns } { name } else { none }
}

pub spec fn Listing.closest_encloser(self, name: Name) -> Name {
  decreases name.path.size

  if @has_name(name) { return name }
  above = name.parent() else return name
  @closest_encloser(above)
}

pub spec fn Listing.source(self, name: Name) -> Source {
  if not name.is_at_or_under(@origin) { return :outside }
  if @delegation(name) is some(cut) { return :delegated(cut) }
  if @has_name(name) { return :node(name) }
  wildcard = @closest_encloser(name).spec_wildcard()
  if @has_name(wildcard) { :node(wildcard) } else { :missing }
}

// The records in the reply to a question.
pub spec fn Listing.reply(self, name: Name, kind: Kind) -> [Record] {
  match @source(name) {
    :node(owner) if @alias_at(owner) is some(alias) => [alias]
    :node(owner) => @at(owner).filter(record => record.kind() == kind)
    :delegated(cut) => @at(cut).filter(record => record.kind() == :ns)
    :missing | :outside => []
  }
}

// Each name server, and then the addresses that this zone gives for it.
pub spec fn Listing.referral(self, servers: [Value]) -> [Value] {
  servers.flat_map(server => [server] + @glue(server))
}

pub spec fn Listing.glue(self, server: Value) -> [Value] {
  :name_server(host) = server else return []
  owner = if @source(host) is :node(found) { found } else { host }
  @at(owner).filter(record => record.value is :address(_)).map(record => record.value)
}

pub spec fn Listing.alias_at(self, owner: Name) -> Record? {
  at = @at(owner).find_where(record => record.value is :alias(_)) else return none
  @at(owner)[at]
}

// The name that a lookup of this one is sent on to.
pub spec fn Listing.next_name(self, name: Name) -> Name? {
  :node(owner) = @source(name) else return none
  alias = @alias_at(owner) else return none
  if alias.value is :alias(target) { target } else { none }
}

pub spec fn Listing.answers(self, name: Name, kind: Kind, content: Content) -> Bool {
  opaque

  if kind is not :cname and @next_name(name) is some(target) { return content == :alias(target) }
  :final(outcome) = content else return false
  values = @reply(name, kind).map(record => record.value)
  match @source(name) {
    :outside => outcome is :outside
    :missing => outcome is :no_name
    :delegated(_) => outcome is :delegated(servers) and servers == @referral(values)
    :node(_) if values.is_empty() => outcome is :no_records
    :node(_) => outcome is :found(all) and all == values
  }
}

// Whether a resolver may remember the reply for just this long.
pub spec fn Listing.lasts(self, soa: Soa, name: Name, kind: Kind, seconds: Int) -> Bool {
  opaque

  if @source(name) is :outside { return seconds == 0 }
  if @reply(name, kind).is_empty() { return seconds == min(soa.lifetime, soa.minimum) }
  every record in @reply(name, kind) { record.lifetime == seconds }
}

// Whether each name is sent on to the next, and the last has the outcome.
pub spec fn Listing.resolves(self, name: Name, kind: Kind, found: Resolution) -> Bool {
  opaque

  @is_chain(name, kind, found.via)
    and @answers(found.via.last() else name, kind, :final(found.outcome))
}

pub spec fn Listing.is_chain(self, name: Name, kind: Kind, via: [Name]) -> Bool {
  every at, target in via {
    @answers(if at == 0 { name } else { via[at - 1] }, kind, :alias(target))
  }
}

// Whether this is the way that a sender takes with mail for the name.
pub spec fn Listing.routes(self, name: Name, route: Route) -> Bool {
  opaque

  any mx: Resolution { @resolves(name, :mx, mx) and @routes_after(name, mx, route) }
}

pub spec fn Listing.routes_after(self, name: Name, mx: Resolution, route: Route) -> Bool {
  match route {
    :exchangers(via, all) => via == mx.via
      and mx.outcome is :found(values)
      and all.size == values.size
      and every at, each in all {
        values[at] == :mail(each.preference, each.host) and @locates(each.host, each.addresses)
      }
    :fallback(own) => mx.outcome is :no_records and @locates(name, own) and has_address(own)
    :elsewhere(found) => found == mx and mx.outcome is :delegated(_) | :outside
    :nowhere => mx.outcome is :no_name
      or (mx.outcome is :no_records
        and any own: Addresses { @locates(name, own) and not has_address(own) })
  }
}

pub spec fn Listing.locates(self, host: Name, found: Addresses) -> Bool {
  @tells_a_sender(host, :a, found.v4) and @tells_a_sender(host, :aaaa, found.v6)
}

// To a sender, a host that doesn't exist is just one with no records.
pub spec fn Listing.tells_a_sender(self, host: Name, kind: Kind, found: Resolution) -> Bool {
  match found.outcome {
    :no_name => false
    :no_records => @resolves(host, kind, found)
      or @resolves(host, kind, Resolution { ..found, outcome: :no_name })
    else => @resolves(host, kind, found)
  }
}

// Two zones that are served side by side. A name that's in both belongs to the inner one.
pub spec data Pair { one: Listing, other: Listing }

pub spec fn Pair.holder(self, name: Name) -> Listing {
  if not name.is_within(@one.origin) { return @other }
  if not name.is_within(@other.origin) { return @one }
  if @one.origin.is_within(@other.origin) { @one } else { @other }
}

pub spec fn Pair.is_chain(self, name: Name, kind: Kind, via: [Name]) -> Bool {
  every at, target in via {
    @answers(if at == 0 { name } else { via[at - 1] }, kind, :alias(target))
  }
}

pub spec fn Pair.answers(self, name: Name, kind: Kind, content: Content) -> Bool {
  @holder(name).answers(name, kind, content)
}

// A host has no records if it doesn't exist, or if its aliases come back to a name.
pub spec fn Pair.resolves(self, host: Name, kind: Kind, found: Resolution) -> Bool {
  opaque

  last = found.via.last() else host
  is_dead_end = @answers(last, kind, :final(:no_name))
    or any at in 0..found.via.size - 1 { found.via[at] == last }
  @is_chain(host, kind, found.via)
    and (@answers(last, kind, :final(found.outcome))
      or (is_dead_end and found.outcome is :no_records))
}

// Whether the route has each of the other zone's MX records at this name, and its host's addresses.
pub spec fn Pair.routes(self, name: Name, route: Route) -> Bool {
  opaque

  listed = @other.at(name).filter(record => record.kind() == :mx)
  route is :exchangers(_, all) and all.size == listed.size and every at, each in all {
    listed[at].value == :mail(each.preference, each.host)
      and @resolves(each.host, :a, each.addresses.v4)
      and @resolves(each.host, :aaaa, each.addresses.v6)
  }
}

spec fn has_address(found: Addresses) -> Bool {
  found.v4.outcome is :found(_) or found.v6.outcome is :found(_)
}
