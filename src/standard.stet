// What a zone file means, by RFC 1034, RFC 2308, RFC 4592 and RFC 5321. This is only for claims. It
// reads the file's flat list of records, and must never call the code that it judges.
import ./lookup { Answer, Outcome, Resolution }
import ./mail { Addresses, Route }
import ./names { Name }
import ./records { Kind, Record, Soa }
import ./tree { Source }

pub spec data Listing { origin: Name, records: List<Record> }

pub spec fn Listing.at(self, name: Name) -> [Record] {
  @records.filter(record => record.name == name)
}

pub spec fn Listing.has_name(self, name: Name) -> Bool {
  name.is_at_or_under(@origin) and any record in @records { record.name.is_at_or_under(name) }
}

// The highest name with NS records on the way down from the origin to this one.
pub spec fn Listing.delegation(self, name: Name) -> Name? {
  decreases name.path.size

  if name == @origin { return none }
  above = name.parent() else return none
  if @delegation(above) is some(cut) { return cut }
  if any record in @at(name) { record.kind() is :ns } { name } else { none }
}

pub spec fn Listing.closest_encloser(self, name: Name) -> Name {
  decreases name.path.size

  if @has_name(name) { return name }
  above = name.parent() else return name
  @closest_encloser(above)
}

pub spec fn Listing.source(self, name: Name) -> Source {
  if not name.is_at_or_under(@origin) { return :outside }
  if @delegation(name) is some(cut) { return :delegated(cut) }
  if @has_name(name) { return :node(name) }
  wildcard = @closest_encloser(name).wildcard()
  if @has_name(wildcard) { :node(wildcard) } else { :missing }
}
