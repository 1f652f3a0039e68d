// Domain names.
import bytes { Bytes }
import ./refusal { Refusal }

// These limits are RFC 1035's.
const max_label_size = 63
const max_name_size = 253

const label_bytes = ascii_set("abcdefghijklmnopqrstuvwxyz0123456789-_")

// A full name, in lower case. Its path has each label and a dot, from the root down, as in
// "com.example.www.". So it begins with the paths of the names above it, and sorts after them.
pub type Name { pub readonly path: Text }

pub Name is Bytes, Ordered

pub Name is Shown {
  fn text(self) -> Text { "{@plain()}." }
}

pub fn root() -> Name { Name { path: "" } }

// Returns the labels from the root down.
pub fn Name.labels(self) -> List<Str> { @path.split('.').filter(label => not label.is_empty()) }

// The name as people write it, with no final dot.
pub fn Name.plain(self) -> Text { @labels().reversed().join(".") }

pub fn Name.is_root(self) -> Bool { @path.is_empty() }

pub fn Name.parent(self) -> Name? {
  // It drops one label, and only one.
  claim (result is none) == not @path.ends_with(".")
  claim if result is some(found) { found.path.size < @path.size }
  claim if result is some(found) {
    @path.starts_with(found.path)
      and (found.is_root() or found.path.ends_with("."))
      and every at in found.path.size..@path.size - 1 { @path[at] != '.' }
  }

  (above, label) = (try @path.strip_suffix(".")).cut_last('.')
  if label is none { root() } else { Name { path: above + "." } }
}

// A name is within itself.
pub fn Name.is_within(self, other: Name) -> Bool { @path.starts_with(other.path) }

// The same, by way of its parents.
pub spec fn Name.is_at_or_under(self, other: Name) -> Bool {
  claim if result { self == other or @path.size > other.path.size }
  decreases @path.size

  self == other or (@parent() is some(above) and above.is_at_or_under(other))
}

pub proof fn under_is_transitive(low: Name, middle: Name, high: Name) {
  claim if low.is_at_or_under(middle) and middle.is_at_or_under(high) { low.is_at_or_under(high) }
  decreases low.path.size

  if low.parent() is some(above) { under_is_transitive(above, middle, high) }
}

// Of two zones, a name is answered by the nearest one that it's within.
pub fn Name.is_nearer_to(self, origin: Name, other: Name) -> Bool {
  @is_within(origin) and (origin.is_within(other) or not @is_within(other))
}

pub fn Name.is_wildcard(self) -> Bool { @path.ends_with("*.") }

// The wildcard directly under this name.
pub fn Name.wildcard(self) -> Name {
  claim result == @spec_wildcard()

  Name { path: @path + "*." }
}

// A spec needs a value even for a name that's as long as a text can be.
pub spec fn Name.spec_wildcard(self) -> Name {
  if @path.size + 2 > 1 << 48 { self } else { Name { path: @path + "*." } }
}

// A name directly under this one that no zone can list or point to.
pub fn Name.unlisted_child(self) -> Name { Name { path: @path + "?." } }

// Reads a name as a zone file has it: `@` is the origin, and one with no final dot is under it.
pub fn parse(text: Str, origin: Name) -> Name {
  if text == "@" { return origin }
  if text == "." { return root() }

  var name = if text.ends_with(".") { root() } else { origin }
  lowered = text.trim_suffix(".").lower_ascii()
  for label in reverse lowered.split('.').list() {
    if name.is_wildcard() or not (is_label(label) or label == "*") {
      fail Refusal("{text} isn't a valid name")
    }

    name.path.add("{label}.")
  }

  if name.plain().size > max_name_size { fail Refusal("{text} is too long for a name") }
  name
}

// Reads the name of a zone, with or without its final dot.
pub fn parse_domain(text: Str) -> Name {
  name = parse(text, root())
  if name.is_root() or name.is_wildcard() { fail Refusal("{text} isn't a domain") }
  name
}

fn is_label(text: Str) -> Bool {
  1 <= text.size <= max_label_size and text.bytes.all(byte => label_bytes.has(byte))
}
