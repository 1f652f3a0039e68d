// Domain names.
import bytes { Bytes }
import ./refusal { Refusal }

// These limits are RFC 1035's.
const max_label_size = 63
const max_name_size = 253

const label_bytes = ascii_set("abcdefghijklmnopqrstuvwxyz0123456789-_")

// A full name, in lower case. Its labels run from the root down, as in com, example, www, so that
// a name sorts just before those under it.
pub data Name { labels: List<Text> }

pub Name is Bytes, Ordered

pub Name is Shown {
  fn text(self) -> Text { "{@labels.reversed().join(".")}." }
}

// The name as people write it, with no final dot.
pub fn Name.plain(self) -> Text { @labels.reversed().join(".") }

pub fn Name.is_root(self) -> Bool { @labels.is_empty() }

pub fn Name.parent(self) -> Name? {
  if @labels.is_empty() { return none }
  Name { labels: copy @labels[..@labels.size - 1] }
}

// A name is within itself.
pub fn Name.is_within(self, other: Name) -> Bool {
  @labels.size >= other.labels.size and @labels[..other.labels.size] == other.labels[..]
}

pub fn Name.is_wildcard(self) -> Bool { @labels.last() is some(label) and label == "*" }

// The wildcard directly under this name.
pub fn Name.wildcard(self) -> Name { Name { labels: @labels + ["*"] } }

// Reads a name as a zone file has it: `@` is the origin, and one with no final dot is under it.
pub fn parse(text: Str, origin: Name) -> Name {
  if text == "@" { return origin }
  if text == "." { return Name { labels: [] } }

  var labels: List<Text> = if text.ends_with(".") { [] } else { origin.labels }
  lowered = text.trim_suffix(".").lower_ascii()
  for position, label in reverse lowered.split('.').list() {
    if not (is_label(label) or (position == 0 and label == "*")) {
      fail Refusal("{text} isn't a valid name")
    }

    labels.push(label)
  }

  name = Name { labels }
  if name.plain().size > max_name_size { fail Refusal("{text} is too long for a name") }
  name
}

// Reads the name of a zone, with or without its final dot.
pub fn parse_domain(text: Str) -> Name {
  name = parse(text, Name { labels: [] })
  if name.is_root() or name.is_wildcard() { fail Refusal("{text} isn't a domain") }
  name
}

fn is_label(text: Str) -> Bool {
  1 <= text.size <= max_label_size and text.bytes.all(byte => label_bytes.has(byte))
}
