// Reads the fields of a record, from a zone file or from the console.
import addr
import ./names { Name }
import ./records { Kind, Lifetime, Value }
import ./refusal { Refusal }
import ./words

const max_text_size = 4_096

// How names are written. At the console, people leave off the final dot.
pub data Spelling { origin: Name, is_typed: Bool }

pub fn Spelling.name(self, word: Str) -> Name {
  if @is_typed and word != "@" {
    full = names.parse(word, names.root())
    if full.is_within(@origin) { return full }
  }

  names.parse(word, @origin)
}

// A zone file takes mx.host.net for mx.host.net.example.com, which is seldom what was meant.
fn Spelling.target(self, word: Str) -> Name {
  if @is_typed and addr.parse(word.trim_suffix(".")) is not none {
    fail Refusal("{word} is an address, and this record takes a host's name")
  }

  name = @name(word)
  if @is_typed and word.has('.') and not name.plain().equals_no_case_ascii(word.trim_suffix(".")) {
    fail Refusal("write {word}. with a final dot, or {name} if you mean that")
  }

  name
}

// A record may name its class, which can only be IN.
pub fn skip_class(entry: [Text]) -> [Text] {
  if entry is [word, ..] and word.equals_no_case_ascii("IN") { entry[1..] } else { entry }
}

pub fn parse_kind(word: Str) -> Kind {
  Kind.from_name(word.lower_ascii()) else {
    known = Kind.all.map(kind => kind.title()).join(", ")
    fail Refusal("{word} isn't a record type that the console knows: {known}")
  }
}

pub fn looks_like_lifetime(word: Str) -> Bool { word.get(0) is some(byte) and byte.is_digit() }

// Reads seconds, as in 5400, or amounts with units, as in 1h30m.
pub fn parse_lifetime(word: Str) -> Lifetime {
  seconds_in(word.lower_ascii())
    else fail Refusal("{word} isn't a lifetime, such as 300 or 1h30m, of under 68 years")
}

fn seconds_in(word: [u8]) -> Lifetime? {
  if word.parse_digits(10) is some(seconds) { return Lifetime.of(seconds) }

  var total: Lifetime = 0, rest = word
  loop {
    at = try rest.find_where(byte => not byte.is_digit())
    count = try Lifetime.of(try rest[..at].parse_digits(10))
    total = try Lifetime.of(total + count * (try unit_seconds(rest[at])))
    rest = rest[at + 1..]
    if rest.is_empty() { return total }
  }
}

table unit_seconds(unit: u8) -> Lifetime? {
  's'  => 1
  'm'  => 60
  'h'  => 3_600
  'd'  => 86_400
  'w'  => 604_800
  else => none
}

pub fn parse_value(kind: Kind, fields: [Text], spelling: Spelling) -> Value {
  value: Value = match (kind, fields) {
    (:ns, [host]) => :name_server(spelling.target(host))
    (:a | :aaaa, [address]) => :address(addr.parse(address) else fail misfit(kind))
    (:cname, [target]) => :alias(spelling.target(target))
    (:mx, [preference, host]) => :mail(parse_u16(preference), spelling.target(host))
    (:txt, [_, ..]) =>
      :strings(fields.map(field => words.quote_in_parts(words.unquote(field))).join(" "))
    (:srv, [priority, weight, number, host]) =>
      :service(parse_u16(priority), parse_u16(weight), parse_u16(number), spelling.target(host))
    (:caa, [flags, tag, string]) if is_tag(tag) => :authority(
      u8.of(parse_u16(flags)) else fail misfit(kind),
      tag.lower_ascii(),
      words.quote(words.unquote(string)),
    )
    else => fail misfit(kind)
  }

  if value.kind() != kind { fail misfit(kind) }  // An address may be of the other family.
  if "{value}".size > max_text_size { fail Refusal("a value has at most {max_text_size} bytes") }
  value
}

fn is_tag(word: Str) -> Bool {
  word.size <= 255 and word.bytes.all(byte => byte.is_letter() or byte.is_digit())
}

fn parse_u16(word: Str) -> u16 {
  if word.parse_digits(10) is some(number) and u16.of(number) is some(small) { return small }
  fail Refusal("{word} isn't a number from 0 to 65535")
}

fn misfit(kind: Kind) -> Refusal { Refusal("{kind.title()} takes a value like {example(kind)}") }

table example(kind: Kind) -> Str {
  :ns    => "ns1.host.net."
  :a     => "192.0.2.1"
  :aaaa  => "2001:db8::1"
  :cname => "site.host.net."
  :mx    => "10 mx.host.net."
  :txt   => `"v=spf1 mx -all"`
  :srv   => "0 1 993 imap.host.net."
  :caa   => `0 issue "ca.example"`
}
