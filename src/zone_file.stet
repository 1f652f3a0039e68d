// Reads and writes zone files (RFC 1035, section 5).
import ./fields { Spelling }
import ./names { Name }
import ./records { Lifetime, Record, Soa }
import ./refusal { Refusal }
import ./words
import ./zone { Zone }

// Every name and lifetime is written in full, so that no reader has to guess.
pub fn render(written: Zone) -> Text {
  Soa { lifetime, primary, contact, serial, refresh, retry, expire, minimum } = written.soa
  var text = "$ORIGIN {written.origin()}\n{written.origin()} {lifetime} IN SOA "
  text.add("{primary} {contact} {serial} {refresh} {retry} {expire} {minimum}\n")
  for record in written.records() { text.add("{record}\n") }
  text
}

pub fn parse(origin: Name, text: Str) -> Zone {
  var reader = Reader { origin, spelling: Spelling { origin, is_typed: false } }
  for index, line in text.lines() {
    reader.read_line(line) catch refused { fail Refusal("line {index + 1}: {refused.reason}") }
  }

  if reader.is_in_parentheses { fail Refusal("a parenthesis isn't closed") }
  soa = reader.soa else fail Refusal("the file has no SOA record")
  Zone(origin, soa, reader.found)
}

type Reader {
  origin: Name,
  spelling: Spelling,  // $ORIGIN changes this.
  soa: Soa? = none,
  found: List<Record> = [],

  // What an entry gets if it leaves out its name or its lifetime.
  last_name: Name? = none,
  default_lifetime: Lifetime? = none,
  last_lifetime: Lifetime? = none,

  // The entry that's being read, which parentheses can spread over several lines.
  entry: List<Text> = [],
  is_indented: Bool = false,
  is_in_parentheses: Bool = false,
}

fn Reader.read_line(edit self, line: Str) {
  if not @is_in_parentheses { @is_indented = line.get(0) is some(byte) and byte.is_space() }
  for word in words.split(line) {
    if word is "(" | ")" {
      if @is_in_parentheses == (word == "(") { fail Refusal("the parentheses don't match") }
      @is_in_parentheses = word == "("
    } else {
      @entry.push(word)
    }
  }

  if @is_in_parentheses { return }
  entry = replace(edit @entry, [])
  [first, ..] = entry else return
  if first.starts_with("$") {
    @read_directive(first, entry[1..])
  } else if @is_indented {
    @read_record(@last_name else fail Refusal("the first record can't be indented"), entry)
  } else {
    @read_record(@spelling.name(first), entry[1..])
  }
}

fn Reader.read_directive(edit self, directive: Str, arguments: [Text]) {
  match (directive.upper_ascii(), arguments) {
    ("$ORIGIN", [name]) => @spelling.origin = @spelling.name(name)
    ("$TTL", [lifetime]) => @default_lifetime = fields.parse_lifetime(lifetime)
    else => fail Refusal("the only directives are $ORIGIN NAME and $TTL LIFETIME")
  }
}

fn Reader.read_record(edit self, name: Name, entry: [Text]) {
  var rest = fields.skip_class(entry), stated: Lifetime? = none
  if rest is [word, ..] and fields.looks_like_lifetime(word) {
    stated = fields.parse_lifetime(word)
    rest = fields.skip_class(rest[1..])
  }

  [kind, ..] = rest else fail Refusal("the record has no type")
  lifetime = stated
    else @default_lifetime
    else @last_lifetime
    else fail Refusal("the record has no lifetime, and there's no $TTL before it")

  @last_name = name
  @last_lifetime = lifetime
  if kind.equals_no_case_ascii("SOA") { return @read_soa(name, lifetime, rest[1..]) }

  value = fields.parse_value(fields.parse_kind(kind), rest[1..], @spelling)
  @found.push(Record { name, lifetime, value })
}

fn Reader.read_soa(edit self, name: Name, lifetime: Lifetime, values: [Text]) {
  if name != @origin {
    fail Refusal("the SOA record is for {name} and not {@origin}")
  }

  [primary, contact, serial, refresh, retry, expire, minimum] =
    values else fail Refusal("an SOA record has seven values")

  soa = Soa {
    lifetime,
    primary: @spelling.name(primary),
    contact: parse_contact(contact, @spelling),
    serial: parse_serial(serial) else fail Refusal("{serial} isn't a serial number"),
    refresh: fields.parse_lifetime(refresh),
    retry: fields.parse_lifetime(retry),
    expire: fields.parse_lifetime(expire),
    minimum: fields.parse_lifetime(minimum),
  }

  // A zone transfer's listing ends by repeating the SOA.
  if @soa is some(earlier) and earlier != soa { fail Refusal("there's already an SOA record") }
  @soa = soa
}

fn parse_serial(word: Str) -> u32? { u32.of(try word.parse_digits(10)) }

// The contact is a mail address written as a name, so it may have escaped dots, as in jo\.lee.
fn parse_contact(word: Str, spelling: Spelling) -> Text {
  unescaped = word.replace(`\.`, "-")
  full = "{spelling.name(unescaped)}"
  if unescaped == word { full } else { word + full.last_bytes(full.size - unescaped.size) }
}

// With its suffix, a domain has to fit in a file's name.
pub const max_domain_size = 250

pub fn file_name(domain: Name) -> Text { "{domain.plain()}.zone" }
