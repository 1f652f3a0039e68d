// Reads an SPF record's `a`, `mx`, `ip4` and `ip6` terms (RFC 7208).
import addr { Addr, Net }
import ./destinations { Destination, Foreign }
import ./fields
import ./lookup
import ./mail
import ./names { Name }
import ./records { Record, Value }
import ./refusal { Refusal }
import ./tree { Place }
import ./words
import ./zone { Zone }

pub type Mechanism = a | mx

// The prefix lengths are as they were written, such as "/24//64".
pub data Term { mechanism: Mechanism, name: Name, prefixes: Text = "" }

// Returns the prefix length for an address's family, such as "/24", or "" if the term has none.
fn Term.prefix_for(self, address: Addr) -> Text {
  (v4, v6) = @prefixes.cut_text("//")
  if address is :v4(_) { v4 } else if v6 is some(bits) { "/{bits}" } else { "" }
}

// Returns what the term stands for at one of its addresses, or none if its prefix isn't valid.
pub fn Term.network(self, address: Addr) -> Net? {
  addr.parse_net_masked("{address}{@prefix_for(address)}")
}

// Returns the names of the draft's SPF records that have a term whose addresses change.
pub fn affected(live: Zone, draft: Zone) -> Set<Name> {
  var found = Set<Name>()

  // A wildcard can answer for any number of terms, which then change or stay together.
  var judged = Map<(Mechanism, Place, Place), Bool>()
  for record in draft.records() {
    for term in terms(record.value, record.name) {
      places = (term.mechanism, live.tree.place(term.name), draft.tree.place(term.name))
      if judged.get_or_insert_by(places, () => senders(live, term) != senders(draft, term)) {
        found.add(record.name)
      }
    }
  }

  found
}

// Returns an SPF record's strings, joined and in lower case.
pub fn policy(value: Value) -> Text? {
  text = strings_of(value).flat_map(string => string).utf8_lossy().lower_ascii()
  if text.starts_with("v=spf1") { text } else { none }
}

fn strings_of(value: Value) -> List<List<u8>> {
  :strings(quoted) = value else return []
  (words.split(quoted).map(word => words.unquote(word))) catch _ { panic("words.quote wrote them") }
}

// Writes out these addresses in place of each `a` term whose name is chosen. The other bytes stay
// in the strings that they were in. It fails if the value would be too long.
pub fn spell_out(record: Record, addresses: [Addr], is_chosen: fn(Name) -> Bool) -> Record {
  claim if succeeds {
    result == record or (policy(record.value) is not none and result.value.kind() is :txt)
  }

  if directives(record.value).is_empty() { return record }

  strings = strings_of(record.value)
  var pieces = List<List<u8>>()  // What becomes of each byte.
  for word in strings.flat_map(string => string).chunks_by(byte => byte.is_space()) {
    text = word.utf8_lossy().lower_ascii()
    if parse_term(text, record.name) is some(term)
        and term.mechanism is :a
        and is_chosen(term.name) {
      qualifier = text.trim_suffix(unqualified(text))
      pieces.push(
        addresses.map(address => qualifier + term.literal(address)).join(" ").into_bytes()
      )
      pieces.grow_by(word.size - 1, [])
    } else {
      for byte in word { pieces.push([byte]) }
    }
  }

  var quoted = List<Text>(), start = 0
  for string in strings {
    rewritten = pieces[start..start + string.size].flat_map(piece => piece)
    if string.is_empty() or not rewritten.is_empty() { quoted.push(words.quote(rewritten)) }
    start += string.size
  }

  spelling = fields.Spelling { origin: record.name, is_typed: false }
  value = fields.parse_value(:txt, quoted, spelling) catch refused {
    fail Refusal("the SPF record at {record.name} would be too long; {refused.reason}")
  }

  Record { ..record, value }
}

fn Term.literal(self, address: Addr) -> Text {
  "{if address is :v4(_) { "ip4" } else { "ip6" }}:{address}{@prefix_for(address)}"
}

// A bare term is about the name that the record was found at.
pub fn terms(value: Value, owner: Name) -> List<Term> {
  directives(value).filter_map(word => parse_term(word, owner))
}

pub fn networks(value: Value) -> List<Net> {
  directives(value).filter_map(word => {
    ("ip4" | "ip6", some(network)) = unqualified(word).cut(':') else return none
    addr.parse_net_masked(network)
  })
}

fn directives(value: Value) -> List<Text> {
  text = policy(value) else return []
  rest = text.strip_prefix("v=spf1 ") else return []
  rest.words().map(word => "{word}")
}

const qualifiers = ascii_set("+-~?")

fn unqualified(word: Str) -> Str {
  if qualifiers.has(word[0]) { word.last_bytes(word.size - 1) } else { word }
}

// Returns none for any other term, and for one with a macro, which isn't a name.
fn parse_term(word: Str, owner: Name) -> Term? {
  body = unqualified(word)
  target = body.cut('/').0
  (title, domain) = target.cut(':')
  mechanism = try Mechanism.from_name(title)
  prefixes = body.trim_prefix(target)
  host = domain else return Term { mechanism, name: owner, prefixes }
  name = names.parse_domain(host) catch _ { return none }
  Term { mechanism, name, prefixes }
}

// Unlike mail, an `mx` term doesn't fall back on the name's own address.
fn senders(served: Zone, term: Term) -> Set<Destination> {
  if term.mechanism is :a { return destinations.of_hosts(served, [term.name]) }

  mx = lookup.resolve(served, term.name, :mx)
  name = mx.via.last() else term.name
  match mx.outcome {
    :found(values) => destinations.of_hosts(served, values.map(value => mail.host_of(value)))
    :no_records | :no_name => Set()
    :delegated(servers) => Set.of([:foreign_domain(Foreign { name, servers })])
    :outside => Set.of([:foreign_domain(Foreign { name })])
  }
}
