// The hosts that an SPF record's `a` and `mx` terms stand for (RFC 7208).
import ./lookup
import ./mail
import ./names { Name }
import ./records { Record, Value }
import ./strays { Destination }
import ./tree { Place }
import ./words
import ./zone { Zone }

type Mechanism = a | mx

data Term { mechanism: Mechanism, name: Name }

// Returns the names of the draft's SPF records that have a term whose addresses change.
pub fn affected(live: Zone, draft: Zone) -> Set<Name> {
  var found = Set<Name>()

  // A wildcard can answer for any number of terms, which then change or stay together.
  var judged = Map<(Mechanism, Place, Place), Bool>()
  for record in draft.records() {
    for term in terms(record) {
      places = (term.mechanism, live.tree.place(term.name), draft.tree.place(term.name))
      if judged.get_or_insert_by(places, () => senders(live, term) != senders(draft, term)) {
        found.add(record.name)
      }
    }
  }

  found
}

// Returns an SPF record's strings, joined and in lower case.
pub fn policy(value: Value) -> Text? {
  :strings(quoted) = value else return none
  joined = (words.split(quoted).flat_map(word => words.unquote(word))) catch _ {
    panic("words.quote wrote them")
  }

  text = joined.utf8_lossy().lower_ascii()
  if text.starts_with("v=spf1") { text } else { none }
}

fn terms(record: Record) -> List<Term> {
  text = policy(record.value) else return []
  rest = text.strip_prefix("v=spf1 ") else return []
  rest.words().filter_map(word => parse_term(word, record.name))
}

const qualifiers = ascii_set("+-~?")

// Returns none for any other term, and for one with a macro, which isn't a name.
fn parse_term(word: Str, owner: Name) -> Term? {
  unqualified = if qualifiers.has(word[0]) { word.last_bytes(word.size - 1) } else { word }
  (title, domain) = unqualified.cut('/').0.cut(':')
  mechanism = try Mechanism.from_name(title)
  host = domain else return Term { mechanism, name: owner }
  name = names.parse_domain(host) catch _ { return none }
  Term { mechanism, name }
}

// Unlike mail, an `mx` term doesn't fall back on the name's own address.
fn senders(served: Zone, term: Term) -> Set<Destination> {
  if term.mechanism is :a { return strays.places_of(served, [term.name]) }

  mx = lookup.resolve(served, served.tree.place(term.name), :mx)
  name = mx.via.last() else term.name
  match mx.outcome {
    :found(values) => strays.places_of(served, values.map(value => mail.host_of(value)))
    :no_records | :no_name => Set()
    :delegated(servers) => Set.of([:foreign_domain(strays.Foreign { name, servers })])
    :outside => Set.of([:foreign_domain(strays.Foreign { name })])
  }
}
