// Zones for the other tests.
import random
import ./move { Move }
import ./names { Name }
import ./records { Record }
import ./zone { Zone }
import ./zone_file

pub fn origin() -> Name {
  names.parse_domain("example.com") catch _ { panic("it's valid") }
}

pub fn name_of(word: Str) -> Name { names.parse(word, origin()) }

// Returns the first lines of a zone file, less its name servers. `absence` is how long the lack of
// a record is remembered.
pub fn header(lifetime: Str, absence: Str, serial: u32 = 1) -> Text {
  "$TTL {lifetime}\n@ SOA ns.host.net. admin {serial} 2h 1h 2w {absence}"
}

pub const name_server = "@ NS ns.host.net."

// Lifetimes are an hour by default, and the lack of a record is remembered for 900 seconds.
pub fn zone_of(lines: [Str]) -> Zone {
  zone_file.parse(origin(), "{header("3600", "900")}\n{name_server}\n{lines.join("\n")}")
}

// Returns a move that has yet to confirm a stage.
pub fn moving(live: Zone, draft: Zone) -> Move {
  var started = Move(live)
  started.set_draft(draft)
  started
}

pub fn policy(terms: Str) -> Text { "@ TXT \"v=spf1 {terms} -all\"" }

// Generated records use few names, so that they often meet.
pub table Host | word: Str {
  apex         | "@"
  a            | "a"
  b            | "b"
  a_a          | "a.a"
  b_a          | "b.a"
  star         | "*"
  star_a       | "*.a"
}

pub table Span | seconds: Int {
  brief        | 60
  usual        | 3_600
  long         | 86_400
}

pub type Sketch =
  | old_address
  | new_address
  | old_v6_address
  | new_v6_address
  | alias(Host)
  | outside_alias
  | mail(Host)
  | outside_mail
  | text
  | delegation(Host)
  | outside_delegation

pub data Line { host: Host, span: Span, sketch: Sketch }

pub fn Line.written(self) -> Text {
  value: Text = match @sketch {
    :old_address => "A 192.0.2.1"
    :new_address => "A 198.51.100.7"
    :old_v6_address => "AAAA 2001:db8::1"
    :new_v6_address => "AAAA 2001:db8::7"
    :alias(host) => "CNAME {host.word}"
    :outside_alias => "CNAME site.host.net."
    :mail(host) => "MX 10 {host.word}"
    :outside_mail => "MX 20 mx.host.net."
    :text => "TXT \"hello\""
    :delegation(host) => "NS {host.word}"
    :outside_delegation => "NS ns.other.net."
  }

  "{@host.word} {@span.seconds} {value}"
}

// Returns the zone that comes of adding each line in turn, less those that are refused.
pub fn accepted(lines: [Text]) -> Zone {
  var kept = "", built = zone_of([])
  for line in lines {
    built = zone_of([kept, line]) catch _ { continue }
    kept.add("{line}\n")
  }

  built
}

pub fn generated(lines: [Line]) -> Zone { accepted(lines.map(line => line.written())) }

// Returns a few lines that are mostly mail routes and their hosts, which generated ones seldom are.
pub fn mail_lines(edit rng: random.Rng) -> List<Line> {
  List.filled_by(rng.below(5), _ => {
    target = Host.all[rng.below(5)]
    usual: List<Sketch> = [:old_address, :new_address, :alias(target), :mail(target), :mail(target)]
    rare: List<Sketch> = [
      :old_v6_address,
      :new_v6_address,
      :outside_alias,
      :outside_mail,
      :text,
      :delegation(target),
      :outside_delegation,
    ]
    sketch = rng.choice(usual + usual + rare) else panic("there are some")
    Line { host: Host.all[min(rng.below(7), rng.below(7))], span: :brief, sketch }
  })
}

// Returns a few lines that are mostly aliases and addresses, in a zone whose mail is elsewhere.
pub fn site_lines(edit rng: random.Rng) -> List<Line> {
  lines = List.filled_by(rng.below(7), _ => {
    target = Host.all[rng.below(5)]
    usual: List<Sketch> = [:old_address, :old_v6_address, :alias(target), :alias(target)]
    rare: List<Sketch> = [:new_address, :outside_alias, :outside_mail, :text, :outside_delegation]
    sketch = rng.choice(usual + usual + usual + rare) else panic("there are some")
    Line { host: Host.all[rng.below(7)], span: :brief, sketch }
  })

  lines + [Line { host: :apex, span: :brief, sketch: :outside_mail }]
}

pub const mail_labels: List<Text> = [
  "mail", "imap", "pop", "pop3", "smtp", "webmail", "autoconfig", "autodiscover", "mta-sts",
]

// Returns lines that give mail names, MX, SRV and SPF records many ways to an address. Each
// position in the list has its own purpose, and may be blank.
pub fn service_lines(edit rng: random.Rng) -> List<Text> {
  var lines: List<Text> = ["@ A 192.0.2.{1 + rng.below(2)}"]
  for owner in ["@", "a", "a", "b", "mail", "imap", "*", pick(edit rng, ["x.mail", "mail2", "b"])] {
    value: Text = match rng.below(12) {
      0..=4 => "CNAME {service_host(edit rng)}"
      5..=9 => "A 192.0.2.{1 + rng.below(2)}"
      10 => "AAAA ::1"
      else => pick(edit rng, [`TXT "x"`, "NS ns.other.net."])
    }

    lines.push(sometimes(edit rng, "{owner} {value}"))
  }

  for owner in ["@", pick(edit rng, ["@", "@", "a", "imap", "*"])] {
    service = pick(edit rng, ["_imap", "_imap", "_imap", "_sip"])
    for line in [
      "{owner} MX {rng.below(2)} {service_host(edit rng)}",
      "{service}._tcp SRV {rng.below(2)} 0 1 {service_host(edit rng)}",
      "{owner} TXT \"v=spf1 {spf_term(edit rng)} {spf_term(edit rng)} -all\"",
    ] {
      lines.push(sometimes(edit rng, line))
    }
  }

  lines
}

fn sometimes(edit rng: random.Rng, line: Str) -> Text { pick(edit rng, [line, ""]) }

fn service_host(edit rng: random.Rng) -> Name {
  name_of(pick(edit rng, [
    "@", "@", "@", "@", "a", "a", "b", "mail", "mail", "imap", "x.mail", "mail2", "x.net.",
  ]))
}

fn spf_term(edit rng: random.Rng) -> Text {
  host = service_host(edit rng)
  pick(edit rng, ["a", "a", "mx", "a:{host}", "mx:{host}", "ip4:192.0.2.1", "ip4:192.0.2.2", "ptr"])
}

// Returns such a zone, and one in which half of its lines are drawn again.
pub fn service_change(edit rng: random.Rng) -> (Zone, Zone) {
  (live, other) = (service_lines(edit rng), service_lines(edit rng))
  draft = List.filled_by(live.size, at => pick(edit rng, [live[at], other[at]]))
  (accepted(live), accepted(draft))
}

pub fn pick(edit rng: random.Rng, words: [Str]) -> Text { words[rng.below(words.size)] }

// Returns an address or an alias, which may point into any of these domains.
pub fn linking_line(edit rng: random.Rng, domains: [Str]) -> Text {
  name = pick(edit rng, ["a", "b", "c", "*"])
  if rng.below(3) > 0 { return "{name} CNAME {host_in(edit rng, domains)}" }
  "{name} {pick(edit rng, ["A 192.0.2.1", "A 198.51.100.7", "AAAA 2001:db8::1", `TXT "x"`])}"
}

pub fn hosts_in(domains: [Str]) -> List<Name> {
  domains.flat_map(domain => ["a", "b", "c"].map(label => names.parse_domain("{label}.{domain}")))
}

pub fn host_in(edit rng: random.Rng, domains: [Str]) -> Name {
  rng.choice(hosts_in(domains)) else panic("there are some")
}

// Lifetimes are a minute, so a change goes out in its first stage.
pub fn zone_at(domain: Str, lines: Str) -> Zone {
  zone_file.parse(names.parse_domain(domain), "{header("60", "0")}\n{name_server}\n{lines}")
}

// Returns the zone that comes of trying to add four linking lines to these.
pub fn linked_zone(edit rng: random.Rng, domain: Str, domains: [Str], lines: Str = "") -> Zone {
  var kept: Text = lines
  for _ in 0..4 {
    longer = "{kept}\n{linking_line(edit rng, domains)}"
    _ = zone_at(domain, longer) catch _ { continue }
    kept = longer
  }

  zone_at(domain, kept)
}

// Returns every name of up to three labels, each of them a, b or one that no sample uses.
pub fn nearby_names() -> List<Name> {
  var found: List<Name> = [origin(), name_of("*"), name_of("*.a"), name_of("other.net.")]
  for x in ["a", "b", "z"] {
    found.push(name_of(x))
    for y in ["a", "b", "z"] {
      found.push(name_of("{y}.{x}"))
      for z in ["a", "b", "z"] { found.push(name_of("{z}.{y}.{x}")) }
    }
  }

  found
}

// Returns each name at or above these records in the zone, and an unlisted name under each.
pub fn names_around(listed: [Record]) -> List<Name> {
  var found = Set<Name>()
  for record in listed {
    var name = copy record.name
    while name.is_within(origin()) and found.add(name) {
      if not name.is_wildcard() { found.add(names.parse("z", name)) }
      name = name.parent() else break
    }
  }

  found.keys()
}
