import random
import ./commands
import ./model
import ./plan
import ./samples { zone_of }

const old_site = "@ A 192.0.2.1"
const new_site = "@ A 198.51.100.7"

fn run(live: Zone, draft: Zone, line: Str = "move @ 198.51.100.7") -> Edited {
  :move_site(site, addresses) = commands.parse(line, live.origin()) else panic("that isn't a move")
  apply(samples.moving(live, draft), State(), site, addresses)
}

fn moved(lines: [Str], line: Str = "move @ 198.51.100.7") -> Zone {
  run(zone_of(lines), zone_of(lines), line).draft
}

test "records keep the lifetimes of those they replace, and a new set gets an hour" {
  expect moved(["@ 70 A 192.0.2.1", "pop 80 CNAME @", "@ 90 MX 1 @"], "move @ 198.51.100.7 ::7")
    == zone_of([
      "@ 70 A 198.51.100.7",
      "@ 1h AAAA ::7",
      "pop 80 A 192.0.2.1",
      "@ 90 MX 1 mail",
      "mail 1h A 192.0.2.1",
    ])
  expect moved([old_site, "* 70 CNAME @"]).record_set(samples.name_of("pop"), :a)[0].lifetime
    == 3_600
}

test "the old host is mail only if that's free, or has just the old addresses itself" {
  (rest, host) = each(
    ("mail 70 A 192.0.2.1\nmail TXT \"x\"", "mail"),
    ("mail A 192.0.2.1\nmail AAAA ::1", "mail2"),
    ("mail CNAME a\na A 192.0.2.1", "mail2"),
    ("mail NS mail\nmail A 192.0.2.1", "mail2"),
    ("* A 192.0.2.1", "mail2"),
    ("x.mail TXT \"x\"\nx.mail2 TXT \"x\"", "mail3"),
  )
  added: Text = if host == "mail" { "" } else { "{host} A 192.0.2.1" }
  expect moved([old_site, rest, "@ MX 1 @"]) == zone_of([new_site, rest, "@ MX 1 {host}", added])
}

test "the old host is made even if a wildcard already led its name to the site" {
  rest = "* CNAME @\nmail A 192.0.2.9\n@ MX 1 mail2"
  expect moved([old_site, rest]) == moved([old_site, rest, "mail2 A 192.0.2.1"])
}

test "a site needs addresses of its own, both live and in the draft" {
  (with_own, without) =
    (zone_of(["a A 192.0.2.1"]), zone_of([each("", "* A 192.0.2.1", "a NS a\na A 192.0.2.1")]))
  expect run(with_own, without, "move a ::7") fails Refusal { .. }
  expect run(without, with_own, "move a ::7") fails Refusal { .. }
  expect moved(["* A 192.0.2.1"], each("move * ::7", "move other.net. ::7")) fails Refusal { .. }
}

test "a mail name that would be too long for the domain isn't made" {
  label = "a".repeat(63)
  live = samples.zone_at("{label}.{label}.{label}.{"b".repeat(55)}", "{old_site}\n* CNAME @")
  made = run(live, live).draft
    .records()
    .filter_map(record => record.name.labels().get(4).map(it => "{it}"))
  expect made == ["*", "imap", "mail", "pop", "pop3", "smtp"]
}

test "an SPF term keeps its place, its qualifier and each family's prefix, and the rest stays" {
  (before, after) = each(
    (`"v=spf1 ~a/24//64 mx"`, `"v=spf1 ~ip4:192.0.2.1/24 ~ip6:::1/64 mx"`),
    (`"V=SPF1  A//64 Include:X.net\255 "`, `"V=SPF1  ip4:192.0.2.1 ip6:::1/64 Include:X.net\255 "`),
    (`"v=spf1 -a:WWW.example.com./8"`, `"v=spf1 -ip4:192.0.2.1/8 -ip6:::1"`),
    (`"v=spf1 a:" "example" ".com m" "x" ""`, `"v=spf1 ip4:192.0.2.1 ip6:::1" " m" "x" ""`),
  )
  expect moved([old_site, "@ AAAA ::1", "www CNAME @", "@ 70 TXT {before}"])
    == zone_of([new_site, "www CNAME @", "@ 70 TXT {after}"])
}

test "other terms, other names and other texts stay" {
  line = each(
    `@ TXT "v=spf1 mx a:x.net a:b.example.com a:%{d} all"`,
    `b TXT "v=spf1 a"`,
    `@ TXT "v=spf10 a"`,
    `@ TXT "just a text"`,
  )
  expect moved([old_site, line]) == zone_of([new_site, line])
}

test "an SPF record that grows is cut into strings, and refuses the move if it can't fit" {
  longer = moved([old_site, "@ TXT \"v=spf1{" a".repeat(100)}\""])
  expect longer == zone_of([new_site, "@ TXT \"v=spf1{" ip4:192.0.2.1".repeat(100)}\""])
  expect moved([old_site, "@ TXT \"v=spf1{" a".repeat(300)}\""]) fails Refusal { .. }
}

test "a move is refused if a host that it makes would cost mail an address" {
  rest = each(
    "* CNAME @\n@ MX 1 in.mail",
    "* CNAME @\n_imap._tcp SRV 0 0 143 x.imap",
    "* A 192.0.2.9\n@ MX 1 @\n@ MX 2 mail2",
    "* A 192.0.2.9\n@ MX 1 @\npop CNAME x.mail2",
    "* CNAME @\n@ TXT \"v=spf1 a:out.smtp.example.com\"",
    "mail CNAME @\n@ MX 1 @\n@ TXT \"v=spf1 mx:mail.example.com\"",
    "* MX 1 @\n@ MX 1 mail2\n@ TXT \"v=spf1 mx mx:mail2.example.com\"",
  )
  expect moved([old_site, rest]) fails Refusal { .. }
}

test "it isn't if SPF has those addresses by another term" {
  expect moved([old_site, "mail CNAME @", "@ MX 1 mail", `@ TXT "v=spf1 mx mx:mail.example.com"`])
      .values(samples.name_of("mail"), :a).size
    == 1
}

// Returns the names on a plain resolver's way from this one.
fn way(listed: [Record], name: Name) -> List<Text> {
  ["{name}"]
    + model.chase(listed, name, :a).filter(value => value is :alias(_)).map(value => "{value}")
}

fn is_route(record: Record) -> Bool {
  record.kind() is :mx or (record.kind() is :srv and "{record.name}".starts_with("_imap."))
}

fn address_values(listed: [Record], name: Name) -> List<Value> {
  listed
    .filter(record => record.name == name and record.kind() is :a | :aaaa)
    .map(record => record.value)
}

fn placed(listed: [Record], name: Name, values: [Value]) -> List<Record> {
  listed.filter(record => record.name != name or record.kind() is not :a | :aaaa | :cname)
    + values.map(value => Record { name, lifetime: 3_600, value })
}

// The four steps as NOTES.md words them, for zones from `service_lines`.
fn plain_move(live: [Record], draft: [Record], site: Name, given: Value) -> List<Record> {
  old_values = address_values(live, site)
  first = placed(draft, site, [given])

  var listed = copy first
  mail = samples.mail_labels.map(label => "{label}.example.com.")
  for name in mail.map(text => samples.name_of(text)) {
    steps = way(first, name)
    if steps.has("{site}") and steps.count(step => mail.has(step)) == 1 {
      listed = placed(listed, name, old_values)
    }
  }

  second = copy listed
  var host = samples.name_of("mail"), number = 1
  status = model.ask(second, host, :a).status
  if status != "no name" and (status != "ok" or address_values(second, host) != old_values) {
    while number == 1 or model.listed_as(second, host) == host {
      number += 1
      host = samples.name_of("mail{number}")
    }
  }

  var is_needed = false
  for edit record in listed {
    if not is_route(record) { continue }
    if edit record.value is :mail(_, target) | :service(_, _, _, target) {
      if way(second, target).has("{site}") {
        target = copy host
        is_needed = true
      }
    }
  }

  if is_needed { listed = placed(listed, host, old_values) }

  literals = old_values.map(value => "ip{if value.kind() is :a { 4 } else { 6 }}:{value}").join(" ")
  listed.map(record => {
    :strings(text) = record.value else return record
    terms = text.split(' ').map(word => {
      ("a", named) = word.cut(':') else return "{word}"
      name = samples.name_of(named else "{record.name}")
      if way(listed, name).has("{site}") { literals } else { "{word}" }
    })

    Record { ..record, value: :strings(terms.join(" ")) }
  })
}

data Trial { site: Name, address: Addr }

// The new address may be one that the zone has already.
fn Trial.new(edit rng: random.Rng) -> Trial {
  address = addr.parse(samples.pick(edit rng, ["198.51.100.7", "198.51.100.7", "::7", "192.0.2.1"]))
  Trial {
    site: samples.name_of(samples.pick(edit rng, ["@", "@", "@", "a"])),
    address: address else panic("they're valid"),
  }
}

fn Trial.line(self) -> Text { "move {@site} {@address}" }

// Returns none if the site has no addresses, or the move would cost mail one.
fn Trial.apply(self, live: Zone, draft: Zone) -> Zone? {
  run(live, draft, @line()).draft catch refused {
    expect refused.reason.contains("addresses of its own")
      or refused.reason.contains("wouldn't keep")
    return none
  }
}

test "a move makes just its four steps, and changes nothing if it's repeated at any stage" (
  seed: u32,
) {
  set_time_limit(120s)
  var rng = random.new(seed)
  for _ in 0..3 {
    (live, edited) = samples.service_change(edit rng)
    (draft, trial) = (if rng.below(2) == 0 { live } else { edited }, Trial(edit rng))
    after = trial.apply(live, draft) else continue
    expect Set.of(after.records())
      == Set.of(plain_move(live.records(), draft.records(), trial.site, :address(trial.address)))
    for served in [live] + plan.stages(live, after).map(stage => stage.zone) {
      expect (trial.apply(served, after) else after) == after
    }
  }
}

// Returns what a plain mail program may find short of an address that it had, or at one that
// neither it nor the draft had, if it mixes these zones.
fn harmed(zones: [List<Record>], from: [Record], to: [Record]) -> List<Text> {
  var found = List<Text>()
  for name in samples.mail_labels.map(label => samples.name_of(label)) {
    if not is_kept(zones, from, to, asked => model.host_findings(asked, name)) {
      found.push("{name}")
    }
  }

  for record in from.filter(each => is_route(each) or each.kind() is :txt) {
    name = samples.name_of("{record.name}".replace("*", "z"))
    part: List<Value>? = if is_route(record) {
      [record.value, successor(record, from, to)]
    } else {
      none
    }

    if not is_kept(zones, from, to, asked => model.findings(asked, name, record.kind(), part)) {
      found.push("{record}")
    }
  }

  found
}

// Returns the value that an MX or SRV record ends up with. It may have merged with another.
fn successor(record: Record, from: [Record], to: [Record]) -> Value {
  all = model.successors(record, to)
  old_places = model.host_findings([copy from], record.value.host() else panic("it's a route"))
  all.first_where(value => not from.has(Record { ..record, value }))
    else all.first_where(
      value => value.host() is some(host) and model.host_findings([copy to], host) == old_places
    )
    else all[0]
}

fn is_kept<E>(
  zones: [List<Record>],
  from: [Record],
  to: [Record],
  find: fn([List<Record>]) -> model.Findings fails E,
) -> Bool {
  (was, now) = (find([copy from]).keys()[0], find([copy to]).keys()[0])
  was.is_empty() or find(zones).all(places => {
    was.all(place => places.has(place)) and places.all(place => now.has(place))
  })
}

fn harmed_by_plan(live: Zone, draft: Zone) -> List<Text> {
  zones = [live.records()] + plan.stages(live, draft).map(stage => stage.zone.records())
  var found = List<Text>()
  for at in 1..zones.size {
    found.append(harmed(zones[at - 1..at + 1], zones[0], draft.records()))
  }

  found
}

test "after a move alone, mail keeps its addresses in every stage and wait" (seed: u32) {
  set_time_limit(120s)
  var rng = random.new(seed)
  for _ in 0..3 {
    live = samples.accepted(samples.service_lines(edit rng))
    after = Trial(edit rng).apply(live, live) else continue
    expect harmed_by_plan(live, after) == []
  }
}

test "that goes for an MX record whose new host was already named by another, but was missing" {
  lines = [old_site, "@ MX 1 @", each("@ MX 1 mail", "@ MX 2 mail\n@ MX 3 mx.host.net.")]
  expect harmed_by_plan(zone_of(lines), moved(lines)) == []
}

test "and for an SRV record whose new host has to wait for another host in its set" {
  lines = [
    old_site,
    "@ MX 1 mail",
    "imap CNAME @",
    "_imap._tcp SRV 0 0 1 @",
    "_imap._tcp SRV 1 0 1 imap",
  ]
  expect harmed_by_plan(zone_of(lines), moved(lines)) == []
}
