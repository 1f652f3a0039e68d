// What a designer should know about a plan, besides where its mail goes.
import ./destinations
import ./interruptions { Steady }
import ./lookup { Resolution }
import ./mail { Exchanger }
import ./mail_names
import ./mail_report
import ./names { Name }
import ./ordering
import ./outages
import ./records { Kind, Record, Value }
import ./spf
import ./strays { Stray }
import ./wording
import ./zone { Zone }

pub fn for_draft(live: Zone, draft: Zone) -> List<Text> {
  var found = List<Text>()
  for domain in mail.domains(draft) {
    :exchangers(_, all) = mail.route_for(draft, domain) else continue
    for exchanger in all.filter(each => has_no_address(each)) {
      found.push_unique(no_address_warning(exchanger.host))
    }
  }

  for record in draft.records() {
    :alias(target) = record.value else continue
    if is_missing(draft, target) {
      found.push("{record.name} is an alias for a name that doesn't exist in the draft")
    }
  }

  for record in missing_from(draft, live) + missing_from(live, draft) {
    if is_mail_setting(record) {
      found.push_unique(setting_warning(record.name))
    } else if record.is_in_set(live.origin(), :ns) {
      found.push_unique(
        "the name servers change; the waits don't cover the registrar's copy of them"
      )
    }
  }

  for value in live.values(live.origin(), :ns) {
    if value is :name_server(host)
        and destinations.of_name_server(live, host) != destinations.of_name_server(draft, host) {
      found.push("the name server {host} changes its addresses; check the registrar's copy of them")
    }
  }

  for name in Set.of(draft.records().map(record => record.name)) {
    if mail_names.is_setting(name) and setting_at(live, name) != setting_at(draft, name) {
      found.push_unique(setting_warning(name))
    }
  }

  for name in mail_names.under(live.origin()) {
    was = destinations.of_hosts(live, [name])
    if not was.is_empty() and was != destinations.of_hosts(draft, [name]) {
      found.push_unique(setting_warning(name))
    }
  }

  for name in spf.affected(live, draft) { found.push_unique(setting_warning(name)) }

  found.map(warning => "WARNING: {warning}")
}

// Returns the draft's warnings that are new since the earlier one. A mail host that has no address
// is pointed out again if its name comes or goes, since no mail change shows that.
pub fn for_edit(live: Zone, earlier: Zone, draft: Zone) -> List<Text> {
  known = for_draft(live, earlier)
  again = mail.mx_hosts(draft)
    .filter(host => is_missing(earlier, host) != is_missing(draft, host))
    .map(host => "WARNING: {no_address_warning(host)}")
  for_draft(live, draft).filter(warning => again.has(warning) or not known.has(warning))
}

fn is_missing(served: Zone, name: Name) -> Bool {
  lookup.resolve(served, name, :a).outcome is :no_name
}

fn has_no_address(exchanger: Exchanger) -> Bool {
  [exchanger.addresses.v4, exchanger.addresses.v6].all(each => each.outcome is :no_records)
}

fn no_address_warning(host: Name) -> Text { "the mail host {host} has no address in the draft" }

// Returns the other zone's records that this one has under no lifetime.
fn missing_from(served: Zone, other: Zone) -> List<Record> {
  other.records().filter(record => not served.values(record.name, record.kind()).has(record.value))
}

fn is_mail_setting(record: Record) -> Bool {
  spf.policy(record.value) is not none or mail_names.is_setting(record.name)
}

// Returns what a mail program finds under a setting's name, which can change though the name's own
// records don't. Only a name with no underscore is a host.
fn setting_at(served: Zone, name: Name) -> List<Resolution> {
  if not name.path.has('_') { return lookups(served, name, [:a, :aaaa]) }

  var found = lookups(served, name, [:srv, :txt])
  :found(services) = copy found[0].outcome else return found
  for service in services {
    if service is :service(_, _, _, host) { found.append(lookups(served, host, [:a, :aaaa])) }
  }

  found
}

fn lookups(served: Zone, name: Name, kinds: [Kind]) -> List<Resolution> {
  place = served.tree.place(name)
  kinds.map(kind => lookup.resolve_for_mail(served, place, kind))
}

fn setting_warning(name: Name) -> Text {
  "a mail setting (SPF, DKIM, DMARC or the like) changes at {name}"
}

// The planner can't always keep changes apart, since every stage has to be a valid zone.
pub fn for_stage(before: Zone, stage: Zone, draft: Zone) -> List<Text> {
  unordered(before, stage)
    + strays.in_stage(before, stage, draft).map(stray => stray_text(stray, draft.origin()))
}

pub fn for_outages(live: Zone, before: Zone, stage: Zone, draft: Zone) -> List<Text> {
  outages.in_stage(live, before, stage, draft)
    .map(outage => "WARNING: {outage.name} may be unreachable over {outage.family.title}")
}

pub fn for_interruptions(steady: Steady, before: Zone, stage: Zone) -> List<Text> {
  // What becomes of MX records is for the warnings on stray mail to say.
  found = steady.interrupted(before, stage).filter(service => service.role is not :mx)
  Set.of(found.map(service => service.name)).map(name => "WARNING: {name} may be interrupted")
}

fn stray_text(stray: Stray, origin: Name) -> Text {
  (whose, wrong) = (wording.list(stray.names), mail_report.destinations_text(stray.destinations))
  text =
    "WARNING: mail for {whose} may go to {wrong}, which is neither its old place nor its new one"
  if stray.names.has(origin) { text } else { "{text} (not mail for {origin.plain()} itself)" }
}

fn unordered(before: Zone, after: Zone) -> List<Text> {
  ordering.set_apart(before, after)
    .filter(name => location(before, name) != location(after, name))
    .map(name => "WARNING: {name} changes with what leads to it, and may misroute in the wait")
}

// Returns the addresses, or the alias, that a name answers with.
fn location(served: Zone, name: Name) -> List<Value> {
  place = served.tree.place(name)
  [Kind.a, Kind.aaaa]
    .flat_map(kind => lookup.answering_set(served, place, kind))
    .map(record => record.value)
}
