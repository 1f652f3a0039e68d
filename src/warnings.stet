// What a designer should know about a plan, besides where its mail goes.
import ./destinations
import ./interruptions { Steady }
import ./lookup { Resolution }
import ./mail { Exchanger }
import ./mail_names
import ./mail_report
import ./names { Name }
import ./ordering
import ./outages { Outage }
import ./records { Kind, Record, Value }
import ./spf
import ./strays { Stray }
import ./wording
import ./zone { Zone }

type Warning =
  | host_without_address(Name)
  | alias_to_nothing(Name)
  | name_servers_change
  | name_server_moves(Name)
  | setting_changes(Name)
  | unordered(Name)
  | stray(Stray, origin: Name)
  | outage(Outage)
  | interruption(Name)

fn Warning.sentence(self) -> Text {
  match self {
    :host_without_address(host) => "the mail host {host} has no address in the draft"
    :alias_to_nothing(name) => "{name} is an alias for a name that doesn't exist in the draft"
    :name_servers_change =>
      "the name servers change; the waits don't cover the registrar's copy of them"
    :name_server_moves(host) =>
      "the name server {host} changes its addresses; check the registrar's copy of them"
    :setting_changes(name) => "a mail setting (SPF, DKIM, DMARC or the like) changes at {name}"
    :unordered(name) => "{name} changes with what leads to it, and may misroute in the wait"
    :stray(stray, origin) => stray_text(stray, origin)
    :outage(outage) => "{outage.name} may be unreachable over {outage.family.title}"
    :interruption(name) => "{name} may be interrupted"
  }
}

fn stray_text(stray: Stray, origin: Name) -> Text {
  (whose, wrong) = (wording.list(stray.names), mail_report.destinations_text(stray.destinations))
  text = "mail for {whose} may go to {wrong}, which is neither its old place nor its new one"
  if stray.names.has(origin) { text } else { "{text} (not mail for {origin.plain()} itself)" }
}

// A warning that was found more than once is only given the first time.
fn lines(found: [Warning]) -> List<Text> {
  Set.of(found).map(warning => "WARNING: {warning.sentence()}")
}

pub fn for_draft(live: Zone, draft: Zone) -> List<Text> { lines(in_draft(live, draft)) }

// Returns the draft's warnings that are new since the earlier one. A mail host that has no address
// is pointed out again if its name comes or goes, since no mail change shows that.
pub fn for_edit(live: Zone, earlier: Zone, draft: Zone) -> List<Text> {
  known = Set.of(in_draft(live, earlier))
  lines(in_draft(live, draft).filter(warning => {
    not known.has(warning)
      or (warning is :host_without_address(host)
        and is_missing(earlier, host) != is_missing(draft, host))
  }))
}

// The planner can't always keep changes apart, since every stage has to be a valid zone.
pub fn for_stage(before: Zone, stage: Zone, draft: Zone) -> List<Text> {
  astray = strays.in_stage(before, stage, draft).map(stray => Warning.stray(stray, draft.origin()))
  lines(unordered_changes(before, stage) + astray)
}

pub fn for_outages(live: Zone, before: Zone, stage: Zone, draft: Zone) -> List<Text> {
  lines(outages.in_stage(live, before, stage, draft).map(outage => Warning.outage(outage)))
}

pub fn for_interruptions(steady: Steady, before: Zone, stage: Zone) -> List<Text> {
  // What becomes of MX records is for the warnings on stray mail to say.
  found = steady.interrupted(before, stage).filter(service => service.role is not :mx)
  lines(found.map(service => Warning.interruption(service.name)))
}

fn in_draft(live: Zone, draft: Zone) -> List<Warning> {
  hosts_without_addresses(draft)
    + aliases_to_nothing(draft)
    + edited_records(live, draft)
    + moved_name_servers(live, draft)
    + settings_led_elsewhere(live, draft)
}

fn hosts_without_addresses(draft: Zone) -> List<Warning> {
  var found = List<Warning>()
  for domain in mail.domains(draft) {
    :exchangers(_, all) = mail.route_for(draft, domain) else continue
    for each in all {
      if has_no_address(each) { found.push(:host_without_address(each.host)) }
    }
  }

  found
}

fn has_no_address(exchanger: Exchanger) -> Bool {
  [exchanger.addresses.v4, exchanger.addresses.v6].all(each => each.outcome is :no_records)
}

fn aliases_to_nothing(draft: Zone) -> List<Warning> {
  draft.records()
    .filter(record => record.value is :alias(target) and is_missing(draft, target))
    .map(record => Warning.alias_to_nothing(record.name))
}

fn is_missing(served: Zone, name: Name) -> Bool {
  lookup.resolve(served, name, :a).outcome is :no_name
}

// Points out the mail settings and the name servers whose own records go or come.
fn edited_records(live: Zone, draft: Zone) -> List<Warning> {
  var found = List<Warning>()
  for record in missing_from(draft, live) + missing_from(live, draft) {
    if spf.policy(record.value) is not none or mail_names.is_setting(record.name) {
      found.push(:setting_changes(record.name))
    } else if record.is_in_set(live.origin(), :ns) {
      found.push(:name_servers_change)
    }
  }

  found
}

// Returns the other zone's records that this one has under no lifetime.
fn missing_from(served: Zone, other: Zone) -> List<Record> {
  other.records().filter(record => not served.values(record.name, record.kind()).has(record.value))
}

fn moved_name_servers(live: Zone, draft: Zone) -> List<Warning> {
  live.values(live.origin(), :ns)
    .filter_map(value => if value is :name_server(host) { host } else { none })
    .filter(
      host => destinations.of_name_server(live, host) != destinations.of_name_server(draft, host)
    )
    .map(host => Warning.name_server_moves(host))
}

// A mail setting can change though its own records don't, because what they lead to does.
fn settings_led_elsewhere(live: Zone, draft: Zone) -> List<Warning> {
  affected = answered_differently(live, draft)
    + moved_mail_names(live, draft)
    + spf.affected(live, draft).into_list()
  affected.map(name => Warning.setting_changes(name))
}

fn answered_differently(live: Zone, draft: Zone) -> List<Name> {
  Set.of(draft.records().map(record => record.name))
    .into_list()
    .filter(
      name => mail_names.is_setting(name) and setting_at(live, name) != setting_at(draft, name)
    )
}

// Returns what a mail program finds under a setting's name. Only a name with no underscore is a
// host.
fn setting_at(served: Zone, name: Name) -> List<Resolution> {
  if not name.path.has('_') { return lookups(served, name, [:a, :aaaa]) }

  var found = lookups(served, name, [:srv, :txt])
  :found(services) = copy found[0].outcome else return found
  for service in services {
    if service is :service(_, _, _, host) { found.append(lookups(served, host, [:a, :aaaa])) }
  }

  found
}

fn lookups(served: Zone, name: Name, kinds: [Kind]) -> List<Resolution> {
  place = served.tree.place(name)
  kinds.map(kind => lookup.resolve_for_mail(served, place, kind))
}

fn moved_mail_names(live: Zone, draft: Zone) -> List<Name> {
  mail_names.under(live.origin()).filter(name => destinations.has_moved(name, live, draft))
}

fn unordered_changes(before: Zone, after: Zone) -> List<Warning> {
  ordering.set_apart(before, after)
    .filter(name => location(before, name) != location(after, name))
    .map(name => Warning.unordered(name))
}

// Returns the addresses, or the alias, that a name answers with.
fn location(served: Zone, name: Name) -> List<Value> {
  place = served.tree.place(name)
  [Kind.a, Kind.aaaa]
    .flat_map(kind => lookup.answering_set(served, place, kind))
    .map(record => record.value)
}
