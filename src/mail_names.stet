// The names that mail programs and mail servers look up, apart from MX hosts.
import ./names { Name }
import ./records { Record }

const host_labels: List<Text> = [
  "mail", "imap", "pop", "pop3", "smtp", "webmail", "autoconfig", "autodiscover", "mta-sts",
]

const setting_labels: List<Text> = [
  "_dmarc", "_domainkey", "_mta-sts", "mta-sts", "autoconfig", "autodiscover", "_autodiscover",
  "_imap", "_imaps", "_pop3", "_pop3s", "_submission", "_submissions",
]

// Returns a domain's mail names, less any that would be too long to exist.
pub fn under(origin: Name) -> List<Name> { host_labels.filter_map(label => child(origin, label)) }

fn child(origin: Name, label: Str) -> Name? {
  names.parse(label, origin) catch _ { return none }
}

pub fn is_setting(name: Name) -> Bool { name.labels().any(label => setting_labels.has(label)) }

pub fn is_service(record: Record) -> Bool { record.kind() is :srv and is_setting(record.name) }
