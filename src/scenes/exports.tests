// The zone files that scenes paste, and the usual edits to them.
import ../names
import ../records
import ../samples
import ../zone_file { parse, render }

pub const old_site = "@ A 192.0.2.1"
pub const hosted_mail = "@ MX 1 smtp.provider.net."
pub const the_edit = "set @ A 198.51.100.7"
pub const the_move = "move @ 198.51.100.7"
pub const text_edit = `set @ TXT "mine"`
pub const the_key = `k1._domainkey TXT "v=DKIM1; p=abc"`

// How long a zone's records are remembered, and the lack of one. If nothing is, no stage waits.
pub table Lifetimes | usual: Str | absence: Str {
  day               | "1d"       | "30m"
  hour              | "1h"       | "30m"
  instant           | "0"        | "0"
}

// Returns a zone file as a host would export it. More lines can be added to its end.
pub fn export(
  lines: [Str],
  lifetimes: Lifetimes = :hour,
  serial: u32 = 41,
  name_servers: Str = samples.name_server,
) -> Text {
  header = samples.header(lifetimes.usual, lifetimes.absence, serial)
  "{header}\n{name_servers}\n{lines.join("\n")}\n"
}

// Returns the request that imports such a file.
pub fn paste(domain: Str, lines: [Str], serial: u32 = 41) -> Text {
  "import {domain}\n{export(lines, :hour, serial)}."
}

// Mail and the website share a host, so moving the site carelessly takes the mail with it.
pub fn shared_host() -> Text {
  export([old_site, "@ MX 10 mail", "mail CNAME @", "www CNAME @"], :day)
}

pub fn first_export(serial: u32 = 41, lifetimes: Lifetimes = :hour) -> Text {
  export([old_site, hosted_mail, `@ TXT "one"`, `old TXT "x"`], lifetimes, serial)
}

pub fn instant_export(serial: u32 = 41, name_servers: Str = samples.name_server) -> Text {
  export([old_site, hosted_mail, `@ TXT "one"`], :instant, serial, name_servers)
}

// Returns a file that the server wrote, with another serial.
pub fn with_serial(domain: Str, file: Str, serial: u32) -> Text {
  served = parse(names.parse_domain(domain), file)
  render(served.with_soa(records.Soa { ..served.soa, serial }))
}
