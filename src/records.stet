// DNS records, and how a zone file writes them.
import addr
import bytes { Bytes }
import ./names { Name }

// How many seconds an answer may be remembered, which DNS calls its TTL. The limit is RFC 2181's.
pub type Lifetime = Int where 0 <= it <= 2_147_483_647

pub type Kind = ns | a | aaaa | cname | mx | txt | srv | caa

pub fn Kind.title(self) -> Text { @name.upper_ascii() }

// Strings are kept quoted and escaped, in one spelling, so that equal ones compare equal.
pub type Value =
  | name_server(Name)
  | address(addr.Addr)
  | alias(Name)
  | mail(preference: u16, host: Name)
  | strings(Text)
  | service(priority: u16, weight: u16, port_number: u16, host: Name)
  | authority(flags: u8, tag: Text, string: Text)

pub fn Value.kind(self) -> Kind {
  match self {
    :name_server(_) => :ns
    :address(:v4(_)) => :a
    :address(:v6(_, _)) => :aaaa
    :alias(_) => :cname
    :mail(_, _) => :mx
    :strings(_) => :txt
    :service(_, _, _, _) => :srv
    :authority(_, _, _) => :caa
  }
}

// Returns the host of an MX or an SRV record.
pub fn Value.host(self) -> Name? {
  if self is :mail(_, host) | :service(_, _, _, host) { host } else { none }
}

pub fn Value.with_host(self, host: Name) -> Value {
  match self {
    :mail(preference, _) => :mail(preference, host)
    :service(priority, weight, port_number, _) => :service(priority, weight, port_number, host)
    else => panic("only MX and SRV records have a host")
  }
}

pub Value is Bytes

pub Value is Shown {
  fn text(self) -> Text {
    match self {
      :name_server(name) | :alias(name) => "{name}"
      :address(address) => "{address}"
      :mail(preference, host) => "{preference} {host}"
      :strings(strings) => strings
      :service(priority, weight, port_number, host) => "{priority} {weight} {port_number} {host}"
      :authority(flags, tag, string) => "{flags} {tag} {string}"
    }
  }
}

pub data Record { name: Name, lifetime: Lifetime, value: Value }

pub fn Record.kind(self) -> Kind { @value.kind() }

// The records with one name and kind are a set, which resolvers fetch and remember together.
pub fn Record.is_in_set(self, name: Name, kind: Kind) -> Bool { @kind() == kind and @name == name }

pub Record is Bytes

pub Record is Shown {
  fn text(self) -> Text { "{@name} {@lifetime} IN {@kind().title()} {@value}" }
}

// A zone's SOA record. `minimum` limits how long the lack of a record may be remembered.
pub data Soa {
  lifetime: Lifetime,
  primary: Name,
  contact: Text,
  serial: u32,
  refresh: Lifetime,
  retry: Lifetime,
  expire: Lifetime,
  minimum: Lifetime,
}

// Serial numbers wrap around, and two that are half way round from each other have no order
// (RFC 1982).
pub fn Soa.is_behind(self, other: u32) -> Bool {
  claim result == (0 < other - @serial < 1 << 31 or @serial - other > 1 << 31)

  0 < other -% @serial < 2_147_483_648
}
