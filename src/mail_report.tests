import ./other_mail
import ./samples { origin, zone_at, zone_of }

const hosts = "a A 192.0.2.1\nb A 192.0.2.2\ntwin A 192.0.2.1\nout CNAME mx.host.net."

// Returns whether the domain's own change says "(same servers)", and whether the summary does.
fn marks(before: Str, after: Str, others: [Frozen<Zone>] = []) -> (Bool, Bool) {
  (live, draft) = (zone_of([hosts, before]), zone_of([hosts, after]))
  changes = other_mail.all_changes(live, draft, others)
  own = changes.first_where(change => change.names.has(origin())) else panic("its mail changes")
  (
    change_lines("", own)[2].ends_with(" (same servers)"),
    headline(live, draft, changes).ends_with(" (same servers)"),
  )
}

test "hosts that come to the same places at the same preferences are the same servers" {
  (before, after) = each(
    ("@ MX 1 a", "@ MX 1 twin"),
    ("@ MX 1 a\n@ MX 1 b", "@ MX 1 b\n@ MX 1 twin"),
    ("@ MX 1 a\n@ MX 1 twin", "@ MX 1 a"),
    ("@ MX 1 out", "@ MX 1 mx.host.net."),
  )
  expect marks(before, after) == (true, true)
}

test "another preference or address isn't the same servers, and nor is having no MX or no server" {
  (before, after) = each(
    ("@ MX 1 a", "@ MX 2 a"),
    ("@ MX 1 a\n@ MX 2 b", "@ MX 1 b\n@ MX 2 a"),
    ("@ MX 1 a", "@ MX 1 twin\ntwin AAAA ::1"),
    ("@ MX 1 mx.old.net.", "@ MX 1 mx.new.net."),
    ("@ A 192.0.2.1", "@ MX 0 a"),
    ("@ MX 1 gone", "@ MX 1 missing"),
  )
  expect marks(before, after) == (false, false)
}

test "the summary doesn't say so if a name with its own MX record has another kind of change" {
  (before, after) = each(("shop MX 1 a", "shop MX 1 b"), ("", "shop MX 1 a"), ("* MX 1 a", ""))
  expect marks("@ MX 1 a\n{before}", "@ MX 1 twin\n{after}") == (true, false)

  other = Frozen.of(zone_at("b.com", "@ MX 1 b.example.com."))
  expect marks("@ MX 1 a", "@ MX 1 twin\nb AAAA ::1", [other]) == (true, false)
}

test "a name that only has an MX record by an alias or a wildcard doesn't count against it" {
  (before, after) = each(("mail CNAME @", ""), ("* MX 1 b", "* MX 1 b"))
  expect marks("@ MX 1 a\n{before}", "@ MX 1 mail\nmail A 192.0.2.1\n{after}") == (true, true)
}
