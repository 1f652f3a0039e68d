// Which mail changes are marked "(same servers)".
import server/scenarios
import ./console { confirm_as_asked, find_file, lines_with, run_all, send, token, with_zone }
import ./exports { export, instant_export, old_site, paste }

with scenarios

const twins = "m1 A 192.0.2.9\nm2 A 192.0.2.9"

// Starts a server with sub.a.com, and a.com open with this line and a mail host inside that zone.
fn with_an_inner_zone(line: Str, scenario: fn()) {
  outer = export([old_site, "@ MX 10 mail.sub", line], :instant)
  inner = export(["mail A 192.0.2.9", "mx A 192.0.2.9"], :instant)
  with_zone("a.com", outer, () => {
    run_all("b", ["login {token}", "import sub.a.com\n{inner}."])
    scenario()
  })
}

test "a mail host's delegation isn't the same servers if it goes, changes, comes or is missing" {
  (line, request) = each(
    ("sub NS ns.host.net.", "remove sub NS"),
    ("sub NS ns.host.net.", "set sub NS ns.other.net."),
    ("mail.sub A 192.0.2.5", "add sub NS ns.host.net."),
    ("mail.sub A 192.0.2.5", "set mail.sub A 198.51.100.7"),
  )
  with_an_inner_zone(line, () => {
    expect send("a", request).ends_with("MAIL CHANGES for a.com")
    for view in ["mail", "plan"] { expect not send("a", view).contains("(same servers)") }
  })
}

test "two hosts in a zone that stays delegated can be the same servers" {
  with_an_inner_zone("sub NS ns.host.net.", () => {
    expect send("a", "set @ MX 10 mx.sub.a.com").ends_with("MAIL CHANGES for a.com (same servers)")
  })
}

test "the mail of a zone inside keeps the mark if the open zone vouches for it, and is confirmed" {
  with_zone("a.com", instant_export() + "mail CNAME @\n", () => {
    run_all("b", ["login {token}", paste("sub.a.com", ["@ MX 1 mail.a.com."])])
    run_all("a", ["set mail A 192.0.2.1"])
    change = send("a", "plan").cut_text("mail change 2 for sub.a.com.\n").1 else ""
    expect change.lines()[1].ends_with("MX 1 mail.a.com. -> 192.0.2.1 (same servers)")
    expect confirm_as_asked("a")?.names.has("sub.a.com.") == true
    expect find_file("a.com") is not none
  })
}

test "the summary keeps the mark while a subdomain's own mail is cut off, which is listed without it" {
  inner = export(["@ MX 10 mail", "mail A 192.0.2.5"], :instant)
  outer = export([old_site, "@ MX 10 m1", twins, "sub NS ns.host.net."], :instant)
  with_zone("sub.a.com", inner, () => {
    run_all("a", ["import a.com\n{outer}.", "set @ MX 10 m2", "remove sub NS"])
    expect lines_with(send("a", "mail"), "")[1..] == [
      "the draft changes mail for a.com.",
      "from MX 10 m1.a.com. -> 192.0.2.9",
      "to   MX 10 m2.a.com. -> 192.0.2.9 (same servers)",
      "the draft changes mail for sub.a.com., *.sub.a.com.",
      "from delegated to ns.host.net.",
      "to   nowhere",
      "OK MAIL CHANGES for a.com (same servers)",
    ]
  })
}

// The second host is in a zone inside that doesn't count, so only its mark depends on b.com, and
// its route doesn't.
test "a confirmation doesn't outlast its change's mark" {
  host = each("m2.b.com.", "m2.sub.a.com.")
  own = export([old_site, "@ MX 10 m1.b.com.", "m2.sub CNAME m2.b.com."], :instant)
  with_zone("b.com", export([twins], :instant), () => {
    if host == "m2.sub.a.com." { run_all("a", [paste("sub.a.com", [])]) }
    run_all("a", ["import a.com\n{own}.", "set @ MX 10 {host}", "plan"])
    expect send("a", "confirm mail 1").contains("(same servers)")

    parted = export(["m1 A 192.0.2.9", "m2 A 192.0.2.8"], :instant)
    run_all("b", ["login {token}", "open b.com", "refresh\n{parted}."])
    expect send("a", "confirm stage") == "ERR this stage changes where mail goes; use: plan"
    plan = send("a", "plan")
    expect not plan.contains("(same servers)") and plan.ends_with("use: confirm mail 1")
  })
}
