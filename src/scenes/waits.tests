// A wait is never cut short, and a stage keeps its file and its wait whatever fails.
import server/scenarios { move_clock, power_loss, start, wait }
import ./console {
  file_of, log_in, reach_the_switch, refresh, run_all, send, token, verdict, with_zone,
}
import ./exports { export, first_export, old_site, shared_host, the_edit }

with scenarios

// Returns all that a new connection can learn of the server's zones.
fn everything(connection: Str) -> List<Text> {
  log_in(connection)
  ["zones", "open example.com", "show", "show live"].map(request => send(connection, request))
    + [file_of("example.com")]
}

test "a stage writes its file, and the old lifetime is waited out, even across a power loss" {
  with_zone("example.com", shared_host(), () => {
    run_all("a", ["set @ A 198.51.100.7"])
    expect send("a", "confirm stage") == "ERR look at the next stage first; use: plan"
    expect send("a", "write") == "ERR no stage has been confirmed; use: plan"
    expect file_of("example.com") == ""

    run_all("a", ["plan"])
    reply = verdict("a", "confirm stage")
    expect reply.starts_with("OK the next stage is safe at ") and reply.ends_with("Z, in 1d")

    power_loss()
    start([])
    expect file_of("example.com").contains(" 42 7200 ")
    expect file_of("example.com").contains("\nexample.com. 300 IN A 192.0.2.1\n")
    log_in("b")
    run_all("b", ["open example.com", "plan"])
    move_clock(24h - 1m)
    expect send("b", "confirm stage").starts_with("ERR it's too early")
    move_clock(1m)
    expect send("b", "status") == "OK the next stage is safe now"
  })
}

test "write starts the wait again" {
  with_zone("example.com", shared_host(), () => {
    reach_the_switch()
    file = file_of("example.com")
    expect verdict("a", "write").ends_with(", in 1d")
    expect file_of("example.com") == file
  })
}

test "a zone can be forgotten, but not to escape a wait" {
  with_zone("example.com", shared_host(), () => {
    run_all("a", ["ttl @ A 60", "plan", "confirm stage"])
    expect send("a", "forget example.com").starts_with("ERR it's too early")
    move_clock(24h)
    run_all("a", ["forget example.com"])
    expect send("a", "zones") == "OK 0 zones"
    run_all("a", ["import example.com\n{file_of("example.com")}."])
  })
}

test "a mail host's absence is waited out, though its end is no mail change" {
  with_zone("k.com", export([old_site, "@ MX 10 mail"]), () => {
    run_all("a", [`add mail TXT "x"`, "plan"])
    expect verdict("a", "confirm stage").ends_with(", in 30m")
  })
}

test "a lifetime that the host has shortened is waited out, even across a power loss" {
  with_zone("a.com", first_export(), () => {
    run_all("a", [the_edit])
    _ = refresh("a", first_export(45).replace("@ A", "@ 60 A"))
    power_loss()
    start([])
    run_all("b", ["login {token}", "open a.com", "plan"])
    move_clock(59m)
    for request in ["confirm stage", "forget a.com"] {
      expect send("b", request).starts_with("ERR it's too early")
    }

    move_clock(1m)
    run_all("b", ["confirm stage"])
  })
}

test "whatever fails, an acknowledged stage is kept, and no stage's file is without its wait" {
  with_zone("example.com", shared_host(), () => {
    run_all("a", ["set @ A 198.51.100.7", "plan"])
    reply = simulate(() => verdict("a", "confirm stage"))

    power_loss()
    start([])
    wait(1s)
    run_all("b", ["login {token}", "open example.com"])
    if file_of("example.com") == "" {
      expect not reply.starts_with("OK")
      expect not send("b", "show live").contains(" 300 ")
    } else {
      expect file_of("example.com").contains(" 300 IN A ")
        and file_of("example.com").ends_with("CNAME example.com.\n")
      expect send("b", "status").contains(", in 23h5")
    }
  })
}

test "whatever fails, a command that's said not to be saved has changed nothing" {
  set_time_limit(120s)
  with_zone("example.com", shared_host(), () => {
    run_all("a", ["ttl @ A 2d", "plan", "confirm stage", "ttl @ A 3d", "plan"])
    before = everything("b")
    request = each(
      "set @ A 198.51.100.7",
      "discard",
      "confirm stage",
      "write",
      "forget example.com",
      "import other.com\n{shared_host()}.",
    )
    if simulate(() => verdict("a", request)).contains("wasn't saved") {
      expect everything("c") == before
    }
  })
}

test "a stage whose file is out isn't called unsaved, though the disk fills before its wait starts" {
  with_zone("example.com", shared_host(), () => {
    run_all("a", ["set @ A 198.51.100.7", "plan"])
    reply = simulate(replay: "disk_full(write, 4)", () => verdict("a", "confirm stage"))
    expect file_of("example.com").contains(" 300 IN A ")
    expect reply.starts_with("ERR the zone file is written") and reply.ends_with("use: write")
  })
}
