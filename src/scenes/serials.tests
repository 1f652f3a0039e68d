// A zone file's serial only rises, so neither an import nor a stage goes behind a newer file.
import random
import tasks
import server/scenarios { power_loss, start, wait, write_file }
import ../samples
import ./console {
  all_shown, expect_a_stage, file_of, find_file, finish_the_move, first_stage, log_in, run_all,
  send, serial_in_file, token, verdict, with_server, with_zone,
}
import ./exports { instant_export, paste, text_edit, the_edit, with_serial }

with scenarios

// Confirms a stage with serial 42, and then puts a file with another mail provider in its place.
fn replace_the_file(serial: u32) -> Text {
  file = with_serial("a.com", first_stage(), serial).replace("smtp.provider", "smtp.new")
  write_file("zones/a.com.zone", file)
  file
}

// Returns how far a serial is ahead of another, which is negative if it's behind (RFC 1982).
fn lead_of(serial: u32, other: u32) -> Int {
  (Int(serial) - Int(other) + (1 << 31)).floor_mod(1 << 32) - (1 << 31)
}

test "after a move, the export from before it can't be imported, but the zone file can" {
  with_server(() => {
    export = paste("f.com", ["@ MX 10 mx.old.net."])
    run_all("a", ["login {token}", export, "set @ MX 10 mx.new.net."])
    finish_the_move("a")
    expect verdict("a", export) == "ERR f.com is already here; use: open f.com"
    run_all("a", ["forget f.com"])
    file = find_file("f.com") else panic("the move wrote it")

    expect verdict("a", export)
      == "ERR this export's serial, 41, is behind the 44 in f.com.zone; "
        + "paste a fresh export, or raise the serial if this one really is served"
    expect send("a", "status") == "ERR no zone is open; use: open DOMAIN"
    expect send("a", "zones") == "OK 0 zones"
    expect find_file("f.com") == file
    run_all("a", ["import f.com\n{file}."])
  })
}

test "whatever is imported after forget, a zone file's serial number only ever rises" {
  first: u32 = each(0, 41, 2_147_483_647, 4_294_967_294, 4_294_967_295)
  lead = each(-2_147_483_647, -1_000, -1, 0, 1, 1_000, 2_147_483_646)
  serial = u32.wrap(Int(first) + 1 + lead)
  with_server(() => {
    edits = ["ttl @ NS 2h", "plan", "confirm stage", "forget example.com"]
    run_all("a", ["login {token}", paste("example.com", [], first)])
    run_all("a", edits)
    is_accepted = verdict("a", paste("Example.COM.", [], serial)).starts_with("OK")
    if is_accepted { run_all("a", edits) }

    rise = serial_in_file("example.com") -% (first +% 1)
    expect Int(rise) == max(lead + 1, 0) and is_accepted == (lead >= 0)
  })
}

test "an import is trusted if the file that's left can't be read" {
  with_server(() => {
    write_file("zones/f.com.zone", each("", "not a zone", "other.com. 1 SOA a b 99 1 1 1 1\n"))
    run_all("a", ["login {token}", paste("f.com", [])])
  })
}

test "an import can't slip in with a serial that a last stage and a forget have just passed" {
  with_server(() => {
    run_all("a", ["login {token}", paste("f.com", []), "ttl @ NS 2h", "plan"])
    log_in("b")
    requests = [("a", "confirm stage\nforget f.com"), ("b", paste("f.com", []))]
    replies = simulate(only: [], () => tasks.map(requests, ((who, lines)) => verdict(who, lines)))
    expect replies[1].starts_with("ERR")
  })
}

test "neither a stage nor write replaces a newer zone file, until a refresh has taken it in" {
  serial: u32 = each(50, 43)
  with_zone("a.com", instant_export(), () => {
    file = replace_the_file(serial)
    run_all("a", [text_edit])
    live = send("a", "show live")
    for who in ["a", "b"] {
      if who == "b" {
        power_loss()
        start([])
        run_all("b", ["login {token}", "open a.com"])
      }

      run_all(who, ["plan"])
      for request in ["confirm stage", "write"] {
        expect send(who, request)
          == "ERR the live serial, 42, is behind the {serial} in a.com.zone; "
            + "paste that file into: refresh"
      }

      expect find_file("a.com") == file and send(who, "show live") == live
    }

    run_all("b", ["refresh\n{file}.", "plan", "confirm stage"])
    written = file_of("a.com")
    for part in [" {serial + 1} 7200 ", "smtp.new.net.", `"mine"`] { expect written.contains(part) }
  })
}

test "a stage replaces a zone file that isn't ahead, can't be read or is missing" {
  with_zone("a.com", instant_export(), () => {
    _ = replace_the_file(each(42, 40))
    match each(0..3) {
      0 => write_file("zones/a.com.zone", "nonsense")
      1 => scenarios.remove_file("zones/a.com.zone")
      else => {}
    }

    run_all("a", [text_edit, "plan"])
    expect_a_stage(43)
    expect file_of("a.com").contains(" 43 7200 ")
  })
}

test "a file that's newer than an import is pointed out before any stage has been confirmed" {
  with_zone("a.com", instant_export(), () => {
    write_file("zones/a.com.zone", instant_export(42))
    run_all("a", ["set @ MX 1 smtp.new.net.", "plan"])
    expect send("a", each("confirm stage", "write"))
      .starts_with("ERR the live serial, 41, is behind the 42 ")
  })
}

test "a stage whose file is still owed is written over a newer one, by write or a restart" {
  with_zone("a.com", instant_export(), () => {
    run_all("a", [text_edit, "plan"])
    expect simulate(replay: "disk_full(write, 4)", () => verdict("a", "confirm stage"))
      .ends_with("use: write")
    write_file("zones/a.com.zone", instant_export(50))
    if each(true, false) {
      run_all("a", [the_edit, "plan"])
      expect send("a", "confirm stage").ends_with("use: write")
      run_all("a", ["write"])
    } else {
      power_loss()
      start([])
      wait(1s)
    }

    expect file_of("a.com").contains(" 42 7200 ")
  })
}

test "in any run of stages, writes and pastes, a file is replaced exactly when it isn't ahead" (
  seed: u32,
) {
  set_time_limit(120s)
  var rng = random.new(seed)
  leads = [-1_000, -1, 0, 1, 2, 1_000, (1 << 31) - 1, 1 << 31, (1 << 31) + 1]
  var live = u32.wrap(leads[rng.below(leads.size)]), on_file = live
  with_zone("a.com", instant_export(live), () => {
    run_all("a", [text_edit, "plan", "confirm stage"])
    live +%= 1
    on_file = live
    for step in 0..8 {
      if rng.below(2) == 0 {
        on_file = u32.wrap(Int(live) + leads[rng.below(leads.size)])
        write_file("zones/a.com.zone", instant_export(on_file))
      }

      run_all("a", ["set @ TXT \"{step}\"", "plan"])
      (file, shown) = (find_file("a.com"), all_shown("a"))
      request = samples.pick(edit rng, ["confirm stage", "write", "refresh"])
      if request == "refresh" {
        live +%= u32(rng.below(3))
        run_all("a", ["refresh\n{instant_export(live)}."])
      } else if lead_of(on_file, live) > 0 {
        expect send("a", request)
          .starts_with("ERR the live serial, {live}, is behind the {on_file} ")
        expect (find_file("a.com"), all_shown("a")) == (file, shown)
      } else {
        run_all("a", [request])
        if request == "confirm stage" { live +%= 1 }
        on_file = live
      }

      expect serial_in_file("a.com") == on_file
    }
  })
}
