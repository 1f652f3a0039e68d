// What the scenes share. A scene is a test that runs the real main on a simulated network, disk and
// clock. Helpers that name no connection use "a".
import server/scenarios { move_clock, read_file, write_bytes }
import ../main
import ../names
import ../records { Record }
import ../samples
import ../zone { Zone }
import ../zone_file { parse, render }
import ./exports { hosted_mail, paste, the_edit }

pub const token = "0123456789abcdef0123"

pub fn with_server(scenario: fn()) {
  scenarios.run(main.main, settings: ["--port", "8090", "TOKENS=dana:{token}"], scenario)
}

// Starts a server on which the connection "a" has imported this file.
pub fn with_zone(domain: Str, file: Str, scenario: fn()) {
  with_server(() => {
    run_all("a", ["login {token}", "import {domain}\n{file}."])
    scenario()
  })
}

// Sends a request on the named connection, which stays open, and returns the reply.
pub fn send(connection: Str, request: Str) -> Text {
  write_bytes(connection, "{request}\n", 10s).bytes().utf8_lossy().trim_end()
}

// Returns just the reply's last line, which is empty if there was no reply.
pub fn verdict(connection: Str, request: Str) -> Text {
  reply = send(connection, request)
  reply.lines().last() else ""
}

pub fn run_all(connection: Str, requests: [Str]) {
  for request in requests { expect verdict(connection, request).starts_with("OK") }
}

pub fn log_in(connection: Str) { run_all(connection, ["login {token}"]) }

pub fn import_zone(served: Zone) {
  run_all("a", ["import {served.origin()}\n{render(served)}."])
}

// Returns the reply to a refresh, without its prompt or its indentation.
pub fn refresh(connection: Str, file: Str) -> List<Text> {
  expect send(connection, "refresh").starts_with("  Paste")
  lines_with(send(connection, "{file}\n."), "")
}

// Returns the lines of a reply that have this text, without their indentation.
pub fn lines_with(reply: Str, text: Str) -> List<Text> {
  reply.lines().filter(line => line.contains(text)).map(line => "{line.trim()}")
}

// Returns a plan's lines for one stage, less its heading and all that's about mail.
pub fn stage_of(plan: Str, number: Int) -> List<Text> {
  section = (plan.cut_text("stage {number}: ").1 else "").cut_text("  stage ").0
  section.lines()
    .map(line => "{line.trim()}")
    .filter(line => line.contains(" IN ") or line.starts_with("then wait"))
}

pub fn all_shown(connection: Str) -> List<Text> {
  ["show", "show live", "plan"].map(request => send(connection, request))
}

// Returns the records of the open zone's draft.
pub fn drafted(domain: Str) -> List<Record> {
  samples.zone_at(domain, lines_with(send("a", "show"), " IN ").join("\n")).records()
}

// Returns the file that the server has for a domain, if any.
pub fn find_file(domain: Str) -> Text? { read_file("zones/{domain}.zone") }

// The same, but it's empty if there's none.
pub fn file_of(domain: Str) -> Text { find_file(domain) else "" }

pub fn serial_in_file(domain: Str) -> u32 {
  parse(names.parse_domain(domain), file_of(domain)).soa.serial
}

// Returns the records in a zone's file.
pub fn published(served: Zone) -> List<Record> {
  file = find_file(served.origin().plain()) else return served.records()
  parse(served.origin(), file).records()
}

// Returns the command that `plan` says comes next, or none if no stage is left.
fn next_command(connection: Str) -> Text? {
  verdict(connection, "plan").cut_text("use: ").1.map(it => "{it}")
}

// Whether a stage went out, and whose mail was confirmed for it.
pub data Confirmed { is_written: Bool, names: List<Text> }

// Confirms the next stage, and only the mail changes that it insists on. `plan` has to ask for the
// same. Returns none if no stage is left.
pub fn confirm_as_asked(connection: Str) -> Confirmed? {
  var named = List<Text>()
  loop {
    command = try next_command(connection)
    reply = verdict(connection, "confirm stage")
    if not reply.contains("use: ") {
      is_written = reply.starts_with("OK")
      expect if is_written { command == "confirm stage" }
      return Confirmed { is_written, names: named }
    }

    expect command.starts_with("confirm mail") and reply.ends_with("use: {command}")
    change = send(connection, command)
    expect change.contains("\nOK confirmed")
    named.append(change.lines()[0].words().map(word => "{word.trim_suffix(",")}"))
  }
}

// Sends out each stage that's left, and sits out an hour's wait after it.
pub fn finish_the_move(connection: Str) {
  while confirm_as_asked(connection) is some(stage) {
    expect stage.is_written
    move_clock(1h)
  }
}

// Takes a move that changes mail up to its switch, which the connection "a" has then been shown.
pub fn reach_the_switch() {
  run_all("a", ["set @ A 198.51.100.7", "plan", "confirm stage"])
  move_clock(24h)
  run_all("a", ["plan"])
}

// Confirms the first stage of the edit, and returns its file.
pub fn first_stage() -> Text {
  run_all("a", [the_edit, "plan", "confirm stage"])
  find_file("a.com") else panic("the stage wrote it")
}

pub fn expect_a_stage(serial: u32) {
  expect send("a", "confirm stage").starts_with("  wrote a.com.zone, with serial {serial}\n")
}

pub fn import_mail_that_comes_back() {
  run_all("a", [
    "login {token}",
    paste("b.com", [hosted_mail, "@ A 192.0.2.1", "mail CNAME a.com."]),
    paste("a.com", ["@ A 192.0.2.1", "@ MX 10 mail.b.com."]),
  ])
}
