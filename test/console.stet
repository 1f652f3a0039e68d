// What the scripts share. Each starts in an empty folder, with the program's path in PROGRAM and a
// free port in PORT.
import exec
import net
import settings

const token = "0123456789abcdef0123"

pub fn with_server<E>(script: fn(net.Port) fails E) {
  program = Env.get("PROGRAM") else panic("PROGRAM isn't set")
  port = settings.port("PORT") else panic("PORT isn't set")
  command = exec.any_program(program, ["--port", "{port}"])
  start = exec.Start {
    output: :pipe,
    error: :inherit,
    env: [exec.Variable { name: "TOKENS", value: "dana:{token}" }],
  }

  :started(server) = exec.start(command, start) else panic("the server didn't start")
  if Exec.stream(server, :output)?.next() is none { panic("the server didn't start") }

  script(port)
  if exec.stop(server, :term, 10s) is not :exited(0) { panic("the server didn't stop cleanly") }
}

pub fn log_in(port: net.Port) -> net.Conn {
  client = net.connect("127.0.0.1", port)
  _ = read_verdict(client)
  check(client, "login {token}", "OK hello, dana")
  client
}

// Returns the last line of a reply.
pub fn read_verdict(client: net.Conn) -> Text {
  var reply = List<u8>()
  loop {
    reply.append(client.next() else panic("the server hung up"))
    body = reply.strip_suffix("\n") else continue
    last = body.cut_last('\n').1 else body
    if not last.starts_with("  ") { return last.utf8_lossy() }
  }
}

pub fn check(client: net.Conn, request: Str, expected: Str = "OK") {
  client.add("{request}\n".bytes)
  verdict = read_verdict(client)
  if not verdict.starts_with(expected) {
    Log.line("{request.first_bytes(60)} got {verdict}")
    panic("the reply is wrong")
  }
}

pub fn import_zone(client: net.Conn, domain: Str, lifetime: Int, records: Str) {
  check(client, "import {domain}\n{paste(lifetime, records)}")
}

// Returns a zone file with serial 1, and its final dot.
pub fn paste(lifetime: Int, records: Str) -> Text {
  header = "$TTL {lifetime}\n@ SOA ns.host.net. admin.host.net. 1 2h 1h 2w 0\n@ NS ns.host.net."
  "{header}\n{records}\n."
}

pub fn numbered(count: Size, line: fn(Int) -> Text) -> Text {
  List.filled_by(count, line).join("\n")
}
