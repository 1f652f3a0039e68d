// Runs the largest moves through the built server.
import net
import ./console { check, import_zone, log_in, numbered, with_server }

fn main() { with_server(port => move_the_most_mail(log_in(port))) }

fn move_the_most_mail(client: net.Conn) {
  // The most SRV records, beside the NS record, the site and the old host.
  try_a_move(client, "srv.com", numbered(997, n => "_imap._tcp.n{n / 20} SRV {n} 0 143 @"))

  // Nearly the largest paste of SPF terms, which all lead to the same 381 addresses.
  route = numbered(19, n => "@ MX {n} m{n}\n{numbered(20, host => "m{n} A 10.{n}.{host}.1")}")
  policies = numbered(570, n => {
    terms = List.filled_by(100, term => "mx:h{n}x{term}.t.co").join(" ")
    "n{n} TXT \"v=spf1 a:t.co {terms}\""
  })

  try_a_move(client, "t.co", "* CNAME @\n@ MX 99 @\n{route}\n{policies}")
}

fn try_a_move(client: net.Conn, domain: Str, records: Str) {
  import_zone(client, domain, 3_600, "@ A 192.0.2.1\n{records}")
  for request in ["move @ 198.51.100.7", "plan", "confirm stage"] { check(client, request) }
}
