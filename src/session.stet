// Carries out the commands of a designer who has logged in.
import server/rules
import ./names
import ./refusal { Refusal }
import ./reply { Reply }
import ./state { database }
import ./zone_file

pub fn run(line: Str) -> Reply {
  match line.words().list() {
    ["zones"] => list_zones()
    else => fail Refusal("that isn't a command")
  }
}

pub fn import_zone(domain: Str, file: Str) -> Reply {
  origin = names.parse_domain(domain)
  imported = zone_file.parse(origin, file)
  database.change(rules.no_caller(), (state, _) => state.add(imported))
  Reply { summary: "imported {origin.plain()}" }
}

fn list_zones() -> Reply {
  domains = database.state().domains()
  Reply { summary: domains.size.with_noun("zone", "zones"), lines: domains }
}
