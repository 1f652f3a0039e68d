// Carries out the commands of a designer who has logged in.
import server/rules
import ./commands
import ./edits
import ./move { Move }
import ./names { Name }
import ./plan_report
import ./refusal { Refusal }
import ./reply { Reply }
import ./state { database }
import ./views
import ./zone { Zone }
import ./zone_file

pub type Session { opened: Name? = none }

pub fn Session.new() -> Session { Session {} }

pub fn Session.run(edit self, line: Str) -> Reply {
  match commands.parse(line, @opened) {
    :help => Reply { lines: commands.help_lines(), summary: "@ is the domain itself" }
    :zones => list_zones()
    :open(domain) => @open(domain)
    :view(view) => views.answer(database.state().move_of(@domain()), view)
    :change(change) => redraft(@domain(), move => edits.apply(move.draft, change))
    :discard => redraft(@domain(), move => move.start)
    :plan => plan_report.describe(database.state().move_of(@domain()))
  }
}

fn Session.domain(self) -> Name { @opened else fail commands.no_open_zone() }

fn Session.open(edit self, domain: Name) -> Reply {
  move = database.state().move_of(domain)
  @opened = domain
  Reply { summary: "opened {domain.plain()}; {views.draft_summary(move)}" }
}

pub fn Session.import_zone(edit self, arguments: [Str], file: Str) -> Reply {
  [domain] = arguments else fail Refusal("use: import DOMAIN")
  origin = names.parse_domain(domain)
  imported = zone_file.parse(origin, file)
  database.change(rules.no_caller(), (state, _) => state.add(imported))
  @opened = origin
  count = imported.records().size.with_noun("record", "records")
  Reply { summary: "opened {origin.plain()}, with {count} taken as live" }
}

fn list_zones() -> Reply {
  domains = database.state().domains()
  Reply { summary: domains.size.with_noun("zone", "zones"), lines: domains }
}

fn redraft(domain: Name, new_draft: pure fn(Move) -> Zone fails Refusal uses nothing) -> Reply {
  (earlier, saved) = database.change(rules.no_caller(), (state, _) => {
    edit move = state.move_to_edit(domain)
    replaced = copy move.draft
    move.set_draft(new_draft(move))
    (replaced, copy move)
  })

  Reply { lines: views.diff(earlier, saved.draft), summary: views.draft_summary(saved) }
}
