// Carries out the commands of a designer who has logged in.
import cores
import io
import server/rules
import ./commands
import ./edits { Edited }
import ./loops
import ./mail_report
import ./move { Move, Obstacle }
import ./names { Name }
import ./plan_report
import ./publish
import ./refusal { Refusal }
import ./reply { Reply }
import ./review { Review }
import ./site_move
import ./state { change_move, database, State }
import ./timing
import ./views
import ./zone { Zone }
import ./zone_file

pub type Session { opened: Name? = none, reviewing: Review? = none }
  claim every method except [run, confirm_mail] {
    review.confirms_no_more(@reviewing, old @reviewing)
  }

pub fn Session.new() -> Session {
  claim result.reviewing is none

  Session {}
}

pub fn Session.run(edit self, line: Str, folder: Path) -> Reply {
  // **Consent.** Only `confirm mail` adds a confirmation, and only that of the change that it
  // names.
  claim review.confirms_no_more(@reviewing, old @reviewing)
    or (commands.parse(line, old @opened) returns :confirm_mail(number)
      and review.confirms_one_more(@reviewing, old @reviewing, number))

  // Only `plan` changes which stage is up for confirmation, and only `confirm stage` makes it live.
  claim @reviewing is none
    or (identical(@reviewing?.stage, (old @reviewing)?.stage)
      and identical(@reviewing?.live, (old @reviewing)?.live))
    or commands.parse(line, old @opened) returns :plan
  claim before Session.confirm_stage(_, _) {
    commands.parse(line, old @opened) returns :confirm_stage
  }

  match commands.parse(line, @opened) {
    :help => Reply { lines: commands.help_lines(), summary: "@ is the domain itself" }
    :zones => list_zones()
    :open(domain) => @open(domain)
    :forget(domain) => @forget(domain)
    :view(view) => {
      (move, others) = look_at(@domain())
      worked_out(() => views.answer(move, others, view))
    }
    :change(change) =>
      redraft(@domain(), (move, _) => Edited { draft: edits.apply(move.draft, change) })
    :move_site(site, addresses) =>
      redraft(@domain(), (move, saved) => site_move.apply(move, saved, site, addresses))
    :discard => redraft(@domain(), (move, _) => Edited { draft: move.way_back() })
    :plan => @show_plan()
    :confirm_mail(number) => @confirm_mail(number)
    :confirm_stage => @confirm_stage(folder)
    :write => written(publish.write_again(folder, @domain()))
    :status => Reply { summary: timing.status(@move(), Clock.now()) }
  }
}

fn Session.domain(self) -> Name { @opened else fail commands.no_open_zone() }

fn Session.move(self) -> Move { database.state().move_of(@domain()) }

// Returns a move and the other zones that share mail hosts with it, as they were at one moment.
fn look_at(domain: Name) -> (Move, List<Frozen<Zone>>) {
  saved = database.state()
  move = saved.move_of(domain)
  others = saved.mail_neighbors(move)
  (move, others)
}

fn Session.open(edit self, domain: Name) -> Reply {
  (move, others) = look_at(domain)
  @opened = domain
  Reply {
    lines: [timing.status(move, Clock.now())],
    summary: "opened {domain.plain()}; {worked_out(() => views.draft_summary(move, others))}",
  }
}

pub fn Session.import_zone(edit self, arguments: [Str], file: Str, folder: Path) -> Reply {
  [domain] = arguments else fail Refusal("use: import DOMAIN")
  origin = names.parse_domain(domain)
  if origin.plain().size > zone_file.max_domain_size {
    fail Refusal("that domain is too long to name a file")
  }

  imported = zone_file.parse(origin, file)
  publish.import_zone(folder, imported)
  @opened = origin
  count = imported.records().size.with_noun("record", "records")
  Reply { summary: "opened {origin.plain()}, with {count} taken as live" }
}

pub fn Session.refresh(self, arguments: [Str], file: Str) -> Reply {
  if not arguments.is_empty() { fail Refusal("use: refresh") }
  domain = @domain()
  pasted = zone_file.parse(domain, file)
  done = revise(domain, (move, _, now) => {
    move.refresh(pasted, now) catch Obstacle(obstacle) {
      fail Refusal(timing.obstacle_text(obstacle, now))
    }

    []
  })

  answer = once_saved(
    () => Reply { summary: views.draft_summary(done.move, done.others) },
    "for the draft's changes, use: diff",
  )
  Reply {
    lines: views.refreshed(done.earlier, pasted),
    summary: "refreshed {domain.plain()}; {answer.summary}",
  }
}

fn Session.forget(edit self, domain: Name) -> Reply {
  database.change(rules.no_caller(), (state, tx) => state.forget(domain, tx.now))
  if @opened == domain { self = Session() }
  Reply { summary: "forgot {domain.plain()}" }
}

fn list_zones() -> Reply {
  domains = database.state().domains()
  Reply { summary: domains.size.with_noun("zone", "zones"), lines: domains }
}

fn redraft(
  domain: Name,
  new_draft: pure fn(Move, State) -> Edited fails Refusal uses nothing,
) -> Reply {
  done = revise(domain, (move, saved, _) => {
    edited = new_draft(move, saved)
    move.set_draft(edited.draft)
    edited.notes
  })

  var answer = once_saved(
    () => views.edited(done.move, done.others, done.earlier.draft),
    "the draft is saved; for its changes, use: diff",
  )
  answer.lines.extend(done.notes)
  answer
}

// A move before and after an edit or a refresh, and the zones that now share mail hosts with it.
data Revision { earlier: Move, move: Move, others: List<Frozen<Zone>>, notes: List<Text> }

// Saves an edit or a refresh, unless it gives the draft a new loop. `apply` returns any notes.
fn revise(
  domain: Name,
  apply: pure fn(edit Move, State, Moment) -> List<Text> fails Refusal uses nothing,
) -> Revision {
  change_move(domain, (move, saved, now) => {
    earlier = copy move
    notes = apply(edit move, saved, now)
    loops.check(saved, move.draft, [move.live, earlier.draft])
    Revision { earlier, move, others: saved.mail_neighbors(move), notes }
  })
}

// Words a change that's saved by now, so it mustn't be refused as `worked_out` would.
fn once_saved(word: pure fn() -> Reply uses nothing, if_busy: Str) -> Reply {
  cores.compute(word) else Reply { summary: if_busy }
}

fn Session.show_plan(edit self) -> Reply {
  // The plan that she reads and the stage that she can confirm come from the same look at the zone.
  claim if succeeds {
    any look_at(_) returned seen {
      result.lines == plan_report.describe(seen.0, seen.1)
        and identical(@reviewing, review.of_next_stage(seen.0, seen.1, old @reviewing))
    }
  }

  claim review.confirms_no_more(@reviewing, old @reviewing)
  claim if fails { identical(self, old self) }

  (move, others) = look_at(@domain())
  (lines, next) = worked_out(
    () => (plan_report.describe(move, others), review.of_next_stage(move, others, @reviewing))
  )
  @reviewing = next
  var summary = timing.status(move, Clock.now())
  if @reviewing is some(shown) { summary.add("; use: {shown.next_command()}") }
  Reply { lines, summary }
}

fn Session.confirm_mail(edit self, number: Int) -> Reply {
  edit shown = @reviewing else fail not_shown()
  change = shown.confirm_mail(number)
  Reply {
    lines: mail_report.change_lines("mail change {number}", change),
    summary: "confirmed; use: {shown.next_command()}",
  }
}

fn Session.confirm_stage(edit self, folder: Path) -> Reply {
  // The file that's written is that of the stage that she was shown.
  claim before publish.save_file(_, saved) {
    old @reviewing is some(shown) and identical(saved.live, shown.stage)
  }

  claim if succeeds { io.save returned _ }

  shown = @reviewing else fail not_shown()
  published =
    publish.run(folder, @domain(), (move, state, now) => shown.confirm_stage(edit move, state, now))

  @reviewing = none
  written(published)
}

// Comparing two large zones takes long enough to hold up other connections.
fn worked_out<T: Copy + Owned>(work: pure fn() -> T uses nothing) -> T {
  cores.compute(work) else fail Refusal("the server is busy; try again")
}

fn not_shown() -> Refusal { Refusal("look at the next stage first; use: plan") }

fn written(move: Move) -> Reply {
  Reply {
    lines: ["wrote {zone_file.file_name(move.live.origin())}, with serial {move.live.soa.serial}"],
    summary: timing.status(move, Clock.now()),
  }
}
