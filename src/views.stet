// Words the answers to questions about a zone.
import ./commands { View }
import ./lookup
import ./mail
import ./mail_changes
import ./mail_report
import ./merge
import ./move { Move }
import ./names { Name }
import ./other_mail
import ./records { Kind }
import ./reply { Reply }
import ./warnings
import ./wording
import ./zone { Zone }

pub fn answer(move: Move, others: [Frozen<Zone>], view: View) -> Reply {
  match view {
    :draft => listing(move.draft, "in the draft")
    :live => listing(move.live, "live")
    :diff => Reply { lines: diff(move.live, move.draft), summary: draft_summary(move, others) }
    :lookup(name, kind) => trial_lookup(move, name, kind)
    :mail(none) => all_mail(move, others)
    :mail(some(name)) => mail_for(move, others, name)
  }
}

fn listing(shown: Zone, which: Str) -> Reply {
  lines = shown.records().map(record => "{record}")
  Reply { summary: "{lines.size.with_noun("record", "records")} {which}", lines }
}

// Returns a line for each record that goes or comes, with each name's lines together.
pub fn diff(before: Zone, after: Zone) -> List<Text> {
  claim every record in before.records() { after.has(record) or result.has("- {record}") }
  claim every record in after.records() { before.has(record) or result.has("+ {record}") }
  claim every line in result {
    (any record in before.records() { not after.has(record) and line == "- {record}" })
      or any record in after.records() { not before.has(record) and line == "+ {record}" }
  }

  gone = before.records().filter(record => not after.has(record)).map(record => ("-", record))
  come = after.records().filter(record => not before.has(record)).map(record => ("+", record))
  (gone + come).sorted_by(((_, record)) => record.name).map(((sign, record)) => "{sign} {record}")
}

// Says what an edit did to the draft, and what it has newly put at risk.
pub fn edited(move: Move, others: [Frozen<Zone>], earlier: Zone) -> Reply {
  risks = warnings.for_edit(move.live, earlier, move.draft)
  Reply { lines: diff(earlier, move.draft) + risks, summary: draft_summary(move, others) }
}

// Says how a paste changed the live records, and which of those changes the draft didn't take.
pub fn refreshed(earlier: Move, pasted: Zone) -> List<Text> {
  notes = merge.overridden(earlier.draft.records(), earlier.live.records(), pasted.records())
    .map(((name, kind)) => "NOTE: the draft overrides the change to {name} {kind.title()}")
  diff(earlier.live, pasted) + notes
}

pub fn draft_summary(move: Move, others: [Frozen<Zone>]) -> Text {
  if move.is_finished() { return "the draft matches what's live" }
  changes = mail_changes.between(move.live, move.draft, others)
  "the draft has changes; {mail_report.headline(move.live, move.draft, changes)}"
}

fn all_mail(move: Move, others: [Frozen<Zone>]) -> Reply {
  origin = move.live.origin()
  changes = mail_changes.between(move.live, move.draft, others)
  current = mail_report.route_text(other_mail.own_route(move.live, origin, others))
  Reply {
    lines: ["mail for {origin} now goes to {current}"]
      + changes.flat_map(change => mail_report.change_lines("the draft changes mail", change))
      + warnings.for_draft(move.live, move.draft),
    summary: mail_report.headline(move.live, move.draft, changes),
  }
}

// Returns a name's route, live and in the draft. It may be one of another zone's names.
fn routes(move: Move, others: [Frozen<Zone>], name: Name) -> (mail.Route, mail.Route) {
  for other in others.filter(each => name.is_nearer_to(each.origin(), move.live.origin())) {
    last = lookup.resolve(other, name, :mx).via.last() else name
    :node(owner) = other.tree.source_of(last) else continue
    live = other_mail.route(other, owner, move.live)
    draft = other_mail.route(other, owner, move.draft)
    if live != draft { return (live, draft) }
  }

  (other_mail.own_route(move.live, name, others), other_mail.own_route(move.draft, name, others))
}

fn mail_for(move: Move, others: [Frozen<Zone>], name: Name) -> Reply {
  (live, draft) = routes(move, others, name)
  Reply {
    lines: ["live   {mail_report.route_text(live)}", "draft  {mail_report.route_text(draft)}"],
    summary: "{if live == draft { "mail goes where it did" } else { "MAIL CHANGES" }} for {name.plain()}",
  }
}

fn trial_lookup(move: Move, name: Name, kind: Kind) -> Reply {
  (live, draft) = (lookup_steps(move.live, name, kind), lookup_steps(move.draft, name, kind))
  Reply {
    lines: live.map(step => "live   {step}") + draft.map(step => "draft  {step}"),
    summary: if live == draft {
      "the draft answers the same"
    } else {
      "the draft answers differently"
    },
  }
}

fn lookup_steps(served: Zone, name: Name, kind: Kind) -> List<Text> {
  path = [name] + lookup.resolve(served, name, kind).via
  path.map(step => lookup_step(served, step, kind))
}

fn lookup_step(served: Zone, name: Name, kind: Kind) -> Text {
  place = served.tree.place(name)
  given = lookup.answer(served, place, kind)
  finding: Text = match given.content {
    :alias(target) => "is an alias for {target}"
    :final(:found(values)) => "has {kind.title()} {wording.list(values)}"
    :final(:no_records) => "has no {kind.title()} record"
    :final(:no_name) => "doesn't exist"
    :final(:delegated(servers)) => "is delegated to {wording.list(servers)}"
    :final(:outside) => return "{name} is outside this zone"
  }

  var details = "remembered for {wording.span(given.lifetime)}"
  if served.tree.source(place) is :node(owner) and owner != name { details.add(", from {owner}") }
  "{name} {finding} ({details})"
}
