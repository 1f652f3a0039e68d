// Words a plan.
import ./expiry
import ./interruptions { Steady }
import ./mail_changes { Change }
import ./mail_report
import ./move { Move }
import ./plan
import ./views
import ./warnings
import ./wording
import ./zone { Zone }

pub fn describe(move: Move, others: [Frozen<Zone>]) -> List<Text> {
  // Under its first heading are the records and the numbered mail changes of the next stage.
  claim if plan.next_stage(move.live, move.draft) is some(next) {
    begins_with(result, stage_lines(move.live, next.zone, others, is_next: true))
  }

  stages = plan.stages(move.live, move.draft)
  if stages.is_empty() { return [] }

  steady = Steady(move.live, move.draft)
  var lines = List<Text>(), before = copy move.live.value, total = 0
  for index, stage in stages {
    invariant if index == 0 {
      lines.is_empty() and identical(before, move.live)
    } else {
      begins_with(lines, stage_lines(move.live, stages[0].zone, others, is_next: true))
    }

    wait = expiry.wait(before, stage.zone)
    lines.push("stage {index + 1}: {stage.purpose.title}")
    lines.append(indented(stage_lines(before, stage.zone, others, is_next: index == 0)))
    lines.append(indented(warnings.for_stage(before, stage.zone, move.draft)))
    lines.append(indented(warnings.for_outages(move.live, before, stage.zone, move.draft)))
    lines.append(indented(warnings.for_interruptions(steady, before, stage.zone)))
    if wait > 0 {
      lines.push("  then wait {wording.span(wait)} for old answers to expire")
    }

    total += wait
    before = stage.zone
  }

  lines.append(warnings.for_draft(move.live, move.draft))
  size = "{stages.size.with_noun("stage", "stages")} and {wording.span(total)} of waiting"
  changes = mail_changes.between(move.live, move.draft, others)
  lines + ["{size}; {mail_report.headline(move.live, move.draft, changes)}"]
}

fn indented(lines: [Text]) -> List<Text> { lines.map(line => "  {line}") }

spec fn begins_with(report: [Text], section: [Text]) -> Bool {
  report.size > section.size and every at, line in section { report[at + 1] == "  {line}" }
}

// Only the next stage's mail changes can be confirmed, so only they have numbers.
fn stage_lines(before: Zone, after: Zone, others: [Frozen<Zone>], is_next: Bool) -> List<Text> {
  spec listed = views.diff(before, after)
  claim listed.is_prefix_of(result)
  claim if is_next {
    is_numbered(result[listed.size..], mail_changes.between(before, after, others))
  }

  var lines = views.diff(before, after)
  changes = mail_changes.between(before, after, others)
  for index, change in changes {
    invariant listed.is_prefix_of(lines)
    invariant if is_next { is_numbered(lines[listed.size..], changes[..index]) }

    lines.append(
      if is_next {
        numbered_lines(index, change)
      } else {
        mail_report.change_lines("mail change", change)
      }
    )
  }

  lines
}

// Each change has three lines, under the number that `confirm mail` takes for it.
spec fn is_numbered(lines: [Text], changes: [Change]) -> Bool {
  lines.size == 3 * changes.size and every at, change in changes {
    if numbered_lines(at, change) returns own { lines[3 * at..3 * at + 3] == own }
  }
}

fn numbered_lines(index: Int, change: Change) -> List<Text> {
  mail_report.change_lines("mail change {index + 1}", change)
}
