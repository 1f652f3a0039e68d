// Words a plan.
import ./expiry
import ./mail
import ./mail_report
import ./move { Move }
import ./plan
import ./views
import ./warnings
import ./wording
import ./zone { Zone }

pub fn describe(move: Move) -> List<Text> {
  stages = plan.stages(move.live, move.draft)
  if stages.is_empty() { return [] }

  var lines = List<Text>(), before = copy move.live, total = 0
  for index, stage in stages {
    wait = expiry.wait(before, stage.zone)
    lines.push("stage {index + 1}: {stage.purpose.title}")
    for line in stage_lines(before, stage.zone, is_next: index == 0) { lines.push("  {line}") }
    for line in warnings.for_stage(before, stage.zone, move.draft) { lines.push("  {line}") }
    if wait > 0 {
      lines.push("  then wait {wording.span(wait)} for old answers to expire")
    }

    total += wait
    before = stage.zone
  }

  lines.append(warnings.for_draft(move.live, move.draft))
  size = "{stages.size.with_noun("stage", "stages")} and {wording.span(total)} of waiting"
  mail_news = mail_report.headline(move.live.origin(), mail.changes(move.live, move.draft))
  lines + ["{size}; {mail_news}"]
}

// Only the next stage's mail changes can be confirmed, so only they have numbers.
fn stage_lines(before: Zone, after: Zone, is_next: Bool) -> List<Text> {
  var lines = views.diff(before, after)
  for index, change in mail.changes(before, after) {
    title: Text = if is_next { "mail change {index + 1}" } else { "mail change" }
    lines.append(mail_report.change_lines(title, change))
  }

  lines
}
