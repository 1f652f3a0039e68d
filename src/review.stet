// The stage that a designer was last shown, and which of its mail changes she has confirmed.
import ./mail
import ./move { Move }
import ./plan
import ./refusal { Refusal }
import ./timing
import ./zone { Zone }

pub type Review { stage: Zone, changes: List<mail.Change>, confirmed: List<mail.Change> = [] }

// Looking at the same stage again keeps its confirmations. Any other stage starts with none.
pub fn of_next_stage(move: Move, earlier: Review?) -> Review? {
  stage = (try plan.next_stage(move.live, move.draft)).zone
  changes = mail.changes(move.live, stage)
  if earlier is some(same) and same.stage == stage and same.changes == changes { return same }
  Review { stage, changes }
}

pub fn Review.confirm_mail(edit self, number: Int) -> mail.Change {
  if not 1 <= number <= @changes.size { fail Refusal("the next stage has no mail change {number}") }
  change = @changes[number - 1]
  @confirmed.push_unique(change)
  change
}

// Returns the command that comes next.
pub fn Review.next_command(self) -> Text {
  index = @changes.find_where(change => not @confirmed.has(change)) else return "confirm stage"
  "confirm mail {index + 1}"
}

pub fn Review.confirm_stage(self, edit move: Move, now: Moment) {
  if plan.next_stage(move.live, move.draft)?.zone != @stage {
    fail Refusal("the next stage is no longer the one that you saw; use: plan")
  }

  move.advance(@stage, @confirmed, now) catch obstacle {
    reason = timing.obstacle_text(obstacle, now)
    fail Refusal(
      if obstacle is :unconfirmed_mail { "{reason}; use: {@next_command()}" } else { reason }
    )
  }
}
