// Words when the next stage is safe.
import ./move { Move, Obstacle }
import ./wording

pub fn status(move: Move, now: Moment) -> Text {
  // She's told to go ahead exactly when a stage is left, and the last one's wait has run out.
  spec is_quiet = move.filing is not :pending and now >= move.safe_at
  claim (result == "the next stage is safe now") == (is_quiet and not move.is_finished())

  if move.filing is :pending { return obstacle_text(:unwritten, now) }
  match (move.is_finished(), now < move.safe_at) {
    (true, true) => "no stage is left, and old answers expire {deadline(move.safe_at, now)}"
    (true, false) => "no stage is left, and there's nothing to wait for"
    (false, true) => "the next stage is safe {deadline(move.safe_at, now)}"
    (false, false) => "the next stage is safe now"
  }
}

pub fn obstacle_text(obstacle: Obstacle, now: Moment) -> Text {
  match obstacle {
    :unwritten => "the last stage is confirmed, but its zone file may not be written; use: write"
    :too_early(until) => "it's too early: old answers expire {deadline(until, now)}"
    :unconfirmed_mail(_) => "this stage changes where mail goes"
  }
}

// Both are rounded up, so that the time that's shown is never too early.
fn deadline(until: Moment, now: Moment) -> Text {
  shown = "{until.round_up(1s)}".replace(".000Z", "Z")
  "at {shown}, in {wording.span((until - now).round_up(1s).seconds())}"
}
