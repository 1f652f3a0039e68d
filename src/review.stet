// The stage that a designer was last shown, and which of its mail changes she has confirmed.
import ./loops
import ./mail_changes { Change }
import ./move { Move }
import ./names { Name }
import ./plan
import ./records { Record }
import ./refusal { Refusal }
import ./state { State }
import ./timing
import ./zone { Zone }

pub type Review {
  pub readonly live: Frozen<Zone>,  // What `plan` compared the stage with.
  pub readonly stage: Zone,
  pub readonly changes: List<Change>,
  pub readonly confirmed: List<Change> = [],
}
  claim every method {
    identical(@live, old @live) and identical(@stage, old @stage) and @changes == old @changes
  }

// Looking at the same stage again keeps its confirmations. Any other stage starts with none.
pub fn of_next_stage(move: Move, others: [Frozen<Zone>], earlier: Review?) -> Review? {
  // It's of the plan's first stage, with the mail changes in the order that the plan numbers them.
  claim result?.stage == plan.next_stage(move.live, move.draft)?.zone
  claim if result is some(shown) {
    identical(shown.live, move.live)
      and shown.changes == mail_changes.between(move.live, shown.stage, others)
  }

  claim confirms_no_more(result, earlier)

  stage = (try plan.next_stage(move.live, move.draft)).zone
  changes = mail_changes.between(move.live, stage, others)
  if earlier is some(same) and same.stage == stage and same.changes == changes {
    return Review { live: move.live, stage, changes, confirmed: same.confirmed }
  }

  Review { live: move.live, stage, changes }
}

// Whether anything that's confirmed now already was, and for the same stage.
pub spec fn confirms_no_more(now: Review?, earlier: Review?) -> Bool {
  shown = now else return true
  shown.confirmed.is_empty()
    or (earlier is some(same) and same.stage == shown.stage and same.confirmed == shown.confirmed)
}

// The same, apart from the change with this number.
pub spec fn confirms_one_more(now: Review?, earlier: Review?, number: Int) -> Bool {
  now is some(shown)
    and earlier is some(same)
    and identical(same.stage, shown.stage)
    and 1 <= number <= same.changes.size
    and every change in shown.confirmed {
      same.confirmed.has(change) or change == same.changes[number - 1]
    }
}

pub fn Review.confirm_mail(edit self, number: Int) -> Change {
  // It confirms the change with that number, and no other.
  claim succeeds == (1 <= number <= @changes.size)
  claim if fails { @confirmed == old @confirmed }
  claim if succeeds {
    result == @changes[number - 1]
      and @confirmed.has(result)
      and every change in @confirmed { change == result or (old @confirmed).has(change) }
  }

  if not 1 <= number <= @changes.size { fail Refusal("the next stage has no mail change {number}") }
  change = @changes[number - 1]
  @confirmed.push_unique(change)
  change
}

// Returns the command that comes next.
pub fn Review.next_command(self) -> Text {
  index = @changes.find_where(change => not @confirmed.has(change)) else return "confirm stage"
  "confirm mail {index + 1}"
}

pub fn Review.confirm_stage(self, edit move: Move, saved: State, now: Moment) {
  // **What you saw.** The stage that goes live is this one, and it's still the plan's next.
  claim if succeeds {
    identical(move.live, @stage) and plan.next_stage(old move.live, old move.draft)?.zone == @stage
  }

  // **Nothing unseen.** It adds and removes just the records that `plan` listed for it.
  claim if succeeds {
    every record: Record {
      ((old move.live).has(record), move.live.has(record))
        == (@live.has(record), @stage.has(record))
    }
  }

  claim if succeeds and saved.mail_neighbors(old move) returns found {
    every change in mail_changes.between(old move.live, @stage, found) { @confirmed.has(change) }
  }

  // **No new loops.** Not even by way of the other zones.
  claim if succeeds {
    every ring: List<Name> {
      if loops.is_loop(saved, @stage, ring)
          and loops.leads_to(@stage.tree.listing().records, ring) {
        loops.is_loop(saved, old move.live, ring)
      }
    }
  }

  claim if fails { identical(move, old move) }

  if move.live != @live or plan.next_stage(move.live, move.draft)?.zone != @stage {
    fail Refusal("the next stage is no longer the one that you saw; use: plan")
  }

  loops.check(saved, @stage, [move.live])
  others = saved.mail_neighbors(move)
  move.advance(@stage, others, @confirmed, now) catch obstacle {
    reason = timing.obstacle_text(obstacle, now)
    :unconfirmed_mail(needed) = obstacle else fail Refusal(reason)

    // Another zone may have come or changed since she looked.
    is_shown = @changes.any(change => not @confirmed.has(change))
      and needed.all(change => change.other_zone is none or @changes.has(change))
    fail Refusal("{reason}; use: {if is_shown { @next_command() } else { "plan" }}")
  }
}
