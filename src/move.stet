// One domain's way from the zone that's live to the designer's draft. Other modules can't write a
// Move's fields, so `advance` and `refresh` are the only ways for the live zone to change.
import server/store
import ./expiry
import ./mail
import ./mail_changes { Change }
import ./merge
import ./names { Name }
import ./other_mail
import ./probes
import ./records { Lifetime }
import ./refusal { Refusal, stale_export }
import ./zone { Zone }

// Where the live zone's file stands.
pub type Filing =
  | imported  // What's live is just as it was imported, so there's none.
  | pending   // A stage is confirmed, but old answers may still be going out.
  | written   // None is owed, though a refresh may have changed what's live since the last.

pub type Move {
  // What was live when it last matched the draft, and refreshes since.
  pub readonly start: zone.Saved,
  pub readonly live: Frozen<Zone>,  // It's shared, since a reply may need thousands of live zones.
  pub readonly draft: Zone,
  pub readonly filing: Filing = :imported,
  pub readonly wait: Lifetime = 0,  // How long the answers that the last stage replaced can linger.
  pub readonly safe_at: Moment = Moment.epoch(),
}
  // **Waits.** Nothing brings the safe time forward, or changes a wait that has yet to start.
  claim every method { @safe_at >= old @safe_at }
  claim every method { @wait == old @wait or old @filing is not :pending }
  claim every method except [advance, refresh] { identical(@live, old @live) }
  claim every method except [mark_written] { @filing is :pending or old @filing is not :pending }

pub Move is store.Row

pub fn Move.new(imported: Zone) -> Move {
  Move { start: imported.stand_in(), live: Frozen.of(imported), draft: imported }
}

pub fn Move.is_finished(self) -> Bool { @live.records() == @draft.records() }

pub fn Move.set_draft(edit self, take draft: Zone) {
  @draft = draft
  if @is_finished() { @start = @live.stand_in() }
}

// Returns the zone that `discard` goes back to, unless a refresh has brought a clash into it.
pub fn Move.way_back(self) -> Zone {
  Zone(@start.origin, @start.soa, @start.records) catch clash {
    fail Refusal(
      "the zone from before this move clashes with a refresh: {clash.reason}; "
        + "edit the draft back by hand"
    )
  }
}

// Why a stage can't go out.
pub type Obstacle =
  | unwritten
  | too_early(until: Moment)
  | unconfirmed_mail(needed: List<Change>)  // Not all of these are confirmed.

pub fn Move.check_is_quiet(self, now: Moment) {
  if @filing is :pending { fail Obstacle.unwritten }
  if now < @safe_at { fail Obstacle.too_early(@safe_at) }
}

// Makes a stage live, beside the other zones that share mail hosts with it. Its wait only starts
// once its file is written.
pub fn Move.advance(
  edit self,
  stage: Zone,
  others: [Frozen<Zone>],
  confirmed: [Change],
  now: Moment,
) {
  // It goes ahead exactly when the last wait is over and each mail change is confirmed.
  spec is_quiet = old @filing is not :pending and now >= old @safe_at
  claim succeeds
    == (is_quiet
      and every change in mail_changes.between(old @live, stage, others) { confirmed.has(change) })

  claim if fails { identical(self, old self) }
  claim if succeeds { identical(@live, stage) and @filing is :pending }

  // **No surprises.** Nobody's mail goes another way unless she confirmed just that. A route
  // includes its hosts' detours through the other zones.
  claim if succeeds
      and other_mail.detours(old @live, others) returns before
      and other_mail.detours(stage, others) returns after {
    every name: Name {
      if probes.is_askable(name) {
        mail_changes.is_covered(
          confirmed,
          mail.route_for(old @live, name, before),
          mail.route_for(stage, name, after),
        )
      }
    }
  }

  // The same, by what the two zone files say.
  claim if succeeds {
    every name: Name {
      if probes.is_askable(name)
          and other_mail.own_route(old @live, name, others) returns was
          and other_mail.own_route(stage, name, others) returns route {
        (old @live).tree.listing().routes(name, was)
          and stage.tree.listing().routes(name, route)
          and mail_changes.is_covered(confirmed, was, route)
      }
    }
  }

  // What she confirmed said whose mail it was.
  claim if succeeds
      and other_mail.detours(old @live, others) returns before
      and other_mail.detours(stage, others) returns after {
    every name: Name {
      if (old @live).tree.nodes.has(name) or stage.tree.nodes.has(name) {
        mail_changes.is_named(
          confirmed,
          name,
          mail.route_for(old @live, name, before),
          mail.route_for(stage, name, after),
        )
      }
    }
  }

  // **Other zones.** That goes for each name that has an MX record in one of them too.
  claim if succeeds {
    every other in others {
      mail_changes.names_every_move(confirmed, other, old @live, stage)
    }
  }

  // **No stale answers.** Once the wait is over, nobody remembers what this stage replaced.
  claim if succeeds {
    every name: Name {
      if probes.is_askable(name) {
        expiry.is_enough(
          @wait,
          old @live,
          (old @live).tree.place(name),
          stage,
          stage.tree.place(name),
        )
      }
    }
  }

  claim if succeeds { expiry.outlasts_removals(@wait, old @live, stage) }

  @check_is_quiet(now)
  needed = mail_changes.between(@live, stage, others)
  if not needed.all(change => confirmed.has(change)) { fail Obstacle.unconfirmed_mail(needed) }

  @wait = expiry.wait(@live, stage)
  @live = Frozen.of(stage)
  @filing = :pending
  if @is_finished() { @start = @live.stand_in() }
}

// Takes a paste as what's live, and carries its changes into the draft and the way back.
pub fn Move.refresh(edit self, pasted: Zone, now: Moment) {
  spec is_barred = old @filing is :pending or pasted.soa.is_behind(old @live.soa.serial)
  claim if is_barred { fails }
  claim if fails { identical(self, old self) }
  claim if succeeds { @live.value == pasted and @filing is not :pending }

  // **Nothing new.** Pasting what's already live changes nothing.
  claim if not is_barred and pasted == old @live.value { succeeds and identical(self, old self) }

  // **Edits stay.** The other sets are the paste's, in the draft and in the way back.
  spec is_news = pasted != old @live.value
  claim if succeeds and is_news {
    merge.is_merged(
      @draft.records(),
      (old @draft).records(),
      (old @live).records(),
      pasted.records(),
    )
  }

  claim if succeeds and is_news and not @is_finished() {
    merge.is_merged(@start.records, old @start.records, (old @live).records(), pasted.records())
  }

  // **No stale answers.** By the safe time, nobody remembers what the paste replaced.
  claim if succeeds and is_news and expiry.wait(old @live, pasted) returns seconds {
    @safe_at >= now + Duration.from_seconds(seconds)
  }

  if @filing is :pending { fail Obstacle.unwritten }
  if pasted.soa.is_behind(@live.soa.serial) {
    fail stale_export(pasted.soa.serial, "the live {@live.soa.serial}")
  }

  if pasted == @live.value { return }

  (was, served) = (@live.records(), pasted.records())
  draft = pasted.with_records(merge.merged(@draft.records(), was, served)) catch clash {
    fail Refusal("the draft's edits clash with this paste: {clash.reason}; edit the draft first")
  }

  // The paste may have gone out only just now, so what it replaced is waited out as for a stage.
  lingering = expiry.wait(@live, pasted)
  @wait = max(@wait, lingering)
  @safe_at = max(@safe_at, now + Duration.from_seconds(lingering))

  @start = zone.Saved {
    origin: pasted.origin(),
    soa: pasted.soa,
    records: merge.merged(@start.records, was, served),
  }

  @live = Frozen.of(pasted)
  @filing = :written
  @set_draft(draft)
}

// Asks for the live zone's file to be written again. Returns false if it's still as it was
// imported.
pub fn Move.request_file(edit self) -> Bool {
  if @filing is :imported { return false }
  @filing = :pending
  true
}

pub fn Move.mark_written(edit self, now: Moment) {
  claim @safe_at == max(old @safe_at, now + Duration.from_seconds(old @wait))

  @filing = :written
  @safe_at = max(@safe_at, now + Duration.from_seconds(@wait))  // The clock may have been set back.
}
