// What a fitter sees of each gown: its longest sequence, and who is left out of that.
import time
import server/backend { Now, ServerZone, Staff, User }
import ../share/stage { Stage }
import ./access
import ./account { name_of }
import ./fit { Bride, Fitting, nobody }
import ./history { Changes }
import ./hold { Hold, hold_for, release_day }
import ./line { Line }
import ./matching { Admirer, Matching, is_best_for, match_gown }
import ./open_requests { open_offers, requests_in }
import ./planning { Obstacle }
import ./request { Request }
import ./shop_clock { date_at_shop }
import ./state { Listing, State }

// A bride's row in a gown's sequence. One who has worn the gown may have a second.
pub data Turn {
  bride_id: Text,
  name: Text,
  fitting: Fitting,
  changes: Changes,
  stage: Stage,
  hold: Hold?,  // if she has accepted, and her account is disabled
  is_warning_unsent: Bool,
  is_cut_due: Bool,
  is_set_aside: Bool,  // if she has worn it, and has since been set aside
  is_unnamed: Bool,    // if she has worn it, and has since removed her details
}

pub data LeftOut {
  key bride_id: Text,
  name: Text,
  fitting: Fitting?,
  changes: Changes,
  reason: Text?,  // none if only being set aside keeps her out
  is_set_aside: Bool,
}

// A bride who has been offered the gown, with the details that she has asked for.
pub data Offeree {
  key bride_id: Text,
  name: Text,
  wanted: Fitting,
  could_take: Bool,
  is_set_aside: Bool,
}

// The invitations to send and to withdraw, for a gown's line to be its longest.
pub data Proposal { gown_id: Text, to_invite: List<Invitation>, to_withdraw: List<Invitation> }

// If any of this changes after the fitter has seen it, she has to look again.
pub data Invitation { bride_id: Text, name: Text, fitting: Fitting, changes: Changes }

pub data GownPlan {
  key id: Text,
  listing: Listing,
  photo_id: Text?,
  is_retired: Bool,
  length_now: Int,
  turns: List<Turn>,
  left_out: List<LeftOut>,
  offered_to: List<Offeree>,
  proposal: Proposal,
}

export query plans(staff: Staff, db: State, now: Now, zone: ServerZone) -> List<GownPlan> {
  claim if succeeds {
    every one in result { shows_best_line(db, date_at_shop(now, zone), one) }
  }

  claim if succeeds {
    every one in result { marks_each_row(db, one) }
  }

  (fitter, today) = (User.of_staff(staff), date_at_shop(now, zone))
  offers = open_offers(db, fitter, today)
  access.gowns(db, fitter).map(((id, _)) => plan_for(db, fitter, id, offers, today, zone))
}

export query plan(staff: Staff, db: State, now: Now, zone: ServerZone, id: Text) -> GownPlan {
  claim if succeeds {
    result.id == id and shows_best_line(db, date_at_shop(now, zone), result)
  }

  claim if succeeds { marks_each_row(db, result) }

  (fitter, today) = (User.of_staff(staff), date_at_shop(now, zone))
  plan_for(db, fitter, id, open_offers(db, fitter, today), today, zone)
}

spec fn shows_best_line(db: State, today: time.Date, shown: GownPlan) -> Bool {
  any line: Line {
    is_best_for(db, shown.id, today, line) and are_turns_of(shown.turns, line.brides())
  }
}

// Whatever else is true of a bride, each row of hers says if she's set aside, and her turn says if
// her warning is unsent.
spec fn marks_each_row(db: State, shown: GownPlan) -> Bool {
  every it in shown.turns {
    it.is_set_aside == db.set_aside.has((shown.id, it.bride_id))
      and it.is_warning_unsent == db.unsent_warnings.has(it.bride_id)
  }
    and every it in shown.left_out { it.is_set_aside == db.set_aside.has((shown.id, it.bride_id)) }
    and every it in shown.offered_to {
      it.is_set_aside == db.set_aside.has((shown.id, it.bride_id))
    }
}

spec fn are_turns_of(turns: [Turn], brides: [Bride]) -> Bool {
  turns.size == brides.size and every i in 0..turns.size {
    turns[i].bride_id == brides[i].id and turns[i].fitting == brides[i].fitting
  }
}

fn plan_for(
  db: State,
  fitter: User,
  id: Str,
  offers: [(Text, Request)],
  today: time.Date,
  zone: ServerZone,
) -> GownPlan {
  claim if succeeds { result.id == id and shows_best_line(db, today, result) }
  claim if succeeds { marks_each_row(db, result) }

  gown = access.gown(db, fitter, id)
  found = match_gown(db, fitter, id, today)
  offered_to = offers
    .filter(((_, hers)) => hers.offered == id)
    .filter_map(((bride_id, hers)) => offeree(db, fitter, id, found.current, bride_id, hers))
  due = due_cut(db, fitter, found, offered_to, today)
  GownPlan {
    id,
    listing: gown.listing,
    photo_id: gown.photo?.id,
    is_retired: gown.is_retired,
    length_now: found.current.length_now(),
    turns: turns(db, fitter, id, found, due, today, zone),
    left_out: found.admirers.filter_map(admirer => left_out(db, fitter, id, found.best, admirer)),
    proposal: proposal(db, fitter, id, found),
    offered_to,
  }
}

// ## The sequence

fn turns(
  db: State,
  fitter: User,
  gown_id: Str,
  found: Matching,
  due: Bride?,
  today: time.Date,
  zone: ServerZone,
) -> List<Turn> {
  found.best.brides().map(bride => Turn {
    bride_id: bride.id,
    name: if bride.is_unnamed() { "A past bride" } else { name_of(db, bride.id) },
    fitting: bride.fitting,
    changes: access.history_of(db, fitter, bride.id).summary(),
    stage: stage_of(found.current, bride),
    hold: hold_of(db, found.current, bride, today, zone),
    is_warning_unsent: db.unsent_warnings.has(bride.id),
    is_cut_due: due == bride,
    is_set_aside: db.set_aside.has((gown_id, bride.id)),
    is_unnamed: bride.is_unnamed(),
  })
}

fn hold_of(db: State, current: Line, bride: Bride, today: time.Date, zone: ServerZone) -> Hold? {
  disabled_at = try db.disabled.get(bride.id)
  if stage_of(current, bride) is not :accepted { return none }
  hold_for(bride.fitting.wedding, release_day(disabled_at, zone), today)
}

fn stage_of(current: Line, bride: Bride) -> Stage {
  if current.worn.has(bride) { return :worn }
  if current.is_accepted_by(bride.id) { return :accepted }
  if current.is_invited(bride.id) { :invited } else { :proposed }
}

// The bride for whom the hem is due to be cut. She has accepted, her account is open, and nobody
// could go before her. An open request could change that, or need the cloth.
fn due_cut(
  db: State,
  fitter: User,
  found: Matching,
  offered_to: [Offeree],
  today: time.Date,
) -> Bride? {
  line = found.current
  coming = (line.brides() + found.best.brides()).filter(bride => not line.worn.has(bride))
  next = try coming.min_by(bride => bride.fitting.day())
  if not line.is_accepted_by(next.id) or next.fitting.hem == line.length_now() { return none }
  if db.disabled.has(next.id) { return none }
  if offered_to.any(it => it.could_take and it.wanted.day() < next.fitting.day()) { return none }
  if not requests_in(db, fitter, line, today).is_empty() { return none }
  next
}

pub fn proposal(db: State, fitter: User, gown_id: Str, found: Matching) -> Proposal {
  (current, best) = (found.current.brides(), found.best.brides())
  Proposal {
    gown_id,
    to_invite: best.filter(it => not current.has(it)).map(it => invitation(db, fitter, it)),
    to_withdraw: current.filter(it => not best.has(it)).map(it => invitation(db, fitter, it)),
  }
}

fn invitation(db: State, fitter: User, bride: Bride) -> Invitation {
  Invitation {
    bride_id: bride.id,
    name: name_of(db, bride.id),
    fitting: bride.fitting,
    changes: access.history_of(db, fitter, bride.id).summary(),
  }
}

// ## The other rows

fn offeree(db: State, fitter: User, gown_id: Str, line: Line, id: Str, hers: Request) -> Offeree? {
  wanted = hers.applied_to(try access.fitting_of(db, fitter, id))
  could_take = db.can_offer(gown_id, line, id, wanted)
  is_set_aside = db.set_aside.has((gown_id, id))
  Offeree { bride_id: id, name: name_of(db, id), wanted, could_take, is_set_aside }
}

// This is none for a bride who has a place, or is married and needs none.
fn left_out(db: State, fitter: User, gown_id: Str, best: Line, admirer: Admirer) -> LeftOut? {
  if best.places.has(admirer.id) { return none }
  fitting = access.fitting_of(db, fitter, admirer.id)
  reason: Text? = match admirer.exclusion {
    some(:married) => return none
    some(:no_details) => "She hasn't entered her date and measurements."
    some(:has_other_gown) => "She has accepted another gown."
    some(:gown_retired) => "The gown is retired."
    some(:disabled) => "Her account is disabled."
    // If she were put back, she might go ahead of a bride who hasn't accepted.
    some(:set_aside) =>
      planning.obstacle(best.without_invitations(), try fitting).map(it => obstacle_text(db, it))
    none => obstacle_text(db, try planning.obstacle(best, try fitting))
  }

  LeftOut {
    bride_id: admirer.id,
    name: name_of(db, admirer.id),
    fitting,
    changes: access.history_of(db, fitter, admirer.id).summary(),
    reason,
    is_set_aside: db.set_aside.has((gown_id, admirer.id)),
  }
}

pub fn obstacle_text(db: State, obstacle: Obstacle) -> Text {
  match obstacle {
    :size(:too_short) => "She needs more length than it has."
    :size(:too_tight) => "It can't be let out to her waist."
    :size(:too_loose) => "It can't be taken in to her waist."
    :cloth_is_cut => "It has already been cut shorter than she needs."
    :too_close_to(id) =>
      "There's no time to clean it between her wedding and {name_in_line(db, id)}'s."
    :too_long_after(id) =>
      "By her wedding it will have been cut shorter, for {name_in_line(db, id)}."
    :too_short_before(id) =>
      "Cutting it for her would leave it too short for {name_in_line(db, id)}."
  }
}

fn name_in_line(db: State, id: Str) -> Text {
  if id == nobody { "a past bride" } else { name_of(db, id) }
}
