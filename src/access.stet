// Who may see and do what. Exports get their rows from here, and don't test the user themselves.
import calls
import time
import server/backend { User }
import server/private_rows
import ../share/stage { Stage }
import ./fit { Bride, Fitting }
import ./history { History }
import ./line { Line }
import ./line_rules { bride_may_change, has_only_aged }
import ./promises { has_moved }
import ./request { Requests }
import ./roles { Role }
import ./state { Gown, Lines, State, Ticks }

// The gowns that a user may see, with their ids, in the order that they were listed.
pub fn gowns(db: State, user: User) -> List<(Text, Gown)> {
  visible_among(db.gowns.all().to_list(), db.ticks, user)
}

// This isn't handed the whole State, so that the proof in privacy.stet needn't look inside it.
fn visible_among(take all: List<(Text, Gown)>, ticks: Ticks, user: User) -> List<(Text, Gown)> {
  all.filter(((id, found)) => may_see(ticks, user, id, found))
}

pub fn gown(db: State, user: User, id: Str) -> Gown {
  if db.gowns.get(id) is some(found) and may_see(db.ticks, user, id, found) { return found }
  fail calls.not_found("That gown isn't on the list.")
}

// A bride who has ticked a gown still sees it once it's retired, so she knows what became of it.
fn may_see(ticks: Ticks, user: User, id: Str, found: Gown) -> Bool {
  not found.is_retired or is_fitter(user) or ticks.has((id, user.id))
}

// A bride's date and measurements, or none if she has none that this user may see.
pub fn fitting_of(db: State, user: User, bride_id: Str) -> Fitting? {
  claim if result is not none {
    user.role >= Role.fitter.rank() or db.fittings.row(bride_id)?.owner == user.id
  }

  claim if user.role >= Role.fitter.rank() or db.fittings.row(bride_id)?.owner == user.id {
    result == db.saved_fitting(bride_id)
  }

  stored = try db.fittings.get(bride_id)
  copy try stored.read(private_rows.read_as(if is_fitter(user) { stored.owner } else { user.id }))
}

// How a bride has changed her date and hem.
pub fn history_of(db: State, user: User, bride_id: Str) -> History {
  claim succeeds == (user.role >= Role.fitter.rank())
  claim if succeeds { result == db.saved_history(bride_id) }

  if not is_fitter(user) {
    fail calls.forbidden("Only a fitter can see a bride's changes.")
  }

  stored = db.histories.get(bride_id) else return History {}
  stored.read(private_rows.read_as(stored.owner)) else panic("its owner can read it")
}

// What a bride has asked for. To anyone but her and the fitters, she has never asked.
pub fn requests_of(db: State, user: User, bride_id: Str) -> Requests {
  claim identical(
    result,
    if may_see_requests(user, bride_id) { db.saved_requests(bride_id) } else { Requests {} },
  )

  if not is_fitter(user) and user.id != bride_id { return Requests {} }
  stored = db.requests.get(bride_id) else return Requests {}
  stored.read(private_rows.read_as(stored.owner)) else panic("its owner can read it")
}

spec fn may_see_requests(user: User, bride_id: Str) -> Bool {
  user.role >= Role.fitter.rank() or user.id == bride_id
}

pub fn end_request(edit db: State, user: User, bride_id: Str) {
  spec before = old db.saved_requests(bride_id)
  claim if may_see_requests(user, bride_id) and before.latest is not none {
    state.saves_requests(old db, db, bride_id, before.ended())
  } else {
    identical(db.requests, old db.requests)
  }

  hers = requests_of(db, user, bride_id)
  if hers.latest is not none { db.put_requests(bride_id, hers.ended()) }
}

// Makes an offer, or with none ends it.
pub fn set_offer(edit db: State, user: User, bride_id: Str, gown_id: Text?) {
  claim if may_see_requests(user, bride_id) {
    state.saves_requests(
      old db,
      db,
      bride_id,
      (old db).saved_requests(bride_id).with_offer(gown_id),
    )
  }

  db.put_requests(bride_id, requests_of(db, user, bride_id).with_offer(gown_id))
}

// A gown's whole line, with every bride's measurements.
pub fn line_of(db: State, user: User, gown_id: Str, today: time.Date) -> Line {
  claim if succeeds { user.role >= Role.fitter.rank() }
  claim if succeeds {
    db.saved_line(gown_id) is some(saved) and has_only_aged(saved, result, today)
  }

  if not is_fitter(user) { fail calls.forbidden("Only a fitter can see a gown's line.") }
  stored_line(db.lines, gown_id).as_of(today)
}

// Whether a gown is held for a wedding of a bride's that isn't over. This is for the mail, which
// has no user, and main.stet keeps it from anything else.
pub fn is_still_held(db: State, bride_id: Str, today: time.Date) -> Bool {
  claim if succeeds { result == db.holds_a_gown(bride_id, today) }

  gown_id = db.gown_accepted_by(bride_id) else return false
  stored_line(db.lines, gown_id).as_of(today).is_accepted_by(bride_id)
}

// How many brides have worn a gown or accepted it, and how many of those marry before this one.
// None of it may change when a wedding passes, or anyone who looked each day would learn its date.
pub data Sharing { brides: Int, before_her: Int, may_be_shorter: Bool }

// All that a bride may know of a line.
pub data Glimpse { own_place: (Stage, Fitting)?, sharing: Sharing }

pub fn glimpse(lines: Lines, user: User, gown_id: Str, today: time.Date) -> Glimpse {
  glimpse_of(stored_line(lines, gown_id), user.id, today)
}

fn glimpse_of(line: Line, bride_id: Str, today: time.Date) -> Glimpse {
  claim if result.own_place is some((_, fitting)) {
    line.places.get(bride_id)?.fitting == fitting or line.worn.has(Bride { id: bride_id, fitting })
  }

  // These settle each part, so none can depend on who the others are, their sizes or their dates.
  claim result.sharing.brides
    == line.worn.size + line.places.values().count(place => place.is_accepted)
  claim result.sharing.may_be_shorter == (result.sharing.brides > 0 or line.cut_to is not none)
  claim result.sharing.before_her
    == if result.own_place is some((_, hers)) {
      line.worn.count(bride => bride.fitting.day() < hers.day()) + line.places.values()
        .count(place => place.is_accepted and place.fitting.day() < hers.day())
    } else {
      0
    }

  own_place = line.as_of(today).place_of(bride_id)
  accepted = line.places.values().filter(place => place.is_accepted)
  days = line.worn.map(bride => bride.fitting.day()) + accepted.map(place => place.fitting.day())
  sharing = Sharing {
    brides: days.size,
    before_her: if own_place is some((_, hers)) { days.count(day => day < hers.day()) } else { 0 },
    may_be_shorter: line.cut_to is not none or not days.is_empty(),
  }

  Glimpse { own_place, sharing }
}

pub type OwnChange = accept | leave | remeasure(Fitting)

// Lets a bride change her place, if she has one, without being handed the line. An invitation of
// hers that has lapsed is cleared too, or it would come back if the shop's date ever went back.
pub fn change_own_place(
  edit db: State,
  user: User,
  gown_id: Str,
  today: time.Date,
  change: OwnChange,
) {
  claim db.lines.differs_only_at((old db).lines, gown_id)
  claim if succeeds { changed_fairly(old db, db, gown_id, today, user.id) }
  claim if succeeds { is_done(old db, db, gown_id, user.id, change) }

  // She only loses an accepted place by leaving, and only gains one by accepting before it lapses.
  // A place never moves to another date or hem.
  claim if succeeds and (old db).saved_place(gown_id, user.id) is some(hers) {
    if db.saved_place(gown_id, user.id) is some(kept) {
      not hers.fitting.is_over(today)
        and kept.is_accepted == (hers.is_accepted or change is :accept)
        and kept.fitting.wedding == hers.fitting.wedding
        and kept.fitting.hem == hers.fitting.hem
    } else {
      change is :leave or not hers.is_accepted or hers.fitting.is_over(today)
    }
  }

  saved = stored_line(db.lines, gown_id)
  if not saved.places.has(user.id) { return }

  var line = saved.as_of(today)
  spec current = line
  match change {
    :accept => line.accept(user.id)
    :leave => line.leave(user.id, today)
    :remeasure(fitting) => line.remeasure(user.id, fitting)
  }

  proof line_rules.own_change_is_fair(current, line, today, user.id)
  prove (old db).saved_place(gown_id, user.id) == saved.places.get(user.id)
  spec changed = line
  db.put_line(gown_id, line)
  prove db.saved_place(gown_id, user.id) == changed.places.get(user.id)
}

// Moves a bride to the gown that she has been offered, or returns false if it no longer qualifies.
// That's all that she's told of its line, and she has to have been offered it first.
pub fn move_to_offered_gown(edit db: State, user: User, today: time.Date) -> Bool {
  claim if succeeds and not result { identical(db, old db) }
  claim if succeeds and result { has_moved(old db, db, user.id, today) }

  // That covers this, but the proof of `take_offer` needs it.
  claim if succeeds and result { state.lines_gain_no_removed_name(old db, db) }

  hers = requests_of(db, user, user.id).open_on(today) else return false
  gown_id = hers.offered else return false
  held = fitting_of(db, user, user.id) else return false
  if db.gown_accepted_by(user.id) != hers.gown_id { return false }
  if not hers.is_about(stored_line(db.lines, hers.gown_id), user.id, held) { return false }

  wanted = hers.applied_to(held)
  var line = stored_line(db.lines, gown_id).as_of(today)
  if not db.can_offer(gown_id, line, user.id, wanted) { return false }
  spec current = line
  line.invite(Bride { id: user.id, fitting: wanted })
  line.accept(user.id)
  proof line_rules.joining_is_fair(current, line, today, user.id)
  db.grant_request(user.id, gown_id, today, line, wanted)
  db.ticks.remove((hers.gown_id, user.id))
  true
}

// Whether any place that a bride still has in a gown is as she asked, and no other has new details.
pub spec fn is_done(
  before: State,
  after: State,
  gown_id: Str,
  bride_id: Str,
  change: OwnChange,
) -> Bool {
  line = after.saved_line(gown_id) else return true
  every id, place in line.places {
    has_same_details = before.saved_place(gown_id, id)?.fitting == place.fitting
    if id != bride_id {
      has_same_details
    } else {
      match change {
        :accept => has_same_details and place.is_accepted
        :leave => false
        :remeasure(fitting) => place.fitting == fitting
      }
    }
  }
}

pub spec fn changed_fairly(
  before: State,
  after: State,
  gown_id: Str,
  today: time.Date,
  bride_id: Str,
) -> Bool {
  before.saved_line(gown_id) is some(old_line)
    and after.saved_line(gown_id) is some(line)
    and bride_may_change(old_line, line, today, bride_id)
}

fn stored_line(lines: Lines, gown_id: Str) -> Line {
  stored = lines.get(gown_id) else fail calls.not_found("That gown isn't on the list.")
  stored.read(private_rows.read_as(stored.owner)) else panic("its owner can read it")
}

pub fn is_fitter(user: User) -> Bool { user.role >= Role.fitter.rank() }
