// What the server saves, and the rules that it follows. Rows are held in memory, and each change is
// synced to a log on disk before the reply is sent.
import time
import server/backend { ServerZone }
import server/backend_uploads { SavedFile }
import server/members
import server/private_rows { Private }
import server/saved_state
import server/store
import ../share/sizes { Sizing }
import ../share/style { Shade, Silhouette }
import ./fit { Fitting }
import ./history { History }
import ./line { Line, Place }
import ./line_rules
import ./request { Request, Requests }
import ./roles { Role }
import ./shop_clock

// A form shows the message that follows each `where`.
pub type UserName = Text
  where not it.is_blank() and it.char_count() <= 100, "Enter a name of up to 100 characters."

pub type GownName = Text
  where not it.is_blank() and it.char_count() <= 40, "Enter a name of up to 40 characters."

pub type Description = Text where it.char_count() <= 400, "Keep it to 400 characters."

// What the fitter says about a gown. Every bride may see it.
pub data Listing {
  name: GownName,
  description: Description,
  silhouette: Silhouette = :a_line,
  shade: Shade = :ivory,
  sizing: Sizing,
}

// Each photo has an id of its own, so that a page can tell when it has been replaced.
pub data Photo { id: Text, file: SavedFile }

// A retired gown takes no more brides, but those who have accepted it keep their places.
pub data Gown { listing: Listing, photo: Photo? = none, is_retired: Bool = false }

// A key of `accepted` is a bride's id. It's unique, so she can hold only one accepted place.
pub data LineIndexes { accepted: store.Index<Text> }

pub LineIndexes is store.Indexes<Text, Private<Line>> {
  fn add_keys(edit self, _gown_id: Text, row: Private<Line>) {
    claim every id: Text {
      @accepted.has(id)
        == ((old @accepted).has(id) or row.read_for_index(@accepted).is_accepted_by(id))
    }

    places = copy row.read_for_index(@accepted).places
    for bride_id, place in places {
      if place.is_accepted { @accepted.add_unique(bride_id) }
    }
  }
}

pub type Ticks = store.Table<(Text, Text), Moment>
pub type Lines = store.Table<Text, Private<Line>, store.InMemory, LineIndexes>

pub type State {
  pub names: store.Table<Text, UserName> = store.Table(),             // by user id
  pub gowns: store.Table<Text, Gown> = store.Table(),                 // by id
  pub fittings: store.Table<Text, Private<Fitting>> = store.Table(),  // by user id

  // When each bride ticked a gown, by the gown's id and hers.
  pub ticks: Ticks = store.Table(),

  // When the fitter took a bride out of the running for a gown, by the gown's id and hers.
  pub set_aside: store.Table<(Text, Text), Moment> = store.Table(),

  // When each disabled account was disabled, by user id.
  pub disabled: store.Table<Text, Moment> = store.Table(),

  // The id of each disabled bride's warning, by her id, until the mail relay has taken it.
  pub unsent_warnings: store.Table<Text, Text> = store.Table(),

  // By the gown's id. A line has its brides' measurements in it, so it's private too.
  pub lines: Lines = store.Table(),

  // By user id. A bride with no row has no changes.
  pub histories: store.Table<Text, Private<History>> = store.Table(),

  // By user id. A bride with no row has never asked for a change.
  pub requests: store.Table<Text, Private<Requests>> = store.Table(),

  // How many times each bride has removed her details, by user id, if she ever has.
  pub removals: store.Table<Text, Int> = store.Table(),
}

pub State is store.Tables

const owner_of_lines = "the fitters"

pub fn State.add_gown(edit self, id: Str, listing: Listing) {
  @gowns.insert(id, Gown { listing })
  @lines.insert(id, Private(owner_of_lines, Line(listing.sizing)))
}

pub fn State.gown_name(self, id: Str) -> Text {
  @gowns.get(id)?.listing.name else panic("no gown is ever removed")
}

pub spec fn State.saved_line(self, gown_id: Str) -> Line? { opened(@lines.row(gown_id)) }
pub spec fn State.saved_fitting(self, id: Str) -> Fitting? { opened(@fittings.row(id)) }

pub spec fn State.saved_history(self, id: Str) -> History {
  opened(@histories.row(id)) else History {}
}

pub spec fn State.saved_requests(self, id: Str) -> Requests {
  opened(@requests.row(id)) else Requests {}
}

pub spec fn State.saved_place(self, gown_id: Str, bride_id: Str) -> Place? {
  (try @saved_line(gown_id)).places.get(bride_id)
}

// Saves a bride's details, and records any change to her date or hem.
pub fn State.put_details(edit self, id: Str, fitting: Fitting) {
  claim @fittings.differs_only_at((old self).fittings, id)
  claim @histories.differs_only_at((old self).histories, id)
  claim records_change(old self, self, id)
  claim @fittings.row(id) is some(row) and identical(row, Private(id, fitting))
  claim @histories.row(id)?.owner == id

  history = opened(@histories.get(id)) else History {}
  @histories.put(id, Private(id, history.after_save(opened(@fittings.get(id)), fitting)))
  @fittings.put(id, Private(id, fitting))
}

// Removes all that `has_nothing_of` looks for. Her counts stay, and so does being set aside.
pub fn State.remove_details(edit self, id: Str, today: time.Date) {
  proved require not @holds_a_gown(id, today)
  claim removes_details(old self, self, id, today)

  @fittings.remove(id)
  @removals.put(id, (@removals.get(id) else 0) + 1)
  history = opened(@histories.get(id)) else History {}
  @histories.put(id, Private(id, history.after_removal()))
  if @requests.has(id) { @put_requests(id, @requests_by(id).ended()) }
  @untick_every_gown(id)
  @leave_every_line(id, today)
}

fn State.untick_every_gown(edit self, bride_id: Str) {
  claim every key: (Text, Text) {
    @ticks.row(key)
      == if key.1 == bride_id and @gowns.has(key.0) { none } else { (old @ticks).row(key) }
  }

  spec before = @ticks
  gown_ids = @gowns.all().keys()
  for at, gown_id in gown_ids {
    invariant every i in 0..at { @ticks.row((gown_ids[i], bride_id)) is none }
    invariant every key: (Text, Text) {
      @ticks.row(key) == before.row(key) or (key.1 == bride_id and @gowns.has(key.0))
    }

    @ticks.remove((gown_id, bride_id))
  }
}

fn State.leave_every_line(edit self, bride_id: Str, today: time.Date) {
  proved require not @holds_a_gown(bride_id, today)
  claim every id: Text { @saved_line(id)?.names(bride_id) != true }
  claim every id: Text {
    identical(@lines.row(id), (old @lines).row(id))
      or has_forgotten(old @lines, @lines, id, bride_id, today)
  }

  spec before = @lines
  gown_ids = @lines.all().keys()
  for at, gown_id in gown_ids {
    invariant every later in at..gown_ids.size {
      identical(@lines.row(gown_ids[later]), before.row(gown_ids[later]))
    }

    invariant every id: Text {
      identical(@lines.row(id), before.row(id))
        or has_forgotten(before, @lines, id, bride_id, today)
    }

    invariant every i in 0..at { @saved_line(gown_ids[i])?.names(bride_id) != true }

    saved = opened(@lines.get(gown_id)) else continue
    if not saved.names(bride_id) { continue }
    var line = saved.as_of(today)
    spec current = line
    line.forget(bride_id)
    proof line_rules.removal_is_fair(saved, current, line, today, bride_id)
    @put_line(gown_id, line)
  }
}

pub spec fn State.holds_a_gown(self, bride_id: Str, today: time.Date) -> Bool {
  any id: Text {
    @saved_place(id, bride_id) is some(hers)
      and hers.is_accepted
      and hers.fitting.wedding.day_number() >= today.day_number()
  }
}

spec fn has_forgotten(
  before: Lines,
  after: Lines,
  gown_id: Str,
  bride_id: Str,
  today: time.Date,
) -> Bool {
  opened(before.row(gown_id)) is some(old_line)
    and opened(after.row(gown_id)) is some(line)
    and line_rules.removal_may_change(old_line, line, today, bride_id)
}

// All of hers has gone, it counts as one change, and no other bride has lost anything.
pub spec fn removes_details(before: State, after: State, bride_id: Str, today: time.Date) -> Bool {
  after.keeps_no_details_of(bride_id)
    and after.fittings.differs_only_at(before.fittings, bride_id)
    and after.removals.differs_only_at(before.removals, bride_id)
    and after.removals.row(bride_id) == (before.removals.row(bride_id) else 0) + 1
    and after.histories.differs_only_at(before.histories, bride_id)
    and after.histories.row(bride_id)?.owner == bride_id
    and after.saved_history(bride_id).changes == before.saved_history(bride_id).changes + 1
    and (identical(after.requests, before.requests)
      or saves_requests(before, after, bride_id, before.saved_requests(bride_id).ended()))
    and every key: (Text, Text) {
      is_hers = key.1 == bride_id and before.gowns.has(key.0)
      after.ticks.row(key) == if is_hers { none } else { before.ticks.row(key) }
    }
    and every id: Text {
      identical(after.lines.row(id), before.lines.row(id))
        or has_forgotten(before.lines, after.lines, id, bride_id, today)
    }
}

// These are all the places where a date or a measurement is saved under a bride's name.
pub spec fn State.keeps_no_details_of(self, id: Str) -> Bool {
  @fittings.row(id) is none
    and @saved_history(id).earlier.is_empty()
    and @saved_requests(id).latest is none
    and every gown_id: Text { @saved_line(gown_id)?.names(id) != true }
}

// Whether a bride has no date or measurement under her name, and no tick.
fn State.has_nothing_of(self, id: Str) -> Bool {
  claim result
    == (@keeps_no_details_of(id)
      and every gown_id: Text { not (@gowns.has(gown_id) and @ticks.has((gown_id, id))) })

  not @fittings.has(id)
    and (opened(@histories.get(id)) else History {}).earlier.is_empty()
    and @requests_by(id).latest is none
    and @gowns.all().keys().all(gown_id => not @ticks.has((gown_id, id)))
    and @lines.all().keys().all(gown_id => opened(@lines.get(gown_id))?.names(id) != true)
}

pub fn State.put_requests(edit self, bride_id: Str, take requests: Requests) {
  claim saves_requests(old self, self, bride_id, requests)

  @requests.put(bride_id, Private(bride_id, requests))
}

// Whether a gown, whose line is this, could take a bride who holds another, and disturb nobody.
pub fn State.can_offer(self, gown_id: Str, line: Line, bride_id: Str, wanted: Fitting) -> Bool {
  @ticks.has((gown_id, bride_id))
    and not @set_aside.has((gown_id, bride_id))
    and @gowns.get(gown_id)?.is_retired == false
    and not line.places.has(bride_id)
    and line.has_room_for(wanted)
}

// Saves an approval or a move. `line` is the gown's, with the accepted place that she asked for.
pub fn State.grant_request(
  edit self,
  bride_id: Str,
  gown_id: Str,
  today: time.Date,
  take line: Line,
  wanted: Fitting,
) {
  proved require @saved_line(gown_id) is some(saved)
    and line_rules.grant_may_change(saved, line, today, bride_id)
    and line.places.get(bride_id) == Place { fitting: wanted, is_accepted: true }
  proved require @may_still_leave(bride_id, today)
  claim gives_her_place(old self, self, bride_id, gown_id, today, wanted)
  claim @saved_line(gown_id) is some(after) and identical(after, line)
  claim every id: Text {
    id == gown_id
      or identical(@lines.row(id), (old @lines).row(id))
      or has_left(old @lines, @lines, id, bride_id, today)
  }

  spec before = self
  spec granted = line
  @put_details(bride_id, wanted)
  @put_requests(bride_id, @requests_by(bride_id).ended())
  @leave_other_gowns(bride_id, gown_id, today)
  @put_line(gown_id, line)
  prove @saved_line(gown_id) is some(after) and identical(after, granted)
  prove @saved_fitting(bride_id) == wanted
  prove is_fair_grant(before, self, gown_id, bride_id, today)
  prove every id: Text {
    id == gown_id
      or identical(@lines.row(id), before.lines.row(id))
      or has_left(before.lines, @lines, id, bride_id, today)
  }
}

// Besides the gown that she's moving from, she may have a lapsed invitation that an earlier release
// left behind, which would be out of step with her new details.
fn State.leave_other_gowns(edit self, bride_id: Str, kept_id: Str, today: time.Date) {
  proved require @may_still_leave(bride_id, today)
  claim identical(@lines.row(kept_id), (old @lines).row(kept_id))
  claim every id: Text { id == kept_id or @saved_place(id, bride_id) is none }
  claim every id: Text {
    identical(@lines.row(id), (old @lines).row(id))
      or has_left(old @lines, @lines, id, bride_id, today)
  }

  spec before = @lines
  gown_ids = @lines.all().keys()
  for at, gown_id in gown_ids {
    invariant identical(@lines.row(kept_id), before.row(kept_id))
    invariant every later in at..gown_ids.size {
      identical(@lines.row(gown_ids[later]), before.row(gown_ids[later]))
    }

    invariant every id: Text {
      identical(@lines.row(id), before.row(id)) or has_left(before, @lines, id, bride_id, today)
    }

    invariant every i in 0..at {
      gown_ids[i] == kept_id or @saved_place(gown_ids[i], bride_id) is none
    }

    var line = opened(@lines.get(gown_id)) else continue
    if gown_id == kept_id or not line.places.has(bride_id) { continue }
    spec saved = line
    line.remove(bride_id)
    proof line_rules.leaving_is_fair(saved, line, today, bride_id)
    @put_line(gown_id, line)
  }
}

pub spec fn State.may_still_leave(self, bride_id: Str, today: time.Date) -> Bool {
  every id: Text {
    if @saved_place(id, bride_id) is some(hers) and hers.is_accepted {
      hers.fitting.day() > today.day_number()
    }
  }
}

pub spec fn has_left(
  before: Lines,
  after: Lines,
  gown_id: Str,
  bride_id: Str,
  today: time.Date,
) -> Bool {
  opened(before.row(gown_id)) is some(old_line)
    and opened(after.row(gown_id)) is some(line)
    and not line.places.has(bride_id)
    and line_rules.grant_may_change(old_line, line, today, bride_id)
    and line_rules.leaves_fitters_work(old_line, line, today, bride_id)
}

fn State.requests_by(self, bride_id: Str) -> Requests {
  opened(@requests.get(bride_id)) else Requests {}
}

pub fn State.put_line(edit self, gown_id: Str, take line: Line) {
  @lines.put(gown_id, Private(owner_of_lines, line))
}

// Saves a fitter's change to a line, which the caller has to prove is one that she may make.
pub fn State.rearrange_line(
  edit self,
  gown_id: Str,
  today: time.Date,
  zone: ServerZone,
  take line: Line,
) {
  proved require @saved_line(gown_id) is some(saved)
    and line_rules.fitter_may_change(saved, line, today, id => @has_waited(id, today, zone))
    and takes_saved_details(saved, line, @fittings)
  claim (old self).saved_line(gown_id) is some(before)
    and @saved_line(gown_id) is some(after)
    and line_rules.fitter_may_change(before, after, today, id => @has_waited(id, today, zone))
    and takes_saved_details(before, after, @fittings)
  claim @saved_line(gown_id) is some(after) and identical(after, line)

  @put_line(gown_id, line)
}

// Whether a bride has been disabled for 14 days without a break, by the shop's date.
pub spec fn State.has_waited(self, bride_id: Str, today: time.Date, zone: ServerZone) -> Bool {
  @disabled.row(bride_id) is some(since)
    and shop_clock.date_at_shop(since, zone).day_number() + 14 <= today.day_number()
}

pub spec fn State.has_accepted(self, bride_id: Str, gown_id: Str) -> Bool {
  @saved_line(gown_id) is some(line) and line.is_accepted_by(bride_id)
}

pub fn State.gown_accepted_by(self, bride_id: Str) -> Text? {
  claim every gown_id: Text { @has_accepted(bride_id, gown_id) == (result == gown_id) }

  (try @lines.find(it => it.accepted, bride_id)).0
}

pub const database = saved_state.Database<State>.new()

// Users sign in with an email address that they've shown is theirs. Their session is in a cookie.
pub const store_options: saved_state.Options = saved_state.Options {
  members: members.Options {
    token_transport: :cookie,
    names: :confirmed_emails,
    // So that an admin who leaves can be removed by another.
    top_role: Role.admin.rank(),
  },
}

pub State is saved_state.Stored {
  keeps_members = true
  keeps_jobs = true
  keeps_files = true
  staff_role = Role.fitter.rank()  // The lowest rank for an export that takes `Staff`.

  // This runs after every change, whichever mutation, job or sign-up made it. If a rule is broken,
  // nothing is saved.
  fn rules(before: State, after: State, edit tx: saved_state.Tx) {
    State {
      names,
      gowns,
      fittings,
      ticks,
      set_aside,
      disabled,
      unsent_warnings,
      lines,
      histories,
      requests,
      removals,
    } = after

    is_fitter = tx.role >= Role.fitter.rank()

    // A rule isn't told the shop's time zone, so it allows for any.
    (earliest, latest) = (shop_clock.earliest_date(tx.now), shop_clock.latest_date(tx.now))

    only_own_name = names.all_changes(before.names, (member_id, _, _) => member_id == tx.user_id)
    tx.guard_rule("only a fitter can set someone else's name", only_own_name or is_fitter)

    same_gowns = gowns.all_changes(before.gowns, (_, _, _) => false)
    kept_gowns = tx.keeps_rule("only a fitter changes a gown", is_fitter or same_gowns)
    proved require kept_gowns

    same_standing = set_aside.all_changes(before.set_aside, (_, _, _) => false)
      and disabled.all_changes(before.disabled, (_, _, _) => false)
    kept_standing =
      tx.keeps_rule("only a fitter sets a bride aside, or disables her", is_fitter or same_standing)
    proved require kept_standing

    is_honest = disabled.all_changes(before.disabled, (_, old_since, since) => {
      since is none or (old_since is none and since == tx.now)
    })

    kept_count = tx.keeps_rule("the days that she's disabled count from when it began", is_honest)
    proved require kept_count

    // The mail's own changes have no caller.
    stays_unsent = unsent_warnings.all_changes(before.unsent_warnings, (id, _, warning) => {
      if warning is none { tx.user_id.is_empty() or not disabled.has(id) } else { is_fitter }
    })

    kept_unsent =
      tx.keeps_rule("a warning is unsent until it's mailed, or she's enabled", stays_unsent)
    proved require kept_unsent

    // Her request is her consent, so its approval counts as her own change.
    own_fitting = fittings.all_changes(before.fittings, (id, _, row) => {
      (row is none or row?.owner == id)
        and (id == tx.user_id or (is_fitter and is_approved(before, after, id, earliest)))
    })

    kept_fittings = tx.keeps_rule("only a bride changes her measurements", own_fitting)
    proved require kept_fittings

    is_removal = before.fittings.has(tx.user_id) and not fittings.has(tx.user_id)
    removed_id = if is_removal { some(copy tx.user_id) } else { none }
    all_gone = not is_removal or after.has_nothing_of(tx.user_id)
    kept_whole = tx.keeps_rule("if a bride removes her details, all of them go", all_gone)
    proved require kept_whole

    own_count = removals.all_changes(before.removals, (id, _, _) => removed_id == id)
    kept_removals = tx.keeps_rule("only her own removal changes her count of them", own_count)
    proved require kept_removals

    own_history = histories.all_changes(before.histories, (id, _, row) => {
      row?.owner == id
        and (id == tx.user_id or (is_fitter and is_approved(before, after, id, earliest)))
    })

    kept_histories = tx.keeps_rule("only a bride adds to her history", own_history)
    proved require kept_histories

    is_counted = fittings.all_changes(
      before.fittings,
      (id, _, _) => records_change(before, after, id),
    ) and histories.all_changes(before.histories, (id, _, _) => records_change(before, after, id))
    kept_counted = tx.keeps_rule("each change of date or hem is recorded, for good", is_counted)
    proved require kept_counted

    own_ticks = ticks.all_changes(before.ticks, (key, _, _) => key.1 == tx.user_id)
    kept_ticks = tx.keeps_rule("only a bride changes her ticks", own_ticks)
    proved require kept_ticks

    fair_requests = requests.all_changes(before.requests, (id, old_row, row) => {
      row?.owner == id
        and request.may_change(
          opened(old_row) else Requests {},
          opened(row) else Requests {},
          id == tx.user_id,
          is_fitter,
        )
    })

    kept_requests =
      tx.keeps_rule("only a bride asks, each time counts, and only a fitter offers", fair_requests)
    proved require kept_requests

    nobody_displaced = all_line_changes(before.lines, lines, (old_line, line) => {
      line_rules.keeps_accepted_places(
        old_line,
        line,
        latest,
        id => id == tx.user_id
          or (is_fitter and before.may_have_waited(id, latest))
          or (is_fitter and is_approved(before, after, id, earliest)),
      )
    })

    kept_places = tx.keeps_rule("nobody displaces a bride who has accepted", nobody_displaced)
    proved require kept_places

    is_moving = takes_offer(before, after, tx.user_id, earliest)
    by_consent = all_line_changes(before.lines, lines, (old_line, line) => {
      line_rules.has_consent(old_line, line, tx.user_id, is_fitter, id => {
        (is_moving and id == tx.user_id) or (is_fitter and is_approved(before, after, id, earliest))
      })
    })

    kept_consent =
      tx.keeps_rule("a fitter invites, the bride accepts, and it takes both to move", by_consent)
    proved require kept_consent

    cuts_stay = all_line_changes(before.lines, lines, (old_line, line) => {
      line_rules.keeps_cuts(old_line, line, removed_id: removed_id)
    })

    kept_cuts = tx.keeps_rule("cut cloth is never put back", cuts_stay)
    proved require kept_cuts

    are_real = all_line_changes(before.lines, lines, (old_line, line) => {
      line_rules.adds_only_real_weddings(old_line, line, latest, removed_id: removed_id)
    })

    kept_real = tx.keeps_rule("a gown is only worn at an accepted wedding that's over", are_real)
    proved require kept_real

    weddings_stay = all_line_changes(before.lines, lines, (old_line, line) => {
      line_rules.keeps_weddings_that_have_come(old_line, line, earliest, removed_id: removed_id)
    })

    kept_weddings = tx.keeps_rule("a wedding that has come isn't taken back", weddings_stay)
    proved require kept_weddings

    as_bride = all_line_changes(before.lines, lines, (old_line, line) => {
      line_rules.leaves_fitters_work(old_line, line, latest, tx.user_id)
    })

    kept_work =
      tx.keeps_rule("only a fitter cuts, or withdraws an invitation", is_fitter or as_bride)
    proved require kept_work

    // These two aren't invariants, since an earlier release may have saved a lapsed invitation
    // with old details, and that shouldn't stop this one from starting.
    are_hers = all_line_changes(before.lines, lines, (old_line, line) => {
      takes_saved_details(old_line, line, fittings)
    })

    kept_hers = tx.keeps_rule("a place is given its bride's saved details", are_hers)
    proved require kept_hers

    in_step = fittings.all_changes(before.fittings, (id, _, _) => after.places_match_details(id))
    kept_in_step = tx.keeps_rule("a bride's places change with her details", in_step)
    proved require kept_in_step

    if not tx.skips_proof {
      proved require if before.places_have_saved_details() { after.places_have_saved_details() }
      proved require if before.all_sizes_agree() { after.all_sizes_agree() }

      // Once a bride's details have gone, nothing comes back under her name until she saves more.
      proved require every id: Text {
        if before.keeps_no_details_of(id) and (id != tx.user_id or not fittings.has(id)) {
          after.keeps_no_details_of(id)
        }
      }
    }
  }

  // A line's own claims go by its copy of the gown's sizes, so that has to be right.
  fn invariants(before: State, after: State, edit checks: saved_state.Checks) {
    sizes_agree = after.gowns.all_changes(before.gowns, (id, _, _) => after.sizes_agree(id))
      and after.lines.all_changes(before.lines, (id, _, _) => after.sizes_agree(id))
    checks.guard_rule("a gown's line has the sizes that are listed", sizes_agree)
  }
}

// Whether a bride's history has gained just what the change to her details should add.
pub fn records_change(before: State, after: State, bride_id: Str) -> Bool {
  old_history = opened(before.histories.get(bride_id)) else History {}
  history = opened(after.histories.get(bride_id)) else History {}
  saved = opened(before.fittings.get(bride_id))
  if opened(after.fittings.get(bride_id)) is some(fitting) {
    return history == old_history.after_save(saved, fitting)
  }

  history == if saved is none { old_history } else { old_history.after_removal() }
}

// Whether a change grants a bride's open request, in the gown that she holds.
pub fn is_approved(before: State, after: State, bride_id: Str, today: time.Date) -> Bool {
  hers = before.requests_by(bride_id).open_on(today) else return false
  is_granted(before, after, bride_id, hers, hers.gown_id)
}

// Whether a change grants it in the gown that a fitter has offered her instead.
pub fn takes_offer(before: State, after: State, bride_id: Str, today: time.Date) -> Bool {
  hers = before.requests_by(bride_id).open_on(today) else return false
  is_granted(before, after, bride_id, hers, hers.offered else return false)
}

// Whether a bride's details and her accepted place are now just as she asked, and her request is
// used up. She holds one place at a time, so she then has none in any other gown.
fn is_granted(before: State, after: State, bride_id: Str, hers: Request, gown_id: Str) -> Bool {
  wanted = hers.applied_to(opened(before.fittings.get(bride_id)) else return false)
  old_line = opened(before.lines.get(hers.gown_id)) else return false
  line = opened(after.lines.get(gown_id)) else return false
  old_line.is_accepted_by(bride_id)
    and line.places.get(bride_id) == Place { fitting: wanted, is_accepted: true }
    and opened(after.fittings.get(bride_id)) == wanted
    and after.requests_by(bride_id).latest is none
}

// What an approval or a move comes to, by the shop's date: just the date and hem of her open
// request.
pub spec fn has_what_she_asked(
  before: State,
  after: State,
  bride_id: Str,
  gown_id: Str,
  today: time.Date,
) -> Bool {
  before.saved_requests(bride_id).open_on(today) is some(hers)
    and before.has_accepted(bride_id, hers.gown_id)
    and before.saved_fitting(bride_id) is some(held)
    and gives_her_place(before, after, bride_id, gown_id, today, Fitting {
      wedding: hers.wedding,
      hem: hers.hem,
      waist: held.waist,
    })
}

// She holds this gown and no other, her details and history agree, and her request is used up. No
// other bride loses an accepted place.
pub spec fn gives_her_place(
  before: State,
  after: State,
  bride_id: Str,
  gown_id: Str,
  today: time.Date,
  wanted: Fitting,
) -> Bool {
  after.saved_place(gown_id, bride_id) == Place { fitting: wanted, is_accepted: true }
    and every id: Text { id == gown_id or after.saved_place(id, bride_id) is none }
    and every id: Text {
      identical(after.lines.row(id), before.lines.row(id))
        or is_fair_grant(before, after, id, bride_id, today)
    }
    and after.saved_fitting(bride_id) == wanted
    and saves_details(before, after, bride_id)
    and saves_requests(before, after, bride_id, before.saved_requests(bride_id).ended())
}

pub spec fn is_fair_grant(
  before: State,
  after: State,
  gown_id: Str,
  bride_id: Str,
  today: time.Date,
) -> Bool {
  before.saved_line(gown_id) is some(old_line)
    and after.saved_line(gown_id) is some(line)
    and line_rules.grant_may_change(old_line, line, today, bride_id)
    and takes_saved_details(old_line, line, after.fittings)
}

pub spec fn saves_details(before: State, after: State, bride_id: Str) -> Bool {
  after.fittings.differs_only_at(before.fittings, bride_id)
    and after.fittings.row(bride_id)?.owner == bride_id
    and after.histories.differs_only_at(before.histories, bride_id)
    and after.histories.row(bride_id)?.owner == bride_id
    and records_change(before, after, bride_id)
}

pub spec fn saves_requests(before: State, after: State, bride_id: Str, hers: Requests) -> Bool {
  after.requests.differs_only_at(before.requests, bride_id)
    and after.requests.row(bride_id)?.owner == bride_id
    and identical(after.saved_requests(bride_id), hers)
}

// What a rule can tell of `has_waited`, without the shop's time zone.
fn State.may_have_waited(self, bride_id: Str, today: time.Date) -> Bool {
  @disabled.get(bride_id) is some(since)
    and shop_clock.earliest_date(since).day_number() + 14 <= today.day_number()
}

// Every proof about a line's fit and order is about the details in its places, and rests on this.
pub spec fn State.places_have_saved_details(self) -> Bool {
  every gown_id: Text {
    every id: Text {
      if @saved_place(gown_id, id) is some(place) { @saved_fitting(id) == place.fitting }
    }
  }
}

pub proof fn a_new_shop_has_no_stale_place() { claim State {}.places_have_saved_details() }

// A line only gains the name of a bride who has details saved.
pub spec fn lines_gain_no_removed_name(before: State, after: State) -> Bool {
  opaque

  every id: Text {
    every gown_id: Text {
      if after.saved_line(gown_id)?.names(id) == true {
        before.saved_line(gown_id)?.names(id) == true or after.fittings.row(id) is not none
      }
    }
  }
}

// A place is only ever given the details that its bride has saved.
pub fn takes_saved_details(
  before: Line,
  after: Line,
  fittings: store.Table<Text, Private<Fitting>>,
) -> Bool {
  after.places.all((id, place) => {
    before.places.get(id)?.fitting == place.fitting or opened(fittings.get(id)) == place.fitting
  })
}

pub fn State.places_match_details(self, bride_id: Str) -> Bool {
  claim result == every gown_id: Text {
    if @saved_place(gown_id, bride_id) is some(place) { @saved_fitting(bride_id) == place.fitting }
  }

  fitting = opened(@fittings.get(bride_id))
  gown_ids = @lines.all().keys()
  for at, gown_id in gown_ids {
    invariant every i in 0..at {
      if @saved_place(gown_ids[i], bride_id) is some(place) { fitting == place.fitting }
    }

    line = opened(@lines.get(gown_id)) else continue
    if line.places.get(bride_id) is some(place) and fitting != place.fitting { return false }
  }

  true
}

spec fn State.all_sizes_agree(self) -> Bool {
  every id: Text { @saved_line(id)?.sizing == @gowns.row(id)?.listing.sizing }
}

fn State.sizes_agree(self, gown_id: Str) -> Bool {
  opened(@lines.get(gown_id))?.sizing == @gowns.get(gown_id)?.listing.sizing
}

// Tests each line that has changed. A new one is compared with an empty one, and none may go.
fn all_line_changes(before: Lines, after: Lines, rule: fn(Line, Line) -> Bool) -> Bool {
  after.all_changes(before, (_, old_row, new_row) => {
    opened(new_row) is some(line) and rule(opened(old_row) else Line(line.sizing), line)
  })
}

fn opened<T: Copy>(row: Private<T>?) -> T? {
  stored = try row
  copy try stored.read(private_rows.read_as(stored.owner))
}
