// The rules that every change to the tables has to pass, whichever mutation, job or sign-up made
// it. If one is broken, nothing is saved, and the log names it.
//
// `rules` lists them, and each is a function below. One that ends in `proved require kept` is also
// proved of every route. A rule isn't told the shop's time zone, so it allows for any.
part of state

pub State is saved_state.Stored {
  keeps_members = true
  keeps_jobs = true
  keeps_files = true
  staff_role = Role.fitter.rank()  // The lowest rank for an export that takes `Staff`.

  fn rules(before: State, after: State, edit tx: Tx) {
    // A new table won't compile until it's listed here, so that it isn't left with no rule.
    State {
      names: _,
      gowns: _,
      fittings: _,
      ticks: _,
      set_aside: _,
      disabled: _,
      unsent_warnings: _,
      lines: _,
      histories: _,
      requests: _,
      removals: _,
    } = after

    only_a_fitter_names_another(before, after, edit tx)
    only_a_fitter_changes_a_gown(before, after, edit tx)
    only_a_fitter_sets_aside_or_disables(before, after, edit tx)
    days_disabled_count_from_the_start(before, after, edit tx)
    a_warning_is_unsent_until_mailed(before, after, edit tx)

    only_a_bride_changes_her_details(before, after, edit tx)
    a_removal_leaves_nothing(before, after, edit tx)
    only_her_removal_is_counted(before, after, edit tx)
    only_a_bride_adds_to_her_history(before, after, edit tx)
    each_change_is_recorded(before, after, edit tx)
    only_a_bride_changes_her_ticks(before, after, edit tx)
    a_bride_asks_and_a_fitter_offers(before, after, edit tx)

    nobody_displaces_a_bride(before, after, edit tx)
    a_place_needs_consent(before, after, edit tx)
    cut_cloth_is_never_put_back(before, after, edit tx)
    only_real_weddings_are_worn(before, after, edit tx)
    a_wedding_that_has_come_stays(before, after, edit tx)
    only_a_fitter_cuts_or_withdraws(before, after, edit tx)
    a_place_is_given_saved_details(before, after, edit tx)
    places_change_with_details(before, after, edit tx)

    // These are only proved. Each says that what was true of all the rows still is.
    if not tx.skips_proof {
      proved require if before.places_have_saved_details() { after.places_have_saved_details() }
      proved require if before.all_sizes_agree() { after.all_sizes_agree() }

      // Once a bride's details have gone, nothing comes back under her name until she saves more.
      proved require every id: Text {
        if before.keeps_no_details_of(id) and (id != tx.user_id or not after.fittings.has(id)) {
          after.keeps_no_details_of(id)
        }
      }
    }
  }

  // A line's own claims go by its copy of the gown's sizes, so that has to be right.
  fn invariants(before: State, after: State, edit checks: saved_state.Checks) {
    sizes_agree = after.gowns.all_changes(before.gowns, (id, _, _) => after.sizes_agree(id))
      and after.lines.all_changes(before.lines, (id, _, _) => after.sizes_agree(id))
    checks.guard_rule("a gown's line has the sizes that are listed", sizes_agree)
  }
}

fn State.sizes_agree(self, gown_id: Str) -> Bool {
  opened(@lines.get(gown_id))?.sizing == @gowns.get(gown_id)?.listing.sizing
}

// ## Accounts and gowns

fn only_a_fitter_names_another(before: State, after: State, edit tx: Tx) {
  is_own_name = after.names.all_changes(before.names, (id, _, _) => id == tx.user_id)
  tx.guard_rule("only a fitter can set someone else's name", is_own_name or is_by_fitter(tx))
}

fn only_a_fitter_changes_a_gown(before: State, after: State, edit tx: Tx) {
  is_unchanged = after.gowns.all_changes(before.gowns, (_, _, _) => false)
  kept = tx.keeps_rule("only a fitter changes a gown", is_by_fitter(tx) or is_unchanged)
  proved require kept
}

fn only_a_fitter_sets_aside_or_disables(before: State, after: State, edit tx: Tx) {
  is_unchanged = after.set_aside.all_changes(before.set_aside, (_, _, _) => false)
    and after.disabled.all_changes(before.disabled, (_, _, _) => false)
  holds = is_by_fitter(tx) or is_unchanged
  kept = tx.keeps_rule("only a fitter sets a bride aside, or disables her", holds)
  proved require kept
}

fn days_disabled_count_from_the_start(before: State, after: State, edit tx: Tx) {
  holds = after.disabled.all_changes(before.disabled, (_, old_since, since) => {
    since is none or (old_since is none and since == tx.now)
  })

  kept = tx.keeps_rule("the days that she's disabled count from when it began", holds)
  proved require kept
}

// The mail's own changes have no caller.
fn a_warning_is_unsent_until_mailed(before: State, after: State, edit tx: Tx) {
  holds = after.unsent_warnings.all_changes(before.unsent_warnings, (id, _, warning) => {
    if warning is none {
      tx.user_id.is_empty() or not after.disabled.has(id)
    } else {
      is_by_fitter(tx)
    }
  })

  kept = tx.keeps_rule("a warning is unsent until it's mailed, or she's enabled", holds)
  proved require kept
}

// ## A bride's details, ticks and requests

// Her request is her consent, so its approval counts as her own change.
fn only_a_bride_changes_her_details(before: State, after: State, edit tx: Tx) {
  holds = after.fittings.all_changes(before.fittings, (id, _, row) => {
    (row is none or row?.owner == id) and (id == tx.user_id or approves(before, after, tx, id))
  })

  kept = tx.keeps_rule("only a bride changes her measurements", holds)
  proved require kept
}

fn a_removal_leaves_nothing(before: State, after: State, edit tx: Tx) {
  holds = removed_by(before, after, tx) is none or after.has_nothing_of(tx.user_id)
  kept = tx.keeps_rule("if a bride removes her details, all of them go", holds)
  proved require kept
}

// Whether a bride has no date or measurement under her name, and no tick.
fn State.has_nothing_of(self, id: Str) -> Bool {
  claim result
    == (@keeps_no_details_of(id)
      and every gown_id: Text { not (@gowns.has(gown_id) and @ticks.has((gown_id, id))) })

  not @fittings.has(id)
    and (opened(@histories.get(id)) else History {}).earlier.is_empty()
    and @requests_by(id).latest is none
    and @gowns.all().keys().all(gown_id => not @ticks.has((gown_id, id)))
    and @lines.all().keys().all(gown_id => opened(@lines.get(gown_id))?.names(id) != true)
}

fn only_her_removal_is_counted(before: State, after: State, edit tx: Tx) {
  removed_id = removed_by(before, after, tx)
  holds = after.removals.all_changes(before.removals, (id, _, _) => removed_id == id)
  kept = tx.keeps_rule("only her own removal changes her count of them", holds)
  proved require kept
}

fn only_a_bride_adds_to_her_history(before: State, after: State, edit tx: Tx) {
  holds = after.histories.all_changes(before.histories, (id, _, row) => {
    row?.owner == id and (id == tx.user_id or approves(before, after, tx, id))
  })

  kept = tx.keeps_rule("only a bride adds to her history", holds)
  proved require kept
}

fn each_change_is_recorded(before: State, after: State, edit tx: Tx) {
  holds = after.fittings.all_changes(
    before.fittings,
    (id, _, _) => records_change(before, after, id),
  )
    and after.histories.all_changes(
      before.histories,
      (id, _, _) => records_change(before, after, id),
    )
  kept = tx.keeps_rule("each change of date or hem is recorded, for good", holds)
  proved require kept
}

// Whether a bride's history has gained just what the change to her details should add.
pub fn records_change(before: State, after: State, bride_id: Str) -> Bool {
  old_history = opened(before.histories.get(bride_id)) else History {}
  history = opened(after.histories.get(bride_id)) else History {}
  saved = opened(before.fittings.get(bride_id))
  if opened(after.fittings.get(bride_id)) is some(fitting) {
    return history == old_history.after_save(saved, fitting)
  }

  history == if saved is none { old_history } else { old_history.after_removal() }
}

fn only_a_bride_changes_her_ticks(before: State, after: State, edit tx: Tx) {
  holds = after.ticks.all_changes(before.ticks, (key, _, _) => key.1 == tx.user_id)
  kept = tx.keeps_rule("only a bride changes her ticks", holds)
  proved require kept
}

fn a_bride_asks_and_a_fitter_offers(before: State, after: State, edit tx: Tx) {
  holds = after.requests.all_changes(before.requests, (id, old_row, row) => {
    row?.owner == id
      and request.may_change(
        opened(old_row) else Requests {},
        opened(row) else Requests {},
        id == tx.user_id,
        is_by_fitter(tx),
      )
  })

  kept = tx.keeps_rule("only a bride asks, each time counts, and only a fitter offers", holds)
  proved require kept
}

// ## Lines

fn nobody_displaces_a_bride(before: State, after: State, edit tx: Tx) {
  latest = shop_clock.latest_date(tx.now)
  holds = all_line_changes(before.lines, after.lines, (old_line, line) => {
    line_rules.keeps_accepted_places(old_line, line, latest, id => {
      id == tx.user_id
        or (is_by_fitter(tx) and before.may_have_waited(id, latest))
        or approves(before, after, tx, id)
    })
  })

  kept = tx.keeps_rule("nobody displaces a bride who has accepted", holds)
  proved require kept
}

// What a rule can tell of `has_waited`, without the shop's time zone.
fn State.may_have_waited(self, bride_id: Str, today: time.Date) -> Bool {
  @disabled.get(bride_id) is some(since)
    and shop_clock.earliest_date(since).day_number() + 14 <= today.day_number()
}

fn a_place_needs_consent(before: State, after: State, edit tx: Tx) {
  is_moving = takes_offer(before, after, tx.user_id, shop_clock.earliest_date(tx.now))
  holds = all_line_changes(before.lines, after.lines, (old_line, line) => {
    line_rules.has_consent(old_line, line, tx.user_id, is_by_fitter(tx), id => {
      (is_moving and id == tx.user_id) or approves(before, after, tx, id)
    })
  })

  kept = tx.keeps_rule("a fitter invites, the bride accepts, and it takes both to move", holds)
  proved require kept
}

fn cut_cloth_is_never_put_back(before: State, after: State, edit tx: Tx) {
  removed_id = removed_by(before, after, tx)
  holds = all_line_changes(before.lines, after.lines, (old_line, line) => {
    line_rules.keeps_cuts(old_line, line, removed_id: removed_id)
  })

  kept = tx.keeps_rule("cut cloth is never put back", holds)
  proved require kept
}

fn only_real_weddings_are_worn(before: State, after: State, edit tx: Tx) {
  (latest, removed_id) = (shop_clock.latest_date(tx.now), removed_by(before, after, tx))
  holds = all_line_changes(before.lines, after.lines, (old_line, line) => {
    line_rules.adds_only_real_weddings(old_line, line, latest, removed_id: removed_id)
  })

  kept = tx.keeps_rule("a gown is only worn at an accepted wedding that's over", holds)
  proved require kept
}

fn a_wedding_that_has_come_stays(before: State, after: State, edit tx: Tx) {
  (earliest, removed_id) = (shop_clock.earliest_date(tx.now), removed_by(before, after, tx))
  holds = all_line_changes(before.lines, after.lines, (old_line, line) => {
    line_rules.keeps_weddings_that_have_come(old_line, line, earliest, removed_id: removed_id)
  })

  kept = tx.keeps_rule("a wedding that has come isn't taken back", holds)
  proved require kept
}

fn only_a_fitter_cuts_or_withdraws(before: State, after: State, edit tx: Tx) {
  latest = shop_clock.latest_date(tx.now)
  holds = is_by_fitter(tx) or all_line_changes(before.lines, after.lines, (old_line, line) => {
    line_rules.leaves_fitters_work(old_line, line, latest, tx.user_id)
  })

  kept = tx.keeps_rule("only a fitter cuts, or withdraws an invitation", holds)
  proved require kept
}

// This and the next aren't invariants, since an earlier release may have saved a lapsed invitation
// with old details, and that shouldn't stop this one from starting.
fn a_place_is_given_saved_details(before: State, after: State, edit tx: Tx) {
  holds = all_line_changes(before.lines, after.lines, (old_line, line) => {
    takes_saved_details(old_line, line, after.fittings)
  })

  kept = tx.keeps_rule("a place is given its bride's saved details", holds)
  proved require kept
}

// A place is only ever given the details that its bride has saved.
pub fn takes_saved_details(
  before: Line,
  after: Line,
  fittings: store.Table<Text, Private<Fitting>>,
) -> Bool {
  after.places.all((id, place) => {
    before.places.get(id)?.fitting == place.fitting or opened(fittings.get(id)) == place.fitting
  })
}

fn places_change_with_details(before: State, after: State, edit tx: Tx) {
  holds = after.fittings.all_changes(before.fittings, (id, _, _) => after.places_match_details(id))
  kept = tx.keeps_rule("a bride's places change with her details", holds)
  proved require kept
}

pub fn State.places_match_details(self, bride_id: Str) -> Bool {
  claim result == every gown_id: Text {
    if @saved_place(gown_id, bride_id) is some(place) { @saved_fitting(bride_id) == place.fitting }
  }

  fitting = opened(@fittings.get(bride_id))
  gown_ids = @lines.all().keys()
  for at, gown_id in gown_ids {
    invariant every i in 0..at {
      if @saved_place(gown_ids[i], bride_id) is some(place) { fitting == place.fitting }
    }

    line = opened(@lines.get(gown_id)) else continue
    if line.places.get(bride_id) is some(place) and fitting != place.fitting { return false }
  }

  true
}

// ## What several rules ask of a change

fn is_by_fitter(tx: Tx) -> Bool { tx.role >= Role.fitter.rank() }

// Whether it's a fitter's approval of this bride's request.
fn approves(before: State, after: State, tx: Tx, bride_id: Str) -> Bool {
  is_by_fitter(tx) and is_approved(before, after, bride_id, shop_clock.earliest_date(tx.now))
}

// The id of the bride who makes it, if it removes her details.
fn removed_by(before: State, after: State, tx: Tx) -> Text? {
  is_removal = before.fittings.has(tx.user_id) and not after.fittings.has(tx.user_id)
  if is_removal { some(copy tx.user_id) } else { none }
}

// Tests each line that has changed. A new one is compared with an empty one, and none may go.
fn all_line_changes(before: Lines, after: Lines, rule: fn(Line, Line) -> Bool) -> Bool {
  after.all_changes(before, (_, old_row, new_row) => {
    opened(new_row) is some(line) and rule(opened(old_row) else Line(line.sizing), line)
  })
}
