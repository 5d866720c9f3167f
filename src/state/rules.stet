// The rules that every change to the tables has to pass.
part of state

pub State is saved_state.Stored {
  keeps_members = true
  keeps_jobs = true
  keeps_files = true
  staff_role = Role.fitter.rank()  // The lowest rank for an export that takes `Staff`.

  // This runs after every change, whichever mutation, job or sign-up made it. If a rule is broken,
  // nothing is saved.
  fn rules(before: State, after: State, edit tx: saved_state.Tx) {
    State {
      names,
      gowns,
      fittings,
      ticks,
      set_aside,
      disabled,
      unsent_warnings,
      lines,
      histories,
      requests,
      removals,
    } = after

    is_fitter = tx.role >= Role.fitter.rank()

    // A rule isn't told the shop's time zone, so it allows for any.
    (earliest, latest) = (shop_clock.earliest_date(tx.now), shop_clock.latest_date(tx.now))

    only_own_name = names.all_changes(before.names, (member_id, _, _) => member_id == tx.user_id)
    tx.guard_rule("only a fitter can set someone else's name", only_own_name or is_fitter)

    same_gowns = gowns.all_changes(before.gowns, (_, _, _) => false)
    kept_gowns = tx.keeps_rule("only a fitter changes a gown", is_fitter or same_gowns)
    proved require kept_gowns

    same_standing = set_aside.all_changes(before.set_aside, (_, _, _) => false)
      and disabled.all_changes(before.disabled, (_, _, _) => false)
    kept_standing =
      tx.keeps_rule("only a fitter sets a bride aside, or disables her", is_fitter or same_standing)
    proved require kept_standing

    is_honest = disabled.all_changes(before.disabled, (_, old_since, since) => {
      since is none or (old_since is none and since == tx.now)
    })

    kept_count = tx.keeps_rule("the days that she's disabled count from when it began", is_honest)
    proved require kept_count

    // The mail's own changes have no caller.
    stays_unsent = unsent_warnings.all_changes(before.unsent_warnings, (id, _, warning) => {
      if warning is none { tx.user_id.is_empty() or not disabled.has(id) } else { is_fitter }
    })

    kept_unsent =
      tx.keeps_rule("a warning is unsent until it's mailed, or she's enabled", stays_unsent)
    proved require kept_unsent

    // Her request is her consent, so its approval counts as her own change.
    own_fitting = fittings.all_changes(before.fittings, (id, _, row) => {
      (row is none or row?.owner == id)
        and (id == tx.user_id or (is_fitter and is_approved(before, after, id, earliest)))
    })

    kept_fittings = tx.keeps_rule("only a bride changes her measurements", own_fitting)
    proved require kept_fittings

    is_removal = before.fittings.has(tx.user_id) and not fittings.has(tx.user_id)
    removed_id = if is_removal { some(copy tx.user_id) } else { none }
    all_gone = not is_removal or after.has_nothing_of(tx.user_id)
    kept_whole = tx.keeps_rule("if a bride removes her details, all of them go", all_gone)
    proved require kept_whole

    own_count = removals.all_changes(before.removals, (id, _, _) => removed_id == id)
    kept_removals = tx.keeps_rule("only her own removal changes her count of them", own_count)
    proved require kept_removals

    own_history = histories.all_changes(before.histories, (id, _, row) => {
      row?.owner == id
        and (id == tx.user_id or (is_fitter and is_approved(before, after, id, earliest)))
    })

    kept_histories = tx.keeps_rule("only a bride adds to her history", own_history)
    proved require kept_histories

    is_counted = fittings.all_changes(
      before.fittings,
      (id, _, _) => records_change(before, after, id),
    ) and histories.all_changes(before.histories, (id, _, _) => records_change(before, after, id))
    kept_counted = tx.keeps_rule("each change of date or hem is recorded, for good", is_counted)
    proved require kept_counted

    own_ticks = ticks.all_changes(before.ticks, (key, _, _) => key.1 == tx.user_id)
    kept_ticks = tx.keeps_rule("only a bride changes her ticks", own_ticks)
    proved require kept_ticks

    fair_requests = requests.all_changes(before.requests, (id, old_row, row) => {
      row?.owner == id
        and request.may_change(
          opened(old_row) else Requests {},
          opened(row) else Requests {},
          id == tx.user_id,
          is_fitter,
        )
    })

    kept_requests =
      tx.keeps_rule("only a bride asks, each time counts, and only a fitter offers", fair_requests)
    proved require kept_requests

    nobody_displaced = all_line_changes(before.lines, lines, (old_line, line) => {
      line_rules.keeps_accepted_places(
        old_line,
        line,
        latest,
        id => id == tx.user_id
          or (is_fitter and before.may_have_waited(id, latest))
          or (is_fitter and is_approved(before, after, id, earliest)),
      )
    })

    kept_places = tx.keeps_rule("nobody displaces a bride who has accepted", nobody_displaced)
    proved require kept_places

    is_moving = takes_offer(before, after, tx.user_id, earliest)
    by_consent = all_line_changes(before.lines, lines, (old_line, line) => {
      line_rules.has_consent(old_line, line, tx.user_id, is_fitter, id => {
        (is_moving and id == tx.user_id) or (is_fitter and is_approved(before, after, id, earliest))
      })
    })

    kept_consent =
      tx.keeps_rule("a fitter invites, the bride accepts, and it takes both to move", by_consent)
    proved require kept_consent

    cuts_stay = all_line_changes(before.lines, lines, (old_line, line) => {
      line_rules.keeps_cuts(old_line, line, removed_id: removed_id)
    })

    kept_cuts = tx.keeps_rule("cut cloth is never put back", cuts_stay)
    proved require kept_cuts

    are_real = all_line_changes(before.lines, lines, (old_line, line) => {
      line_rules.adds_only_real_weddings(old_line, line, latest, removed_id: removed_id)
    })

    kept_real = tx.keeps_rule("a gown is only worn at an accepted wedding that's over", are_real)
    proved require kept_real

    weddings_stay = all_line_changes(before.lines, lines, (old_line, line) => {
      line_rules.keeps_weddings_that_have_come(old_line, line, earliest, removed_id: removed_id)
    })

    kept_weddings = tx.keeps_rule("a wedding that has come isn't taken back", weddings_stay)
    proved require kept_weddings

    as_bride = all_line_changes(before.lines, lines, (old_line, line) => {
      line_rules.leaves_fitters_work(old_line, line, latest, tx.user_id)
    })

    kept_work =
      tx.keeps_rule("only a fitter cuts, or withdraws an invitation", is_fitter or as_bride)
    proved require kept_work

    // These two aren't invariants, since an earlier release may have saved a lapsed invitation
    // with old details, and that shouldn't stop this one from starting.
    are_hers = all_line_changes(before.lines, lines, (old_line, line) => {
      takes_saved_details(old_line, line, fittings)
    })

    kept_hers = tx.keeps_rule("a place is given its bride's saved details", are_hers)
    proved require kept_hers

    in_step = fittings.all_changes(before.fittings, (id, _, _) => after.places_match_details(id))
    kept_in_step = tx.keeps_rule("a bride's places change with her details", in_step)
    proved require kept_in_step

    if not tx.skips_proof {
      proved require if before.places_have_saved_details() { after.places_have_saved_details() }
      proved require if before.all_sizes_agree() { after.all_sizes_agree() }

      // Once a bride's details have gone, nothing comes back under her name until she saves more.
      proved require every id: Text {
        if before.keeps_no_details_of(id) and (id != tx.user_id or not fittings.has(id)) {
          after.keeps_no_details_of(id)
        }
      }
    }
  }

  // A line's own claims go by its copy of the gown's sizes, so that has to be right.
  fn invariants(before: State, after: State, edit checks: saved_state.Checks) {
    sizes_agree = after.gowns.all_changes(before.gowns, (id, _, _) => after.sizes_agree(id))
      and after.lines.all_changes(before.lines, (id, _, _) => after.sizes_agree(id))
    checks.guard_rule("a gown's line has the sizes that are listed", sizes_agree)
  }
}

// Whether a bride's history has gained just what the change to her details should add.
pub fn records_change(before: State, after: State, bride_id: Str) -> Bool {
  old_history = opened(before.histories.get(bride_id)) else History {}
  history = opened(after.histories.get(bride_id)) else History {}
  saved = opened(before.fittings.get(bride_id))
  if opened(after.fittings.get(bride_id)) is some(fitting) {
    return history == old_history.after_save(saved, fitting)
  }

  history == if saved is none { old_history } else { old_history.after_removal() }
}

// What a rule can tell of `has_waited`, without the shop's time zone.
fn State.may_have_waited(self, bride_id: Str, today: time.Date) -> Bool {
  @disabled.get(bride_id) is some(since)
    and shop_clock.earliest_date(since).day_number() + 14 <= today.day_number()
}

// A place is only ever given the details that its bride has saved.
pub fn takes_saved_details(
  before: Line,
  after: Line,
  fittings: store.Table<Text, Private<Fitting>>,
) -> Bool {
  after.places.all((id, place) => {
    before.places.get(id)?.fitting == place.fitting or opened(fittings.get(id)) == place.fitting
  })
}

pub fn State.places_match_details(self, bride_id: Str) -> Bool {
  claim result == every gown_id: Text {
    if @saved_place(gown_id, bride_id) is some(place) { @saved_fitting(bride_id) == place.fitting }
  }

  fitting = opened(@fittings.get(bride_id))
  gown_ids = @lines.all().keys()
  for at, gown_id in gown_ids {
    invariant every i in 0..at {
      if @saved_place(gown_ids[i], bride_id) is some(place) { fitting == place.fitting }
    }

    line = opened(@lines.get(gown_id)) else continue
    if line.places.get(bride_id) is some(place) and fitting != place.fitting { return false }
  }

  true
}

fn State.sizes_agree(self, gown_id: Str) -> Bool {
  opened(@lines.get(gown_id))?.sizing == @gowns.get(gown_id)?.listing.sizing
}

// Tests each line that has changed. A new one is compared with an empty one, and none may go.
fn all_line_changes(before: Lines, after: Lines, rule: fn(Line, Line) -> Bool) -> Bool {
  after.all_changes(before, (_, old_row, new_row) => {
    opened(new_row) is some(line) and rule(opened(old_row) else Line(line.sizing), line)
  })
}
