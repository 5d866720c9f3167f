// How a request is granted: by an approval, or by a move to the gown that she was offered.
part of state

// Whether a gown, whose line is this, could take a bride who holds another, and disturb nobody.
pub fn State.can_offer(self, gown_id: Str, line: Line, bride_id: Str, wanted: Fitting) -> Bool {
  @ticks.has((gown_id, bride_id))
    and not @set_aside.has((gown_id, bride_id))
    and @gowns.get(gown_id)?.is_retired == false
    and not line.places.has(bride_id)
    and line.has_room_for(wanted)
}

// Saves an approval or a move. `line` is the gown's, with the accepted place that she asked for.
pub fn State.grant_request(
  edit self,
  bride_id: Str,
  gown_id: Str,
  today: time.Date,
  take line: Line,
  wanted: Fitting,
) {
  proved require @saved_line(gown_id) is some(saved)
    and line_rules.grant_may_change(saved, line, today, bride_id)
    and line.places.get(bride_id) == Place { fitting: wanted, is_accepted: true }
  proved require @saved_requests(bride_id).open_on(today) is some(hers)
    and @has_accepted(bride_id, hers.gown_id)
    and @saved_fitting(bride_id) is some(held)
    and wanted == hers.applied_to(held)
  proved require @may_still_leave(bride_id, today)
  claim has_what_she_asked(old self, self, bride_id, gown_id, today)

  // These are only for its callers' proofs.
  claim lines_gain_no_removed_name(old self, self)
  claim @saved_line(gown_id) is some(after) and identical(after, line)
  claim every id: Text {
    id == gown_id
      or identical(@lines.row(id), (old @lines).row(id))
      or has_left(old @lines, @lines, id, bride_id, today)
  }

  proof line_rules.names_come_with_places(today)
  spec before = self
  spec granted = line
  @put_details(bride_id, wanted)
  @put_requests(bride_id, @requests_by(bride_id).ended())
  @leave_other_gowns(bride_id, gown_id, today)
  @put_line(gown_id, line)
  prove @saved_line(gown_id) is some(after) and identical(after, granted)
  prove @saved_fitting(bride_id) == wanted
  prove every id: Text {
    id == gown_id
      or identical(@lines.row(id), before.lines.row(id))
      or has_left(before.lines, @lines, id, bride_id, today)
  }
}

// Besides the gown that she's moving from, she may have a lapsed invitation that an earlier release
// left behind, which would be out of step with her new details.
fn State.leave_other_gowns(edit self, bride_id: Str, kept_id: Str, today: time.Date) {
  proved require @may_still_leave(bride_id, today)
  claim identical(@lines.row(kept_id), (old @lines).row(kept_id))
  claim every id: Text { id == kept_id or @saved_place(id, bride_id) is none }
  claim every id: Text {
    identical(@lines.row(id), (old @lines).row(id))
      or has_left(old @lines, @lines, id, bride_id, today)
  }

  spec before = @lines
  gown_ids = @lines.all().keys()
  for at, gown_id in gown_ids {
    invariant identical(@lines.row(kept_id), before.row(kept_id))
    invariant every later in at..gown_ids.size {
      identical(@lines.row(gown_ids[later]), before.row(gown_ids[later]))
    }

    invariant every id: Text {
      identical(@lines.row(id), before.row(id)) or has_left(before, @lines, id, bride_id, today)
    }

    invariant every i in 0..at {
      gown_ids[i] == kept_id or @saved_place(gown_ids[i], bride_id) is none
    }

    var line = opened(@lines.get(gown_id)) else continue
    if gown_id == kept_id or not line.places.has(bride_id) { continue }
    spec saved = line
    line.remove(bride_id)
    proof line_rules.leaving_is_fair(saved, line, today, bride_id)
    @put_line(gown_id, line)
  }
}

// Whether no wedding that she has accepted a place for has begun.
pub spec fn State.may_still_leave(self, bride_id: Str, today: time.Date) -> Bool {
  every id: Text {
    if @saved_place(id, bride_id) is some(hers) and hers.is_accepted {
      hers.fitting.day() > today.day_number()
    }
  }
}

pub spec fn has_left(
  before: Lines,
  after: Lines,
  gown_id: Str,
  bride_id: Str,
  today: time.Date,
) -> Bool {
  opened(before.row(gown_id)) is some(old_line)
    and opened(after.row(gown_id)) is some(line)
    and not line.places.has(bride_id)
    and line_rules.grant_may_change(old_line, line, today, bride_id)
    and line_rules.leaves_fitters_work(old_line, line, today, bride_id)
}

// ## How the rules recognize a grant as they run

// Whether a change grants a bride's open request, in the gown that she holds.
pub fn is_approved(before: State, after: State, bride_id: Str, today: time.Date) -> Bool {
  hers = before.requests_by(bride_id).open_on(today) else return false
  is_granted(before, after, bride_id, hers, hers.gown_id)
}

// Whether a change grants it in the gown that a fitter has offered her instead.
pub fn takes_offer(before: State, after: State, bride_id: Str, today: time.Date) -> Bool {
  hers = before.requests_by(bride_id).open_on(today) else return false
  is_granted(before, after, bride_id, hers, hers.offered else return false)
}

// Whether a bride's details and her accepted place are now just as she asked, and her request is
// used up. She holds one place at a time, so she then has none in any other gown.
fn is_granted(before: State, after: State, bride_id: Str, hers: Request, gown_id: Str) -> Bool {
  wanted = hers.applied_to(opened(before.fittings.get(bride_id)) else return false)
  old_line = opened(before.lines.get(hers.gown_id)) else return false
  line = opened(after.lines.get(gown_id)) else return false
  old_line.is_accepted_by(bride_id)
    and line.places.get(bride_id) == Place { fitting: wanted, is_accepted: true }
    and opened(after.fittings.get(bride_id)) == wanted
    and after.requests_by(bride_id).latest is none
}
