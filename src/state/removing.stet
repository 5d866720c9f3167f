// How a bride's details are taken out of every table.
part of state

// Removes all that `has_nothing_of` looks for. Her counts stay, and so does being set aside.
pub fn State.remove_details(edit self, id: Str, today: time.Date) {
  proved require not @holds_a_gown(id, today)
  claim removes_details(old self, self, id, today)

  @fittings.remove(id)
  @removals.put(id, (@removals.get(id) else 0) + 1)
  history = opened(@histories.get(id)) else History {}
  @histories.put(id, Private(id, history.after_removal()))
  if @requests.has(id) { @put_requests(id, @requests_by(id).ended()) }
  @untick_every_gown(id)
  @leave_every_line(id, today)
}

fn State.untick_every_gown(edit self, bride_id: Str) {
  claim every key: (Text, Text) {
    @ticks.row(key)
      == if key.1 == bride_id and @gowns.has(key.0) { none } else { (old @ticks).row(key) }
  }

  spec before = @ticks
  gown_ids = @gowns.all().keys()
  for at, gown_id in gown_ids {
    invariant every i in 0..at { @ticks.row((gown_ids[i], bride_id)) is none }
    invariant every key: (Text, Text) {
      @ticks.row(key) == before.row(key) or (key.1 == bride_id and @gowns.has(key.0))
    }

    @ticks.remove((gown_id, bride_id))
  }
}

fn State.leave_every_line(edit self, bride_id: Str, today: time.Date) {
  proved require not @holds_a_gown(bride_id, today)
  claim every id: Text { @saved_line(id)?.names(bride_id) != true }
  claim every id: Text {
    identical(@lines.row(id), (old @lines).row(id))
      or has_forgotten(old @lines, @lines, id, bride_id, today)
  }

  spec before = @lines
  gown_ids = @lines.all().keys()
  for at, gown_id in gown_ids {
    invariant every later in at..gown_ids.size {
      identical(@lines.row(gown_ids[later]), before.row(gown_ids[later]))
    }

    invariant every id: Text {
      identical(@lines.row(id), before.row(id))
        or has_forgotten(before, @lines, id, bride_id, today)
    }

    invariant every i in 0..at { @saved_line(gown_ids[i])?.names(bride_id) != true }

    saved = opened(@lines.get(gown_id)) else continue
    if not saved.names(bride_id) { continue }
    var line = saved.as_of(today)
    spec current = line
    line.forget(bride_id)
    proof line_rules.removal_is_fair(saved, current, line, today, bride_id)
    @put_line(gown_id, line)
  }
}

spec fn has_forgotten(
  before: Lines,
  after: Lines,
  gown_id: Str,
  bride_id: Str,
  today: time.Date,
) -> Bool {
  opened(before.row(gown_id)) is some(old_line)
    and opened(after.row(gown_id)) is some(line)
    and line_rules.removal_may_change(old_line, line, today, bride_id)
}

// All of hers has gone, it counts as one change, and no other bride has lost anything.
pub spec fn removes_details(before: State, after: State, bride_id: Str, today: time.Date) -> Bool {
  after.keeps_no_details_of(bride_id)
    and after.fittings.differs_only_at(before.fittings, bride_id)
    and after.removals.differs_only_at(before.removals, bride_id)
    and after.removals.row(bride_id) == (before.removals.row(bride_id) else 0) + 1
    and after.histories.differs_only_at(before.histories, bride_id)
    and after.histories.row(bride_id)?.owner == bride_id
    and after.saved_history(bride_id).changes == before.saved_history(bride_id).changes + 1
    and (identical(after.requests, before.requests)
      or saves_requests(before, after, bride_id, before.saved_requests(bride_id).ended()))
    and every key: (Text, Text) {
      is_hers = key.1 == bride_id and before.gowns.has(key.0)
      after.ticks.row(key) == if is_hers { none } else { before.ticks.row(key) }
    }
    and every id: Text {
      identical(after.lines.row(id), before.lines.row(id))
        or has_forgotten(before.lines, after.lines, id, bride_id, today)
    }
}

// These are all the places where a date or a measurement is saved under a bride's name.
pub spec fn State.keeps_no_details_of(self, id: Str) -> Bool {
  @fittings.row(id) is none
    and @saved_history(id).earlier.is_empty()
    and @saved_requests(id).latest is none
    and every gown_id: Text { @saved_line(gown_id)?.names(id) != true }
}
