// Facts that are claimed only to help the proofs of `State.rules`. None adds to what a bride is
// promised, in promises.stet or by the rules, but those proofs aren't found without them.
part of state

pub type Grant = approval | move

// What an approval or a move does to each table, in the words that the rules use.
pub spec fn grant_suits_rules(
  before: State,
  after: State,
  bride_id: Str,
  now: Moment,
  zone: ServerZone,
  grant: Grant,
) -> Bool {
  (earliest, today) = (shop_clock.earliest_date(now), shop_clock.date_at_shop(now, zone))
  saves_details(before, after, bride_id)
    and saves_requests(before, after, bride_id, before.saved_requests(bride_id).ended())
    and after.places_match_details(bride_id)
    and (if before.places_have_saved_details() { after.places_have_saved_details() })
    and every id: Text {
      identical(after.lines.row(id), before.lines.row(id))
        or line_suits_rules(before, after, id, bride_id, today, grant)
    }
    and if grant is :move {
      takes_offer(before, after, bride_id, earliest)
        and before.saved_requests(bride_id).latest is some(hers)
        and after.ticks.differs_only_at(before.ticks, (hers.gown_id, bride_id))
    } else {
      is_approved(before, after, bride_id, earliest)
    }
}

spec fn line_suits_rules(
  before: State,
  after: State,
  gown_id: Str,
  bride_id: Str,
  today: time.Date,
  grant: Grant,
) -> Bool {
  before.saved_line(gown_id) is some(old_line)
    and after.saved_line(gown_id) is some(line)
    and line_rules.grant_may_change(old_line, line, today, bride_id)
    and line_rules.adds_only_real_weddings(old_line, line, today)
    and line_rules.has_consent(old_line, line, bride_id, false, id => id == bride_id)
    and takes_saved_details(old_line, line, after.fittings)
    and if grant is :move {
      line_rules.leaves_fitters_work(old_line, line, today, bride_id)
    }
}

// A line only gains the name of a bride who has details saved.
pub spec fn lines_gain_no_removed_name(before: State, after: State) -> Bool {
  opaque

  every id: Text {
    every gown_id: Text {
      if after.saved_line(gown_id)?.names(id) == true {
        before.saved_line(gown_id)?.names(id) == true or after.fittings.row(id) is not none
      }
    }
  }
}
