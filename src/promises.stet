// What a bride is promised when her request is granted, by the shop's date. `answers.approve` and
// `asking.take_offer` claim these. What only helps a proof is in state/hints.stet. `opaque`
// doesn't change what a promise means, but keeps it out of the way of those proofs.
import time
import ./fit { Fitting }
import ./line { Place }
import ./line_rules { grant_may_change, leaves_fitters_work }
import ./state { State, saves_details, saves_requests }

// She holds this gown and no other, for just the date and hem of her open request. Her details and
// history agree, her request is used up, and no other bride has lost an accepted place.
pub spec fn has_what_she_asked(
  before: State,
  after: State,
  bride_id: Str,
  gown_id: Str,
  today: time.Date,
) -> Bool {
  opaque

  hers = before.saved_requests(bride_id).open_on(today) else return false
  held = before.saved_fitting(bride_id) else return false
  wanted = Fitting { wedding: hers.wedding, hem: hers.hem, waist: held.waist }
  before.has_accepted(bride_id, hers.gown_id)
    and after.saved_place(gown_id, bride_id) == Place { fitting: wanted, is_accepted: true }
    and every id: Text { id == gown_id or after.saved_place(id, bride_id) is none }
    and after.saved_fitting(bride_id) == wanted
    and saves_details(before, after, bride_id)
    and saves_requests(before, after, bride_id, before.saved_requests(bride_id).ended())
    and every id: Text {
      identical(after.lines.row(id), before.lines.row(id))
        or (before.saved_line(id) is some(old_line)
          and after.saved_line(id) is some(line)
          and grant_may_change(old_line, line, today, bride_id))
    }
}

// She has what she asked in the gown that she was offered, and has cost nobody even an invitation.
// No tick has changed but hers on her old gown.
pub spec fn has_moved(before: State, after: State, bride_id: Str, today: time.Date) -> Bool {
  opaque

  before.saved_requests(bride_id).latest is some(hers)
    and hers.offered is some(gown_id)
    and has_what_she_asked(before, after, bride_id, gown_id, today)
    and after.ticks.differs_only_at(before.ticks, (hers.gown_id, bride_id))
    and every id: Text {
      if before.saved_line(id) is some(old_line) and after.saved_line(id) is some(line) {
        leaves_fitters_work(old_line, line, today, bride_id)
      }
    }
}

// Her offer has ended, and her request, place, details and ticks are as they were.
pub spec fn has_lost_only_the_offer(before: State, after: State, bride_id: Str) -> Bool {
  saves_requests(before, after, bride_id, before.saved_requests(bride_id).with_offer(none))
    and identical(after.lines, before.lines)
    and identical(after.fittings, before.fittings)
    and identical(after.histories, before.histories)
    and identical(after.ticks, before.ticks)
}
