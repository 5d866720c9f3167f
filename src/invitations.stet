// How a fitter invites a gown's longest sequence, and sets a bride aside from it.
import calls { Seen }
import server/backend { Now, ServerZone, Staff, Tx, User }
import ./access
import ./matching { is_best_for, match_gown }
import ./notices
import ./shop_clock { date_at_shop }
import ./state { State }
import ./workroom { Proposal, proposal }

// The sequence is worked out afresh here. What the fitter saw is only compared with it.
// allow(mass-assignment): it is only compared
export mutation invite(
  staff: Staff,
  edit db: State,
  edit tx: Tx,
  now: Now,
  zone: ServerZone,
  seen: Seen<Proposal>,
) {
  claim if succeeds {
    db.saved_line(seen.value.gown_id) is some(line)
      and is_best_for(old db, seen.value.gown_id, date_at_shop(now, zone), line)
  }

  (gown_id, today) = (seen.value.gown_id, date_at_shop(now, zone))
  fitter = User.of_staff(staff)
  found = match_gown(db, fitter, gown_id, today)
  seen.check_unchanged(
    proposal(db, fitter, gown_id, found),
    message: "The sequence has changed since you saw it. Check it, and press again.",
  )
  db.rearrange_line(gown_id, today, zone, found.best)
  notices.tell_of_change(edit tx, db, gown_id, found.current, found.best)
}

// For a bride who doesn't answer, say. Any invitation of hers goes, so that others can have it.
export mutation set_aside(
  staff: Staff,
  edit db: State,
  edit tx: Tx,
  now: Now,
  zone: ServerZone,
  gown_id: Text,
  bride_id: Text,
) {
  today = date_at_shop(now, zone)
  before = access.line_of(db, User.of_staff(staff), gown_id, today)
  if before.is_accepted_by(bride_id) { fail calls.invalid(only_she_can) }
  if not db.ticks.has((gown_id, bride_id)) { fail calls.invalid("She no longer wants this gown.") }

  var line = copy before
  line.remove(bride_id)
  notices.tell_of_change(edit tx, db, gown_id, before, line)
  db.rearrange_line(gown_id, today, zone, line)
  db.set_aside.put((gown_id, bride_id), now)
}

export mutation put_back(_: Staff, edit db: State, gown_id: Text, bride_id: Text) {
  db.set_aside.remove((gown_id, bride_id))
}

pub const only_she_can = "She has accepted, so only she can give up her place."
