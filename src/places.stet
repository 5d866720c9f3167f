// A bride's own invitations and places.
import calls { Seen }
import time
import server/backend { Now, ServerZone, User }
import ../share/stage { Stage }
import ./access
import ./fit { Fitting }
import ./line_rules
import ./shop_clock { date_at_shop }
import ./state { Lines, State }

// A bride's place in a gown, or the wedding that she wore it at. It's all that her answer depends
// on, so who else is in the line can change harmlessly.
pub data OwnPlace { gown_id: Text, stage: Stage, wedding: time.Date, hem: Int }

pub fn own_place(lines: Lines, user: User, gown_id: Str, today: time.Date) -> OwnPlace? {
  (stage, fitting) = try access.glimpse(lines, user, gown_id, today).own_place
  OwnPlace { gown_id, stage, wedding: fitting.wedding, hem: fitting.hem }
}

// Accepting a place closes her other invitations, which frees them for other brides.
export mutation accept(
  user: User,
  edit db: State,
  now: Now,
  zone: ServerZone,
  seen: Seen<OwnPlace>,
) {
  claim if succeeds {
    every id: Text {
      id == seen.value.gown_id or db.saved_place(id, user.id) is none
    }
  }

  // The store's rules cover this, but their proofs need it.
  claim if succeeds { state.lines_gain_no_removed_name(old db, db) }

  (gown_id, today) = (seen.value.gown_id, date_at_shop(now, zone))
  check_place(db, user, seen, today)
  proof line_rules.names_come_with_places(today)
  change_each_place(edit db, user, today, id => if id == gown_id { :accept } else { :leave })
}

// Declines an invitation, or gives up a place. Her tick goes too, or she'd be invited again.
export mutation leave(
  user: User,
  edit db: State,
  now: Now,
  zone: ServerZone,
  seen: Seen<OwnPlace>,
) {
  (gown_id, today) = (seen.value.gown_id, date_at_shop(now, zone))
  check_place(db, user, seen, today)
  access.change_own_place(edit db, user, gown_id, today, :leave)
  db.ticks.remove((gown_id, user.id))
  if seen.value.stage is :accepted { access.end_request(edit db, user, user.id) }
}

fn check_place(db: State, user: User, seen: Seen<OwnPlace>, today: time.Date) {
  place = own_place(db.lines, user, seen.value.gown_id, today)
    else fail calls.invalid("That invitation is no longer open.")
  if place.stage is :worn { fail calls.invalid("Your wedding day has passed.") }
  seen.check_unchanged(place)
}

// Keeps a bride's places in step with her details.
pub fn remeasure(edit db: State, user: User, fitting: Fitting, today: time.Date) {
  claim if succeeds {
    every id: Text { access.is_done(old db, db, id, user.id, :remeasure(fitting)) }
  }

  change_each_place(edit db, user, today, _ => :remeasure(fitting))
}

fn change_each_place(
  edit db: State,
  user: User,
  today: time.Date,
  change_for: pure fn(Str) -> access.OwnChange,
) {
  claim if succeeds {
    every id: Text { access.is_done(old db, db, id, user.id, change_for(id)) }
  }

  spec before = db
  gown_ids = db.lines.all().keys()
  for at, gown_id in gown_ids {
    invariant every later in at..gown_ids.size {
      identical(db.lines.row(gown_ids[later]), before.lines.row(gown_ids[later]))
    }

    invariant every id: Text {
      identical(db.lines.row(id), before.lines.row(id))
        or access.changed_fairly(before, db, id, today, user.id)
    }

    invariant every i in 0..at {
      access.is_done(before, db, gown_ids[i], user.id, change_for(gown_ids[i]))
    }

    access.change_own_place(edit db, user, gown_id, today, change_for(gown_id))
  }
}
