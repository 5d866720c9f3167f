// A bride's own wedding date and measurements.
import calls { Edit }
import time
import server/backend { Now, ServerZone, User }
import server/private_rows { Private }
import ./access
import ./fit
import ./places
import ./shop_clock { date_at_shop }
import ./state { State }

pub type Fitting = fit.Fitting

export query details(user: User, db: State) -> Fitting? { access.fitting_of(db, user, user.id) }

// allow(mass-assignment): a bride sets every part of her own fitting
export mutation save(
  user: User,
  edit db: State,
  now: Now,
  zone: ServerZone,
  change: Edit<Fitting?>,
) -> Fitting? {
  today = date_at_shop(now, zone)
  fitting = change.over(access.fitting_of(db, user, user.id))
    else fail calls.invalid("Enter your wedding date and measurements.")
  check_date(fitting.wedding, today)
  store_details(edit db, user, fitting, today)
  fitting
}

// Her details, her history and her places change together.
fn store_details(edit db: State, user: User, fitting: Fitting, today: time.Date) {
  claim db.fittings.differs_only_at((old db).fittings, user.id)
  claim if succeeds {
    db.fittings.row(user.id) is some(row) and identical(row, Private(user.id, fitting))
  }

  claim db.histories.differs_only_at((old db).histories, user.id)
  claim if succeeds {
    db.histories.row(user.id)?.owner == user.id and state.records_change(old db, db, user.id)
  }

  claim if succeeds {
    every id: Text {
      identical(db.lines.row(id), (old db).lines.row(id))
        or access.changed_fairly(old db, db, id, today, user.id)
    }
  }

  claim if succeeds { db.places_match_details(user.id) }
  claim if succeeds and (old db).places_have_saved_details() { db.places_have_saved_details() }
  claim if succeeds {
    every gown_id: Text {
      if (old db).saved_line(gown_id) is some(before) and db.saved_line(gown_id) is some(after) {
        state.takes_saved_details(before, after, db.fittings)
      }
    }
  }

  places.remeasure(edit db, user, fitting, today)
  db.put_details(user.id, fitting)
  prove db.saved_fitting(user.id) == fitting
  prove every id: Text { access.is_done(old db, db, id, user.id, :remeasure(fitting)) }
}

// A date that's further off than five years is most likely a slip in the year.
pub fn check_date(wedding: time.Date, today: time.Date) {
  if wedding < today {
    fail calls.invalid("That date has already passed.", field: "wedding")
  }

  if today.plus_months(60) is some(limit) and wedding > limit {
    fail calls.invalid("Choose a date within the next five years.", field: "wedding")
  }
}
