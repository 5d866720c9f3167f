// A bride's own wedding date and measurements.
import calls { Edit }
import time
import server/backend { Now, ServerZone, User }
import ./access
import ./fit
import ./line_rules
import ./places
import ./shop_clock { date_at_shop }
import ./state { State, saves_details }

pub type Fitting = fit.Fitting

export query details(user: User, db: State) -> Fitting? { access.fitting_of(db, user, user.id) }

// allow(mass-assignment): a bride sets every part of her own fitting
export mutation save(
  user: User,
  edit db: State,
  now: Now,
  zone: ServerZone,
  change: Edit<Fitting?>,
) -> Fitting? {
  today = date_at_shop(now, zone)
  fitting = change.over(access.fitting_of(db, user, user.id))
    else fail calls.invalid("Enter your wedding date and measurements.")
  check_date(fitting.wedding, today)
  store_details(edit db, user, fitting, today)
  fitting
}

// Her details, her history and her places change together.
fn store_details(edit db: State, user: User, fitting: Fitting, today: time.Date) {
  claim if succeeds {
    db.saved_fitting(user.id) == fitting and saves_details(old db, db, user.id)
  }

  // The store's rules say this too, but can't go by the shop's date.
  claim if succeeds {
    every id: Text {
      identical(db.lines.row(id), (old db).lines.row(id))
        or access.changed_fairly(old db, db, id, today, user.id)
    }
  }

  // The store's rules cover this, but their proofs need it.
  claim if succeeds { state.lines_gain_no_removed_name(old db, db) }

  proof line_rules.names_come_with_places(today)
  places.remeasure(edit db, user, fitting, today)
  db.put_details(user.id, fitting)
}

// A date that's further off than five years is most likely a slip in the year.
pub fn check_date(wedding: time.Date, today: time.Date) {
  if wedding < today {
    fail calls.invalid("That date has already passed.", field: "wedding")
  }

  if today.plus_months(60) is some(limit) and wedding > limit {
    fail calls.invalid("Choose a date within the next five years.", field: "wedding")
  }
}
