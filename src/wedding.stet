// A bride's own wedding date and measurements.
import calls { Edit }
import time
import server/backend { Now, ServerZone, User }
import server/private_rows { Private }
import ./access
import ./fit
import ./places
import ./shop_clock { date_at_shop }
import ./state { State }

pub type Fitting = fit.Fitting

export query details(user: User, db: State) -> Fitting? { access.fitting_of(db, user, user.id) }

// allow(mass-assignment): a bride sets every part of her own fitting
export mutation save(
  user: User,
  edit db: State,
  now: Now,
  zone: ServerZone,
  change: Edit<Fitting?>,
) -> Fitting? {
  today = date_at_shop(now, zone)
  fitting = change.over(access.fitting_of(db, user, user.id))
    else fail calls.invalid("Enter your wedding date and measurements.")
  check_date(fitting.wedding, today)
  places.remeasure(edit db, user, fitting, today)
  db.fittings.put(user.id, Private(user.id, fitting))
  fitting
}

// A date that's further off than five years is most likely a slip in the year.
fn check_date(wedding: time.Date, today: time.Date) {
  if wedding < today {
    fail calls.invalid("That date has already passed.", field: "wedding")
  }

  if today.plus_months(60) is some(limit) and wedding > limit {
    fail calls.invalid("Choose a date within the next five years.", field: "wedding")
  }
}
