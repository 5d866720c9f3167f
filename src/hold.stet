// How long a place is still held for a bride whose account is disabled, and how it's then released.
import calls
import time
import server/backend { Now, ServerZone, Staff, Tx, User }
import ../share/holding { days_before_release }
import ./access
import ./invitations { only_she_can }
import ./line_rules
import ./notices
import ./shop_clock { date_at_shop }
import ./state { State }

// Each date is the first on which the place can be released.
pub type Hold = until(time.Date) | ended(time.Date) | for_good

pub fn release_day(disabled_at: Moment, zone: ServerZone) -> time.Date {
  claim result.day_number() == date_at_shop(disabled_at, zone).day_number() + 14

  date_at_shop(disabled_at, zone).plus_days(days_before_release) else panic("the clock is wrong")
}

// No place is released on its wedding day.
pub fn hold_for(wedding: time.Date, first_day: time.Date, today: time.Date) -> Hold {
  if wedding <= max(first_day, today) { return :for_good }
  if today < first_day { :until(first_day) } else { :ended(first_day) }
}

// A bride whose account is disabled can't give up her place herself.
export mutation release(
  staff: Staff,
  edit db: State,
  edit tx: Tx,
  now: Now,
  zone: ServerZone,
  gown_id: Text,
  bride_id: Text,
) {
  today = date_at_shop(now, zone)
  before = access.line_of(db, User.of_staff(staff), gown_id, today)
  disabled_at = db.disabled.get(bride_id) else fail calls.invalid(only_she_can)
  if today.day_number() < release_day(disabled_at, zone).day_number() {
    fail calls.invalid("Her account hasn't yet been disabled for {days_before_release} days.")
  }

  var line = copy before
  line.leave(bride_id, today)
  proof line_rules.release_is_fair(before, line, today, bride_id)
  notices.tell_of_change(edit tx, db, gown_id, before, line)
  db.rearrange_line(gown_id, today, zone, line)
}
