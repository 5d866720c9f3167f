// How long a place is still held for a bride whose account is disabled.
import time
import server/backend { ServerZone }
import ../share/holding { days_before_release }
import ./shop_clock { date_at_shop }

// Each date is the first on which the place can be released.
pub type Hold = until(time.Date) | ended(time.Date) | for_good

pub fn release_day(disabled_at: Moment, zone: ServerZone) -> time.Date {
  claim result.day_number() == date_at_shop(disabled_at, zone).day_number() + 14

  date_at_shop(disabled_at, zone).plus_days(days_before_release) else panic("the clock is wrong")
}

// No place is released on its wedding day.
pub fn hold_for(wedding: time.Date, first_day: time.Date, today: time.Date) -> Hold {
  if wedding <= max(first_day, today) { return :for_good }
  if today < first_day { :until(first_day) } else { :ended(first_day) }
}
