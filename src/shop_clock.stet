// Weddings go by the date at the shop, whose time zone is the setting TZ.
import time
import server/backend { ServerZone }

// The dates in the Earth's westernmost and easternmost time zones.
pub fn earliest_date(now: Moment) -> time.Date { time.date(now - 12h) }
pub fn latest_date(now: Moment) -> time.Date { time.date(now + 14h) }

// TZ can also spell out an offset that no place has, which counts as the nearest real one.
pub fn date_at_shop(now: Moment, zone: ServerZone) -> time.Date {
  claim earliest_date(now).day_number() <= result.day_number() <= latest_date(now).day_number()

  date = zone.to_local(now).date
  if date.day_number() < earliest_date(now).day_number() { return earliest_date(now) }
  if date.day_number() > latest_date(now).day_number() { return latest_date(now) }
  date
}
