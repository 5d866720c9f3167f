// Weddings go by the date at the shop, whose time zone is the setting TZ.
import time
import server/backend { ServerZone }

pub fn date_at_shop(now: Moment, zone: ServerZone) -> time.Date { zone.to_local(now).date }
