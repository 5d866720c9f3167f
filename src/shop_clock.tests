import zone
import ./dates { day }

test "the date changes at the shop's midnight, in the furthest time zones too" {
  (setting, hours_ahead) =
    each(("UTC0", 0), ("AAA12", -12), ("AAA-14", 14), ("AAA20", -12), ("AAA-20", 14))
  shop = zone.parse_posix(setting) else panic("that's not a zone")
  midnight = day(5).start_of_day() - 1h * hours_ahead
  expect date_at_shop(midnight - 1s, shop) == day(4) and date_at_shop(midnight, shop) == day(5)
}
