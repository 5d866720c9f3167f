// The dates in the tests. Each is a day of a scene, which starts on day 0, 1 March 2027.
import time

pub const april_10 = 40
pub const may_1 = 61
pub const june_12 = 103
pub const june_19 = 110
pub const july_10 = 131
pub const august_7 = 159
pub const september_4 = 187
pub const september_11 = 194
pub const september_17 = 200
pub const october_2 = 215

pub fn day(number: Int) -> time.Date {
  time.Date.of(2027, 3, 1)?.plus_days(number) else panic("that's not a test's date")
}
