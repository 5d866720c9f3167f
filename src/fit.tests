import ./gowns { usual_sizing }

// Scenes start on 2027-03-01, which is day 0 here.
pub fn day(number: Int) -> time.Date {
  time.Date.of(2027, 3, 1)?.plus_days(number) else panic("that's not a test's date")
}

pub fn fitting(wedding_day: Int, hem: Length, waist: Waist = 70) -> Fitting {
  Fitting { wedding: day(wedding_day), hem, waist }
}

test "a gown fits up to the very ends of its length and its waist range" {
  expect misfit(usual_sizing, fitting(1, each(80, 155), each(64, 76))) is none
  expect misfit(usual_sizing, fitting(1, 156)) == :too_short
  expect misfit(usual_sizing, fitting(1, 150, 63)) == :too_loose
  expect misfit(usual_sizing, fitting(1, 150, 77)) == :too_tight
}

test "a gown is handed on after exactly its cleaning time, with a hem that's no longer" {
  expect can_hand_on(fitting(28, 150), fitting(35, each(150, 149)), 7)
  expect not can_hand_on(fitting(28, 150), fitting(each(21, 28, 34), 150), 7)
  expect not can_hand_on(fitting(28, 150), fitting(35, 151), 7)
}
