import ./helpers { fitting, usual_sizing }

test "a gown fits up to the very ends of its length and its waist range" {
  expect misfit(usual_sizing, fitting(1, each(80, 155), each(64, 76))) is none
  expect misfit(usual_sizing, fitting(1, 156)) == :too_short
  expect misfit(usual_sizing, fitting(1, 150, 63)) == :too_loose
  expect misfit(usual_sizing, fitting(1, 150, 77)) == :too_tight
}

test "a gown is handed on after exactly its cleaning time, with a hem that's no longer" {
  expect can_hand_on(fitting(28, 150), fitting(35, each(150, 149)), 7)
  expect not can_hand_on(fitting(28, 150), fitting(each(21, 28, 34), 150), 7)
  expect not can_hand_on(fitting(28, 150), fitting(35, 151), 7)
}
