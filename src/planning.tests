import ./dates { day }
import ./helpers { fitting }
import ./line { bride, sample_line }

// In the sample line, Ann has accepted for day 30 at 150 cm, and Bo is invited for day 60 at 145.
fn planned(newcomers: [Bride]) -> List<Text> {
  line = sample_line()
  candidates = (line.brides() + newcomers).map(one => {
    Candidate { bride: one, is_invited: line.is_invited(one.id), ticked_at: Moment.epoch() }
  })

  best_line(line, candidates).brides().map(one => one.id)
}

test "newcomers go around the brides who have places" {
  expect planned([bride("di", 45, 147), bride("cy", 10, 155)]) == ["cy", "ann", "di", "bo"]
}

test "a bride who has accepted stays, even if three could wear the gown without her" {
  expect planned([bride("cy", 40, 154), bride("di", 50, 153), bride("eve", 70, 152)])
    == ["ann", "bo"]
}

test "a bride who is only invited gives way to two newcomers, but not to one" {
  expect planned([bride("cy", 70, 149)]) == ["ann", "bo"]
  expect planned([bride("cy", 70, 149), bride("di", 80, 148)]) == ["ann", "cy", "di"]
}

test "each obstacle names the bride who is in the way" {
  line = sample_line()
  expect obstacle(line, fitting(45, 147)) is none
  expect obstacle(line, fitting(10, 156)) == :size(:too_short)
  expect obstacle(line, fitting(each(54, 66), 145)) == :too_close_to("bo")
  expect obstacle(line, fitting(67, 146)) == :too_long_after("bo")
  expect obstacle(line, fitting(23, 149)) == :too_short_before("ann")
  expect obstacle(line.as_of(day(31)), fitting(45, 151)) == :cloth_is_cut
}

test "there's an obstacle exactly when there's no room" (today: u8, wait: u8, hem: u8) {
  line = sample_line().as_of(day(Int(today) % 70))
  hers = fitting(Int(today) % 70 + Int(wait) % 70, 140 + Int(hem) % 18)
  expect (obstacle(line, hers) is none) == line.has_room_for(hers)
}
