import ./dates { day }
import ./helpers { fitting, usual_sizing }

pub fn bride(id: Str, wedding_day: Int, hem: Length) -> Bride {
  Bride { id, fitting: fitting(wedding_day, hem) }
}

// Ann has accepted, and Bo is invited to wear the gown after her.
pub fn sample_line() -> Line {
  var line = Line(usual_sizing)
  line.invite(bride("ann", 30, 150))
  line.invite(bride("bo", 60, 145))
  line.accept("ann")
  line
}

test "a newcomer may go before, between or after the others" {
  expect sample_line()
    .has_room_for(each(fitting(23, 155), fitting(37, 150), fitting(53, 145), fitting(67, 140)))
}

test "a newcomer is refused if she's too close to a wedding, or out of the hems' order" {
  var line = sample_line()
  newcomer =
    each(bride("cy", 24, 155), bride("cy", 30, 150), bride("cy", 10, 149), bride("cy", 90, 146))
  expect line.invite(newcomer) fails _
  expect line == sample_line()
}

test "nobody is invited twice, or accepts uninvited" {
  var line = sample_line()
  expect line.invite(bride("ann", 90, 140)) fails _
  expect line.accept("cy") fails _
}

test "after her wedding day a bride has worn the gown, or her invitation has lapsed" {
  expect sample_line().as_of(day(30)) == sample_line()
  later = sample_line().as_of(day(61))
  expect later.worn == [bride("ann", 30, 150)] and later.places.is_empty()
}

test "a gown that has been worn stays short, and still has to be cleaned" {
  line = sample_line().as_of(day(31))
  expect line.has_room_for(fitting(37, 150))
  expect not line.has_room_for(each(fitting(36, 150), fitting(37, 151)))
}

test "a cut can't lengthen the gown, or leave it too short for a bride who has accepted" {
  var line = sample_line()
  line.cut(152)
  expect line.cut(each(149, 153)) fails _
}

test "a change drops just the brides who had a place and lose it, in the order that they marry" {
  var before = sample_line().as_of(day(31))
  before.invite(bride("ann", 45, 148))
  before.invite(bride("cy", 90, 140))
  var after = copy before
  after.cut(140)
  expect before.dropped_by(after) == ["ann", "bo"] and after.dropped_by(before).is_empty()
}

test "a gown that forgets a bride keeps only her date and hem, and has room for no more than before" {
  var line = sample_line()
  line.accept("bo")
  line.remeasure("bo", fitting(60, 145, each(64, 76)))
  line = line.as_of(day(61))
  line.invite(bride("bo", 90, 140))
  line.forget("bo")
  expect line.worn == [bride("ann", 30, 150), bride("anyone", 60, 145).unnamed()]
  expect line.places.is_empty() and line.names("ann") and not line.names("bo")
  expect line.length_now() == 145 and line.has_room_for(fitting(67, 145))
  expect not line.has_room_for(each(fitting(66, 145), fitting(67, 146)))
}
