import ./line { bride }

fn candidate(
  id: Str,
  wedding_day: Int,
  hem: Int,
  is_invited: Bool = false,
  ticked: Duration = 0s,
) -> Candidate {
  Candidate { bride: bride(id, wedding_day, hem), is_invited, ticked_at: Moment.epoch() + ticked }
}

fn chosen(candidates: [Candidate]) -> List<Text> { longest(candidates, 7).map(it => it.id) }

expect chosen([]).is_empty()

test "the first bride to marry is passed over if her hem would shut out two others" {
  expect chosen([candidate("cy", 30, 148), candidate("ann", 10, 140), candidate("bo", 20, 150)])
    == ["bo", "cy"]
}

test "a tie goes to the bride who is invited, and otherwise to the one who ticked first" {
  (early, late) = (candidate("ann", each(9, 10, 11), 150), candidate("bo", 10, 150, ticked: 1h))
  expect chosen([early, late]) == ["ann"] and chosen([late, early]) == ["ann"]
  expect chosen([early, Candidate { ..late, is_invited: true }]) == ["bo"]
}

test "an invitation doesn't outweigh a longer sequence" {
  invited = candidate("ann", 15, 150, is_invited: true)
  expect chosen([invited, candidate("bo", 10, 150), candidate("cy", 20, 150)]) == ["bo", "cy"]
}

test "it keeps as many invitations as any sequence of its length" (draws: List<(u8, u8, Bool)>) {
  var all = List<Candidate>()
  for i, (wedding, hem, is_invited) in draws[..min(draws.size, 8)] {
    all.push(candidate("{i}", Int(wedding) % 40, 140 + Int(hem) % 4, is_invited: is_invited))
  }

  found = chosen(all)
  kept = all.count(it => it.is_invited and found.has(it.bride.id))
  expect (found.size, kept) == best_of_every_subset(all)
}

// The slow, plain way to the most brides, and then the most invitations.
fn best_of_every_subset(all: [Candidate]) -> (Int, Int) {
  var best = (0, 0)
  for bits in 0..(1 << all.size) {
    var subset = List<Candidate>()
    for i, one in all {
      if (bits >> i) & 1 == 1 { subset.push(one) }
    }

    subset.sort_by(it => it.bride.fitting.wedding)
    var works = true
    for i in 1..subset.size {
      (a, b) = (subset[i - 1].bride.fitting, subset[i].bride.fitting)
      if b.hem > a.hem or b.wedding.start_of_day() - a.wedding.start_of_day() < 168h {
        works = false
      }
    }

    score: (Int, Int) = (subset.size, subset.count(it => it.is_invited))
    if works and score > best { best = score }
  }

  best
}

test "of a thousand brides on as many days, one a week wears the gown" {
  everyone = List.filled_by(1000, i => candidate("{i}", 999 - i, 140 + i / 50))
  expect chosen(everyone).size == 143
}
