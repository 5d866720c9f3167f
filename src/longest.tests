import random
import ./line { bride }

fn candidate(
  id: Str,
  wedding_day: Int,
  hem: Int,
  is_invited: Bool = false,
  ticked: Duration = 0s,
) -> Candidate {
  Candidate { bride: bride(id, wedding_day, hem), is_invited, ticked_at: Moment.epoch() + ticked }
}

fn chosen(candidates: [Candidate]) -> List<Text> { longest(candidates, 7).map(it => it.id) }

expect chosen([]).is_empty()

test "the first bride to marry is passed over if her hem would shut out two others" {
  expect chosen([candidate("cy", 30, 148), candidate("ann", 10, 140), candidate("bo", 20, 150)])
    == ["bo", "cy"]
}

test "a tie goes to the bride who is invited, and otherwise to the one who ticked first" {
  (early, late) = (candidate("ann", each(9, 10, 11), 150), candidate("bo", 10, 150, ticked: 1h))
  expect chosen([early, late]) == ["ann"] and chosen([late, early]) == ["ann"]
  expect chosen([early, Candidate { ..late, is_invited: true }]) == ["bo"]
}

test "an invitation doesn't outweigh a longer sequence" {
  invited = candidate("ann", 15, 150, is_invited: true)
  expect chosen([invited, candidate("bo", 10, 150), candidate("cy", 20, 150)]) == ["bo", "cy"]
}

// Ann could hand on to Bo, or Cy to Di, and no other two can share.
test "between two pairs, the average tick decides, and not the first tick or the last" {
  (hours, winners) = each(
    ([0, 9, 4, 4], ["cy", "di"]),
    ([9, 0, 4, 4], ["cy", "di"]),
    ([0, 7, 4, 4], ["ann", "bo"]),
    ([7, 0, 4, 4], ["ann", "bo"]),
  )

  pairs = [
    candidate("ann", 10, 140, ticked: 1h * hours[0]),
    candidate("bo", 17, 140, ticked: 1h * hours[1]),
    candidate("cy", 12, 150, ticked: 1h * hours[2]),
    candidate("di", 19, 150, ticked: 1h * hours[3]),
  ]

  expect chosen(pairs).join(" ") == winners.join(" ")
}

test "no sequence of its length keeps more invitations, or as many with earlier ticks" (seed: u32) {
  var draws = random.new(seed), all = List<Candidate>()
  for i in 0..8 {
    (wedding, hem) = (draws.below(40), 140 + draws.below(4))
    (is_invited, ticked) = (draws.below(4) == 0, 1h * draws.below(10))
    all.push(candidate("{i}", wedding, hem, is_invited: is_invited, ticked: ticked))

    found = chosen(all)
    expect score(all.filter(it => found.has(it.bride.id))) == best_of_every_subset(all)
  }
}

// More brides come first, then more invitations, and then an earlier tick on average.
fn score(sequence: [Candidate]) -> (Int, Int, Int) {
  average_tick = sequence.sum(it => it.ticked_at.ms()) / max(sequence.size, 1)
  (sequence.size, sequence.count(it => it.is_invited), -average_tick)
}

// The slow, plain way to the best score.
fn best_of_every_subset(all: [Candidate]) -> (Int, Int, Int) {
  var best = (0, 0, 0)
  for bits in 0..(1 << all.size) {
    var subset = List<Candidate>()
    for i, one in all {
      if (bits >> i) & 1 == 1 { subset.push(one) }
    }

    subset.sort_by(it => it.bride.fitting.wedding)
    var works = true
    for i in 1..subset.size {
      (a, b) = (subset[i - 1].bride.fitting, subset[i].bride.fitting)
      if b.hem > a.hem or b.wedding.start_of_day() - a.wedding.start_of_day() < 168h {
        works = false
      }
    }

    if works and score(subset) > best { best = score(subset) }
  }

  best
}

test "of a thousand brides on as many days, one a week wears the gown" {
  everyone = List.filled_by(1000, i => candidate("{i}", 999 - i, 140 + i / 50))
  expect chosen(everyone).size == 143
}
