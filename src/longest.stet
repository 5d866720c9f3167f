// Finds the longest sequence of brides who can wear one gown in turn.
//
// It goes through the brides by wedding date, and finds the best sequence that ends with each. That
// is the best one which can be handed on to her, with her added.
import ../share/sizes { CleaningDays }
import ./fit { Bride, Fitting, can_hand_on }

pub data Candidate { bride: Bride, is_invited: Bool, ticked_at: Moment }

data Sequence { brides: List<Bride> = [], invited: Int = 0, lateness: i128 = 0 }

// Of two that are equally long, the better keeps more invitations, or else its brides ticked first.
fn Sequence.merit(self) -> (Int, Int, i128) { (@brides.size, @invited, -@lateness) }

// The best sequence that ends with `last`.
data Ending { last: Bride, sequence: Sequence }

pub spec fn is_in_turn(brides: [Bride], cleaning_days: Int) -> Bool {
  every later in 0..brides.size {
    every earlier in 0..later {
      can_hand_on(brides[earlier].fitting, brides[later].fitting, cleaning_days)
    }
  }
}

pub spec fn are_among(brides: [Bride], candidates: [Candidate]) -> Bool {
  every bride in brides {
    any candidate in candidates { candidate.bride == bride }
  }
}

pub fn longest(candidates: [Candidate], cleaning_days: CleaningDays) -> List<Bride> {
  claim is_in_turn(result, cleaning_days) and are_among(result, candidates)
  claim every rival: List<Bride> {
    if is_in_turn(rival, cleaning_days) and are_among(rival, candidates) {
      rival.size <= result.size
    }
  }

  by_date = candidates.sorted_by(candidate => candidate.bride.fitting.day())
  endings = best_endings(by_date, cleaning_days)
  brides = endings.max_by(ending => ending.sequence.merit())?.sequence.brides else []

  prove every rival: List<Bride> {
    if is_in_turn(rival, cleaning_days) and are_among(rival, candidates) {
      rival.size <= brides.size
    }
  } by {
    none_is_longer(rival, endings, cleaning_days)
  }

  brides
}

// Whenever one bride can hand on to another, the second ends a longer sequence.
spec fn each_step_grows(endings: [Ending], cleaning_days: Int) -> Bool {
  every next in endings {
    next.sequence.brides.size >= 1 and every first in endings {
      if can_hand_on(first.last.fitting, next.last.fitting, cleaning_days) {
        first.sequence.brides.size < next.sequence.brides.size
      }
    }
  }
}

spec fn Ending.is_sound(self, candidates: [Candidate], cleaning_days: Int) -> Bool {
  is_in_turn(@sequence.brides, cleaning_days)
    and are_among(@sequence.brides, candidates)
    and every bride in @sequence.brides {
      bride.fitting.hem >= @last.fitting.hem and bride.fitting.day() <= @last.fitting.day()
    }
}

fn best_endings(by_date: [Candidate], cleaning_days: CleaningDays) -> List<Ending> {
  proved require every j in 0..by_date.size {
    every i in 0..j {
      by_date[i].bride.fitting.day() <= by_date[j].bride.fitting.day()
    }
  }

  claim result.size == by_date.size
  claim every i in 0..result.size { result[i].last == by_date[i].bride }
  claim every ending in result { ending.is_sound(by_date, cleaning_days) }
  claim each_step_grows(result, cleaning_days)

  var endings = List<Ending>()
  for candidate in by_date {
    var sequence = best_before(candidate.bride.fitting, endings, cleaning_days)
    sequence.brides.push(candidate.bride)
    if candidate.is_invited { sequence.invited += 1 }
    sequence.lateness += candidate.ticked_at.ms()
    endings.push(Ending { last: candidate.bride, sequence })
  }

  endings
}

// The best sequence that can be handed on to a bride, which may be an empty one.
fn best_before(next: Fitting, endings: [Ending], cleaning_days: Int) -> Sequence {
  claim result.brides.is_empty() or any ending in endings {
    ending.sequence == result and can_hand_on(ending.last.fitting, next, cleaning_days)
  }

  claim every ending in endings {
    if can_hand_on(ending.last.fitting, next, cleaning_days) {
      ending.sequence.brides.size <= result.brides.size
    }
  }

  var best = Sequence {}
  for ending in endings {
    if ending.sequence.merit() > best.merit()
        and can_hand_on(ending.last.fitting, next, cleaning_days) {
      best = ending.sequence
    }
  }

  best
}

// By induction, the sequence that was found for a rival's last bride is as long as the rival.
proof fn none_is_longer(rival: [Bride], endings: [Ending], cleaning_days: Int) {
  require each_step_grows(endings, cleaning_days) and is_in_turn(rival, cleaning_days)
  require every bride in rival {
    any ending in endings { ending.last == bride }
  }

  claim rival.is_empty() or any ending in endings {
    ending.last == rival[rival.size - 1] and ending.sequence.brides.size >= rival.size
  }

  if rival.size > 1 {
    none_is_longer(rival[..rival.size - 1], endings, cleaning_days)
  }
}
