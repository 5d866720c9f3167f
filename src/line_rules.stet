// How a gown's line may change. `State.rules` holds every mutation to these.
//
// A line is only brought up to date when it's next changed, so `before` may still have places for
// weddings that are over. `removed_id` is the bride, if any, who removes her details in this
// change.
import time
import ../share/sizes { Length }
import ./fit { Bride, Fitting, can_share }
import ./line { Line, Place }

// Every accepted place stays just as it was, until its wedding is over and it counts as worn, apart
// from those that `may_go`.
pub fn keeps_accepted_places(
  before: Line,
  after: Line,
  today: time.Date,
  may_go: fn(Str) -> Bool,
) -> Bool {
  before.places.all((id, place) => {
    not place.is_accepted
      or after.places.get(id) == place
      or (place.fitting.is_over(today) and after.worn.has(Bride { id, fitting: place.fitting }))
      or may_go(id)
  })
}

// From its day on, a wedding that was accepted stays in the line, whoever asks.
pub fn keeps_weddings_that_have_come(
  before: Line,
  after: Line,
  today: time.Date,
  removed_id: Text? = none,
) -> Bool {
  before.places.all((id, place) => {
    not place.is_accepted
      or place.fitting.day() > today.day_number()
      or has_wedding(after, Bride { id, fitting: place.fitting }, removed_id)
      or (after.places.get(id) is some(kept)
        and kept.is_accepted
        and kept.fitting.wedding == place.fitting.wedding
        and kept.fitting.hem == place.fitting.hem)
  })
}

// A bride records no cut, and ends nobody else's invitation before it lapses.
pub fn leaves_fitters_work(before: Line, after: Line, today: time.Date, bride_id: Str) -> Bool {
  after.cut_to == before.cut_to and before.places.all((id, place) => {
    id == bride_id or place.fitting.is_over(today) or after.places.get(id) == place
  })
}

// A wedding is only recorded once it's over, and if its bride had accepted a place for it.
pub fn adds_only_real_weddings(
  before: Line,
  after: Line,
  today: time.Date,
  removed_id: Text? = none,
) -> Bool {
  after.worn.all(bride => {
    before.worn.has(bride)
      or (bride.fitting.is_over(today)
        and before.places.get(bride.id) == Place { fitting: bride.fitting, is_accepted: true })
      or (removed_id is some(id) and is_her_wedding_unnamed(before, today, id, bride))
  })
}

fn is_her_wedding_unnamed(line: Line, today: time.Date, id: Str, kept: Bride) -> Bool {
  line.worn.any(bride => bride.id == id and bride.unnamed() == kept)
    or (line.places.get(id) is some(hers)
      and hers.is_accepted
      and hers.fitting.is_over(today)
      and Bride { id, fitting: hers.fitting }.unnamed() == kept)
}

// Every new place is a fitter's invitation. From then on only its bride changes it, and never to
// another date or hem. The exception is an accepted place that she and a fitter `have_agreed` on.
pub fn has_consent(
  before: Line,
  after: Line,
  user_id: Str,
  is_fitter: Bool,
  have_agreed: fn(Str) -> Bool,
) -> Bool {
  after.places.all((id, place) => {
    before.places.get(id) == place
      or (is_fitter and not place.is_accepted)
      or (id == user_id and before.places.get(id)?.fitting.has_same_turn(place.fitting) == true)
      or (place.is_accepted and have_agreed(id))
  })
}

// No cut is forgotten, and nor is any wedding that the gown was cut for.
pub fn keeps_cuts(before: Line, after: Line, removed_id: Text? = none) -> Bool {
  if before.cut_to is some(length) and not (after.cut_to is some(now) and now <= length) {
    return false
  }

  before.worn.all(bride => has_wedding(after, bride, removed_id))
}

fn has_wedding(line: Line, bride: Bride, removed_id: Text?) -> Bool {
  line.worn.has(bride) or (removed_id == bride.id and line.worn.has(bride.unnamed()))
}

// Rule 2 for the brides who have worn a gown, by the cleaning time as it was for each new wedding.
pub proof fn there_was_time_to_clean(
  before: Line,
  after: Line,
  today: time.Date,
  removed_id: Text?,
) {
  require adds_only_real_weddings(before, after, today, removed_id: removed_id)
  claim every bride in after.worn {
    every other in after.worn {
      if other != bride
          and not before.worn.any(
            was => was == bride or (removed_id == was.id and was.unnamed() == bride)
          ) {
        (bride.fitting.day() - other.fitting.day()).abs() >= before.sizing.cleaning_days
      }
    }
  }
}

// ## What the functions that change a line claim, for the rules' proofs

pub spec fn bride_may_change(before: Line, after: Line, today: time.Date, bride_id: Str) -> Bool {
  after.sizing == before.sizing
    and keeps_accepted_places(before, after, today, id => id == bride_id)
    and has_consent(before, after, bride_id, false, _ => false)
    and leaves_fitters_work(before, after, today, bride_id)
    and keeps_history(before, after, today)
}

pub spec fn fitter_may_change(
  before: Line,
  after: Line,
  today: time.Date,
  may_go: fn(Str) -> Bool,
) -> Bool {
  keeps_accepted_places(before, after, today, may_go)
    and every id, place in after.places { not place.is_accepted or before.places.get(id) == place }
    and keeps_history(before, after, today)
}

// An approval or a move gives nobody else a place, and takes no accepted one.
pub spec fn grant_may_change(before: Line, after: Line, today: time.Date, bride_id: Str) -> Bool {
  after.sizing == before.sizing
    and after.cut_to == before.cut_to
    and keeps_accepted_places(before, after, today, id => id == bride_id)
    and every id, place in after.places {
      if id == bride_id { place.is_accepted } else { before.places.get(id) == place }
    }
    and keeps_history(before, after, today)
}

spec fn keeps_history(before: Line, after: Line, today: time.Date) -> Bool {
  keeps_cuts(before, after)
    and keeps_weddings_that_have_come(before, after, today)
    and adds_only_real_weddings(before, after, today)
}

// All that a bride's answer or her new details may do to a line that's up to date.
pub spec fn changes_only_her_place(before: Line, after: Line, bride_id: Str) -> Bool {
  after.sizing == before.sizing
    and after.cut_to == before.cut_to
    and identical(after.worn, before.worn)
    and every id: Text {
      id == bride_id or after.places.get(id) == before.places.get(id)
    }
    and if after.places.get(bride_id) is some(kept) {
      before.places.get(bride_id) is some(hers) and hers.fitting.has_same_turn(kept.fitting)
    }
}

pub proof fn own_change_is_fair(current: Line, after: Line, today: time.Date, bride_id: Str) {
  require changes_only_her_place(current, after, bride_id)
  require keeps_weddings_that_have_come(current, after, today)
  claim every saved: Line {
    if has_only_aged(saved, current, today) { bride_may_change(saved, after, today, bride_id) }
  }
}

pub proof fn release_is_fair(current: Line, after: Line, today: time.Date, bride_id: Str) {
  require changes_only_her_place(current, after, bride_id) and not after.places.has(bride_id)
  require keeps_weddings_that_have_come(current, after, today)
  claim every saved: Line {
    if has_only_aged(saved, current, today) {
      fitter_may_change(saved, after, today, id => id == bride_id)
    }
  }
}

// All that a cut may do to a line that's up to date. It ends just the places that need more length.
pub spec fn is_only_cut(before: Line, after: Line, length: Length) -> Bool {
  after.sizing == before.sizing
    and after.cut_to == length
    and identical(after.worn, before.worn)
    and every id, place in before.places {
      after.places.get(id) == if place.fitting.hem <= length { some(place) } else { none }
    }
    and every id, place in after.places { before.places.get(id) == place }
}

pub proof fn cut_is_fair(current: Line, after: Line, today: time.Date, length: Length) {
  require current.can_be_cut_to(length) and is_only_cut(current, after, length)
  claim every saved: Line {
    if has_only_aged(saved, current, today) { fitter_may_change(saved, after, today, _ => false) }
  }
}

// All that an approval may do to a line that's up to date. It ends just the invitations in her way.
pub spec fn is_only_rescheduled(
  before: Line,
  after: Line,
  bride_id: Str,
  fitting: Fitting,
) -> Bool {
  after.sizing == before.sizing
    and after.cut_to == before.cut_to
    and identical(after.worn, before.worn)
    and after.places.get(bride_id) == Place { fitting, is_accepted: true }
    and every id, place in before.places {
      stays = place.is_accepted or can_share(place.fitting, fitting, before.sizing.cleaning_days)
      id == bride_id or after.places.get(id) == if stays { some(place) } else { none }
    }
    and every id, place in after.places { id == bride_id or before.places.get(id) == place }
}

pub proof fn approval_is_fair(
  current: Line,
  after: Line,
  today: time.Date,
  bride_id: Str,
  fitting: Fitting,
) {
  require is_only_rescheduled(current, after, bride_id, fitting)
  require current.places.get(bride_id) is some(hers) and hers.fitting.day() > today.day_number()
  claim every saved: Line {
    if has_only_aged(saved, current, today) { grant_may_change(saved, after, today, bride_id) }
  }
}

// All that a bride who moves to a gown may do to its line, once that's up to date.
pub spec fn is_only_joined(before: Line, after: Line, bride_id: Str) -> Bool {
  after.sizing == before.sizing
    and after.cut_to == before.cut_to
    and identical(after.worn, before.worn)
    and not before.places.has(bride_id)
    and after.is_accepted_by(bride_id)
    and every id: Text {
      id == bride_id or after.places.get(id) == before.places.get(id)
    }
}

pub proof fn joining_is_fair(current: Line, after: Line, today: time.Date, bride_id: Str) {
  require is_only_joined(current, after, bride_id)
  claim every saved: Line {
    if has_only_aged(saved, current, today) {
      grant_may_change(saved, after, today, bride_id)
        and leaves_fitters_work(saved, after, today, bride_id)
    }
  }
}

pub proof fn leaving_is_fair(saved: Line, after: Line, today: time.Date, bride_id: Str) {
  require changes_only_her_place(saved, after, bride_id) and not after.places.has(bride_id)
  require if saved.places.get(bride_id) is some(hers) and hers.is_accepted {
    hers.fitting.day() > today.day_number()
  }

  claim grant_may_change(saved, after, today, bride_id)
    and leaves_fitters_work(saved, after, today, bride_id)
}

// All that a bride's removing her details may do to a line that's up to date.
pub spec fn is_only_forgotten(before: Line, after: Line, bride_id: Str) -> Bool {
  after.sizing == before.sizing
    and after.cut_to == before.cut_to
    and after.worn.size == before.worn.size
    and every i in 0..before.worn.size {
      was = before.worn[i]
      after.worn[i] == if was.id == bride_id { was.unnamed() } else { was }
    }
    and every id: Text {
      after.places.get(id) == if id == bride_id { none } else { before.places.get(id) }
    }
}

// A removal gives nobody a place, and takes nobody else's.
pub spec fn removal_may_change(
  before: Line,
  after: Line,
  today: time.Date,
  bride_id: Text,
) -> Bool {
  after.sizing == before.sizing
    and every id, place in after.places { before.places.get(id) == place }
    and keeps_accepted_places(before, after, today, id => id == bride_id)
    and leaves_fitters_work(before, after, today, bride_id)
    and keeps_cuts(before, after, removed_id: bride_id)
    and keeps_weddings_that_have_come(before, after, today, removed_id: bride_id)
    and adds_only_real_weddings(before, after, today, removed_id: bride_id)
}

pub proof fn removal_is_fair(
  saved: Line,
  current: Line,
  after: Line,
  today: time.Date,
  bride_id: Text,
) {
  require has_only_aged(saved, current, today) and is_only_forgotten(current, after, bride_id)
  require not current.is_accepted_by(bride_id)
  claim removal_may_change(saved, after, today, bride_id)
}

// A name only gets into a line with a place.
pub proof fn names_come_with_places(today: time.Date) {
  claim every before: Line {
    every after: Line {
      every id: Text {
        if adds_only_real_weddings(before, after, today) and after.names(id) {
          before.names(id) or after.places.has(id)
        }
      }
    }
  }
}

// All that the passing of time may do to a line.
pub spec fn has_only_aged(before: Line, after: Line, today: time.Date) -> Bool {
  after.sizing == before.sizing
    and after.cut_to == before.cut_to
    and every bride in before.worn { after.worn.has(bride) }
    and adds_only_real_weddings(before, after, today)
    and every id, place in after.places {
      before.places.get(id) == place and not place.fitting.is_over(today)
    }
    and every id, place in before.places {
      if not place.fitting.is_over(today) {
        after.places.get(id) == place
      } else {
        not place.is_accepted or after.worn.has(Bride { id, fitting: place.fitting })
      }
    }
}
