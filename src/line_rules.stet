// How a gown's line may change. `State.rules` holds every mutation to these.
import ./fit { Bride }
import ./line { Line }

// Every accepted place stays just as it was, or has now been worn, apart from those that `may_go`.
pub fn keeps_accepted_places(before: Line, after: Line, may_go: fn(Str) -> Bool) -> Bool {
  before.places.all((id, place) => {
    not place.is_accepted
      or after.places.get(id) == place
      or after.worn.has(Bride { id, fitting: place.fitting })
      or may_go(id)
  })
}

// Every new place is a fitter's invitation, and from then on only its bride changes it.
pub fn has_consent(before: Line, after: Line, user_id: Str, is_fitter: Bool) -> Bool {
  after.places.all((id, place) => {
    before.places.get(id) == place
      or (is_fitter and not place.is_accepted)
      or (id == user_id and before.places.has(id))
  })
}

// No cut is forgotten, and nor is any wedding that the gown was cut for.
pub fn keeps_cuts(before: Line, after: Line) -> Bool {
  if before.cut_to is some(length) and not (after.cut_to is some(now) and now <= length) {
    return false
  }

  before.worn.all(bride => after.worn.has(bride))
}

// ## What the functions that change a line claim, for the rules' proofs

pub spec fn bride_may_change(before: Line, after: Line, bride_id: Str) -> Bool {
  keeps_accepted_places(before, after, id => id == bride_id)
    and has_consent(before, after, bride_id, false)
    and keeps_cuts(before, after)
}

pub spec fn fitter_may_change(before: Line, after: Line, is_disabled: fn(Str) -> Bool) -> Bool {
  keeps_accepted_places(before, after, is_disabled)
    and every fitter_id: Text { has_consent(before, after, fitter_id, true) }
    and keeps_cuts(before, after)
}

// All that the passing of time may do to a line.
pub spec fn has_only_aged(before: Line, after: Line) -> Bool {
  after.cut_to == before.cut_to
    and every bride in before.worn { after.worn.has(bride) }
    and every id, place in after.places { before.places.get(id) == place }
    and every id, place in before.places {
      not place.is_accepted
        or after.places.has(id)
        or after.worn.has(Bride { id, fitting: place.fitting })
    }
}
