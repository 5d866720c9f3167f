// Works out the best line that a gown could have, and why anyone is left out of it.
import ./fit { Bride, Fitting, Misfit, can_hand_on, can_share, misfit }
import ./line { Line }
import ./longest { Candidate, are_among, is_in_turn, longest }

// Keeps everyone who has accepted, and invites as many of the candidates as can go around them.
pub fn best_line(line: Line, candidates: [Candidate]) -> Line {
  claim if are_different_brides(candidates) { succeeds }
  claim if succeeds {
    every id, place in line.places {
      if place.is_accepted { result.places.get(id) == place }
    }
  }

  claim if succeeds {
    result.worn == line.worn
      and result.sizing == line.sizing
      and result.cut_to == line.cut_to
      and every id, place in result.places { not place.is_accepted or line.places.get(id) == place }
  }

  claim if succeeds {
    every id, place in result.places {
      place.is_accepted
        or any candidate in candidates { candidate.bride == Bride { id, fitting: place.fitting } }
    }
  }

  // No other choice of brides to invite would make a longer line.
  claim if succeeds {
    every rival: List<Bride> {
      if is_in_turn(rival, line.sizing.cleaning_days)
          and are_among(rival, candidates)
          and rival.all(bride => fits_around(line, bride)) {
        rival.size <= result.invitations()
      }
    }
  }

  var best = line.without_invitations()
  possible = candidates.filter(candidate => could_join(best, candidate.bride))
  chosen = longest(possible, line.sizing.cleaning_days)
  prove every rival: List<Bride> {
    if are_among(rival, candidates) and rival.all(bride => fits_around(line, bride)) {
      are_among(rival, possible)
    }
  }

  for at, bride in chosen {
    invariant best.invitations() == at and best.sizing == line.sizing
    invariant if are_different_brides(candidates) {
      every later in at..chosen.size { could_join(best, chosen[later]) }
    }

    best.invite(bride)
  }

  best
}

fn could_join(line: Line, bride: Bride) -> Bool {
  not line.places.has(bride.id) and line.has_room_for(bride.fitting)
}

// Whether a bride could have a place, if nobody else were invited. This is spelled out afresh, so
// that a `has_room_for` which turned too many away would be noticed.
pub spec fn fits_around(line: Line, bride: Bride) -> Bool {
  (hers, sizing) = (bride.fitting, line.sizing)
  sizing.min_waist <= hers.waist <= sizing.max_waist
    and hers.hem <= min(sizing.length, line.cut_to else sizing.length)
    and every earlier in line.worn { can_hand_on(earlier.fitting, hers, sizing.cleaning_days) }
    and every id, place in line.places {
      if place.is_accepted {
        id != bride.id and can_share(place.fitting, hers, sizing.cleaning_days)
      }
    }
}

pub spec fn are_different_brides(candidates: [Candidate]) -> Bool {
  every a in candidates {
    every b in candidates { a.bride.id != b.bride.id or a.bride == b.bride }
  }
}

// What keeps a bride out of a line. A case that has a Text has the id of the bride in her way.
pub type Obstacle =
  | size(Misfit)
  | cloth_is_cut
  | too_close_to(Text)
  | too_long_after(Text)
  | too_short_before(Text)

pub fn obstacle(line: Line, hers: Fitting) -> Obstacle? {
  if misfit(line.sizing, hers) is some(problem) { return :size(problem) }
  if hers.hem > line.length_now() { return :cloth_is_cut }

  days = line.sizing.cleaning_days
  brides = line.brides()
  other = try brides.first_where(bride => not can_share(bride.fitting, hers, days))
  days_after = hers.day() - other.fitting.day()
  if days_after.abs() < days { return :too_close_to(other.id) }
  if days_after > 0 { :too_long_after(other.id) } else { :too_short_before(other.id) }
}
