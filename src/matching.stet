// Gathers the brides who love a gown, and matches them to its line.
import time
import server/backend { User }
import ./access
import ./fit { Bride }
import ./line { Line }
import ./line_rules { fitter_may_change, has_only_aged }
import ./longest { Candidate, is_in_turn }
import ./planning { are_different_brides, fits_around }
import ./state { State, takes_saved_details }

// Why a bride who loves a gown isn't considered for it at all.
pub type Exclusion = no_details | married | has_other_gown | gown_retired | set_aside | disabled

pub data Admirer { id: Text, exclusion: Exclusion? }

// `current` is the line as it stands, and `best` is what new invitations would make it.
pub data Matching { current: Line, best: Line, admirers: List<Admirer> }

// Whether a bride, with these details, is in the running for a gown.
pub spec fn is_considered(db: State, gown_id: Str, today: time.Date, bride: Bride) -> Bool {
  db.ticks.row((gown_id, bride.id)) is not none
    and db.saved_fitting(bride.id) == bride.fitting
    and bride.fitting.wedding.day_number() >= today.day_number()
    and db.disabled.row(bride.id) is none
    and db.set_aside.row((gown_id, bride.id)) is none
    and db.gowns.row(gown_id)?.is_retired == false
    and every other_id: Text {
      other_id == gown_id or not db.has_accepted(bride.id, other_id)
    }
}

// Whether a line invites only brides who are in the running, and no other choice of them would go
// around those who have accepted and make it longer.
spec fn is_longest(db: State, gown_id: Str, today: time.Date, line: Line) -> Bool {
  every id, place in line.places {
    place.is_accepted or is_considered(db, gown_id, today, Bride { id, fitting: place.fitting })
  }
    and every rival: List<Bride> {
      if is_in_turn(rival, line.sizing.cleaning_days)
          and rival.all(
            bride => is_considered(db, gown_id, today, bride) and fits_around(line, bride)
          ) {
        rival.size <= line.invitations()
      }
    }
}

// Whether a line is the saved one with new invitations, which make it as long as it can be.
pub spec fn is_best_for(db: State, gown_id: Str, today: time.Date, line: Line) -> Bool {
  db.saved_line(gown_id) is some(saved)
    and line.sizing == saved.sizing
    and line.cut_to == saved.cut_to
    and fitter_may_change(saved, line, today, _ => false)
    and takes_saved_details(saved, line, db.fittings)
    and is_longest(db, gown_id, today, line)
}

pub fn match_gown(db: State, fitter: User, gown_id: Str, today: time.Date) -> Matching {
  claim if access.is_fitter(fitter) and db.gowns.has(gown_id) and db.lines.has(gown_id) { succeeds }
  claim if succeeds {
    db.saved_line(gown_id) is some(saved) and has_only_aged(saved, result.current, today)
  }

  claim if succeeds { is_best_for(db, gown_id, today, result.best) }

  current = access.line_of(db, fitter, gown_id, today)
  (admirers, candidates) = gather(db, fitter, gown_id, today, current)
  Matching { best: planning.best_line(current, candidates), current, admirers }
}

// Everyone who has ticked the gown, and those of them who are in the running.
fn gather(
  db: State,
  fitter: User,
  gown_id: Str,
  today: time.Date,
  current: Line,
) -> (List<Admirer>, List<Candidate>) {
  proved require access.is_fitter(fitter)
  claim if db.gowns.has(gown_id) { succeeds }
  claim if succeeds { are_different_brides(result.1) }
  claim if succeeds {
    every candidate in result.1 { is_considered(db, gown_id, today, candidate.bride) }
  }

  claim if succeeds {
    every bride: Bride {
      if is_considered(db, gown_id, today, bride) {
        any candidate in result.1 { candidate.bride == bride }
      }
    }
  }

  var admirers = List<Admirer>(), candidates = List<Candidate>()
  ticks = db.ticks.all().under(gown_id).to_list()
  for at, ((_, id), ticked_at) in ticks {
    invariant every candidate in candidates { is_considered(db, gown_id, today, candidate.bride) }
    invariant every i in 0..at {
      every bride: Bride {
        if bride.id == ticks[i].0.1 and is_considered(db, gown_id, today, bride) {
          any candidate in candidates { candidate.bride == bride }
        }
      }
    }

    exclusion = exclusion_of(db, fitter, gown_id, id, today)
    admirers.push(Admirer { id, exclusion })
    if exclusion is none and access.fitting_of(db, fitter, id) is some(fitting) {
      candidates.push(Candidate {
        bride: Bride { id, fitting },
        is_invited: current.is_invited(id),
        ticked_at,
      })
    }
  }

  (admirers, candidates)
}

fn exclusion_of(
  db: State,
  fitter: User,
  gown_id: Str,
  bride_id: Str,
  today: time.Date,
) -> Exclusion? {
  if db.disabled.has(bride_id) { return :disabled }
  fitting = access.fitting_of(db, fitter, bride_id) else return :no_details
  if fitting.is_over(today) { return :married }
  if db.gown_accepted_by(bride_id) is some(hers) and hers != gown_id { return :has_other_gown }
  if access.gown(db, fitter, gown_id).is_retired { return :gown_retired }
  if db.set_aside.has((gown_id, bride_id)) { return :set_aside }
  none
}
