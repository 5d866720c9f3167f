// Gathers the brides who love a gown, and matches them to its line.
import time
import server/backend { User }
import ./access
import ./fit { Bride }
import ./line { Line }
import ./line_rules { fitter_may_change, has_only_aged }
import ./longest { Candidate }
import ./planning
import ./state { State }

// Why a bride who loves a gown isn't considered for it at all.
pub type Exclusion = no_details | married | has_other_gown | gown_retired | set_aside | disabled

pub data Admirer { id: Text, exclusion: Exclusion? }

// `current` is the line as it stands, and `best` is what new invitations would make it.
pub data Matching { current: Line, best: Line, admirers: List<Admirer> }

pub fn match_gown(db: State, fitter: User, gown_id: Str, today: time.Date) -> Matching {
  claim if succeeds {
    db.saved_line(gown_id) is some(saved)
      and has_only_aged(saved, result.current, today)
      and fitter_may_change(saved, result.best, today, _ => false)
  }

  current = access.line_of(db, fitter, gown_id, today)
  var admirers = List<Admirer>(), candidates = List<Candidate>()
  for ((_, id), ticked_at) in db.ticks.all().under(gown_id).to_list() {
    exclusion = exclusion_of(db, fitter, gown_id, id, today)
    admirers.push(Admirer { id, exclusion })
    if exclusion is none and access.fitting_of(db, fitter, id) is some(fitting) {
      candidates.push(Candidate {
        bride: Bride { id, fitting },
        is_invited: current.is_invited(id),
        ticked_at,
      })
    }
  }

  Matching { best: planning.best_line(current, candidates), current, admirers }
}

fn exclusion_of(
  db: State,
  fitter: User,
  gown_id: Str,
  bride_id: Str,
  today: time.Date,
) -> Exclusion? {
  if db.disabled.has(bride_id) { return :disabled }
  fitting = access.fitting_of(db, fitter, bride_id) else return :no_details
  if fitting.is_over(today) { return :married }
  if db.gown_accepted_by(bride_id) is some(hers) and hers != gown_id { return :has_other_gown }
  if access.gown(db, fitter, gown_id).is_retired { return :gown_retired }
  if db.set_aside.has((gown_id, bride_id)) { return :set_aside }
  none
}
