// The fitter's book of brides.
import fields
import time
import server/backend { Now, ServerZone, Staff, User }
import ./access
import ./account { name_of }
import ./history { Entry }
import ./line { Line }
import ./shop_clock { date_at_shop }
import ./state { State }

pub type Progress = waiting | invited | accepted | married

pub data BrideRow {
  id: Text,
  name: Text,
  wedding: time.Date,
  hem: Int,
  waist: Int,
  loves: Int,
  progress: Progress,
  gowns: List<GownLink>,  // those that she has a place in, or has worn
}

pub BrideRow is fields.Fields

pub data GownLink { key id: Text, name: Text }

pub fn link_to(db: State, id: Str) -> GownLink { GownLink { id, name: db.gown_name(id) } }

// A bride whom the fitter is asked about by name, before she loses an invitation or an offer.
pub data NamedBride { id: Text, name: Text }

pub fn named(db: State, id: Str) -> NamedBride { NamedBride { id, name: name_of(db, id) } }

// Everyone who has entered her details.
export query list(staff: Staff, db: State, now: Now, zone: ServerZone) -> List<BrideRow> {
  (fitter, today) = (User.of_staff(staff), date_at_shop(now, zone))
  lines = access.gowns(db, fitter).map(((id, gown)) => {
    (GownLink { id, name: gown.listing.name }, access.line_of(db, fitter, id, today))
  })

  db.fittings.all().keys().filter_map(id => {
    fitting = try access.fitting_of(db, fitter, id)
    some(BrideRow {
      id,
      name: name_of(db, id),
      wedding: fitting.wedding,
      hem: fitting.hem,
      waist: fitting.waist,
      loves: lines.count(((gown, _)) => db.ticks.has((gown.id, id))),
      progress: if fitting.is_over(today) { :married } else { progress_in(lines, id) },
      gowns: lines.filter(((_, line)) => line.place_of(id) is not none).map(((gown, _)) => gown),
    })
  })
}

// The last few dates and hems that a bride has replaced, newest first.
export query earlier_entries(staff: Staff, db: State, bride_id: Text) -> List<Entry> {
  access.history_of(db, User.of_staff(staff), bride_id).earlier
}

fn progress_in(lines: [(GownLink, Line)], bride_id: Str) -> Progress {
  if lines.any(((_, line)) => line.is_accepted_by(bride_id)) { return :accepted }
  if lines.any(((_, line)) => line.is_invited(bride_id)) { :invited } else { :waiting }
}
