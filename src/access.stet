// Who may see and do what. Exports get their rows from here, and don't test the user themselves.
import calls
import time
import server/backend { User }
import server/private_rows
import ./fit { Fitting }
import ./line { Line }
import ./roles { Role }
import ./state { Gown, State }

// The gowns that a user may see, with their ids, in the order that they were listed.
pub fn gowns(db: State, _user: User) -> List<(Text, Gown)> { db.gowns.all().to_list() }

pub fn gown(db: State, _user: User, id: Str) -> Gown {
  db.gowns.get(id) else fail calls.not_found("That gown isn't on the list.")
}

// A bride's date and measurements, or none if she has none that this user may see.
pub fn fitting_of(db: State, user: User, bride_id: Str) -> Fitting? {
  claim if result is not none {
    user.role >= Role.fitter.rank() or db.fittings.row(bride_id)?.owner == user.id
  }

  stored = try db.fittings.get(bride_id)
  copy try stored.read(private_rows.read_as(if is_fitter(user) { stored.owner } else { user.id }))
}

// A gown's whole line, with every bride's measurements.
pub fn line_of(db: State, user: User, gown_id: Str, today: time.Date) -> Line {
  claim if succeeds { user.role >= Role.fitter.rank() }

  if not is_fitter(user) { fail calls.forbidden("Only a fitter can see a gown's line.") }
  open_line(db, gown_id, today)
}

fn open_line(db: State, gown_id: Str, today: time.Date) -> Line {
  stored = db.lines.get(gown_id) else fail calls.not_found("That gown isn't on the list.")
  line = stored.read(private_rows.read_as(stored.owner)) else panic("its owner can read it")
  line.as_of(today)
}

pub fn is_fitter(user: User) -> Bool { user.role >= Role.fitter.rank() }
