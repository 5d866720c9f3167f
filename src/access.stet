// Who may see and do what. Exports get their rows from here, and don't test the user themselves.
import calls
import server/backend { User }
import server/private_rows
import ./fit { Fitting }
import ./roles { Role }
import ./state { Gown, State }

// The gowns that a user may see, with their ids, in the order that they were listed.
pub fn gowns(db: State, _user: User) -> List<(Text, Gown)> { db.gowns.all().to_list() }

pub fn gown(db: State, _user: User, id: Str) -> Gown {
  db.gowns.get(id) else fail calls.not_found("That gown isn't on the list.")
}

// A bride's date and measurements, or none if she has none that this user may see.
pub fn fitting_of(db: State, user: User, bride_id: Str) -> Fitting? {
  claim if result is not none {
    user.role >= Role.fitter.rank() or db.fittings.row(bride_id)?.owner == user.id
  }

  stored = try db.fittings.get(bride_id)
  copy try stored.read(private_rows.read_as(if is_fitter(user) { stored.owner } else { user.id }))
}

pub fn is_fitter(user: User) -> Bool { user.role >= Role.fitter.rank() }
