// Who may see and do what. Exports get their rows from here, and don't test the user themselves.
import server/backend { User }
import ./state { Gown, State }

// The gowns that a user may see, with their ids, in the order that they were listed.
pub fn gowns(db: State, _user: User) -> List<(Text, Gown)> { db.gowns.all().to_list() }
