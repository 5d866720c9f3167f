// How a fitter keeps the shop's list of gowns.
import server/backend { Staff, Tx }
import ./line { Line }
import ./state { Gown, State }

pub type Listing = state.Listing

export mutation add(_: Staff, edit db: State, edit tx: Tx, listing: Listing) -> Text {
  id = tx.new_id()
  db.add_gown(id, listing)
  id
}
