// The gowns as a bride sees them.
import server/backend { User }
import ./access
import ./state { Listing, State }

pub data GownCard { key id: Text, listing: Listing }

export query list(user: User, db: State) -> List<GownCard> {
  access.gowns(db, user).map(((id, gown)) => GownCard { id, listing: gown.listing })
}
