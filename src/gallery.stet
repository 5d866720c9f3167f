// The gowns as a bride sees them.
import server/backend { Now, User }
import ./access
import ./fit { Misfit, misfit }
import ./state { Gown, Listing, State }

// `misfit` goes by the gown as it's listed. If it went by the cloth that's left, a bride could try
// one hem after another, and so find out the last bride's.
pub data GownCard { key id: Text, listing: Listing, is_loved: Bool, misfit: Misfit? }

export query list(user: User, db: State) -> List<GownCard> {
  access.gowns(db, user).map(((id, gown)) => card(db, user, id, gown))
}

export query one(user: User, db: State, id: Text) -> GownCard {
  card(db, user, id, access.gown(db, user, id))
}

fn card(db: State, user: User, id: Str, gown: Gown) -> GownCard {
  GownCard {
    id,
    listing: gown.listing,
    is_loved: db.ticks.has((id, user.id)),
    misfit: if access.fitting_of(db, user, user.id) is some(hers) {
      misfit(gown.listing.sizing, hers)
    } else {
      none
    },
  }
}

export mutation set_loved(user: User, edit db: State, now: Now, id: Text, is_loved: Bool) {
  _ = access.gown(db, user, id)
  if not is_loved {
    db.ticks.remove((id, user.id))
  } else if not db.ticks.has((id, user.id)) {
    db.ticks.insert((id, user.id), now)
  }
}
