// The gowns as a bride sees them.
import calls
import time
import server/backend { Now, ServerZone, User }
import ./access { Sharing }
import ./fit { Fitting, Misfit, misfit }
import ./places { OwnPlace, own_place }
import ./shop_clock { date_at_shop }
import ./state { Gown, Lines, Listing, State, Ticks }

// `misfit` goes by the gown as it's listed. If it went by the cloth that's left, a bride could try
// one hem after another, and so find out the last bride's.
pub data GownCard {
  key id: Text,
  listing: Listing,
  photo_id: Text?,
  is_retired: Bool,
  is_loved: Bool,
  misfit: Misfit?,
  own_place: OwnPlace?,
  sharing: Sharing,
}

export query list(user: User, db: State, now: Now, zone: ServerZone) -> List<GownCard> {
  fitting = access.fitting_of(db, user, user.id)
  cards(db.ticks, db.lines, user, fitting, access.gowns(db, user), date_at_shop(now, zone))
}

export query one(user: User, db: State, now: Now, zone: ServerZone, id: Text) -> GownCard {
  fitting = access.fitting_of(db, user, user.id)
  card(db.ticks, db.lines, user, fitting, id, access.gown(db, user, id), date_at_shop(now, zone))
}

// These aren't handed anyone's name, or the table of details, which privacy.stet relies on.
fn cards(
  ticks: Ticks,
  lines: Lines,
  user: User,
  fitting: Fitting?,
  gowns: [(Text, Gown)],
  today: time.Date,
) -> List<GownCard> {
  gowns.map(((id, gown)) => card(ticks, lines, user, fitting, id, gown, today))
}

fn card(
  ticks: Ticks,
  lines: Lines,
  user: User,
  fitting: Fitting?,
  id: Str,
  gown: Gown,
  today: time.Date,
) -> GownCard {
  GownCard {
    id,
    listing: gown.listing,
    photo_id: gown.photo?.id,
    is_retired: gown.is_retired,
    is_loved: ticks.has((id, user.id)),
    misfit: if fitting is some(hers) { misfit(gown.listing.sizing, hers) } else { none },
    own_place: own_place(lines, user, id, today),
    sharing: access.glimpse(lines, user, id, today).sharing,
  }
}

export mutation set_loved(
  user: User,
  edit db: State,
  now: Now,
  zone: ServerZone,
  id: Text,
  is_loved: Bool,
) {
  _ = access.gown(db, user, id)
  if is_loved {
    if not db.ticks.has((id, user.id)) { db.ticks.insert((id, user.id), now) }
    return
  }

  if own_place(db.lines, user, id, date_at_shop(now, zone))?.stage is some(:invited | :accepted) {
    fail calls.invalid("You have a place in this gown. To turn it down, go to My wedding.")
  }

  db.ticks.remove((id, user.id))
}
