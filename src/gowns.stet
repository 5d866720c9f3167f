// How a fitter keeps the shop's list of gowns.
import calls { Edit }
import server/backend { Now, ServerZone, Staff, Tx, User }
import ./access
import ./line { Line }
import ./notices
import ./shop_clock { date_at_shop }
import ./state { Gown, State }

pub type Listing = state.Listing

export mutation add(_: Staff, edit db: State, edit tx: Tx, listing: Listing) -> Text {
  id = tx.new_id()
  db.add_gown(id, listing)
  id
}

export query listing_of(staff: Staff, db: State, id: Text) -> Listing {
  access.gown(db, User.of_staff(staff), id).listing
}

export mutation update(
  staff: Staff,
  edit db: State,
  now: Now,
  zone: ServerZone,
  id: Text,
  change: Edit<Listing>,
) -> Listing {
  (fitter, today) = (User.of_staff(staff), date_at_shop(now, zone))
  var gown = access.gown(db, fitter, id)
  gown.listing = change.over(gown.listing)
  line = access.line_of(db, fitter, id, today)
  db.rearrange_line(id, today, zone, line.resized(gown.listing.sizing))
  db.gowns.put(id, gown)
  gown.listing
}

export mutation set_retired(
  staff: Staff,
  edit db: State,
  edit tx: Tx,
  now: Now,
  zone: ServerZone,
  id: Text,
  is_retired: Bool,
) {
  (fitter, today) = (User.of_staff(staff), date_at_shop(now, zone))
  var gown = access.gown(db, fitter, id)
  if is_retired {
    before = access.line_of(db, fitter, id, today)
    line = before.without_invitations()
    notices.tell_of_change(edit tx, db, id, before, line)
    db.rearrange_line(id, today, zone, line)
  }

  gown.is_retired = is_retired
  db.gowns.put(id, gown)
}
