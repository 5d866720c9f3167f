// How a bride takes back her details.
import calls
import server/backend { Now, ServerZone, Tx, User }
import ./places { own_place }
import ./shop_clock { date_at_shop }
import ./state { State }

// Her other tabs go by this, since one that's hidden may never see her with no details.
export query count(user: User, db: State) -> Int { db.removals.get(user.id) else 0 }

// She asks for everything to go, so it doesn't matter if her details have changed since she looked.
export mutation remove_details(
  user: User,
  edit db: State,
  edit tx: Tx,
  now: Now,
  zone: ServerZone,
) {
  spec had_details = (old db).fittings.has(user.id)
  claim fails == (had_details and (old db).holds_a_gown(user.id, date_at_shop(now, zone)))
  claim if succeeds and had_details {
    state.removes_details(old db, db, user.id, date_at_shop(now, zone))
  } else {
    identical(db, old db)
  }

  claim identical(db.set_aside, (old db).set_aside) and identical(db.names, (old db).names)

  if not db.fittings.has(user.id) { return }

  // Her wedding may be over, though its line hasn't been saved since.
  today = date_at_shop(now, zone)
  if db.gown_accepted_by(user.id) is some(gown_id)
      and own_place(db.lines, user, gown_id, today)?.stage == :accepted {
    fail calls.invalid(
      "A gown is held for your wedding. To remove your details before that's over, you'd have to give up your place first."
    )
  }

  db.remove_details(user.id, today)

  // The reply to each of her saves has her details in it, and is kept in case that's sent again.
  tx.withhold_stored_responses(user.id)
}
