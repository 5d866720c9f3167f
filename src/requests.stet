// How a bride asks for another date or hem. Nothing here asks whether it would fit, or she could
// try one after another, and so find out her neighbors'.
import calls { Seen }
import time
import server/backend { Now, ServerZone, Tx, User }
import ../share/sizes { Length }
import ./access
import ./brides { GownLink, link_to }
import ./notices
import ./request { Request, Requests }
import ./shop_clock { date_at_shop }
import ./state { State }
import ./wedding { check_date }

pub data Asked { wedding: time.Date, hem: Length }

// An offer is shown whether or not it still qualifies.
pub data OwnRequest { asked: Asked, offered: GownLink? }

export query mine(user: User, db: State, now: Now, zone: ServerZone) -> OwnRequest? {
  hers = try access.requests_of(db, user, user.id).open_on(date_at_shop(now, zone))
  OwnRequest {
    asked: Asked { wedding: hers.wedding, hem: hers.hem },
    offered: hers.offered.map(id => link_to(db, id)),
  }
}

// This replaces any request that she has.
export mutation ask(
  user: User,
  edit db: State,
  edit tx: Tx,
  now: Now,
  zone: ServerZone,
  wedding: time.Date,
  hem: Length,
) {
  today = date_at_shop(now, zone)
  gown_id = db.gown_accepted_by(user.id) else fail calls.invalid(no_place)
  some((:accepted, held)) =
    access.glimpse(db.lines, user, gown_id, today).own_place else fail calls.invalid(no_place)
  if held.wedding == today {
    fail calls.invalid("You can't ask for a change on your wedding day.")
  }

  check_date(wedding, today)
  if (wedding, hem) == (held.wedding, held.hem) {
    fail calls.invalid("Your gown is already held for that date and hem.")
  }

  // This call may have been on its way as her account was disabled.
  if db.disabled.has(user.id) { fail calls.forbidden("Your account is disabled.") }

  latest = Request { id: tx.new_id(), gown_id, held_wedding: held.wedding, wedding, hem }
  made = access.requests_of(db, user, user.id).made + 1
  db.put_requests(user.id, Requests { made, latest })
  notices.tell_of_request(edit tx, db, gown_id)
}

const no_place = "You can only ask for a change while a gown is held for you."

export mutation withdraw(
  user: User,
  edit db: State,
  now: Now,
  zone: ServerZone,
  seen: Seen<Asked>,
) {
  hers = mine(user, db, now, zone) else fail calls.invalid("That request is no longer open.")
  seen.check_unchanged(hers.asked)
  access.end_request(edit db, user, user.id)
}

// Returns false if the gown no longer qualifies. That can't be a failure, since the offer has to
// end.
export mutation take_offer(
  user: User,
  edit db: State,
  now: Now,
  zone: ServerZone,
  seen: Seen<OwnRequest>,
) -> Bool {
  check_offer(seen, mine(user, db, now, zone))
  if access.move_to_offered_gown(edit db, user, date_at_shop(now, zone)) { return true }
  access.set_offer(edit db, user, user.id, none)
  false
}

export mutation turn_down_offer(
  user: User,
  edit db: State,
  now: Now,
  zone: ServerZone,
  seen: Seen<OwnRequest>,
) {
  check_offer(seen, mine(user, db, now, zone))
  access.set_offer(edit db, user, user.id, none)
}

fn check_offer(seen: Seen<OwnRequest>, hers: OwnRequest?) {
  if hers is some(open) and open.offered is not none { return seen.check_unchanged(open) }
  fail calls.invalid("That offer is no longer open.")
}
