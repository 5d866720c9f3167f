// How a bride asks for another date or hem. Nothing here asks whether it would fit, or she could
// try one after another, and so find out her neighbors'.
import calls { Seen }
import time
import server/backend { Now, ServerZone, Tx, User }
import ../share/sizes { Length }
import ./access
import ./brides { GownLink, link_to }
import ./notices
import ./promises { has_lost_only_the_offer, has_moved }
import ./request { Request, Requests }
import ./shop_clock { date_at_shop }
import ./state { State }
import ./wedding { check_date }

pub data Asked { wedding: time.Date, hem: Length }

// An offer is shown whether or not it still qualifies.
pub data OwnRequest { asked: Asked, offered: GownLink? }

export query mine(user: User, db: State, now: Now, zone: ServerZone) -> OwnRequest? {
  spec open = db.saved_requests(user.id).open_on(date_at_shop(now, zone))
  claim succeeds and result?.asked == open.map(it => Asked { wedding: it.wedding, hem: it.hem })
  claim succeeds and result?.offered?.id == open?.offered

  hers = try access.requests_of(db, user, user.id).open_on(date_at_shop(now, zone))
  OwnRequest {
    asked: Asked { wedding: hers.wedding, hem: hers.hem },
    offered: hers.offered.map(id => link_to(db, id)),
  }
}

// This replaces any request that she has.
export mutation ask(
  user: User,
  edit db: State,
  edit tx: Tx,
  now: Now,
  zone: ServerZone,
  wedding: time.Date,
  hem: Length,
) {
  claim succeeds == may_ask(old db, user.id, Asked { wedding, hem }, date_at_shop(now, zone))
  claim identical(db.lines, (old db).lines) and identical(db.fittings, (old db).fittings)
  claim if succeeds {
    db.saved_requests(user.id).latest is some(hers)
      and hers.wedding == wedding
      and hers.hem == hem
      and hers.offered is none
      and state.saves_requests(old db, db, user.id, db.saved_requests(user.id))
      and db.saved_requests(user.id).made == (old db).saved_requests(user.id).made + 1
  }

  today = date_at_shop(now, zone)
  gown_id = db.gown_accepted_by(user.id) else fail calls.invalid(no_place)
  some((:accepted, held)) =
    access.glimpse(db.lines, user, gown_id, today).own_place else fail calls.invalid(no_place)
  if held.wedding == today {
    fail calls.invalid("You can't ask for a change on your wedding day.")
  }

  check_date(wedding, today)
  if (wedding, hem) == (held.wedding, held.hem) {
    fail calls.invalid("Your gown is already held for that date and hem.")
  }

  // This call may have been on its way as her account was disabled.
  if db.disabled.has(user.id) { fail calls.forbidden("Your account is disabled.") }

  latest = Request { id: tx.new_id(), gown_id, held_wedding: held.wedding, wedding, hem }
  made = access.requests_of(db, user, user.id).made + 1
  db.put_requests(user.id, Requests { made, latest })
  notices.tell_of_request(edit tx, db, gown_id)
}

// This goes by her own place alone, so a refusal can't tell her anything of the gown or its line.
spec fn may_ask(db: State, bride_id: Str, asked: Asked, today: time.Date) -> Bool {
  db.disabled.row(bride_id) is none
    and today <= asked.wedding <= (today.plus_months(60) else asked.wedding)
    and any gown_id: Text {
      db.saved_place(gown_id, bride_id) is some(hers)
        and hers.is_accepted
        and today < hers.fitting.wedding
        and (hers.fitting.wedding, hers.fitting.hem) != (asked.wedding, asked.hem)
    }
}

const no_place = "You can only ask for a change while a gown is held for you."

export mutation withdraw(
  user: User,
  edit db: State,
  now: Now,
  zone: ServerZone,
  seen: Seen<Asked>,
) {
  hers = mine(user, db, now, zone) else fail calls.invalid("That request is no longer open.")
  seen.check_unchanged(hers.asked)
  access.end_request(edit db, user, user.id)
}

// Returns false if the gown no longer qualifies. That can't be a failure, since the offer has to
// end.
export mutation take_offer(
  user: User,
  edit db: State,
  now: Now,
  zone: ServerZone,
  seen: Seen<OwnRequest>,
) -> Bool {
  claim if succeeds and result { has_moved(old db, db, user.id, date_at_shop(now, zone)) }
  claim if succeeds and not result { has_lost_only_the_offer(old db, db, user.id) }

  // Those cover these, but the proofs of the store's rules need them.
  claim if succeeds and result {
    state.grant_suits_rules(old db, db, user.id, now, zone, :move)
  }

  claim if succeeds and result { state.lines_gain_no_removed_name(old db, db) }

  check_offer(seen, mine(user, db, now, zone))
  if access.move_to_offered_gown(edit db, user, date_at_shop(now, zone)) { return true }
  access.set_offer(edit db, user, user.id, none)
  false
}

export mutation turn_down_offer(
  user: User,
  edit db: State,
  now: Now,
  zone: ServerZone,
  seen: Seen<OwnRequest>,
) {
  check_offer(seen, mine(user, db, now, zone))
  access.set_offer(edit db, user, user.id, none)
}

fn check_offer(seen: Seen<OwnRequest>, hers: OwnRequest?) {
  if hers is some(open) and open.offered is not none { return seen.check_unchanged(open) }
  fail calls.invalid("That offer is no longer open.")
}
