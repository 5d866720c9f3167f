// How a fitter records a cut, once she has confirmed who would lose by it.
import calls
import time
import server/backend { Now, ServerZone, Staff, Tx, User }
import ../share/sizes { Length }
import ./access
import ./account { name_of }
import ./brides { NamedBride, named }
import ./line { Line }
import ./line_rules { fitter_may_change, is_only_cut }
import ./notices
import ./open_requests { open_offers, requests_in }
import ./request { Request, Requests }
import ./shop_clock { date_at_shop }
import ./state { State }

// What a fitter confirms before a cut is recorded.
pub data Cut {
  gown_id: Text,
  from: Length,
  to: Length,
  uninvited: List<NamedBride>,
  losing_offers: List<NamedBride> = [],
  asking_for_more: List<Text> = [],  // the names of the brides whose requests need more length
}

fn Cut.names(self, bride_id: Str) -> Bool {
  claim result == any bride in @uninvited + @losing_offers { bride.id == bride_id }

  @uninvited.any(it => it.id == bride_id) or @losing_offers.any(it => it.id == bride_id)
}

// Says what a cut would do, or refuses it as `record_cut` would.
export query preview_cut(
  staff: Staff,
  db: State,
  now: Now,
  zone: ServerZone,
  gown_id: Text,
  length: Length,
) -> Cut {
  (fitter, today) = (User.of_staff(staff), date_at_shop(now, zone))
  before = access.line_of(db, fitter, gown_id, today)
  after = after_cut(db, before, length)
  uninvited = before.dropped_by(after).map(id => named(db, id))
  losing_offers = spoiled_offers(db, fitter, gown_id, length, today).map(((id, _)) => named(db, id))
  asking_for_more = requests_in(db, fitter, before, today)
    .filter(((_, hers)) => hers.hem > length)
    .map(((id, _)) => name_of(db, id))
  Cut { gown_id, from: before.length_now(), to: length, uninvited, losing_offers, asking_for_more }
}

// The cloth may be gone already, so this takes the fitter's word. She's only asked again if the
// gown's length has changed, or a bride whom she wasn't told of would lose an invitation or an
// offer.
// allow(mass-assignment): a fitter chooses the gown and the length, and the rest is only compared
export mutation record_cut(
  staff: Staff,
  edit db: State,
  edit tx: Tx,
  now: Now,
  zone: ServerZone,
  cut: Cut,
) {
  claim if access.is_fitter(User.of_staff(staff))
      and (old db).saved_line(cut.gown_id) is some(saved)
      and still_stands(cut, saved.as_of(date_at_shop(now, zone)))
      and every id: Text {
        if spoils_offer(cut, (old db).saved_requests(id), date_at_shop(now, zone)) { cut.names(id) }
      } {
    succeeds
  }

  // Nobody is left with a place that needs more length, and nobody loses one that she had accepted.
  claim if succeeds {
    (old db).saved_line(cut.gown_id) is some(saved)
      and db.saved_line(cut.gown_id) is some(line)
      and line.cut_to == cut.to
      and line.sizing == saved.sizing
      and fitter_may_change(saved, line, date_at_shop(now, zone), _ => false)
      and state.takes_saved_details(saved, line, db.fittings)
      and every _, place in line.places { place.fitting.hem <= cut.to }
  }

  // Nobody is left with an offer that needs more length, and nothing else in a request changes.
  claim if succeeds {
    every id: Text {
      hers = (old db).saved_requests(id)
      is_spoiled = spoils_offer(cut, hers, date_at_shop(now, zone))
      db.saved_requests(id) == if is_spoiled { hers.with_offer(none) } else { hers }
        and not spoils_offer(cut, db.saved_requests(id), date_at_shop(now, zone))
    }
  }

  // Nobody loses an invitation or an offer unless the fitter has confirmed her name.
  claim if succeeds {
    every id: Text {
      if not cut.names(id) {
        db.saved_requests(id) == (old db).saved_requests(id)
          and if (old db).saved_place(cut.gown_id, id) is some(hers) {
            hers.fitting.is_over(date_at_shop(now, zone)) or db.saved_place(cut.gown_id, id) == hers
          }
      }
    }
  }

  (fitter, today) = (User.of_staff(staff), date_at_shop(now, zone))
  before = access.line_of(db, fitter, cut.gown_id, today)
  after = after_cut(db, before, cut.to)
  spoiled = spoiled_offers(db, fitter, cut.gown_id, cut.to, today)
  is_as_confirmed = before.length_now() == cut.from
    and before.dropped_by(after).all(id => cut.names(id))
    and spoiled.all(((id, _)) => cut.names(id))
  if not is_as_confirmed {
    fail calls.invalid(
      "The gown's length, its invitations or its offers have just changed. Record the cut again."
    )
  }

  notices.tell_of_change(edit tx, db, cut.gown_id, before, after)
  proof line_rules.cut_is_fair(before, after, today, cut.to)
  db.rearrange_line(cut.gown_id, today, zone, after)
  end_offers(edit db, fitter, spoiled)
  for (bride_id, hers) in spoiled {
    notices.tell_of_lost_offer(edit tx, db, hers.gown_id, bride_id, db.gown_name(cut.gown_id))
  }
}

fn end_offers(edit db: State, fitter: User, offers: [(Text, Request)]) {
  proved require access.is_fitter(fitter)
  claim every id: Text { has_ended_offers(old db, db, offers, id) }

  spec before = db
  for at, (bride_id, _) in offers {
    invariant every id: Text { has_ended_offers(before, db, offers[..at], id) }

    access.set_offer(edit db, fitter, bride_id, none)
  }
}

spec fn has_ended_offers(before: State, after: State, offers: [(Text, Request)], id: Str) -> Bool {
  if any offer in offers { offer.0 == id } {
    after.requests.row(id)?.owner == id
      and identical(after.saved_requests(id), before.saved_requests(id).with_offer(none))
  } else {
    identical(after.requests.row(id), before.requests.row(id))
  }
}

// The offers of a gown that need more than this length, whether or not they could be taken now.
fn spoiled_offers(
  db: State,
  fitter: User,
  gown_id: Str,
  length: Length,
  today: time.Date,
) -> List<(Text, Request)> {
  claim if access.is_fitter(fitter) {
    every id: Text {
      (any offer in result { offer.0 == id })
        == (db.saved_requests(id).open_on(today) is some(open)
          and open.offered == gown_id
          and open.hem > length)
    }
  }

  open_offers(db, fitter, today)
    .filter(((_, hers)) => hers.offered == gown_id and hers.hem > length)
}

// This goes by the line alone, so no tick matters, and a bride who leaves can't make it false.
spec fn still_stands(cut: Cut, line: Line) -> Bool {
  cut.to < cut.from and line.length_now() == cut.from and every id, place in line.places {
    place.fitting.hem <= cut.to
      or (not place.is_accepted and any bride in cut.uninvited { bride.id == id })
  }
}

spec fn spoils_offer(cut: Cut, hers: Requests, today: time.Date) -> Bool {
  hers.open_on(today) is some(open) and open.offered == cut.gown_id and open.hem > cut.to
}

fn after_cut(db: State, before: Line, length: Length) -> Line {
  claim succeeds == before.can_be_cut_to(length)
  claim if succeeds { is_only_cut(before, result, length) }

  var names = List<Text>()
  for id, place in before.places {
    if place.is_accepted and place.fitting.hem > length { names.push(name_of(db, id)) }
  }

  if not names.is_empty() {
    fail calls.invalid("It's held for {names.join(" and ")}, and {length} cm would be too short.")
  }

  var line = copy before
  line.cut(length)
  line
}
