// How a fitter sees and answers the brides' requests.
import calls { Seen }
import time
import server/backend { Now, ServerZone, Staff, Tx, User }
import ./access
import ./account { name_of }
import ./brides { GownLink }
import ./fit { Fitting }
import ./line { Line }
import ./notices
import ./planning
import ./request { Request }
import ./requests { Asked }
import ./shop_clock { date_at_shop }
import ./state { State }
import ./workroom { obstacle_text }

// The request that an answer is to. Whether it fits is judged afresh then.
pub data Question { bride_id: Text, request_id: Text, asked: Asked }

pub data OpenRequest {
  question: Question,
  name: Text,
  gown: GownLink,
  held: Fitting,
  made: Int,        // how many requests she has ever made
  changes: Int,     // to her date or hem
  obstacle: Text?,  // none if it fits
}

// Oldest first.
export query open_requests(
  staff: Staff,
  db: State,
  now: Now,
  zone: ServerZone,
) -> List<OpenRequest> {
  (fitter, today) = (User.of_staff(staff), date_at_shop(now, zone))
  db.requests.all()
    .keys()
    .filter_map(id => review(db, fitter, id, today))
    .sorted_by(it => it.question.request_id[..])
}

fn review(db: State, fitter: User, bride_id: Str, today: time.Date) -> OpenRequest? {
  Pending { request, line, held } = try pending(db, fitter, bride_id, today)
  OpenRequest {
    question: question(bride_id, request),
    name: name_of(db, bride_id),
    gown: GownLink { id: request.gown_id, name: db.gown_name(request.gown_id) },
    held,
    made: access.requests_of(db, fitter, bride_id).made,
    changes: access.history_of(db, fitter, bride_id).changes,
    obstacle: obstacle(db, line, bride_id, request.applied_to(held)),
  }
}

fn question(bride_id: Str, request: Request) -> Question {
  asked = Asked { wedding: request.wedding, hem: request.hem }
  Question { bride_id, request_id: request.id, asked }
}

// Why a bride couldn't wear her gown with these details. No invitation stands in her way.
fn obstacle(db: State, line: Line, bride_id: Str, wanted: Fitting) -> Text? {
  var others = line.without_invitations()
  others.remove(bride_id)
  obstacle_text(db, try planning.obstacle(others, wanted))
}

// An open request, the line of the gown that its bride holds, and the details that it's held for.
data Pending { request: Request, line: Line, held: Fitting }

fn pending(db: State, fitter: User, bride_id: Str, today: time.Date) -> Pending? {
  request = try access.requests_of(db, fitter, bride_id).open_on(today)
  line = access.line_of(db, fitter, request.gown_id, today)

  // If the shop's date has gone back, a request may seem open though her place is recorded as worn.
  place = copy try line.places.get(bride_id)
  if not place.is_accepted or place.fitting.wedding != request.held_wedding { return none }
  Pending { request, line, held: place.fitting }
}

fn to_answer(db: State, fitter: User, seen: Seen<Question>, today: time.Date) -> Pending {
  found = pending(db, fitter, seen.value.bride_id, today)
    else fail calls.invalid("That request is no longer open.")
  seen.check_unchanged(
    question(seen.value.bride_id, found.request),
    message: "She has replaced her request since you saw it. Check the new one, and press again.",
  )
  found
}

export mutation decline(
  staff: Staff,
  edit db: State,
  edit tx: Tx,
  now: Now,
  zone: ServerZone,
  seen: Seen<Question>,
) {
  (fitter, bride_id) = (User.of_staff(staff), seen.value.bride_id)
  request = to_answer(db, fitter, seen, date_at_shop(now, zone)).request
  access.end_request(edit db, fitter, bride_id)
  notices.tell_of_answer(edit tx, db, request.gown_id, bride_id, :declined)
}
