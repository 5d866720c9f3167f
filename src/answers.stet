// How a fitter sees and answers the brides' requests.
import calls { Seen }
import time
import server/backend { Now, ServerZone, Staff, Tx, User }
import ./access
import ./account { name_of }
import ./asking { Asked }
import ./brides { GownLink, NamedBride, link_to, named }
import ./fit { Fitting }
import ./history { Changes }
import ./line { Line }
import ./line_rules { has_only_aged, is_only_rescheduled }
import ./notices
import ./planning
import ./promises { has_what_she_asked }
import ./request { Request }
import ./shop_clock { date_at_shop }
import ./state { State }
import ./workroom { obstacle_text }

// The request that an answer is to. Whether it fits is judged afresh then.
pub data Question { bride_id: Text, request_id: Text, asked: Asked }

pub data OpenRequest {
  question: Question,
  name: Text,
  gown: GownLink,
  held: Fitting,
  made: Int,  // how many requests she has ever made
  changes: Changes,
  verdict: Verdict,
  other_gowns: List<GownLink>,  // those that could be offered
  offered: GownLink?,
}

// One that fits has the brides who would lose an invitation, and one that doesn't has the reason.
pub type Verdict = fits(List<NamedBride>) | does_not_fit(Text)

// Oldest first.
export query open_requests(
  staff: Staff,
  db: State,
  now: Now,
  zone: ServerZone,
) -> List<OpenRequest> {
  (fitter, today) = (User.of_staff(staff), date_at_shop(now, zone))
  open = db.requests.all().keys().filter_map(id => pending(db, fitter, id, today))
  if open.is_empty() { return [] }
  lines = access.gowns(db, fitter).map(((id, _)) => (id, access.line_of(db, fitter, id, today)))
  open.map(it => review(db, fitter, it, lines)).sorted_by(it => it.question.request_id[..])
}

fn review(db: State, fitter: User, found: Pending, lines: [(Text, Line)]) -> OpenRequest {
  Pending { bride_id, request, line, held } = found
  wanted = request.applied_to(held)
  OpenRequest {
    question: question(bride_id, request),
    name: name_of(db, bride_id),
    gown: link_to(db, request.gown_id),
    held,
    made: access.requests_of(db, fitter, bride_id).made,
    changes: access.history_of(db, fitter, bride_id).summary(),
    verdict: verdict(db, line, bride_id, wanted),
    other_gowns: lines.filter_map(((id, other)) => if db.can_offer(id, other, bride_id, wanted) {
      some(link_to(db, id))
    } else {
      none
    }),
    offered: request.offered.map(id => link_to(db, id)),
  }
}

fn question(bride_id: Str, request: Request) -> Question {
  asked = Asked { wedding: request.wedding, hem: request.hem }
  Question { bride_id, request_id: request.id, asked }
}

fn verdict(db: State, before: Line, bride_id: Str, wanted: Fitting) -> Verdict {
  after = after_approval(db, before, bride_id, wanted) catch e { return :does_not_fit(e.message) }
  uninvited = Set.of(before.dropped_by(after))

  // This names a bride once for each row that she has, so twice if she has also worn the gown.
  :fits(before.brides().filter(it => uninvited.has(it.id)).map(it => named(db, it.id)))
}

fn after_approval(db: State, before: Line, bride_id: Str, wanted: Fitting) -> Line {
  claim succeeds == (before.is_accepted_by(bride_id) and before.could_reschedule(bride_id, wanted))
  claim if succeeds { is_only_rescheduled(before, result, bride_id, wanted) }

  if not before.could_reschedule(bride_id, wanted) {
    var others = before.without_invitations()
    others.remove(bride_id)
    if planning.obstacle(others, wanted) is some(obstacle) {
      fail calls.invalid("It doesn't fit. {obstacle_text(db, obstacle)}")
    }
  }

  var line = copy before
  line.reschedule(bride_id, wanted)
  line
}

// An open request, the line of the gown that its bride holds, and the details that it's held for.
data Pending { bride_id: Text, request: Request, line: Line, held: Fitting }

fn pending(db: State, fitter: User, bride_id: Str, today: time.Date) -> Pending? {
  request = try access.requests_of(db, fitter, bride_id).open_on(today)
  if db.gown_accepted_by(bride_id) != request.gown_id { return none }
  line = access.line_of(db, fitter, request.gown_id, today)
  held = try access.fitting_of(db, fitter, bride_id)
  if not request.is_about(line, bride_id, held) { return none }
  Pending { bride_id, request, line, held }
}

fn to_answer(db: State, fitter: User, seen: Seen<Question>, today: time.Date) -> Pending {
  claim if succeeds {
    access.is_fitter(fitter)
      and result.bride_id == seen.value.bride_id
      and result.request.id == seen.value.request_id
      and db.saved_requests(result.bride_id).open_on(today) is some(open)
      and identical(open, result.request)
      and db.saved_fitting(result.bride_id) == result.held
      and db.saved_line(result.request.gown_id) is some(saved)
      and has_only_aged(saved, result.line, today)
      and result.request.is_about(result.line, result.bride_id, result.held)
      and db.may_still_leave(result.bride_id, today)
  }

  found = pending(db, fitter, seen.value.bride_id, today)
    else fail calls.invalid("That request is no longer open.")
  seen.check_unchanged(
    question(seen.value.bride_id, found.request),
    message: "She has replaced her request since you saw it. Check the new one, and press again.",
  )
  found
}

// `uninvited` has the ids of the brides who the fitter has confirmed may lose an invitation.
export mutation approve(
  staff: Staff,
  edit db: State,
  edit tx: Tx,
  now: Now,
  zone: ServerZone,
  seen: Seen<Question>,
  uninvited: List<Text>,
) {
  spec her_id = seen.value.bride_id
  claim if succeeds {
    (old db).saved_requests(her_id).latest is some(hers)
      and hers.id == seen.value.request_id
      and has_what_she_asked(old db, db, her_id, hers.gown_id, date_at_shop(now, zone))
  }

  // That covers these, but the proofs of the store's rules need them.
  claim if succeeds {
    state.grant_suits_rules(old db, db, her_id, now, zone, :approval)
  }

  claim if succeeds { state.lines_gain_no_removed_name(old db, db) }

  today = date_at_shop(now, zone)
  Pending { bride_id, request, line: before, held } =
    to_answer(db, User.of_staff(staff), seen, today)
  wanted = request.applied_to(held)
  after = after_approval(db, before, bride_id, wanted)
  if not before.dropped_by(after).all(id => uninvited.has(id)) {
    fail calls.invalid("Another bride would now lose her invitation. Check who, and press again.")
  }

  notices.tell_of_change(edit tx, db, request.gown_id, before, after)
  notices.tell_of_answer(edit tx, db, request.gown_id, bride_id, :approved)
  proof line_rules.approval_is_fair(before, after, today, bride_id, wanted)
  db.grant_request(bride_id, request.gown_id, today, after, wanted)
}

export mutation decline(
  staff: Staff,
  edit db: State,
  edit tx: Tx,
  now: Now,
  zone: ServerZone,
  seen: Seen<Question>,
) {
  (fitter, bride_id) = (User.of_staff(staff), seen.value.bride_id)
  request = to_answer(db, fitter, seen, date_at_shop(now, zone)).request
  access.end_request(edit db, fitter, bride_id)
  notices.tell_of_answer(edit tx, db, request.gown_id, bride_id, :declined)
}

// This replaces any earlier offer, and reserves nothing.
export mutation offer(
  staff: Staff,
  edit db: State,
  edit tx: Tx,
  now: Now,
  zone: ServerZone,
  seen: Seen<Question>,
  gown_id: Text,
) {
  (fitter, today) = (User.of_staff(staff), date_at_shop(now, zone))
  Pending { bride_id, request, held, .. } = to_answer(db, fitter, seen, today)
  line = access.line_of(db, fitter, gown_id, today)
  if not db.can_offer(gown_id, line, bride_id, request.applied_to(held)) {
    fail calls.invalid("That gown can no longer be offered to her.")
  }

  access.set_offer(edit db, fitter, bride_id, gown_id)
  notices.tell_of_answer(edit tx, db, request.gown_id, bride_id, :offered(db.gown_name(gown_id)))
}
