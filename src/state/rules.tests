// These tests break each rule in `State.rules` on purpose. The mutations never do, so nothing else
// would notice if a rule were weakened or removed.
import calls
import ../dates { day }
import ../fit { Bride }
import ../helpers { fitting, listing }
import ../history
import ../line { bride, sample_line }

// Ann has accepted a place in Odette, and Bo is invited. Willow has been worn. Cy has only her
// details.
fn sample_state() -> State {
  var sample = State {}
  for one in cut_line().brides() + [bride("cy", 90, 140)] {
    sample.fittings.insert(one.id, Private(one.id, one.fitting))
  }

  sample.gowns.insert("odette", Gown { listing: listing("Odette") })
  sample.put_line("odette", cut_line())
  sample.gowns.insert("willow", Gown { listing: listing("Willow") })
  sample.put_line("willow", sample_line().as_of(day(99)))
  sample
}

fn cut_line() -> Line {
  var line = sample_line()
  line.cut(150)
  line
}

// Returns whether the rules let someone make this edit to the sample.
fn is_allowed(user_id: Str, make_edit: fn(edit State), now: Moment = Moment.epoch()) -> Bool {
  before = sample_state()
  var after = copy before
  make_edit(edit after)
  passes_rules(user_id, before, after, now: now)
}

// Fay is the fitter.
fn passes_rules(user_id: Str, before: State, after: State, now: Moment = Moment.epoch()) -> Bool {
  role: Role = if user_id == "fay" { :fitter } else { :bride }
  var tx = saved_state.fake_tx(user_id, now, role.rank())
  saved_state.run_rules(before, after, edit tx)
  tx.broken_rule is none
}

test "only a fitter can set someone else's name" {
  expect is_allowed(each("ann", "fay"), db => db.names.put("ann", "Ann"))
  expect not is_allowed("bo", db => db.names.put("ann", "Ann"))
}

test "only a fitter changes a gown" {
  renamed = Gown { listing: listing("Odile") }
  expect is_allowed("fay", db => db.gowns.put("odette", renamed))
  expect not is_allowed("ann", db => db.gowns.put("odette", renamed))
}

test "no caller can hide an unsent warning, but by enabling its bride" {
  var before = sample_state()
  before.disabled.put("ann", Moment.epoch())
  before.unsent_warnings.put("ann", "1")
  var after = copy before
  after.unsent_warnings.remove("ann")
  expect passes_rules("", before, after)
  expect not passes_rules(each("ann", "fay"), before, after)
  after.disabled.remove("ann")
  expect passes_rules("fay", before, after)
  expect not is_allowed("bo", db => db.unsent_warnings.put("ann", "1"))
}

test "nobody changes a count of removals but by removing her own details" {
  expect not is_allowed(each("cy", "fay"), db => db.removals.put("cy", 1))
}

test "only a bride changes her measurements" {
  who = each("cy", "di")
  hers = Private(who, fitting(90, 140, 72))
  expect is_allowed(who, db => db.fittings.put(who, hers))
  expect not is_allowed(each("bo", "fay"), db => db.fittings.put(who, hers))
  expect not is_allowed("eve", db => db.fittings.put("eve", hers))
}

test "a bride can't change her date or hem without its being recorded" {
  details = each(fitting(91, 140), fitting(90, 141))
  expect is_allowed("cy", db => db.put_details("cy", details))
  expect not is_allowed("cy", db => db.fittings.put("cy", Private("cy", details)))
}

test "nobody erases a bride's history, adds to it, or hands it to another bride" {
  var before = sample_state()
  before.put_details("cy", fitting(90, 141))
  var after = copy before
  hers = opened(before.histories.get("cy")) else panic("it was just saved")
  match each("erase", "reset", "add", "hand on") {
    "erase" => after.histories.remove("cy")
    "reset" => after.histories.put("cy", Private("cy", History {}))
    "add" => after.histories.put("cy", Private("cy", History { ..hers, changes: 2 }))
    else => after.histories.put("cy", Private("bo", hers))
  }

  expect not passes_rules(each("bo", "cy", "fay"), before, after)
}

// Ann asks for a week later, and a shorter hem.
fn anns_request() -> Request {
  Request { id: "1", gown_id: "odette", held_wedding: day(30), wedding: day(37), hem: 149 }
}

fn asking_state() -> State {
  var sample = sample_state()
  sample.put_requests("ann", Requests { made: 1, latest: anns_request() })
  sample
}

test "only a bride asks, and each request is counted" {
  (who, made) = (each("ann", "bo", "fay"), each(0, 1, 2))
  expect is_allowed(who, db => db.put_requests("ann", Requests { made, latest: anns_request() }))
    == (who == "ann" and made == 1)
}

test "a bride or a fitter can end her request, but nobody alters it or her count" {
  (who, before) = (each("ann", "bo", "fay"), asking_state())
  var after = copy before
  after.put_requests("ann", Requests { made: 1 })
  expect passes_rules(who, before, after) == (who != "bo")

  match each("erase", "reset", "alter") {
    "erase" => after.requests.remove("ann")
    "reset" => after.put_requests("ann", Requests {})
    else => after.put_requests("ann", Requests {
      made: 1,
      latest: Request { ..anns_request(), hem: 150 },
    })
  }

  expect not passes_rules(who, before, after)
}

fn grant(edit db: State, gown_id: Str, line: Line, details: Fitting) {
  db.grant_request("ann", gown_id, day(0), line, details)
}

fn with_ann_moved(before: State, details: Fitting) -> State {
  var after = copy before, line = cut_line()
  line.reschedule("ann", details)
  grant(edit after, "odette", line, details)
  after
}

test "an accepted place only changes to just what its bride asked for, and only by a fitter" {
  (who, has_asked, asked) = (each("ann", "bo", "fay"), each(false, true), fitting(37, 149))
  details = each(asked, fitting(38, 149), fitting(37, 150), fitting(37, 149, 71))
  before = if has_asked { asking_state() } else { sample_state() }
  expect passes_rules(who, before, with_ann_moved(before, details))
    == (who == "fay" and has_asked and details == asked)
}

test "an approval uses up her request, and leaves her and every other bride her accepted place" {
  var before = asking_state(), line = cut_line()
  line.accept("bo")
  before.put_line("odette", line)
  var after = copy before
  line.reschedule("ann", fitting(37, 149))
  grant(edit after, "odette", line, fitting(37, 149))
  slip = each("nothing", "still open", "ann", "bo")
  if slip == "still open" { after.put_requests("ann", before.requests_by("ann")) }
  line.remove(slip)
  after.put_line("odette", line)
  expect passes_rules("fay", before, after) == (slip == "nothing")
}

// Day 30 begins in the last time zone at 12:00 UTC.
test "a request can't be approved once her held wedding day has begun" {
  (before, begins) = (asking_state(), day(30).start_of_day() + 12h)
  after = with_ann_moved(before, fitting(37, 149))
  expect passes_rules("fay", before, after, now: begins - 1s)
  expect not passes_rules("fay", before, after, now: begins)
}

test "only a fitter offers another gown" {
  (who, before) = (each("ann", "bo", "fay"), asking_state())
  var after = copy before
  after.put_requests("ann", before.requests_by("ann").with_offer("lily"))
  expect passes_rules(who, before, after) == (who == "fay")
  expect passes_rules(who, after, before) == (who != "bo")
  expect not passes_rules(who, sample_state(), after)
}

test "only a bride moves to another gown, and only to the one that's offered, as she asked" {
  (who, offered) = (each("ann", "fay"), each(none, some("lily"), some("willow")))
  details = each(fitting(37, 149), fitting(38, 149), fitting(37, 150))
  var before = asking_state(), lily = Line(listing("Lily").sizing)
  before.add_gown("lily", listing("Lily"))
  before.put_requests("ann", before.requests_by("ann").with_offer(offered))
  lily.invite(Bride { id: "ann", fitting: details })
  lily.accept("ann")

  var after = copy before
  grant(edit after, "lily", lily, details)
  expect passes_rules(who, before, after)
    == (who == "ann" and offered == "lily" and details == fitting(37, 149))
}

test "an invitation that an earlier release left behind doesn't stop an approval" {
  var before = asking_state(), line = Line(listing("Lily").sizing)
  line.invite(bride("ann", -5, 152))
  before.add_gown("lily", listing("Lily"))
  before.put_line("lily", line)
  expect passes_rules("fay", before, with_ann_moved(before, fitting(37, 149)))
}

// Ann has worn Willow, has changed her hem since, and is invited to Odette, which she has ticked.
// A request of hers has lapsed. Willow's line may not have been saved since her wedding.
fn married_state(is_recorded: Bool) -> State {
  var sample = State {}, willow = sample_line(), odette = Line(listing("Odette").sizing)
  willow.remove("bo")
  sample.put_details("ann", fitting(30, 149))
  sample.put_details("ann", fitting(30, 150))
  sample.put_requests("ann", Requests { made: 1, latest: anns_request() })
  odette.invite(bride("ann", 30, 150))
  for name in ["Odette", "Willow"] { sample.add_gown(name.lower_ascii(), listing(name)) }
  sample.put_line("odette", odette)
  sample.put_line("willow", if is_recorded { willow.as_of(day(31)) } else { willow })
  sample.ticks.put(("odette", "ann"), Moment.epoch())
  sample
}

test "only a bride removes her details, and then all of them go, and it's counted" {
  (who, before) = (each("ann", "bo", "fay"), married_state(each(false, true)))
  var after = copy before
  after.remove_details("ann", day(31))
  slip = each("nothing", "details", "earlier", "count", "request", "tick", "invitation", "wedding")
  match slip {
    "details" => after.fittings = copy before.fittings
    "earlier" => after.histories.put("ann", Private("ann", History {
      changes: 2,
      earlier: [history.Entry { wedding: day(30), hem: 149 }],
    }))
    "count" => after.histories.put("ann", Private("ann", History { changes: 1 }))
    "request" => after.requests = copy before.requests
    "tick" => after.ticks = copy before.ticks
    "invitation" => after.put_line("odette", line_in(before, "odette"))
    "wedding" => after.put_line("willow", line_in(before, "willow").as_of(day(31)))
    else => {}
  }

  expect passes_rules(who, before, after, now: day(32).start_of_day())
    == (who == "ann" and slip == "nothing")
}

fn line_in(db: State, gown_id: Str) -> Line {
  opened(db.lines.get(gown_id)) else panic("it's listed")
}

test "a removal puts no cloth back, and takes no other bride's name off her wedding" {
  var before = married_state(each(false, true))
  before.put_details("bo", fitting(60, 145))
  who = each("ann", "bo")
  var after = copy before, willow = line_in(before, "willow").as_of(day(31))
  after.remove_details(who, day(31))
  willow.forget("ann")
  after.put_line("willow", if who == "ann" { Line(willow.sizing) } else { willow })
  expect not passes_rules(who, before, after, now: day(32).start_of_day())
}

test "a removal can't record a wedding as worn before it's over, or one that she never accepted" {
  (before, is_early) = (married_state(false), each(false, true))
  var after = copy before, odette = line_in(before, "odette")
  after.remove_details("ann", day(31))
  if not is_early {
    odette.accept("ann")
    odette = odette.as_of(day(31))
    odette.forget("ann")
    after.put_line("odette", odette)
  }

  expect not passes_rules(
    "ann",
    before,
    after,
    now: day(if is_early { 29 } else { 32 }).start_of_day(),
  )
}

test "only a bride changes her ticks" {
  expect is_allowed("ann", db => db.ticks.put(("odette", "ann"), Moment.epoch()))
  expect not is_allowed(each("bo", "fay"), db => db.ticks.put(("odette", "ann"), Moment.epoch()))
}

fn may_change_line(user_id: Str, change: fn(edit Line) fails calls.CallError) -> Bool {
  var line = cut_line()
  change(edit line)
  is_allowed(user_id, db => db.put_line("odette", line))
}

test "nobody displaces a bride who has accepted" {
  expect may_change_line("ann", line => line.remove("ann"))
  expect may_change_line("fay", line => line.remove("bo"))
  expect not may_change_line(each("bo", "fay"), line => line.remove("ann"))
}

test "only a fitter invites, and only the bride accepts" {
  expect may_change_line("fay", line => line.invite(bride("cy", 90, 140)))
  expect not may_change_line("cy", line => line.invite(bride("cy", 90, 140)))
  expect may_change_line("bo", line => line.accept("bo"))
  expect not may_change_line(each("ann", "fay"), line => line.accept("bo"))
}

test "a gown's line has the sizes that are listed" {
  var longer = listing("Odette")
  longer.sizing.length = 160
  expect not is_allowed("fay", db => db.gowns.put("odette", Gown { listing: longer }))
}

test "cut cloth is never put back" {
  expect not is_allowed("fay", db => db.put_line("odette", sample_line()))
  expect not is_allowed("fay", db => db.put_line("willow", Line(listing("Willow").sizing)))
}

// Ann marries on day 30, which ends in the first time zone at 10:00 UTC.
test "a place can't be recorded as worn before its wedding is over" {
  (who, ends) = (each("ann", "bo", "fay"), day(30).start_of_day() + 10h)
  worn = cut_line().as_of(day(31))
  expect is_allowed(who, db => db.put_line("odette", worn), now: ends)
  expect not is_allowed(who, db => db.put_line("odette", worn), now: ends - 1s)
}

test "a wedding that nobody accepted can't be recorded as worn" {
  var line = cut_line()
  match each("invited", "stranger", "other hem") {
    "invited" => line.accept("bo")
    "stranger" => {
      line.invite(bride("cy", 90, 140))
      line.accept("cy")
    }
    else => {
      line.remove("ann")
      line.invite(bride("ann", 30, 149))
      line.accept("ann")
    }
  }

  (who, now) = (each("ann", "bo", "fay"), day(99).start_of_day())
  expect is_allowed(who, db => db.put_line("odette", cut_line().as_of(day(99))), now: now)
  expect not is_allowed(who, db => db.put_line("odette", line.as_of(day(99))), now: now)
}

// Day 30 begins in the last time zone at 12:00 UTC.
test "not even its bride can take back a wedding that has come" {
  var line = cut_line()
  line.remove("ann")
  details = each(fitting(30, 150), fitting(30, 149), fitting(40, 150))
  if details != fitting(30, 150) {
    line.invite(Bride { id: "ann", fitting: details })
    line.accept("ann")
  }

  begins = day(30).start_of_day() + 12h
  expect is_allowed("ann", db => save_anns(edit db, details, line), now: begins - 1s)
    == (details == fitting(30, 150))
  expect not is_allowed("ann", db => save_anns(edit db, details, line), now: begins + each(0h, 48h))
}

test "only a fitter cuts, or withdraws an invitation" {
  expect may_change_line(each("bo", "fay"), line => line.remove("bo"))
  expect not may_change_line("ann", line => line.remove("bo"))

  var willow = sample_line().as_of(day(99))
  willow.cut(140)
  expect is_allowed("fay", db => db.put_line("willow", willow))
  expect not is_allowed("ann", db => db.put_line("willow", willow))
}

// Day 1 begins in the last time zone at 12:00 UTC, and day 15 in the first at 10:00 UTC on day 14.
test "a fitter can release an accepted place only if its bride may have been disabled for 14 days" {
  var line = cut_line(), before = sample_state()
  line.remove("ann")
  (who, disabled, too_soon_by) = (each("bo", "fay"), each("ann", "bo"), each(0s, 1s))
  before.disabled.put(disabled, day(1).start_of_day() + 12h)
  var after = copy before
  after.put_line("odette", line)
  expect passes_rules(who, before, after, now: day(14).start_of_day() + 10h - too_soon_by)
    == (who == "fay" and disabled == "ann" and too_soon_by == 0s)
}

test "the days that she's disabled can't be backdated or restarted" {
  (now, was_disabled) = (day(20).start_of_day(), each(false, true))
  since = now - each(0s, 1s)
  var before = sample_state()
  if was_disabled { before.disabled.put("ann", day(1).start_of_day()) }
  var after = copy before
  after.disabled.put("ann", since)
  expect passes_rules("fay", before, after, now: now) == (since == now and not was_disabled)
}

test "a bride is only invited with the details that she has saved" {
  other = each(fitting(91, 140), fitting(90, 141), fitting(90, 140, 71))
  expect not may_change_line("fay", line => line.invite(Bride { id: "cy", fitting: other }))
  expect not may_change_line("fay", line => line.invite(bride("di", 90, 140)))
}

test "a bride's details and her place only change together" {
  wider = fitting(30, 150, 71)
  var line = cut_line()
  line.remeasure("ann", wider)
  expect is_allowed("ann", db => save_anns(edit db, wider, line))
  expect not is_allowed("ann", db => db.put_line("odette", line))

  other = each(fitting(31, 150), fitting(30, 149), wider)
  expect not is_allowed("ann", db => save_anns(edit db, other, cut_line()))
}

fn save_anns(edit db: State, details: Fitting, line: Line) {
  db.put_details("ann", details)
  db.put_line("odette", line)
}

test "only a fitter sets a bride aside, or disables her" {
  who = each("ann", "fay")
  expect is_allowed(who, db => db.set_aside.put(("odette", "bo"), Moment.epoch())) == (who == "fay")
  expect is_allowed(who, db => db.disabled.put("bo", Moment.epoch())) == (who == "fay")
}

test "a bride can't hold two accepted places" {
  lines = sample_state().lines
  expect lines.has_conflict("willow", Private(owner_of_lines, sample_line()))
  expect not lines.has_conflict("odette", Private(owner_of_lines, sample_line()))
}
