// Plays drawn steps on the server and on a plain model of the rules in NOTES.md and README.md.
// After each, they have to agree on whether it was refused, on what everyone is shown, and on who
// is mailed. The proofs say what can't happen, and this says that a fair request works.
import calls { Edit, Seen }
import random
import server/scenarios { Checkpoint, TestClient, checkpoint, kill, start, wait }
import ../share/sizes { Length }
import ../share/stage { Stage }
import ./account { joined, signed_in }
import ./answers { Question }
import ./brides { NamedBride }
import ./cuts { Cut }
import ./history { Changes }
import ./hold { Hold }
import ./main { play_in_zone }
import ./places { OwnPlace }
import ./asking as requests { Asked, OwnRequest }
import ./dates { day }
import ./helpers { add_gown, fitting, own_places, tick }

const names: List<Text> = ["Ann", "Bo", "Cy", "Di"]

// ## The model. A bride or a gown is a position in a list, and a date is a day of the scene.

const past_bride = -1  // who has worn a gown, and has since removed her details

data Details { day: Int, hem: Int, waist: Int }
data Entry { bride: Int, gown: Int, details: Details, stage: Stage }
data Dress { cloth: Int = 155, cleaning_days: Int = 7, is_retired: Bool = false }
data Ask { bride: Int, day: Int, hem: Int, offered: Int? = none }

data Model {
  today: Int,
  details: Map<Int, Details> = Map(),
  replaced: List<(Int, Details)> = [],  // each bride's earlier dates and hems, oldest first
  changers: List<Int> = [],             // the bride who made each change that there has been
  dresses: List<Dress> = [Dress {}, Dress {}],
  ticks: Set<(Int, Int)> = Set(),
  set_aside: Set<(Int, Int)> = Set(),
  days_disabled: Map<Int, Int> = Map(),
  entries: List<Entry> = [],
  asks: List<Ask> = [],    // the open requests, oldest first
  askers: List<Int> = [],  // the bride who made each request that there has been
}

fn Model.place(self, bride: Int, gown: Int) -> Entry? {
  copy @entries.first_where(it => it.bride == bride and it.gown == gown and it.stage != :worn)
}

fn Model.remove_place(edit self, bride: Int, gown: Int) {
  @entries.retain(it => it.bride != bride or it.gown != gown or it.stage == :worn)
}

fn Model.may_leave(self, entry: Entry) -> Bool {
  entry.stage == :invited or entry.details.day > @today
}

fn Model.hold(self, entry: Entry) -> Hold? {
  first_day = @today + 14 - (try @days_disabled.get(entry.bride))
  if entry.stage != :accepted { return none }
  if entry.details.day <= first_day or not @may_leave(entry) { return :for_good }
  if @today < first_day { :until(day(first_day)) } else { :ended(day(first_day)) }
}

fn Model.earlier(self, bride: Int) -> List<Details> {
  @replaced.filter(it => it.0 == bride).map(it => it.1).reversed()
}

fn Model.changes_of(self, name: Str) -> Changes {
  Changes {
    count: @changers.count(it => names[it] == name),
    has_earlier_entries: @replaced.any(it => names[it.0] == name),
  }
}

fn Model.is_set_aside(self, name: Str, gown: Int) -> Bool {
  names.find(name) is some(bride) and @set_aside.has((bride, gown))
}

fn Model.line(self, gown: Int) -> List<Entry> {
  @entries.filter(it => it.gown == gown).sorted_by(it => it.details.day)
}

fn works(dress: Dress, line: [Entry]) -> Bool {
  for i, entry in line {
    if entry.stage == :worn { continue }
    hers = entry.details
    if hers.hem > dress.cloth or hers.waist > 76 { return false }
    if i == 0 { continue }
    last = line[i - 1].details
    if hers.hem > last.hem or hers.day < last.day + dress.cleaning_days { return false }
  }

  true
}

// Tries every choice of brides, and returns the longest lines that keep the most invitations.
fn Model.best_lines(self, gown: Int) -> List<List<Entry>> {
  var choices: List<List<Entry>> = [@line(gown).filter(it => it.stage != :invited)]
  for bride, details in @details {
    if not @ticks.has((bride, gown)) or @set_aside.has((bride, gown)) { continue }
    if @dresses[gown].is_retired or details.day < @today or @days_disabled.has(bride) { continue }
    if @entries.any(it => it.bride == bride and it.stage == :accepted) { continue }
    entry = Entry { bride, gown, details, stage: @place(bride, gown)?.stage else :proposed }
    with_her = choices.map(line => (line + [entry]).sorted_by(it => it.details.day))
    choices.append(with_her.filter(line => works(@dresses[gown], line)))
  }

  choices.filter(line => choices.all(other => worth(other) <= worth(line)))
}

fn worth(line: [Entry]) -> (Int, Int) { (line.size, line.count(it => it.stage == :invited)) }

type Step =
  | save(Details)
  | remove_details
  | tick(Bool)
  | accept
  | leave
  | invite
  | cut(Int)
  | set_aside(Bool)
  | disable(Bool)
  | release
  | set_cleaning(Int)
  | retire(Bool)
  | wait_days(Int)
  | crash
  | request(RequestStep)

type RequestStep =
  | ask(day: Int, hem: Int)
  | withdraw
  | take_offer
  | turn_down
  | approve
  | decline
  | offer

fn Step.is_a_brides(self) -> Bool {
  self is :save(_) | :remove_details | :tick(_) | :accept | :leave
    or self is :request(:ask(_, _) | :withdraw | :take_offer | :turn_down)
}

// Returns false if the step should be refused. `shown` is the best line that the fitter sees.
fn Model.apply(edit self, step: Step, bride: Int, gown: Int, shown: [Entry]) -> Bool {
  if step.is_a_brides() and @days_disabled.has(bride) { return false }
  place = @place(bride, gown)
  match step {
    :save(details) => return @save(bride, details)
    :remove_details => return @remove_details(bride)
    :tick(true) => {
      if @dresses[gown].is_retired and not @ticks.has((bride, gown)) { return false }
      @ticks.add((bride, gown))
    }
    :tick(false) => {
      if place is not none { return false }
      return @ticks.swap_remove((bride, gown)) or not @dresses[gown].is_retired
    }
    :accept => {
      hers = place else return false
      @entries.retain(it => it.bride != bride or it.stage == :worn)
      @entries.push(Entry { ..hers, stage: :accepted })
    }
    :leave => {
      if not @may_leave(place else return false) { return false }
      @remove_place(bride, gown)
      _ = @ticks.swap_remove((bride, gown))
    }
    :invite => {
      @entries.retain(it => it.gown != gown)
      for entry in shown {
        @entries.push(
          if entry.stage == :proposed { Entry { ..entry, stage: :invited } } else { entry }
        )
      }
    }
    :cut(length) => {
      too_long = @line(gown).filter(it => it.stage != :worn and it.details.hem > length)
      if length >= @dresses[gown].cloth or too_long.any(it => it.stage == :accepted) {
        return false
      }

      for entry in too_long { @remove_place(entry.bride, gown) }
      for edit ask in @asks {
        if ask.offered == gown and ask.hem > length { ask.offered = none }
      }

      @dresses[gown].cloth = length
    }
    :set_aside(true) => {
      if place?.stage == :accepted or not @ticks.has((bride, gown)) { return false }
      @remove_place(bride, gown)
      @set_aside.add((bride, gown))
    }
    :set_aside(false) => _ = @set_aside.swap_remove((bride, gown))
    :disable(true) => _ = @days_disabled.get_or_insert(bride, 0)
    :disable(false) => _ = @days_disabled.swap_remove(bride)
    :release => {
      if (@days_disabled.get(bride) else return false) < 14 { return false }
      if place is some(hers) and not @may_leave(hers) { return false }
      @remove_place(bride, gown)
    }
    :set_cleaning(cleaning_days) => {
      if not works(Dress { ..@dresses[gown], cleaning_days }, @line(gown)) { return false }
      @dresses[gown].cleaning_days = cleaning_days
    }
    :retire(is_retired) => {
      @dresses[gown].is_retired = is_retired
      if is_retired {
        @entries.retain(it => it.gown != gown or it.stage != :invited)
      }
    }
    :wait_days(days) => {
      for _ in 0..days { @end_day() }
    }
    :crash => {}
    :request(request_step) => return @apply_to_request(request_step, bride, gown)
  }

  @end_requests()
  true
}

fn Model.held(self, bride: Int) -> Entry? {
  copy @entries.first_where(it => it.bride == bride and it.stage == :accepted)
}

fn Model.ask_of(self, bride: Int) -> Ask? { copy @asks.first_where(it => it.bride == bride) }

fn Model.end_requests(edit self) {
  @asks = @asks.filter(ask => {
    @held(ask.bride) is some(hers)
      and hers.details.day > @today
      and ask.day >= @today
      and not @days_disabled.has(ask.bride)
  })
}

// The place that she'd have in a gown, if her request were granted there.
fn Model.as_asked(self, ask: Ask, gown: Int) -> Entry {
  waist = @details.get(ask.bride)?.waist else panic("she has details")
  Entry {
    bride: ask.bride,
    gown,
    details: Details { day: ask.day, hem: ask.hem, waist },
    stage: :accepted,
  }
}

fn Model.works_with(self, hers: Entry, others: [Entry]) -> Bool {
  works(@dresses[hers.gown], (others + [hers]).sorted_by(it => it.details.day))
}

// The invitations that are in the way of a request, or none if it doesn't fit.
fn Model.in_the_way(self, ask: Ask) -> List<Entry>? {
  held = try @held(ask.bride)
  (hers, others) = (@as_asked(ask, held.gown), @line(held.gown).filter(it => it != held))
  if not @works_with(hers, others.filter(it => it.stage != :invited)) { return none }
  others.filter(it => it.stage == :invited and not @works_with(hers, [it]))
}

fn Model.qualifies(self, ask: Ask, gown: Int) -> Bool {
  @held(ask.bride)?.gown != gown
    and @ticks.has((ask.bride, gown))
    and not @dresses[gown].is_retired
    and not @set_aside.has((ask.bride, gown))
    and @works_with(@as_asked(ask, gown), @line(gown))
}

// The place whose cut is due, if `shown` is the gown's best line.
fn Model.due_cut(self, gown: Int, shown: [Entry]) -> Entry? {
  if @asks.any(it => @held(it.bride)?.gown == gown) { return none }
  takers = @asks
    .filter(it => it.offered == gown and @qualifies(it, gown))
    .map(it => Entry { ..@as_asked(it, gown), stage: :invited })
  coming = (@line(gown) + shown + takers).filter(it => it.stage != :worn)
  first = try coming.min_by(it => it.details.day)
  if first.stage != :accepted or first.details.hem == @dresses[gown].cloth { return none }
  if @days_disabled.has(first.bride) { none } else { copy first }
}

// Whether a bride has a place in a gown, or the offer of it.
fn Model.is_promised(self, bride: Int, gown: Int) -> Bool {
  @place(bride, gown) is not none or @ask_of(bride)?.offered == gown
}

fn Model.apply_to_request(edit self, step: RequestStep, bride: Int, gown: Int) -> Bool {
  held = @held(bride) else return false
  if step is :ask(asked_day, hem) {
    if held.details.day == @today or asked_day < @today { return false }
    if (asked_day, hem) == (held.details.day, held.details.hem) { return false }
    @asks.retain(it => it.bride != bride)
    @asks.push(Ask { bride, day: asked_day, hem })
    @askers.push(bride)
    return true
  }

  at = @asks.find_where(it => it.bride == bride) else return false
  ask = copy @asks[at]
  match step {
    :ask(_, _) | :withdraw | :decline => _ = @asks.remove(at)
    :approve => {
      for entry in @in_the_way(ask) else return false { @remove_place(entry.bride, entry.gown) }
      @grant(ask, held, held.gown)
    }
    :offer => {
      if not @qualifies(ask, gown) { return false }
      @asks[at].offered = gown
    }
    :take_offer | :turn_down => {
      offered = ask.offered else return false
      @asks[at].offered = none
      if step is :turn_down { return true }
      if not @qualifies(ask, offered) { return false }
      _ = @ticks.swap_remove((bride, held.gown))
      @grant(ask, held, offered)
    }
  }

  true
}

fn Model.grant(edit self, ask: Ask, held: Entry, gown: Int) {
  hers = @as_asked(ask, gown)
  @remove_place(ask.bride, held.gown)
  @entries.push(hers)
  @replaced.push((ask.bride, held.details))
  @changers.push(ask.bride)
  @details[ask.bride] = hers.details
  @asks.retain(it => it.bride != ask.bride)
}

fn Model.save(edit self, bride: Int, details: Details) -> Bool {
  for gown in 0..@dresses.size {
    hers = @place(bride, gown) else continue
    survives =
      (hers.details.day, hers.details.hem) == (details.day, details.hem) and details.waist <= 76
    if hers.stage == :accepted and not survives { return false }
    @remove_place(bride, gown)
    if survives { @entries.push(Entry { ..hers, details }) }
  }

  if @details.get(bride) is some(was) and (was.day, was.hem) != (details.day, details.hem) {
    @replaced.push((bride, was))
    @changers.push(bride)
  }

  @details[bride] = details
  true
}

// A past bride's waist is 45, whatever it was.
fn Model.remove_details(edit self, bride: Int) -> Bool {
  if @held(bride) is not none { return false }
  if @details.swap_remove(bride) is none { return true }
  @changers.push(bride)
  @replaced.retain(it => it.0 != bride)
  for gown in 0..@dresses.size {
    @remove_place(bride, gown)
    _ = @ticks.swap_remove((bride, gown))
  }

  for edit entry in @entries {
    if entry.bride != bride { continue }
    entry.bride = past_bride
    entry.details.waist = 45
  }

  true
}

fn Model.end_day(edit self) {
  ended = @today
  @entries.retain(it => it.stage != :invited or it.details.day != ended)
  for edit entry in @entries {
    if entry.details.day != ended { continue }
    entry.stage = :worn
    @dresses[entry.gown].cloth = entry.details.hem
  }

  @days_disabled = Map.of(@days_disabled.map((bride, days) => (bride, days + 1)), it => it)
  @today += 1
}

// ## The server

data Cast {
  fitter: TestClient,
  brides: List<TestClient>,
  bride_ids: List<Text>,
  gown_ids: List<Text>,
}

fn gather_cast() -> Cast {
  (fitter, clients) = (signed_in("admin"), names.map(name => joined(name)))
  everyone = fitter.send(Server.people.list())
  Cast {
    brides: clients,
    bride_ids: names.filter_map(name => copy everyone.first_where(it => it.name == name)?.id),
    gown_ids: [add_gown(fitter, "Odette"), add_gown(fitter, "Willow")],
    fitter,
  }
}

// A session ends after 30 days, or when its account is disabled.
fn Cast.sign_in_afresh(edit self) {
  @fitter = signed_in("admin")
  for person in @fitter.send(Server.people.list()) {
    bride = names.find(person.name) else continue
    if not person.is_disabled { @brides[bride] = signed_in(person.name) }
  }
}

// Returns false if the step is refused. A broken rule is a bug, and so isn't a refusal.
fn Cast.apply(edit self, step: Step, bride: Int, gown: Int) -> Bool {
  (her, id, gown_id) = (copy @brides[bride], copy @bride_ids[bride], copy @gown_ids[gown])
  plan = @fitter.send(Server.workroom.plan(gown_id))
  is_signed_in = her.post_call(Server.account.my_name()).status() != 401
  if step.is_a_brides() and not is_signed_in { return false }
  her_places = if is_signed_in { own_places(her) } else { List<OwnPlace>() }
  place = her_places.first_where(it => it.gown_id == gown_id)
    else OwnPlace { gown_id, stage: :invited, wedding: day(0), hem: 150 }
  reply = match step {
    :save(details) => {
      typed = fitting(details.day, details.hem, details.waist)
      her.post_call(Server.wedding.save(Edit.of(her.send(Server.wedding.details()), some(typed))))
    }
    :remove_details => her.post_call(Server.removal.remove_details())
    :tick(is_loved) => her.post_call(Server.gallery.set_loved(gown_id, is_loved))
    :accept => her.post_call(Server.places.accept(Seen.of(place)))
    :leave => her.post_call(Server.places.leave(Seen.of(place)))
    :invite => @fitter.post_call(Server.invitations.invite(Seen.of(plan.proposal)))
    :cut(length) => {
      preview = Server.cuts.preview_cut(gown_id, length)
      if @fitter.post_call(preview).status() == 200 {
        @fitter.send(Server.cuts.record_cut(@fitter.send(preview)))
        return true
      }

      // A cut whose preview is refused can't be recorded either, whatever the page sends.
      uninvited = @bride_ids.map(it => NamedBride { id: it, name: "" })
      from = Length.of(plan.length_now) else panic("that's not a length")
      @fitter.post_call(Server.cuts.record_cut(Cut { gown_id, from, to: length, uninvited }))
    }
    :set_aside(true) => @fitter.post_call(Server.invitations.set_aside(gown_id, id))
    :set_aside(false) => @fitter.post_call(Server.invitations.put_back(gown_id, id))
    :disable(is_disabled) => {
      @fitter.send(Server.people.set_disabled(id, is_disabled))
      if not is_disabled { @sign_in_afresh() }
      return true
    }
    :release => @fitter.post_call(Server.hold.release(gown_id, id))
    :set_cleaning(days) => {
      var listing = copy plan.listing
      listing.sizing.cleaning_days = days
      @fitter.post_call(Server.gowns.update(gown_id, Edit.of(plan.listing, listing)))
    }
    :retire(is_retired) => @fitter.post_call(Server.gowns.set_retired(gown_id, is_retired))
    :wait_days(days) => {
      wait(24h * days)
      @sign_in_afresh()
      return true
    }
    :crash => {
      kill()
      start([])
      return true
    }
    :request(request_step) => return @apply_to_request(request_step, bride, gown)
  }

  expect reply.status() is 200 | 400 | 404
  reply.status() == 200
}

// If she has no request, these answer a made-up one.
fn Cast.apply_to_request(self, step: RequestStep, bride: Int, gown: Int) -> Bool {
  (her, made_up) = (@brides[bride], Asked { wedding: day(0), hem: 150 })
  listed = @fitter.send(Server.answers.open_requests()).filter(it => it.name == names[bride])
  question = listed.first()?.question
    else Question { bride_id: @bride_ids[bride], request_id: "", asked: made_up }
  own = OwnRequest { asked: question.asked, offered: listed.first()?.offered }
  reply = match step {
    :ask(asked_day, hem) => her.post_call(Server.requests.ask(day(asked_day), hem))
    :withdraw => her.post_call(Server.requests.withdraw(Seen.of(own.asked)))
    :take_offer => {
      taking = Server.requests.take_offer(Seen.of(own))
      if own.offered is not none { return her.send(taking) }
      her.post_call(taking)
    }
    :turn_down => her.post_call(Server.requests.turn_down_offer(Seen.of(own)))
    :approve => @fitter.post_call(Server.answers.approve(Seen.of(question), @bride_ids))
    :decline => @fitter.post_call(Server.answers.decline(Seen.of(question)))
    :offer => @fitter.post_call(Server.answers.offer(Seen.of(question), @gown_ids[gown]))
  }

  expect reply.status() is 200 | 400
  reply.status() == 200
}

fn Cast.check_requests(self, model: Model) {
  listed = @fitter.send(Server.answers.open_requests())
  expect listed.map(it => it.name) == model.asks.map(it => names[it.bride])
  for i, ask in model.asks {
    (shown, held) = (listed[i], model.held(ask.bride) else panic("she has a place"))
    expect shown.held == fitting(held.details.day, held.details.hem, held.details.waist)
    expect shown.gown.id == @gown_ids[held.gown]
    expect shown.question.asked == Asked { wedding: day(ask.day), hem: ask.hem }
    expect shown.made == model.askers.count(it => it == ask.bride)
    expect shown.changes == model.changes_of(shown.name)
    uninvited = if shown.verdict is :fits(losers) { some(losers.map(it => it.name)) } else { none }
    expect uninvited == model.in_the_way(ask).map(entries => entries.map(it => names[it.bride]))
    expect shown.other_gowns.map(it => it.id)
      == [0, 1].filter(gown => model.qualifies(ask, gown)).map(gown => @gown_ids[gown])
    expect shown.offered?.id == ask.offered.map(gown => @gown_ids[gown])
    expect @brides[ask.bride].send(Server.requests.mine())
      == OwnRequest { asked: shown.question.asked, offered: shown.offered }
  }
}

// Checks what the fitter is shown of a gown, and returns its sequence.
fn Cast.check_plan(self, model: Model, gown: Int) -> List<Entry> {
  plan = @fitter.send(Server.workroom.plan(@gown_ids[gown]))
  shown = plan.turns.map(turn => Entry {
    bride: if turn.is_unnamed {
      past_bride
    } else {
      names.find(turn.name) else panic("she isn't in the cast")
    },
    gown,
    details: Details {
      day: turn.fitting.wedding.day_number() - day(0).day_number(),
      hem: turn.fitting.hem,
      waist: turn.fitting.waist,
    },
    stage: turn.stage,
  })

  expect model.best_lines(gown).has(shown)
  expect plan.turns.map(it => it.hold) == shown.map(it => model.hold(it))
  for invitation in plan.proposal.to_invite + plan.proposal.to_withdraw {
    expect invitation.changes == model.changes_of(invitation.name)
  }

  for bride in plan.left_out {
    expect bride.changes == model.changes_of(bride.name)
    expect bride.is_set_aside == model.is_set_aside(bride.name, gown)
  }

  for turn in plan.turns {
    expect turn.changes == model.changes_of(turn.name)
    expect turn.is_set_aside == model.is_set_aside(turn.name, gown)
  }

  expect plan.offered_to.map(it => (it.name, it.could_take, it.is_set_aside)).sorted()
    == model.asks
      .filter(it => it.offered == gown)
      .map(
        it => (names[it.bride], model.qualifies(it, gown), model.set_aside.has((it.bride, gown)))
      )
      .sorted()
  due = model.due_cut(gown, shown)
  expect plan.turns.map(it => it.is_cut_due) == shown.map(it => due == it)
  expect plan.length_now == model.dresses[gown].cloth
  expect @fitter.send(Server.workroom.plans())[gown] == plan
  shown
}

// A cut's confirmation names just the brides who would lose by it, and is refused without any one.
fn Cast.check_confirmation(self, model: Model, gown: Int, length: Int) {
  var after = copy model
  if not after.apply(:cut(length), 0, gown, []) { return }
  cut = @fitter.send(Server.cuts.preview_cut(@gown_ids[gown], length))
  for bride, name in names {
    loses = model.is_promised(bride, gown) and not after.is_promised(bride, gown)
    expect (cut.uninvited + cut.losing_offers).any(it => it.name == name) == loses
    if not loses { continue }
    var without_her = copy cut
    without_her.uninvited.retain(it => it.name != name)
    without_her.losing_offers.retain(it => it.name != name)
    expect @fitter.post_call(Server.cuts.record_cut(without_her)).status() == 400
  }
}

fn Cast.check_history(self, model: Model, bride: Int) {
  all = model.earlier(bride).map(it => (day(it.day), it.hem))
  shown = @fitter.send(Server.brides.earlier_entries(@bride_ids[bride]))
  expect shown.map(it => (it.wedding, Int(it.hem))) == all[..min(5, all.size)]
}

fn Cast.check_brides_list(self, model: Model) {
  expect @fitter.send(Server.brides.list())
      .map(it => (it.name, it.wedding, it.hem, it.waist))
      .sorted_by(it => it.0[..])
    == model.details
      .map((bride, hers) => (names[bride], day(hers.day), hers.hem, hers.waist))
      .sorted_by(it => it.0[..])
}

fn Cast.check_gallery(self, model: Model, bride: Int) {
  if model.days_disabled.has(bride) { return }
  if model.ask_of(bride) is none { expect @brides[bride].send(Server.requests.mine()) is none }
  cards = @brides[bride].send(Server.gallery.list())
  for gown, dress in model.dresses {
    found = cards.first_where(it => it.id == @gown_ids[gown])
    expect (found is none) == (dress.is_retired and not model.ticks.has((bride, gown)))
    card = found else continue
    expect @brides[bride].send(Server.gallery.one(card.id)) == card
    line = model.line(gown)
    hers = line.last_where(it => it.bride == bride)
    expect card.is_loved == model.ticks.has((bride, gown))
    expect card.own_place.map(it => (it.stage, it.wedding, it.hem))
      == hers.map(it => (it.stage, day(it.details.day), it.details.hem))
    expect card.sharing.brides == line.count(it => it.stage != :invited)
  }
}

// A bride is mailed just when she gains or loses a place by someone else's doing, or is disabled
// while she holds one, or is answered, or loses an offer to a cut. The fitter is mailed each
// request.
fn check_mail(since: Checkpoint, step: Step, before: Model, after: Model, answered: Int?) {
  wait(2s)
  needs_no_telling = step.is_a_brides() or step is :wait_days(_)
  for bride, name in names {
    has_changed =
      [0, 1].any(gown => (before.place(bride, gown) is none) != (after.place(bride, gown) is none))
    is_at_risk = after.days_disabled.has(bride)
      and not before.days_disabled.has(bride)
      and after.entries.any(it => it.bride == bride and it.stage == :accepted)
    loses_offer = step is :cut(_) and before.ask_of(bride) != after.ask_of(bride)
    is_told =
      is_at_risk or answered == bride or loses_offer or (has_changed and not needs_no_telling)
    sent = since.outgoing_calls("MAIL {name}@example.com").size
    expect (step, sent) == (step, if is_told { 1 } else { 0 })
  }

  expect since.outgoing_calls("MAIL admin@").size == after.askers.size - before.askers.size
}

// Weddings are close and hems are few, so that brides often get in each other's way.
fn draw_details(edit draws: random.Rng, today: Int) -> Details {
  Details { day: today + draws.below(5), hem: 148 + draws.below(3), waist: 70 + draws.below(8) }
}

fn draw_step(edit draws: random.Rng, model: Model, bride: Int) -> Step {
  fresh = draw_details(edit draws, model.today)
  saved = model.details.get(bride) else return :save(fresh)
  match draws.below(26) {
    0..=1 => :save(fresh)
    2..=4 =>
      :save(if saved.day < model.today { fresh } else { Details { ..saved, waist: fresh.waist } })
    5..=6 => :tick(draws.below(3) > 0)
    7..=10 => :invite
    11..=14 => :accept
    15 => :leave
    16 => :cut(148 + draws.below(7))
    17 => :set_aside(draws.below(2) == 0)
    18 => :release
    19 => :set_cleaning(1 + draws.below(3))
    20 => :retire(draws.below(3) == 0)
    21..=22 => :wait_days(1)
    23 => :disable(draws.below(2) == 0)
    24 => :remove_details
    else => :crash
  }
}

fn take_step(edit cast: Cast, edit model: Model, step: Step, bride: Int, gown: Int) {
  (shown, before, since) = (cast.check_plan(model, gown), copy model, checkpoint())
  if step is :cut(length) { cast.check_confirmation(model, gown, length) }
  (worked, should_work) = (cast.apply(step, bride, gown), model.apply(step, bride, gown, shown))
  expect (step, worked) == (step, should_work)
  is_answer = worked and step is :request(:approve | :decline | :offer)
  check_mail(since, step, before, model, if is_answer { some(bride) } else { none })
  cast.check_requests(model)
  cast.check_history(model, bride)
  cast.check_brides_list(model)
  for each_gown in 0..model.dresses.size { _ = cast.check_plan(model, each_gown) }
  for each_bride in 0..names.size { cast.check_gallery(model, each_bride) }
}

// The shop is in Hawaii, where it's a day earlier than in UTC at every step.
test "the server agrees with a plain model of the shop" (seed: u32) with scenarios {
  set_time_limit(5m)
  play_in_zone("HST10", () => {
    var draws = random.new(seed), cast = gather_cast(), model = Model { today: -1 }
    for gown in 0..2 {
      take_step(edit cast, edit model, :set_cleaning(1 + gown), 0, gown)
      for bride in 0..names.size { take_step(edit cast, edit model, :tick(true), bride, gown) }
    }

    for _ in 0..60 {
      (bride, gown) = (draws.below(names.size), draws.below(2))
      step = draw_step(edit draws, model, bride)
      take_step(edit cast, edit model, step, bride, gown)
    }
  })
}

// Above, every wedding is over before a place could be released. Here they're two weeks off or
// more, and the steps are about one bride who has accepted.
test "the server agrees with the model on when a place can be released" (seed: u32) with scenarios {
  set_time_limit(5m)
  play_in_zone("HST10", () => {
    var draws = random.new(seed), cast = gather_cast(), model = Model { today: -1 }
    hers = Details { day: 12 + draws.below(4) + 14 * draws.below(2), hem: 150, waist: 70 }
    opening: List<Step> = [:save(hers), :tick(true), :invite, :accept, :disable(true)]
    for step in opening { take_step(edit cast, edit model, step, 0, 0) }

    for _ in 0..8 {
      step: Step = match draws.below(8) {
        0 => :disable(false)
        1..=2 => :disable(true)
        3..=4 => :wait_days(13)
        5..=6 => :wait_days(1)
        else => :crash
      }

      take_step(edit cast, edit model, step, 0, 0)
      take_step(edit cast, edit model, :release, 0, 0)
    }
  })
}

// Above, nobody asks for a change. Here every bride starts with details and most with a place, and
// the usual steps come between those about requests.
test "the server agrees with the model on requests" (seed: u32) with scenarios {
  set_time_limit(5m)
  play_in_zone("HST10", () => {
    var draws = random.new(seed), cast = gather_cast(), model = Model { today: -1 }
    for gown in 0..2 {
      take_step(edit cast, edit model, :set_cleaning(1 + gown), 0, gown)
    }

    for bride in 0..names.size {
      details = Details { day: 2 * bride, hem: 150 - bride / 2, waist: 70 }
      gown = draws.below(2)
      var opening: List<Step> = [:save(details), :tick(true), :invite]
      if draws.below(3) > 0 { opening.push(:accept) }
      for step in opening { take_step(edit cast, edit model, step, bride, gown) }
      take_step(edit cast, edit model, :tick(true), bride, 1 - gown)
    }

    for _ in 0..30 {
      bride = draws.below(names.size)
      gown = model.held(bride).map(it => 1 - it.gown) else draws.below(2)
      if draws.below(3) == 0 {
        take_step(edit cast, edit model, draw_step(edit draws, model, bride), bride, draws.below(2))
      } else {
        take_step(
          edit cast,
          edit model,
          :request(draw_request_step(edit draws, model, bride)),
          bride,
          gown,
        )
      }
    }
  })
}

// Above, few gowns are cut while they're offered. Here one bride holds the first gown, and the
// others, who hold the second, are offered it between its cuts and the usual steps.
test "the server agrees with the model on cutting a gown that has been offered" (seed: u32)
    with scenarios {
  set_time_limit(5m)
  play_in_zone("HST10", () => {
    var draws = random.new(seed), cast = gather_cast(), model = Model { today: -1 }
    for bride in 0..3 {
      gown = min(bride, 1)
      details = Details { day: 10 + 7 * bride, hem: 148, waist: 70 }
      opening: List<Step> = [:save(details), :tick(true), :invite, :accept]
      for step in opening { take_step(edit cast, edit model, step, bride, gown) }
      if gown == 1 { take_step(edit cast, edit model, :tick(true), bride, 0) }
    }

    for _ in 0..5 {
      bride = 1 + draws.below(2)
      cloth = model.dresses[0].cloth
      asking: RequestStep = if draws.below(4) == 0 {
        :ask(20, 147)
      } else {
        :ask(2, cloth - draws.below(3))
      }

      var round: List<Step> = [:request(asking), :request(:offer)]
      if draws.below(3) == 0 { round.push(draw_step(edit draws, model, bride)) }
      if draws.below(3) > 0 { round.push(:cut(cloth - 1 - draws.below(2))) }
      for step in round { take_step(edit cast, edit model, step, bride, 0) }
    }
  })
}

// Above, few brides remove their details after a wedding. Here two marry in the first days, whether
// or not they've accepted, and the usual steps come between removals.
test "the server agrees with the model on removing details" (seed: u32) with scenarios {
  set_time_limit(5m)
  play_in_zone("HST10", () => {
    var draws = random.new(seed), cast = gather_cast(), model = Model { today: -1 }
    take_step(edit cast, edit model, :set_cleaning(2), 0, 0)
    for bride in 0..3 {
      details = Details { day: 2 * bride - 1, hem: 150 - bride, waist: 70 }
      var opening: List<Step> = [:save(details), :tick(true), :invite]
      if draws.below(4) > 0 { opening.push(:accept) }
      for step in opening { take_step(edit cast, edit model, step, bride, 0) }
    }

    for _ in 0..16 {
      bride = draws.below(3)
      step: Step = match draws.below(5) {
        0 => :wait_days(1)
        1..=2 => :remove_details
        else => draw_step(edit draws, model, bride)
      }

      take_step(edit cast, edit model, step, bride, 0)
    }
  })
}

// Most of these suit the stage that her request is at.
fn draw_request_step(edit draws: random.Rng, model: Model, bride: Int) -> RequestStep {
  asking: RequestStep = :ask(model.today - 1 + draws.below(10), 148 + draws.below(4))
  any_step: List<RequestStep> = [
    asking,
    :withdraw,
    :take_offer,
    :turn_down,
    :approve,
    :decline,
    :offer,
  ]
  if draws.below(4) == 0 { return any_step[draws.below(any_step.size)] }
  hers = model.ask_of(bride) else return asking
  if hers.offered is not none { return :take_offer }
  if draws.below(2) == 0 { :approve } else { :offer }
}
