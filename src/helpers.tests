// What the tests share: a shop, what its fitter and its brides do, and the scenes that they start
// from. The helpers for accounts are in account.tests and people.tests.
import calls { Edit, ExportCall, Seen }
import tasks
import test_tabs { BrowserTab }
import server/scenarios { Checkpoint, Reply, TestClient, last_as_reply, wait }
import ../share/sizes { Length, Sizing, Waist }
import ./account { joined, signed_in }
import ./answers { OpenRequest }
import ./asking { Asked, OwnRequest }
import ./cuts { Cut }
import ./dates { day, june_12, may_1, september_4 }
import ./fit { Fitting }
import ./gallery
import ./gowns { Listing }
import ./invitations
import ./people { id_of }
import ./places { OwnPlace }
import ./removal
import ./wedding
import ./workroom { GownPlan }

// ## Sizes

// A gown starts with these sizes, unless it's Iris or a twin of hers.
pub const usual_sizing = Sizing { length: 155, min_waist: 64, max_waist: 76, cleaning_days: 7 }

pub fn listing(name: Str) -> Listing { Listing { name, description: "", sizing: usual_sizing } }

pub fn fitting(wedding_day: Int, hem: Length, waist: Waist = 70) -> Fitting {
  Fitting { wedding: day(wedding_day), hem, waist }
}

// ## Setting a scene

// Most scenes have a fitter and one gown.
pub data Shop { fitter: TestClient, gown_id: Text }

pub fn open_shop(gown_name: Str = "Odette") -> Shop {
  fitter = signed_in("admin")
  Shop { gown_id: add_gown(fitter, gown_name), fitter }
}

pub fn add_gown(fitter: TestClient, name: Str) -> Text {
  fitter.send(Server.gowns.add(listing(name)))
}

// Lists another gown with this one's sizes.
pub fn Shop.twin(self, name: Str) -> Shop {
  Shop { ..self, gown_id: @fitter.send(Server.gowns.add(Listing { ..@plan().listing, name })) }
}

// A bride joins, enters her details and ticks the gown.
pub fn Shop.admirer(self, name: Str, wedding_day: Int, hem: Int, waist: Int = 70) -> TestClient {
  bride = joined(name)
  save_details(bride, fitting(wedding_day, hem, waist))
  tick(bride, self)
  bride
}

// A bride joins, is invited to the gown, and accepts.
pub fn Shop.holder(self, name: Str, wedding_day: Int, hem: Int) -> TestClient {
  bride = @admirer(name, wedding_day, hem)
  @invite()
  accept_first(bride)
  bride
}

// Returns a shop whose gown is Iris, and Ann, who has accepted it for 12 June at 146 cm.
pub fn iris_and_ann() -> (Shop, TestClient) {
  fitter = signed_in("admin")
  sizing = Sizing { length: 155, min_waist: 66, max_waist: 74, cleaning_days: 7 }
  iris = Listing { name: "Iris", description: "", sizing }
  shop = Shop { gown_id: fitter.send(Server.gowns.add(iris)), fitter }
  ann = shop.holder("Ann", june_12, 146)
  (shop, ann)
}

pub data Iris { shop: Shop, bea: TestClient, ann: TestClient, cy: TestClient }

// Bea (1 May, 150 cm), Ann (12 June, 146) and Cy (4 September, 140) have accepted Iris, and have
// had their mail.
pub fn iris_with_three() -> Iris {
  (shop, ann) = iris_and_ann()
  (bea, cy) = (shop.holder("Bea", may_1, 150), shop.holder("Cy", september_4, 140))
  wait(20s)
  Iris { shop, bea, ann, cy }
}

// ## What the fitter sees

pub fn Shop.plan(self) -> GownPlan { @fitter.send(Server.workroom.plan(@gown_id)) }
pub fn Shop.sequence(self) -> List<Text> { @plan().turns.map(it => "{it.name} {it.stage.name}") }
pub fn Shop.cut_due_for(self) -> Text? { copy @plan().turns.first_where(it => it.is_cut_due)?.name }

pub fn Shop.left_out(self) -> List<Text> {
  @plan().left_out.map(it => "{it.name}: {it.reason else "no other reason"}")
}

pub fn Shop.requests(self) -> List<OpenRequest> { @fitter.send(Server.answers.open_requests()) }

pub fn Shop.request_of(self, name: Str) -> OpenRequest {
  copy (@requests().first_where(it => it.name == name) else panic("she has no open request"))
}

pub fn Shop.open_sequence(self) -> BrowserTab { @fitter.open_tab("/gowns/{@gown_id}/sequence") }

// ## What the fitter does

pub fn Shop.invite(self) {
  @fitter.send(Server.invitations.invite(Seen.of(@plan().proposal)))
}

pub fn Shop.retire(self) { @fitter.send(Server.gowns.set_retired(@gown_id, true)) }

pub fn Shop.set_aside(self, name: Str) {
  @fitter.send(Server.invitations.set_aside(@gown_id, id_of(@fitter, name)))
}

pub fn Shop.set_disabled(self, name: Str, is_disabled: Bool) {
  @fitter.send(Server.people.set_disabled(id_of(@fitter, name), is_disabled))
}

pub fn Shop.preview_cut(self, length: Int) -> Cut {
  @fitter.send(Server.cuts.preview_cut(@gown_id, length))
}

pub fn Shop.cut_to(self, length: Int) { @fitter.send(Server.cuts.record_cut(@preview_cut(length))) }

pub fn Shop.approve(self, request: OpenRequest) {
  @fitter.send(Server.answers.approve(Seen.of(request.question), []))
}

pub fn Shop.decline(self, request: OpenRequest) {
  @fitter.send(Server.answers.decline(Seen.of(request.question)))
}

pub fn Shop.offer(self, request: OpenRequest, gown_id: Str) {
  @fitter.send(Server.answers.offer(Seen.of(request.question), gown_id))
}

// Answers a bride's open request with the offer of this gown.
pub fn Shop.offer_to(self, name: Str) { @offer(@request_of(name), @gown_id) }

// ## What a bride sees

pub fn own_places(bride: TestClient) -> List<OwnPlace> {
  bride.send(Server.gallery.list()).filter_map(gown => copy gown.own_place)
}

pub fn asked_by(bride: TestClient) -> Asked? { copy bride.send(Server.asking.mine())?.asked }

pub fn offered_to(bride: TestClient) -> Text? {
  copy bride.send(Server.asking.mine())?.offered?.name
}

pub fn seen_request(bride: TestClient) -> Seen<OwnRequest> {
  Seen.of(bride.send(Server.asking.mine()) else panic("she hasn't asked"))
}

pub fn only_mail_to(name: Str, since: Checkpoint) -> Text {
  wait(20s)
  sent = since.outgoing_calls("MAIL {name}@example.com")
  expect sent.size == 1
  copy last_as_reply(sent).body
}

// ## What a bride does

pub fn save_details(bride: TestClient, details: Fitting) {
  saved = bride.send(Server.wedding.details())
  _ = bride.send(Server.wedding.save(Edit.of(saved, some(details))))
}

pub fn remove_details_of(bride: TestClient) { bride.send(Server.removal.remove_details()) }

pub fn tick(bride: TestClient, gown: Shop) {
  bride.send(Server.gallery.set_loved(gown.gown_id, true))
}

pub fn untick(bride: TestClient, gown: Shop) {
  bride.send(Server.gallery.set_loved(gown.gown_id, false))
}

pub fn accept_first(bride: TestClient) {
  bride.send(Server.places.accept(Seen.of(own_places(bride)[0])))
}

pub fn leave_first(bride: TestClient) {
  bride.send(Server.places.leave(Seen.of(own_places(bride)[0])))
}

pub fn ask_for(bride: TestClient, wedding_day: Int, hem: Length) {
  bride.send(Server.asking.ask(day(wedding_day), hem))
}

// The form has to be open.
pub fn type_request(tab: BrowserTab, wedding_day: Int, hem: Int) {
  tab.type("New date", "{day(wedding_day)}")
  tab.type("New hem (cm)", "{hem}")
  tab.click("Ask the fitter")
}

pub fn withdraw_request(bride: TestClient) {
  bride.send(Server.asking.withdraw(Seen.of(asked_by(bride) else panic("she hasn't asked"))))
}

// ## Races

// Makes two calls at the same moment, and returns their replies. The simulation tries them in
// several orders.
pub fn race<A: Owned, B: Owned>(
  first: (TestClient, ExportCall<A>),
  second: (TestClient, ExportCall<B>),
) -> List<Reply> {
  simulate(only: [], () => tasks.map_index(2, i => {
    if i == 0 { first.0.post_call(first.1) } else { second.0.post_call(second.1) }
  }))
}

// Expects exactly one call of a race to have succeeded, and returns whether that's the first.
pub fn first_won(replies: [Reply]) -> Bool {
  expect replies.count(reply => reply.status() == 200) == 1
  replies[0].status() == 200
}
