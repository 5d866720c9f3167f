import calls { Edit, Seen }
import server/access_test { Customer }
import server/scenarios { Reply, TestClient, anonymous, checkpoint, wait }
import server/two_worlds
import ./account { joined, mailed_code, signed_in }
import ./asking
import ./dates { day }
import ./helpers {
  Shop, accept_first, ask_for, asked_by, fitting, leave_first, open_shop, own_places,
  remove_details_of, save_details, seen_request, tick, withdraw_request,
}
import ./main { play }
import ./people { invited }
import ./photos { picture }
import ./wedding

// This fails if a user can see or change what's another's, or use what's only for staff. It finds
// each export by itself. The gowns are meant for everyone.
test "each route keeps users apart" with scenarios {
  set_time_limit(5m)
  access_test.run(play, set_up_users, [
    :shared("/_calls/account/join"),
    :shared("/_calls/reset/*"),
    :shared("/_calls/gallery/*"),
    :shared("/photos/*"),
    :shared_input("/_calls/places/*", "gown_id"),
  ])
}

// The test above lets a `:shared` route send anything. This one plays a scene twice, changing only
// a secret, and fails if any route then sends an outsider something different.
test "only staff can tell what a member's email address is" with scenarios {
  set_time_limit(5m)
  two_worlds.run(play, worlds => {
    (admin, (bo, _)) = (signed_in("admin"), invited("bo"))
    _ = worlds.secretly_either(
      owner: admin,
      outsiders: [bo, anonymous()],
      () => admin.post_call(Server.people.invite("Ann", "ann@example.com", :bride)),
      () => admin.post_call(Server.people.invite("Ann", "amy@example.com", :bride)),
    )
  })
}

// Bo wears the gown right after Ann, so nobody is better placed to find out.
test "no bride can tell another's measurements, even once the gown is cut or worn" with scenarios {
  set_time_limit(5m)
  days_later = each(0, 2)
  two_worlds.run(play, worlds => {
    (shop, ann) = (open_shop(), joined("Ann"))
    (bo, cy) = (shop.admirer("Bo", 20, 140), joined("Cy"))
    _ = worlds.secretly_either(
      owner: ann,
      outsiders: [bo, cy, anonymous()],
      () => ann.post_call(Server.wedding.save(Edit.of(none, some(fitting(1, 150, 66))))),
      () => ann.post_call(Server.wedding.save(Edit.of(none, some(fitting(1, 144, 74))))),
    )

    tick(ann, shop)
    shop.invite()
    for bride in [copy ann, copy bo] { accept_first(bride) }
    shop.cut_to(shop.plan().turns[0].fitting.hem)
    wait(24h * days_later)

    // This hem would suit the gown after one of Ann's, and not after the other.
    save_details(cy, fitting(10, 147))
    expect save_details(bo, fitting(20, 147)) fails _
  })
}

// Eve ends with the same details in both worlds, but has changed them in only one.
test "no bride can tell another's earlier dates and hems, or how often she changed them"
    with scenarios {
  set_time_limit(5m)
  two_worlds.run(play, worlds => {
    shop = open_shop()
    (ann, eve) = (shop.holder("Ann", 10, 146), shop.admirer("Eve", 30, 146))
    _ = worlds.secretly(owner: shop.fitter, outsiders: [ann, anonymous()], () => {
      save_details(eve, fitting(37, 148))
      eve.post_call(Server.wedding.save(Edit.of(some(fitting(37, 148)), some(fitting(30, 146)))))
    })

    shop.invite()
    accept_first(eve)
  })
}

// Ann's turn stays the same, since Bo is told her own.
test "no bride can tell that another has asked for a change, or been given it" with scenarios {
  set_time_limit(5m)
  is_approved = each(false, true)
  two_worlds.run(play, worlds => {
    shop = open_shop()
    (ann, bo) = (shop.holder("Ann", 10, 146), shop.holder("Bo", 30, 140))
    _ = worlds.secretly(owner: shop.fitter, outsiders: [bo, anonymous()], () => {
      reply = ann.post_call(Server.asking.ask(day(17), 145))
      if is_approved { shop.approve(shop.request_of("Ann")) }
      reply
    })

    ask_for(bo, 20, 140)
    expect asked_by(bo) is not none
  })
}

// Each of Bo's requests fits after one of Ann's weddings, and not after the other.
test "a bride can't tell whether her request fits" with scenarios {
  set_time_limit(5m)
  two_worlds.run(play, worlds => {
    (shop, ann) = (open_shop(), joined("Ann"))
    bo = shop.admirer("Bo", 20, 140)
    _ = worlds.secretly_either(
      owner: ann,
      outsiders: [bo, anonymous()],
      () => ann.post_call(Server.wedding.save(Edit.of(none, some(fitting(1, 150))))),
      () => ann.post_call(Server.wedding.save(Edit.of(none, some(fitting(8, 144))))),
    )

    tick(ann, shop)
    shop.invite()
    for bride in [ann, copy bo] { accept_first(bride) }
    ask_for(bo, 10, 140)
    withdraw_request(bo)
    ask_for(bo, 20, 147)
  })
}

// One of her names sorts before Bo's and Cy's, and the other after them.
test "no bride can tell another's name" with scenarios {
  set_time_limit(5m)
  days_later = each(0, 2)
  two_worlds.run(play, worlds => {
    shop = open_shop()
    (bo, cy, since) = (shop.admirer("Bo", 20, 140), joined("Cy"), checkpoint())
    _ = join_as_ann("Ann", none)
    code = mailed_code("Ann", since)
    _ = worlds.secretly_either(
      owner: shop.fitter,
      outsiders: [bo, cy, anonymous()],
      () => join_as_ann("Ann", code),
      () => join_as_ann("Zenobia", code),
    )

    ann = signed_in("Ann")
    save_details(ann, fitting(1, 150))
    share_gown(shop, ann, bo, cy)
    wait(24h * days_later)
  })
}

fn join_as_ann(name: Str, code: Text?) -> Reply {
  anonymous().post_call(Server.account.join(name, "ann@example.com", "a-password", code))
}

// Bo is told her turn, so both of Ann's dates are before hers. After two days Ann is married in
// one world only, and after nine in both.
test "no bride can tell another's wedding date, even by watching it pass" with scenarios {
  set_time_limit(5m)
  days_later = each(0, 2, 9)
  two_worlds.run(play, worlds => {
    (shop, ann) = (open_shop(), joined("Ann"))
    (bo, cy) = (shop.admirer("Bo", 20, 140), joined("Cy"))
    _ = worlds.secretly_either(
      owner: ann,
      outsiders: [bo, cy, anonymous()],
      () => ann.post_call(Server.wedding.save(Edit.of(none, some(fitting(1, 150))))),
      () => ann.post_call(Server.wedding.save(Edit.of(none, some(fitting(8, 150))))),
    )

    share_gown(shop, ann, bo, cy)
    wait(24h * days_later)
  })
}

// Ann and Bo take places in the gown. Bo and Cy look at it after each step, and then try for a
// date that leaves time to clean it if Ann marries on day 1, and not if she does on day 8.
fn share_gown(shop: Shop, ann: TestClient, bo: TestClient, cy: TestClient) {
  tick(ann, shop)
  expect own_places(bo).is_empty() and own_places(cy).is_empty()
  shop.invite()
  expect own_places(bo).size == 1 and own_places(cy).is_empty()
  accept_first(ann)
  accept_first(bo)

  save_details(cy, fitting(10, 140))
  tick(cy, shop)
  expect save_details(bo, fitting(10, 140)) fails _
}

// List what a lower role may use after `except`, so that a route that's added later is refused too.
const only_for_admins = """
  /_calls/people/* except /_calls/people/list /_calls/people/invite /_calls/people/withdraw
  /_calls/people/set_disabled
  """

// This is called for each of two users, on one server. If the test can't make an export work, it
// prints a line to add here, and a release waits for that.
fn set_up_users(name: Str) -> Customer {
  (user, signed_out, admin) = (joined(name), joined("old-{name}"), signed_in("admin"))
  expect signed_out.post("/_calls/sign_out", "").status() == 204
  ((clerk, _), (leaver, leaver_id)) =
    (invited("clerk-{name}", :fitter), invited("left-{name}", :fitter))
  save_details(user, fitting(23, 150))
  remove_details_of(user)
  save_details(user, fitting(30, 150))
  (first, second) = (open_shop("First"), open_shop("Second"))
  first.fitter.send(Server.photos.set(first.gown_id, picture()))
  for shop in [copy first, copy second] {
    tick(user, shop)
    shop.invite()
  }

  leave_first(user)
  accept_first(user)
  ask_for(user, 37, 149)
  tick(user, first)
  first.offer_to(name)
  user.send(Server.asking.turn_down_offer(seen_request(user)))
  first.offer_to(name)
  expect user.send(Server.asking.take_offer(seen_request(user)))
  ask_for(user, 44, 149)
  tick(user, second)
  second.offer_to(name)
  Customer {
    people: [user],
    staff: [copy admin, copy clerk],  // They may see every user's data.
    staff_only: [
      "/_calls/people/*", "/_calls/brides/*", "/_calls/gowns/*", "/_calls/invitations/*",
      "/_calls/cuts/*", "/_calls/hold/*", "/_calls/photos/*", "/_calls/workroom/*",
      "/_calls/answers/*",
    ],
    refused: [(signed_out, "/_calls/account/my_name"), (clerk, only_for_admins)],
    leavers: [(leaver, admin.new_call(Server.people.set_disabled(leaver_id, true)))],
  }
}
