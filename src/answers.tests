import tasks
import test_tabs { BrowserTab, css }
import server/scenarios { TestClient, checkpoint, kill, start, wait }
import ./dates { august_7, day, july_10, june_12, june_19, october_2, september_11, september_4 }
import ./gallery
import ./helpers {
  Iris, Shop, accept_first, ask_for, asked_by, first_won, fitting, iris_and_ann, iris_with_three,
  offered_to, only_mail_to, own_places, race, save_details, seen_request, tick, type_request,
  untick, withdraw_request,
}
import ./main { play }
import ./people { invited }
import ./places { OwnPlace }
import ./wedding

test "the fitter is told which of a bride's requests fit, and the bride isn't"
    with scenarios, test_tabs {
  too_long = "By her wedding it will have been cut shorter, for"
  cases: List<(Int, Int, Text?)> = [
    (june_12 + 2, 146, none),
    (september_4 - 7, 146, none),
    (june_12, 150, none),
    (september_11, 140, none),
    (september_4 - 6, 146, "There's no time to clean it between her wedding and Cy's."),
    (june_12, 151, "{too_long} Bea."),
    (june_12, 139, "Cutting it for her would leave it too short for Cy."),
    (september_11, 141, "{too_long} Cy."),
  ]

  play(() => {
    Iris { shop, ann, cy, .. } = iris_with_three()
    tab = ann.open_tab("/wedding")
    var pages = Set<Text>()
    for i, (wedding_day, hem, obstacle) in cases {
      tab.click(if i == 0 { "Ask for a new date or hem" } else { "Change my request" })
      type_request(tab, wedding_day, hem)
      expected: Verdict = if obstacle is some(why) {
        :does_not_fit("It doesn't fit. {why}")
      } else {
        :fits([])
      }

      expect shop.requests().map(it => (it.verdict, it.made)) == [(expected, i + 1)]
      pages.add(tab.screen().replace(tab.texts(css(".request p"))[0], ""))
    }

    expect pages.size == 1
    workroom = shop.fitter.open_tab("/")
    expect workroom.texts(css(".requests small"))
      == ["Iris · 8 requests in all", "There's no other gown to offer."]
    expect workroom.texts(css(".requests dd"))
      == ["Jun 12, 2027 · hem 146 cm", "Sep 11, 2027 · hem 141 cm"]
    expect workroom.texts(css(".verdict")) == ["It doesn't fit. {too_long} Cy."]
    expect workroom.is_disabled("Approve Ann's request")
    expect shop.approve(shop.request_of("Ann")) fails e and e.message.contains("for Cy.")

    since = checkpoint()
    workroom.click("Decline Ann's request")
    workroom.click("Yes, decline")
    expect only_mail_to("Ann", since).lines()[0]
      == "We're sorry, but the fitter has declined your request. Iris is still held for you as it was:"
    expect workroom.count(css(".requests")) == 0 and asked_by(ann) is none
    anns = copy shop.plan().turns[1]
    expect (anns.fitting, anns.changes.count) == (fitting(june_12, 146), 0)
      and anns.stage is :accepted

    ask_for(ann, september_11, 140)
    shop.approve(shop.request_of("Ann"))
    expect ann.open_tab("/wedding").is_visible("You're bride 3 of 3 so far.")
    expect cy.open_tab("/wedding").is_visible("You're bride 2 of 3 so far.")
  })
}

test "requests are listed oldest first, and one that's replaced goes to the end" with scenarios {
  play(() => {
    Iris { shop, bea, ann, cy } = iris_with_three()
    for bride in [copy cy, ann, bea] { ask_for(bride, august_7, 146) }
    expect shop.requests().map(it => it.name) == ["Cy", "Ann", "Bea"]
    ask_for(cy, august_7, 146)
    expect shop.requests().map(it => it.name) == ["Ann", "Bea", "Cy"]
  })
}

test "a request that has been replaced or has ended can't be answered" with scenarios {
  what_happens = each("replaced", "repeated", "withdrawn", "lapsed")
  play(() => {
    (shop, ann) = iris_and_ann()
    rose = shop.twin("Rose")
    tick(ann, rose)
    ask_for(ann, 0, 146)
    stale = shop.request_of("Ann")
    match what_happens {
      "replaced" => ask_for(ann, june_19, 146)
      "repeated" => ask_for(ann, 0, 146)
      "withdrawn" => withdraw_request(ann)
      else => wait(24h)
    }

    (left, is_open) = (shop.requests(), what_happens is "replaced" | "repeated")
    why = if is_open { "replaced her request" } else { "no longer open" }
    expect shop.approve(stale) fails e and e.message.contains(why)
    expect shop.offer(stale, rose.gown_id) fails e and e.message.contains(why)
    expect shop.decline(stale) fails e and e.message.contains(why)
    expect shop.requests() == left and left.size == if is_open { 1 } else { 0 }
    expect own_places(ann).map(it => (it.stage, it.wedding)) == [(:accepted, day(june_12))]
  })
}

test "an approval changes a bride's details and her place together, even after a restart"
    with scenarios, test_tabs {
  play(() => {
    Iris { shop, bea, ann, cy } = iris_with_three()
    others_see = [bea.send(Server.gallery.list()), cy.send(Server.gallery.list())]
    ask_for(ann, june_19, 145)
    approving = Server.answers.approve(Seen.of(shop.request_of("Ann").question), [])
    for bride in [copy ann, copy bea] {
      expect bride.send(approving) fails e and e.kind is :forbidden
    }

    wait(20s)
    kill()
    start([])

    (tab, since) = (shop.fitter.open_tab("/"), checkpoint())
    expect tab.texts(css(".verdict")) == ["It fits."]
    tab.click("Approve Ann's request")
    expect only_mail_to("Ann", since).lines()[0]
      == "The fitter has approved your request, and Iris is now held for you as you asked:"
    expect since.outgoing_calls("MAIL").size == 1 and tab.count(css(".requests")) == 0
    expect ann.send(Server.wedding.details()) == fitting(june_19, 145) and asked_by(ann) is none
    expect own_places(ann)
      == [OwnPlace { gown_id: shop.gown_id, stage: :accepted, wedding: day(june_19), hem: 145 }]
    expect [bea.send(Server.gallery.list()), cy.send(Server.gallery.list())] == others_see

    tab.click("Iris")
    tab.click("1 change of date or hem")
    expect tab.texts(css(".earlier li")) == ["Was Jun 12, 2027 · hem 146 cm"]
  })
}

test "a request is approved with the waist that she has by then, even in a retired gown"
    with scenarios {
  play(() => {
    (shop, ann) = iris_and_ann()
    ask_for(ann, june_19, 145)
    seen = shop.request_of("Ann")
    save_details(ann, fitting(june_12, 146, 73))
    shop.retire()
    shop.approve(seen)
    expect shop.plan().turns.map(it => (it.fitting, it.changes.count))
      == [(fitting(june_19, 145, 73), 1)]
  })
}

test "an invitation that's in the way is withdrawn once the fitter confirms it, unless it's accepted"
    with scenarios, test_tabs {
  does_di_accept = each(false, true)
  play(() => {
    Iris { shop, ann, .. } = iris_with_three()
    (di, _) = (shop.admirer("Di", july_10, 144), shop.admirer("Eve", august_7, 142))
    shop.invite()
    ask_for(ann, july_10 - 3, 146)
    expect shop.approve(shop.request_of("Ann")) fails e
      and e.message.contains("lose her invitation")
    wait(20s)

    accepting = Server.places.accept(Seen.of(own_places(di)[0]))
    (tab, since) = (shop.fitter.open_tab("/"), checkpoint())
    expect tab.texts(css(".verdict")) == ["It fits, but means withdrawing the invitation to Di."]
    tab.click("Approve Ann's request")
    expect tab.is_visible("Di loses her invitation, and will be told by email.")
    if does_di_accept {
      di.send(accepting)
      wait(15s)
      tab.click("Withdraw and approve")
      why = "It doesn't fit. There's no time to clean it between her wedding and Di's."
      expect tab.texts(css("[role=alert]")).any(it => it.contains(why))
      expect own_places(ann)[0].wedding == day(june_12) and asked_by(ann) is not none
      return
    }

    tab.click("Withdraw and approve")
    expect only_mail_to("Di", since).contains("Iris is no longer open")
    expect di.send(accepting) fails e and e.message.contains("no longer open")
    expect shop.sequence() == ["Bea accepted", "Ann accepted", "Eve invited", "Cy accepted"]
    expect own_places(ann)[0].wedding == day(july_10 - 3) and since.outgoing_calls("MAIL").size == 2
  })
}

test "an approval names every bride who loses an invitation, and leaves each out with the reason"
    with scenarios, test_tabs {
  play(() => {
    (shop, ann) = iris_and_ann()
    _ = (shop.admirer("Cy", september_4, 140), shop.admirer("Di", september_11, 140))
    shop.invite()
    ask_for(ann, october_2, 146)
    tab = shop.fitter.open_tab("/")
    expect tab.texts(css(".verdict"))
      == ["It fits, but means withdrawing the invitation to Cy and Di."]
    tab.click("Approve Ann's request")
    expect tab.is_visible("Cy and Di lose their invitations, and will be told by email.")
    tab.click("Withdraw and approve")
    tab.click("Iris")
    expect tab.texts(css(".turns strong")) == ["Ann"]
    expect tab.texts(css(".left-out strong")) == ["Cy", "Di"]
    expect tab.texts(css(".left-out p"))
      .all(it => it == "Cutting it for her would leave it too short for Ann.")
  })
}

test "a bride who is invited while the fitter confirms doesn't lose her invitation unnamed"
    with scenarios, test_tabs {
  play(() => {
    Iris { shop, ann, .. } = iris_with_three()
    _ = shop.admirer("Di", july_10, 144)
    shop.invite()
    ask_for(ann, july_10 - 3, 146)
    tab = shop.fitter.open_tab("/")
    tab.click("Approve Ann's request")
    eve = shop.admirer("Eve", july_10 - 7, 145)
    shop.invite()
    wait(15s)
    tab.click("Withdraw and approve")
    expect tab.screen().contains("Another bride would now lose") and own_places(eve).size == 1
  })
}

test "if two fitters approve requests that clash at the same moment, exactly one succeeds"
    with scenarios {
  play(() => {
    Iris { shop, ann, cy, .. } = iris_with_three()
    (fay, _) = invited("fay", :fitter)
    ask_for(ann, august_7, 146)
    ask_for(cy, august_7 + 3, 140)
    both = shop.requests()
    expect both.map(it => it.name) == ["Ann", "Cy"] and both.all(it => it.verdict == :fits([]))
    approving = both.map(it => Server.answers.approve(Seen.of(it.question), []))
    is_anns = first_won(race((shop.fitter, approving[0]), (fay, approving[1])))
    expect shop.plan().turns[1..].map(it => it.fitting.wedding)
      == if is_anns { [day(august_7), day(september_4)] } else { [day(june_12), day(august_7 + 3)] }

    expect shop.requests().map(it => it.name) == [if is_anns { "Cy" } else { "Ann" }]
  })
}

test "a fitter has to see a request that has been replaced before she can answer it"
    with scenarios, test_tabs {
  (button, has_screen_followed) = (each("Approve", "Decline"), each(false, true))
  play(() => {
    Iris { shop, ann, cy, .. } = iris_with_three()
    ask_for(ann, august_7, 146)
    tab = shop.fitter.open_tab("/")
    if not has_screen_followed { tab.set_network(:late_request(5s)) }
    if not has_screen_followed { press(tab, button) }
    ask_for(cy, august_7 + 3, 140)
    shop.approve(shop.request_of("Cy"))
    ask_for(ann, august_7 - 4, 146)
    tab.set_network(:ok)
    wait(15s)
    if has_screen_followed { press(tab, button) }
    expect own_places(ann)[0].wedding == day(june_12) and asked_by(ann) is not none

    expect tab.texts(css(".requests dd"))[1] == "Aug 3, 2027 · hem 146 cm"
    tab.click("Approve Ann's request")
    expect own_places(ann)[0].wedding == day(august_7 - 4)
  })
}

fn press(tab: BrowserTab, button: Str) {
  tab.click("{button} Ann's request")
  if button == "Decline" { tab.click("Yes, decline") }
}

test "an approval is saved whole and once, even if the server crashes or its disk fails"
    with scenarios {
  play(() => {
    (shop, ann) = iris_and_ann()
    ask_for(ann, june_19, 145)
    approving = Server.answers.approve(Seen.of(shop.request_of("Ann").question), [])
    same_call = shop.fitter.with_header("idempotency-key", "k1")
    _ = simulate(() => same_call.post_call(approving))
    same_call.send(approving)
    expect shop.plan().turns.map(it => (it.fitting, it.changes.count))
      == [(fitting(june_19, 145), 1)]
    expect ann.send(Server.wedding.details()) == fitting(june_19, 145) and asked_by(ann) is none
  })
}

// ## Another gown

// Eve (3 July, 148 cm) has accepted Rose. Ann has ticked Rose, and Lily, which has been retired,
// but not Willow. She has asked for 2 October, which doesn't fit Iris.
fn ann_could_move_to_rose() -> (Shop, Shop, TestClient) {
  Iris { shop, ann, .. } = iris_with_three()
  (lily, _, rose) = (shop.twin("Lily"), shop.twin("Willow"), shop.twin("Rose"))
  _ = rose.holder("Eve", july_10 - 7, 148)
  tick(ann, rose)
  tick(ann, lily)
  lily.retire()
  ask_for(ann, october_2, 146)
  wait(20s)
  (shop, rose, ann)
}

test "a bride who takes another gown gives up her old one in the same step"
    with scenarios, test_tabs {
  play(() => {
    (iris, rose, ann) = ann_could_move_to_rose()
    (workroom, since) = (iris.fitter.open_tab("/"), checkpoint())
    expect workroom.texts(css(".verdict"))[0].ends_with("for Cy.")
    expect workroom.texts(css(".requests button")) == ["Approve", "Decline", "Offer Rose"]
    for gown in iris.fitter.send(Server.gallery.list()) {
      if gown.id == rose.gown_id { continue }
      expect iris.offer(iris.request_of("Ann"), gown.id) fails e
        and e.message.contains("no longer be offered")
    }

    workroom.click("Offer Rose to Ann")
    expect workroom.is_visible("She has been offered Rose.")
    expect only_mail_to("Ann", since).lines()[0]
      == "In answer to your request, the fitter has offered you Rose instead. It isn't held for you unless you take it, and until then you keep Iris:"
    expect rose.sequence() == ["Eve accepted"]

    tab = ann.open_tab("/wedding")
    expect tab.texts(css(".place h2")) == ["Iris is yours for the day"]
    tab.click("Take Rose")
    tab.click("Yes, move")
    expect tab.texts(css(".place h2")) == ["Rose is yours for the day"]
    expect tab.screen().contains("Your new place is held.")
      and tab.value("Wedding date") == "2027-10-02"
    expect rose.sequence() == ["Eve accepted", "Ann accepted"]
    expect iris.sequence() == ["Bea accepted", "Cy accepted"]
    anns = copy rose.plan().turns[1]
    expect (anns.fitting, anns.changes.count) == (fitting(october_2, 146), 1)
    expect asked_by(ann) is none and iris.requests().is_empty()
    expect not ann.send(Server.gallery.one(iris.gown_id)).is_loved
  })
}

test "an offer gives way to a bride who has since been invited, but not to one who is only proposed"
    with scenarios, test_tabs {
  is_flo_invited = each(false, true)
  play(() => {
    (iris, rose, ann) = ann_could_move_to_rose()
    rose.offer_to("Ann")
    flo = rose.admirer("Flo", october_2 - 2, 147)
    expect rose.sequence() == ["Eve accepted", "Flo proposed"]
    if is_flo_invited { rose.invite() }
    tab = ann.open_tab("/wedding")
    tab.click("Take Rose")
    tab.click("Yes, move")
    if not is_flo_invited {
      expect rose.sequence() == ["Eve accepted", "Ann accepted"]
      return
    }

    expect tab.is_visible(
      "We're sorry, but that offer is no longer open. You keep your gown, and your request stays open."
    )
    expect own_places(ann).map(it => (it.gown_id, it.wedding)) == [(iris.gown_id, day(june_12))]
    expect offered_to(ann) is none and asked_by(ann) is not none
    expect iris.fitter.open_tab("/").is_visible("There's no other gown to offer.")
    accept_first(flo)
  })
}

test "if an offer is turned down or no longer qualifies, only the offer ends"
    with scenarios, test_tabs {
  what_happens = each("turned down", "unticked", "retired", "set aside", "cut")
  play(() => {
    (iris, rose, ann) = ann_could_move_to_rose()
    (hazel, request) = (iris.twin("Hazel"), iris.request_of("Ann"))
    tick(ann, hazel)
    for gown in [rose, copy hazel] { iris.offer(request, gown.gown_id) }
    wait(20s)
    (seen, since) = (seen_request(ann), checkpoint())
    match what_happens {
      "turned down" => ann.open_tab("/wedding").click("Turn it down")
      "unticked" => untick(ann, hazel)
      "retired" => hazel.retire()
      "set aside" => hazel.set_aside("Ann")
      else => hazel.cut_to(145)
    }

    if what_happens is "turned down" | "cut" {
      expect ann.send(Server.gallery.one(hazel.gown_id)).is_loved
    } else {
      expect iris.fitter.open_tab("/")
        .is_visible("She has been offered Hazel, but could no longer take it.")
      expect hazel.open_sequence().texts(css(".offers p"))[0]
        == "She has been offered this gown, but could no longer take it."
      expect offered_to(ann) == "Hazel" and not ann.send(Server.asking.take_offer(seen))
    }

    expect ann.send(Server.asking.take_offer(seen)) fails e and e.message.contains("no longer open")
    expect offered_to(ann) is none and iris.request_of("Ann").question == request.question
    expect iris.sequence() == ["Bea accepted", "Ann accepted", "Cy accepted"]
    wait(20s)
    expect since.outgoing_calls("MAIL").size == if what_happens == "cut" { 1 } else { 0 }
  })
}

test "a later answer or request ends an offer" with scenarios {
  what_happens = each("asked again", "declined", "approved", "offered another")
  play(() => {
    (iris, ann) = iris_and_ann()
    (rose, willow) = (iris.twin("Rose"), iris.twin("Willow"))
    tick(ann, rose)
    tick(ann, willow)

    ask_for(ann, june_19, 146)
    request = iris.request_of("Ann")
    iris.offer(request, rose.gown_id)
    taking = Server.asking.take_offer(seen_request(ann))
    match what_happens {
      "asked again" => ask_for(ann, june_19, 146)
      "declined" => iris.decline(request)
      "approved" => iris.approve(request)
      else => iris.offer(request, willow.gown_id)
    }

    expect ann.send(taking) fails e
      and (e.code == "changed_elsewhere" or e.message.contains("no longer open"))
    expect iris.sequence() == ["Ann accepted"] and offered_to(ann) != "Rose"
  })
}

test "if two brides take one place at the same moment, one moves and the other keeps her gown"
    with scenarios {
  play(() => {
    Iris { shop, ann, cy, .. } = iris_with_three()
    (rose, brides) = (shop.twin("Rose"), [ann, cy])
    for i, bride in brides {
      tick(bride, rose)
      ask_for(bride, october_2, 146)
      shop.offer(shop.requests()[i], rose.gown_id)
    }

    taking = brides.map(bride => Server.asking.take_offer(seen_request(bride)))
    replies = race((brides[0], taking[0]), (brides[1], taking[1]))
    expect replies.map(it => (it.status(), it.body)).sorted() == [(200, "false"), (200, "true")]
    moved = replies.map(it => it.body == "true")
    for i, bride in brides {
      expect own_places(bride).map(it => it.gown_id)
        == [if moved[i] { rose.gown_id } else { shop.gown_id }]
    }
  })
}
