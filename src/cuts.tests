import calls { Seen }
import tasks
import test_tabs { BrowserTab, css }
import server/scenarios { TestClient, checkpoint, set_peer, wait }
import ./account { signed_in }
import ./asking
import ./dates { day, july_10, june_12, may_1, october_2, september_17, september_4 }
import ./helpers {
  Iris, Shop, accept_first, ask_for, first_won, fitting, iris_and_ann, iris_with_three, leave_first,
  offered_to, only_mail_to, open_shop, own_places, race, save_details, seen_request, tick,
  withdraw_request,
}
import ./main { play }
import ./places

test "a gown stays short after the bride that it was cut for has left" with scenarios, test_tabs {
  play(() => {
    shop = open_shop()
    ann = shop.admirer("Ann", 10, 146)
    shop.invite()
    accept_first(ann)
    tab = shop.open_sequence()
    tab.click("Record the cut")
    tab.click("Yes, it's cut")
    expect tab.is_visible("A-line · Ivory · 146 cm now") and not tab.is_visible("Record the cut")

    leave_first(ann)
    (bo, _) = (shop.admirer("Bo", 20, 147), shop.admirer("Cy", 30, 146))
    tab.reload()
    expect tab.texts(css(".turns strong")) == ["Cy"]
    expect tab.texts(css(".left-out p")) == ["It has already been cut shorter than she needs."]

    bos_screen = bo.open_tab("/gowns/{shop.gown_id}").screen()
    expect bos_screen.contains("may be shorter now") and not bos_screen.contains("146 cm")
  })
}

// Her screen follows each change while she's being asked, and so loses the button that she pressed.
test "a cut is recorded even if a bride ticks or leaves while the fitter confirms it"
    with scenarios, test_tabs {
  does_ann_leave = each(false, true)
  play(() => {
    (shop, ann) = iris_and_ann()
    tab = shop.open_sequence()
    tab.click("Record the cut")
    if does_ann_leave { leave_first(ann) } else { _ = shop.admirer("Bea", may_1, 150) }
    wait(15s)
    tab.click("Yes, it's cut")
    expect shop.plan().length_now == 146 and tab.is_visible("A-line · Ivory · 146 cm now")
    if does_ann_leave { return }
    expect shop.sequence() == ["Ann accepted"]
    expect tab.texts(css(".left-out strong")) == ["Bea"]
    expect tab.texts(css(".left-out p")) == ["It has already been cut shorter than she needs."]
  })
}

test "a cut isn't due for a bride until she accepts, or while another could go first"
    with scenarios {
  play(() => {
    shop = open_shop()
    ann = shop.admirer("Ann", 30, 146)
    shop.invite()
    expect shop.cut_due_for() is none
    accept_first(ann)
    expect shop.cut_due_for() == "Ann"
    _ = shop.admirer("Bo", 10, 150)
    expect shop.cut_due_for() is none
  })
}

test "no cut is due while its bride's account is disabled" with scenarios, test_tabs {
  play(() => {
    (shop, _) = iris_and_ann()
    for is_disabled in [true, false] {
      shop.set_disabled("Ann", is_disabled)
      expect shop.open_sequence().is_visible("Record the cut") == not is_disabled
    }
  })
}

test "if a bride wears a gown twice, the cut is due only on the row of her coming wedding"
    with scenarios, test_tabs {
  play(() => {
    shop = open_shop()
    ann = shop.holder("Ann", 0, 150)
    wait(24h)
    save_details(ann, fitting(july_10, 146))
    shop.invite()
    accept_first(ann)
    rows = shop.open_sequence().texts(css(".turns li"))
    expect rows.map(it => it.contains("Record the cut")) == [false, true]
  })
}

test "a cut withdraws just the invitations that need more length, once the fitter confirms it"
    with scenarios, test_tabs {
  play(() => {
    (shop, _) = iris_and_ann()
    (bea, cy) = (shop.admirer("Bea", may_1, 150), shop.admirer("Cy", september_4, 140))
    shop.invite()
    wait(20s)
    (tab, since) = (shop.open_sequence(), checkpoint())
    accepting = Server.places.accept(Seen.of(own_places(bea)[0]))
    type_cut(tab, 148)
    tab.click("Cancel")
    expect shop.plan().length_now == 155

    type_cut(tab, 148)
    expect tab.is_visible("Is the hem cut to 148 cm?")
    expect tab.is_visible(
      "That takes 7 cm off, and can't be undone. Bea loses her invitation, and will be told by email."
    )
    tab.click("Yes, it's cut")
    expect only_mail_to("Bea", since).contains("Iris is no longer open")
    expect bea.send(accepting) fails e and e.message.contains("no longer open")
    accept_first(cy)

    for length in [149, 148] {
      type_cut(tab, length)
      expect tab.is_visible("It's that short already.")
    }

    type_cut(tab, 145)
    expect tab.is_visible("It's held for Ann, and 145 cm would be too short.")
    type_cut(tab, 79)
    expect tab.is_visible("Enter whole centimeters, from 80 to 200.")
    type_cut(tab, 146)
    expect tab.is_visible("That takes 2 cm off, and can't be undone. Nobody loses an invitation.")
    tab.click("Yes, it's cut")
    wait(20s)
    expect since.outgoing_calls("MAIL").size == 1
    expect shop.plan().length_now == 146 and shop.sequence() == ["Ann accepted", "Cy accepted"]
  })
}

fn type_cut(tab: BrowserTab, length: Int) {
  tab.type("New length (cm)", "{length}")
  tab.click("Record a cut")
}

test "a bride who has accepted stops a shorter cut until her wedding is over" with scenarios {
  days_later = each(0, may_1, may_1 + 1)
  play(() => {
    (first_day, _) = iris_and_ann()
    _ = first_day.holder("Bea", may_1, 150)
    wait(24h * days_later)
    shop = Shop { ..first_day, fitter: signed_in("admin") }
    from: Length = if days_later > may_1 { 150 } else { 155 }
    cutting = Server.cuts.record_cut(Cut { gown_id: shop.gown_id, from, to: 146, uninvited: [] })
    expect signed_in("Ann").send(cutting) fails e and e.kind is :forbidden
    if days_later <= may_1 {
      expect shop.fitter.send(cutting) fails e and e.message.contains("held for Bea,")
      return
    }

    expect shop.cut_to(150) fails e and e.message == "It's that short already."
    shop.fitter.send(cutting)
    expect shop.plan().length_now == 146 and shop.sequence() == ["Bea worn", "Ann accepted"]
  })
}

test "the fitter confirms a cut again only if it would do something that she wasn't told"
    with scenarios, test_tabs {
  play(() => {
    (shop, _) = iris_and_ann()
    tab = shop.open_sequence()
    type_cut(tab, 148)
    bea = shop.admirer("Bea", may_1, 150)
    shop.invite()
    tab.click("Yes, it's cut")
    expect tab.screen().contains("just changed") and shop.plan().length_now == 155

    before_other_cut = shop.preview_cut(148)
    shop.cut_to(152)
    expect shop.fitter.send(Server.cuts.record_cut(before_other_cut)) fails e
      and e.message.contains("just changed")

    before_she_declines = shop.preview_cut(148)
    leave_first(bea)
    shop.fitter.send(Server.cuts.record_cut(before_she_declines))
    expect shop.plan().length_now == 148
  })
}

test "if a bride accepts just as the gown is cut too short for her, exactly one of them succeeds"
    with scenarios {
  play(() => {
    shop = open_shop()
    bea = shop.admirer("Bea", may_1, 150)
    shop.invite()
    accepting = Server.places.accept(Seen.of(own_places(bea)[0]))
    cutting = Server.cuts.record_cut(shop.preview_cut(148))
    has_accepted = first_won(race((bea, accepting), (shop.fitter, cutting)))
    expect (shop.plan().length_now, own_places(bea).size)
      == if has_accepted { (155, 1) } else { (148, 0) }
  })
}

test "a cut isn't due while a request is open, and one that's recorded names who asked for more"
    with scenarios, test_tabs {
  play(() => {
    Iris { shop, bea, .. } = iris_with_three()
    expect shop.cut_due_for() == "Bea"
    ask_for(bea, may_1, 152)
    expect shop.request_of("Bea").verdict == :fits([]) and shop.cut_due_for() is none
    withdraw_request(bea)
    expect shop.cut_due_for() == "Bea"

    ask_for(bea, may_1, 152)
    tab = shop.open_sequence()
    expect not tab.is_visible("Record the cut")
    type_cut(tab, 150)
    expect tab.is_visible("Bea has asked for more length than that leaves.")
    tab.click("Yes, it's cut")
    expect shop.request_of("Bea").verdict
      == :does_not_fit("It doesn't fit. It has already been cut shorter than she needs.")
    expect own_places(bea).map(it => (it.stage, it.hem)) == [(:accepted, 150)]
  })
}

test "any of a gown's brides holds back its cut, and no other gown's, until her request lapses"
    with scenarios {
  play(() => {
    Iris { shop, ann, cy, .. } = iris_with_three()
    rose = shop.twin("Rose")
    _ = rose.holder("Eve", june_12, 148)
    ask_for(cy, 0, 151)
    expect shop.cut_due_for() is none and rose.cut_due_for() == "Eve"
    ask_for(ann, 0, 152)
    expect [150, 151, 152].map(length => shop.preview_cut(length).asking_for_more.join(" "))
      == ["Ann Cy", "Ann", ""]
    expect rose.preview_cut(150).asking_for_more.is_empty()
    wait(24h)
    expect shop.cut_due_for() == "Bea" and shop.preview_cut(150).asking_for_more.is_empty()
  })
}

test "a cut's refusal and its confirmation each name every bride that they're about"
    with scenarios, test_tabs {
  play(() => {
    (shop, ann) = iris_and_ann()
    bea = shop.holder("Bea", may_1, 150)
    tab = shop.open_sequence()
    type_cut(tab, 145)
    expect tab.is_visible("It's held for Ann and Bea, and 145 cm would be too short.")

    ask_for(bea, may_1, 152)
    ask_for(ann, june_12, 151)
    type_cut(tab, 150)
    expect tab.texts(css("dialog p")) == [
      "That takes 5 cm off, and can't be undone. Nobody loses an invitation.",
      "Bea and Ann have asked for more length than that leaves.",
    ]
  })
}

// ## Cuts and offers

data Offered { iris: Shop, rose: Shop, bea: TestClient }

// Ann (12 June, 146 cm) holds Iris. Bea (17 September, 150) holds Rose, has ticked Iris, and has
// asked for this date and hem. Both have had their mail.
fn bea_asks_for(wedding_day: Int, hem: Length) -> Offered {
  (iris, _) = iris_and_ann()
  rose = iris.twin("Rose")
  bea = rose.holder("Bea", september_17, 150)
  tick(bea, iris)
  ask_for(bea, wedding_day, hem)
  wait(20s)
  Offered { iris, rose, bea }
}

test "no cut is due while a bride who has been offered the gown would go first"
    with scenarios, test_tabs {
  answer = each("takes it", "turns it down", "withdraws")
  play(() => {
    Offered { iris, bea, .. } = bea_asks_for(may_1, 150)
    expect iris.cut_due_for() == "Ann"
    iris.offer_to("Bea")
    tab = iris.open_sequence()
    expect iris.cut_due_for() is none and not tab.is_visible("Record the cut")
    expect tab.texts(css(".offers strong")) == ["Bea"]
    expect tab.texts(css(".offers small")) == ["May 1, 2027 · hem 150 cm · waist 70 cm"]

    match answer {
      "takes it" => expect bea.send(Server.asking.take_offer(seen_request(bea)))
      "turns it down" => bea.send(Server.asking.turn_down_offer(seen_request(bea)))
      else => withdraw_request(bea)
    }

    tab.reload()
    expect tab.count(css(".offers")) == 0
    tab.click("Record the cut")
    if answer == "takes it" {
      expect iris.sequence() == ["Bea accepted", "Ann accepted"]
      expect iris.cut_due_for() == "Bea" and tab.is_visible("Is the hem cut to 150 cm?")
    } else {
      expect iris.cut_due_for() == "Ann" and tab.is_visible("Is the hem cut to 146 cm?")
    }
  })
}

test "an offer of a gown that's retired holds back no cut, until the gown is listed again"
    with scenarios, test_tabs {
  play(() => {
    Offered { iris, bea, .. } = bea_asks_for(may_1, 150)
    iris.offer_to("Bea")
    tab = iris.open_sequence()
    tab.click("Retire")
    tab.click("Yes, retire it")
    expect tab.texts(css(".offers p"))
      == ["She has been offered this gown, but could no longer take it."]
    expect tab.has_text(css(".turns li"), "Ann") and tab.is_visible("Record the cut")
    hers = bea.open_tab("/wedding")
    expect hers.is_visible("Take Iris")

    tab.click("Offer it again")
    expect tab.texts(css(".offers p"))
      == ["She has been offered this gown, and hasn't answered yet."]
    expect not tab.is_visible("Record the cut")
    hers.click("Take Iris")
    hers.click("Yes, move")
    expect iris.sequence() == ["Bea accepted", "Ann accepted"]
  })
}

test "a cut ends an offer that needs more length, once the fitter has confirmed the bride's name"
    with scenarios, test_tabs {
  is_offer_mail_waiting = each(false, true)
  play(() => {
    Offered { iris, rose, bea } = bea_asks_for(may_1, 150)
    if is_offer_mail_waiting { set_peer("smtp", :down) }
    iris.offer_to("Bea")
    wait(20s)
    (tab, since) = (iris.open_sequence(), checkpoint())
    type_cut(tab, 146)
    expect tab.texts(css("dialog p")) == [
      "That takes 9 cm off, and can't be undone. Bea loses her offer of this gown, and will be told by email.",
    ]
    tab.click("Yes, it's cut")
    set_peer("smtp", :ok)
    wait(1h)
    expect only_mail_to("Bea", since).lines()[0]
      == "We're sorry, but the offer of Iris is no longer open. Rose is still held for you, and your request stays open:"
    expect since.outgoing_calls("MAIL").size == 1 and iris.plan().length_now == 146

    hers = bea.open_tab("/wedding")
    expect not hers.screen().contains("Iris") and offered_to(bea) is none
    expect hers.is_visible("You've asked for Saturday, May 1, 2027, hemmed to 150 cm.")
    expect own_places(bea).map(it => (it.gown_id, it.wedding))
      == [(rose.gown_id, day(september_17))]
    expect iris.request_of("Bea").made == 1
  })
}

test "a bride who is offered the gown while the fitter confirms a cut doesn't lose that unnamed"
    with scenarios, test_tabs {
  play(() => {
    Offered { iris, bea, .. } = bea_asks_for(may_1, 150)
    tab = iris.open_sequence()
    tab.click("Record the cut")
    iris.offer_to("Bea")
    wait(15s)
    tab.click("Yes, it's cut")
    expect tab.screen().contains("just changed") and iris.plan().length_now == 155
    expect offered_to(bea) == "Iris"

    type_cut(tab, 146)
    expect tab.texts(css("dialog p"))[0].contains("Bea loses her offer")
    tab.click("Yes, it's cut")
    expect iris.plan().length_now == 146 and offered_to(bea) is none
  })
}

test "a cut names each bride who loses an invitation or an offer, even one that she couldn't take"
    with scenarios, test_tabs {
  play(() => {
    Offered { iris, rose, .. } = bea_asks_for(may_1, 150)
    cy = rose.holder("Cy", october_2, 148)
    tick(cy, iris)
    ask_for(cy, may_1 + 14, 148)
    for request in iris.requests() { iris.offer(request, iris.gown_id) }
    _ = iris.admirer("Di", may_1, 149)
    iris.invite()
    expect iris.plan().offered_to.map(it => (it.name, it.could_take)).sorted()
      == [("Bea", false), ("Cy", true)]
    wait(20s)
    (tab, since) = (iris.open_sequence(), checkpoint())
    type_cut(tab, 146)
    expect tab.texts(css("dialog p")) == [
      "That takes 9 cm off, and can't be undone. Di loses her invitation, and will be told by email. Bea and Cy lose their offers of this gown, and will be told by email.",
    ]
    tab.click("Yes, it's cut")
    for name in ["Bea", "Cy", "Di"] { expect only_mail_to(name, since).contains("no longer open") }
  })
}

test "if a bride takes her offer just as the gown is cut too short for her, exactly one succeeds"
    with scenarios {
  play(() => {
    Offered { iris, bea, .. } = bea_asks_for(may_1, 150)
    iris.offer_to("Bea")
    taking = Server.asking.take_offer(seen_request(bea))
    cutting = Server.cuts.record_cut(iris.preview_cut(146))
    has_moved = first_won(race((bea, taking), (iris.fitter, cutting)))
    expect offered_to(bea) is none
    expect (iris.plan().length_now, iris.sequence().size)
      == if has_moved { (155, 2) } else { (146, 1) }
  })
}

test "a cut that leaves enough for an offer names nobody, and she can still take it"
    with scenarios, test_tabs {
  goes_first = each(true, false)
  play(() => {
    Offered { iris, bea, .. } = if goes_first {
      bea_asks_for(may_1, 150)
    } else {
      bea_asks_for(october_2, 144)
    }

    iris.offer_to("Bea")
    wait(20s)
    (tab, since) = (iris.open_sequence(), checkpoint())
    if goes_first { type_cut(tab, 150) } else { tab.click("Record the cut") }
    expect tab.texts(css("dialog p")) == [
      "That takes {if goes_first { 5 } else { 9 }} cm off, and can't be undone. Nobody loses an invitation.",
    ]
    tab.click("Yes, it's cut")
    wait(20s)
    expect since.outgoing_calls("MAIL").is_empty()
    expect bea.send(Server.asking.take_offer(seen_request(bea)))
    expect iris.plan().turns.map(it => it.name).join(" ")
      == if goes_first { "Bea Ann" } else { "Ann Bea" }
  })
}
