import calls { Edit, Seen }
import tasks
import test_tabs { BrowserTab, css }
import server/scenarios { TestClient, becomes_true, checkpoint, kill, start, wait }
import ./account { joined }
import ./brides
import ./dates { july_10, june_12, june_19, may_1 }
import ./gallery
import ./helpers {
  Shop, accept_first, ask_for, asked_by, fitting, iris_and_ann, leave_first, open_shop, own_places,
  race, remove_details_of, save_details, tick,
}
import ./main { play }
import ./people { id_of, invited }
import ./wedding
import ./workroom

data Gowns { iris: Shop, rose: Shop, bea: TestClient, ann: TestClient, di: TestClient }

// Bea (1 May, 150 cm) and Ann (12 June, 146) have accepted Iris. Di (10 July, 144) is invited to
// Iris and to Rose. All have had their mail.
fn di_is_invited_to_both() -> Gowns {
  (iris, ann) = iris_and_ann()
  (rose, bea) = (iris.twin("Rose"), iris.holder("Bea", may_1, 150))
  di = iris.admirer("Di", july_10, 144)
  tick(di, rose)
  iris.invite()
  rose.invite()
  wait(20s)
  Gowns { iris, rose, bea, ann, di }
}

fn loved_by(bride: TestClient) -> List<Text> {
  bride.send(Server.gallery.list()).filter(it => it.is_loved).map(it => it.listing.name)
}

fn listed_brides(shop: Shop) -> List<Text> {
  shop.fitter.send(Server.brides.list()).map(it => it.name).sorted()
}

test "a bride who was left out is proposed in her stead, but isn't invited or mailed"
    with scenarios {
  play(() => {
    Gowns { iris, di, .. } = di_is_invited_to_both()
    eve = iris.admirer("Eve", july_10 + 2, 144)
    expect iris.left_out() == ["Eve: There's no time to clean it between her wedding and Di's."]
    (stale, since) = (Server.places.accept(Seen.of(own_places(di)[0])), checkpoint())
    remove_details_of(di)
    wait(1m)
    expect di.send(stale) fails e and e.message == "That invitation is no longer open."
    expect iris.sequence() == ["Bea accepted", "Ann accepted", "Eve proposed"]
    expect own_places(eve).is_empty() and since.outgoing_calls("MAIL").is_empty()
    iris.invite()
    wait(20s)
    expect own_places(eve).size == 1 and since.outgoing_calls("MAIL Eve@").size == 1
  })
}

test "a bride has to give up her place first, and keeps her counts" with scenarios, test_tabs {
  play(() => {
    Gowns { iris, ann, .. } = di_is_invited_to_both()
    ask_for(ann, june_19, 145)
    (plan, requests) = (iris.plan(), iris.requests())
    expect remove_details_of(ann) fails e and e.message.contains("give up your place first")
    expect (iris.plan(), iris.requests()) == (plan, requests) and loved_by(ann) == ["Iris"]
    expect ann.send(Server.wedding.details()) == fitting(june_12, 146)

    leave_first(ann)
    remove_details_of(ann)
    expect ann.send(Server.wedding.details()) is none and asked_by(ann) is none
    save_details(ann, fitting(june_12 + 14, 146))
    tick(ann, iris)
    iris.invite()
    accept_first(ann)
    ask_for(ann, june_12 + 15, 146)
    tab = iris.fitter.open_tab("/")
    expect tab.texts(css(".requests .who small")) == ["Iris · 2 requests in all"]
    expect tab.texts(css(".requests span.changes")) == ["1 change of date or hem"]
  })
}

test "her earlier dates and hems go, and the fitter just sees the count until there's another"
    with scenarios, test_tabs {
  play(() => {
    Gowns { iris, rose, di, .. } = di_is_invited_to_both()
    rose.set_aside("Di")
    for hem in [143, 142] { save_details(di, fitting(july_10, hem)) }
    remove_details_of(di)
    save_details(di, fitting(july_10 + 7, 141))
    tick(di, iris)
    tick(di, rose)
    expect iris.sequence() == ["Bea accepted", "Ann accepted", "Di proposed"]
    for tab in [iris.open_sequence(), rose.open_sequence()] {
      expect tab.texts(css(".changes")) == ["3 changes of date or hem"]
      expect tab.count(css("button.changes")) == 0
    }

    save_details(di, fitting(july_10 + 7, 140))
    for tab in [iris.open_sequence(), rose.open_sequence()] {
      tab.click("4 changes of date or hem")
      expect tab.texts(css(".earlier li")) == ["Was Jul 17, 2027 · hem 141 cm"]
    }
  })
}

test "a bride stays set aside" with scenarios, test_tabs {
  play(() => {
    Gowns { iris, rose, di, .. } = di_is_invited_to_both()
    iris.set_aside("Di")
    remove_details_of(di)
    expect iris.left_out().is_empty()
    save_details(di, fitting(july_10, 144))
    tick(di, iris)
    tick(di, rose)
    expect rose.sequence() == ["Di proposed"]
    expect iris.open_sequence().texts(css(".left-out strong, .left-out p"))
      == ["Di", "She has been set aside for this gown."]
  })
}

test "nobody else's call removes her details, and with none saved nothing changes" with scenarios {
  play(() => {
    Gowns { iris, rose, bea, di, .. } = di_is_invited_to_both()
    ((fay, _), eve) = (invited("fay", :fitter), joined("Eve"))
    tick(eve, rose)
    leave_first(bea)
    plans = iris.fitter.send(Server.workroom.plans())
    for caller in [bea, fay, copy iris.fitter, copy eve] { remove_details_of(caller) }
    expect iris.fitter.send(Server.workroom.plans()) == plans and loved_by(eve) == ["Rose"]
    expect di.send(Server.wedding.details()) == fitting(july_10, 144)
    expect listed_brides(iris) == ["Ann", "Di"]
  })
}

test "a bride whose invitation has lapsed removes her details, and the next one's still stands"
    with scenarios {
  play(() => {
    Gowns { iris, rose, di, .. } = di_is_invited_to_both()
    flo = rose.admirer("Flo", 5, 148)
    rose.invite()
    expect rose.sequence() == ["Flo invited", "Di invited"]
    wait(24h * 7)
    expect iris.fitter.send(Server.brides.list())
      .any(it => it.name == "Flo" and it.progress is :married)
    remove_details_of(flo)
    expect listed_brides(iris) == ["Ann", "Bea", "Di"] and rose.plan().length_now == 155
    di.send(Server.places.accept(Seen.of(own_places(di)[1])))
    expect rose.sequence() == ["Di accepted"]
  })
}

// Flo wears Rose on 6 March, Gem has accepted it, and Di is invited. Its line may not have been
// saved since Flo's wedding.
test "a gown that she wore stays cut, cleaned and counted, and that wedding is no longer hers"
    with scenarios, test_tabs {
  is_recorded = each(false, true)
  play(() => {
    Gowns { rose, di, .. } = di_is_invited_to_both()
    (flo, gem) = (rose.admirer("Flo", 5, 148, 72), rose.holder("Gem", 19, 147))
    save_details(flo, fitting(5, 149, 72))
    rose.invite()
    accept_first(flo)
    wait(24h * 5)
    expect remove_details_of(flo) fails e and e.message.contains("give up your place first")
    wait(24h)
    if is_recorded { rose.invite() }
    _ = (rose.admirer("Eve", 11, 149), rose.admirer("Hal", 12, 150))
    others_see = [gem.send(Server.gallery.list()), di.send(Server.gallery.list())]
    remove_details_of(flo)
    kill()
    start([])
    expect [gem.send(Server.gallery.list()), di.send(Server.gallery.list())] == others_see
    expect rose.left_out().sorted() == [
      "Eve: There's no time to clean it between her wedding and a past bride's.",
      "Hal: It has already been cut shorter than she needs.",
    ]

    save_details(flo, fitting(40, 146))
    expect own_places(flo).is_empty()
    expect rose.fitter.send(Server.brides.list()).any(it => it.name == "Flo" and it.gowns == [])
    tab = rose.open_sequence()
    expect tab.texts(css(".turns strong")) == ["A past bride", "Gem", "Di"]
    expect tab.texts(css(".turns small"))[0] == "Mar 6, 2027 · hem 149 cm"
    expect tab.texts(css(".step text"))[..4] == ["1", "A past bride", "149 cm", "2"]
    expect tab.count(css(".changes")) == 0 and not tab.screen().contains("Flo")
    tab.visit("/")
    expect tab.texts(css(".stats dd"))[3] == "1" and not tab.screen().contains("Flo")
  })
}

test "two brides who wore one gown can both remove their details" with scenarios, test_tabs {
  play(() => {
    Gowns { rose, .. } = di_is_invited_to_both()
    brides = [rose.holder("Flo", 0, 148), rose.holder("Gem", 7, 148)]
    wait(24h * 8)
    for bride in brides { remove_details_of(bride) }
    expect rose.open_sequence().texts(css(".turns strong"))
      == ["A past bride", "A past bride", "Di"]
  })
}

test "a repeat of an earlier save neither shows her details nor brings them back" with scenarios {
  play(() => {
    di = joined("Di")
    saving = Server.wedding.save(Edit.of(none, some(fitting(july_10, 144))))
    same_call = di.with_header("idempotency-key", "k1")
    for _ in 0..2 { expect same_call.post_call(saving).contains("2027-07-10") }
    remove_details_of(di)
    reply = same_call.post_call(saving)
    expect reply.status() == 409 and not reply.contains("2027-07-10")
    expect di.send(Server.wedding.details()) is none
  })
}

test "if she accepts just as she removes her details, exactly one of them succeeds" with scenarios {
  play(() => {
    Gowns { rose, di, .. } = di_is_invited_to_both()
    accepting = Server.places.accept(Seen.of(own_places(di)[1]))
    statuses = race((di, accepting), (di, Server.removal.remove_details())).map(it => it.status())
    expect statuses.sorted() == [200, 400]
    expect rose.sequence().join(", ") == if statuses[0] == 200 { "Di accepted" } else { "" }
    expect (di.send(Server.wedding.details()) is none) == (statuses[1] == 200)
  })
}

test "all of her details go or none do, even if the server crashes or its disk fails"
    with scenarios {
  set_time_limit(2m)
  play(() => {
    Gowns { iris, di, .. } = di_is_invited_to_both()
    _ = simulate(() => di.post_call(Server.removal.remove_details()))
    kill()
    start([])
    left = (loved_by(di).size, own_places(di).size, listed_brides(iris).size)
    expect left == if di.send(Server.wedding.details()) is none { (0, 0, 2) } else { (2, 2, 3) }
  })
}

// ## Through the page

fn is_form_empty(tab: BrowserTab) -> Bool {
  ["Wedding date", "Hem length (cm)", "Waist (cm)"].all(field => tab.value(field) == "")
}

test "a bride is told what will go, cancels, and then removes her details"
    with scenarios, test_tabs {
  play(() => {
    Gowns { iris, rose, di, .. } = di_is_invited_to_both()
    (tab, plan, since) = (di.open_tab("/wedding"), iris.plan(), checkpoint())
    tab.click("Remove my details")
    expect tab.texts(css("dialog p"))[0].starts_with("Your wedding date, hem and waist will go")
    tab.click("Cancel")
    expect iris.plan() == plan and tab.value("Hem length (cm)") == "144"

    tab.click("Remove my details")
    tab.click("Yes, remove them")
    expect tab.is_visible("Your details are removed.")
    for _ in 0..2 {
      expect tab.is_visible("Sign out") and is_form_empty(tab)
      expect not tab.is_visible("Remove my details") and tab.count(css(".place")) == 0
      expect loved_by(di).is_empty() and own_places(di).is_empty()
      expect iris.sequence() == ["Bea accepted", "Ann accepted"] and rose.sequence().is_empty()
      expect iris.left_out().is_empty() and rose.left_out().is_empty()
      expect listed_brides(iris) == ["Ann", "Bea"]
      expect iris.fitter.send(Server.people.list()).any(it => it.name == "Di")
      wait(1m)
      kill()
      start([])
      tab.reload()
    }

    expect since.outgoing_calls("MAIL").is_empty()
  })
}

test "a change that she had begun goes too, in every tab, and she can then start again"
    with scenarios, test_tabs {
  play(() => {
    Gowns { di, .. } = di_is_invited_to_both()
    (tab, other) = (di.open_tab("/wedding"), di.open_tab("/wedding"))
    tab.type("Hem length (cm)", "143")
    other.type("Waist (cm)", "71")
    tab.click("Remove my details")
    tab.click("Yes, remove them")
    expect is_form_empty(tab) and becomes_true(15s, () => is_form_empty(other))
    tab.type("Wedding date", "2027-07-17")
    tab.type("Hem length (cm)", "141")
    tab.type("Waist (cm)", "69")
    tab.click("Save my details")
    expect di.send(Server.wedding.details()) == fitting(july_10 + 7, 141, 69)
  })
}

// Di has saved 10 July, 144 and 70. A gown's sizes have none of these.
fn type_changes(tab: BrowserTab) {
  tab.type("Wedding date", "2027-07-17")
  tab.type("Hem length (cm)", "143")
  tab.type("Waist (cm)", "72")
}

fn shows_old_details(tab: BrowserTab) -> Bool {
  shown = tab.screen().lines()[1..].join(" ")  // The first line is the address.
  ["2027-07", "Jul", "144", "143", "70", "72"].any(it => shown.contains(it))
}

test "nothing repeats what she had typed in one tab, once she removes her details in another"
    with scenarios, test_tabs {
  where_she_starts_again = each(0, 1)
  play(() => {
    Gowns { di, .. } = di_is_invited_to_both()
    tabs = [di.open_tab("/wedding"), di.open_tab("/wedding")]
    type_changes(tabs[0])
    tabs[1].click("Remove my details")
    tabs[1].click("Yes, remove them")
    wait(15s)
    for tab in tabs {
      expect is_form_empty(tab) and not shows_old_details(tab)
      tab.click("Gowns")
      expect not shows_old_details(tab)
      tab.click("My wedding")
    }

    tab = tabs[where_she_starts_again]
    type_changes(tab)
    tab.click("Save my details")
    expect di.send(Server.wedding.details()) == fitting(july_10 + 7, 143, 72)
  })
}

// What a tab has been doing when she removes her details.
type Beforehand =
  | typing
  | hidden
  | offline
  | saving_offline
  | at_the_gowns
  | back_from_the_gowns
  | refused_a_save
  | overtaken_by_a_save
  | asking_for_a_change

test "whatever a tab was doing, nothing that she had typed or saved is shown after a removal"
    with scenarios, test_tabs {
  set_time_limit(5m)
  (beforehand, afterwards) = (each(Beforehand.all), each("here", "elsewhere", "and starts again"))
  play(() => {
    shop = open_shop()
    di = shop.admirer("Di", july_10, 144)
    if beforehand is :asking_for_a_change {
      shop.invite()
      accept_first(di)
    }

    tab = di.open_tab("/wedding")
    type_changes(tab)
    match beforehand {
      :typing => {}
      :hidden => tab.hide()
      :offline => tab.set_network(:offline, optional: true)
      :saving_offline => {
        tab.set_network(:offline)
        tab.click("Save my details")
      }
      :at_the_gowns => tab.click("Gowns")
      :back_from_the_gowns => {
        tab.click("Gowns")
        tab.click("My wedding")
      }
      :refused_a_save => {
        tab.type("Wedding date", "2207-07-17")
        tab.click("Save my details")
      }
      :overtaken_by_a_save => {
        save_details(di, fitting(july_10 + 1, 144))
        wait(15s)
        tab.click("Save my details")
      }
      :asking_for_a_change => {
        tab.click("Ask for a new date or hem")
        tab.type("New hem (cm)", "143")
        leave_first(di)
      }
    }

    wait(15s)
    if afterwards != "here" { remove_details_of(di) }
    if afterwards == "and starts again" { save_details(di, fitting(may_1, 150, 68)) }
    if beforehand is :hidden { tab.show() }
    if beforehand is :offline | :saving_offline { tab.set_network(:ok) }
    if beforehand is :saving_offline { wait(30s) }
    if afterwards == "here" {
      if beforehand is :at_the_gowns { tab.click("My wedding") }
      tab.click("Remove my details")
      tab.click("Yes, remove them")
      expect tab.is_visible("Your details are removed.")
    }

    wait(15s)
    expect not shows_old_details(tab)
    tab.click("Gowns")
    tab.click("My wedding")
    expect not shows_old_details(tab)
    earlier_links = match beforehand {
      :at_the_gowns if afterwards == "here" => 2
      :back_from_the_gowns => 2
      else => 0
    }

    for _ in 0..2 + earlier_links {
      tab.back()
      expect not shows_old_details(tab)
    }
  })
}

test "a bride who accepts while she's being asked to confirm is refused" with scenarios, test_tabs {
  play(() => {
    Gowns { rose, di, .. } = di_is_invited_to_both()
    tab = di.open_tab("/wedding")
    tab.click("Remove my details")
    di.open_tab("/wedding").click("Accept Rose")
    wait(each(0s, 30s))
    tab.click("Yes, remove them")
    expect tab.screen().contains("you'd have to give up your place first")
    expect rose.sequence() == ["Di accepted"] and tab.value("Hem length (cm)") == "144"
  })
}

test "removing her details in two tabs, with a reply lost, is one change"
    with scenarios, test_tabs {
  play(() => {
    Gowns { rose, di, .. } = di_is_invited_to_both()
    (tab, other) = (di.open_tab("/wedding"), di.open_tab("/wedding"))
    tab.click("Remove my details")
    other.click("Remove my details")
    other.set_network(:late_request(5s))
    other.click("Yes, remove them")
    tab.set_network(:lost_reply(1))
    tab.click("Yes, remove them")
    expect becomes_true(45s, () => tab.is_visible("Your details are removed."))
    wait(45s)
    expect is_form_empty(tab) and is_form_empty(other)
    save_details(di, fitting(july_10, 144))
    tick(di, rose)
    expect rose.plan().turns.map(it => it.changes.count) == [1]
  })
}
