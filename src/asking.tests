import test_tabs { BrowserTab, css }
import server/scenarios { TestClient, checkpoint, set_peer, wait }
import ./account { joined, signed_in }
import ./dates { april_10, day, june_12, june_19, may_1, september_11, september_4 }
import ./helpers {
  Iris, Shop, accept_first, ask_for, asked_by, fitting, iris_and_ann, iris_with_three, leave_first,
  only_mail_to, own_places, save_details, tick, type_request, withdraw_request,
}
import ./main { play, play_in_zone }
import ./people { id_of, invited }
import ./workroom { Turn }

test "a bride asks within the usual limits, for something that she doesn't hold" with scenarios {
  play(() => {
    Iris { shop, ann, .. } = iris_with_three()
    expect ask_for(ann, -1, 146) fails e and e.message == "That date has already passed."
    expect ask_for(ann, 1828, 146) fails e and e.message.contains("next five years")
    expect ask_for(ann, june_12, 146) fails e and e.message.contains("already held")
    expect asked_by(ann) is none

    turns = copy shop.plan().turns
    for (wedding_day, hem) in [(0, Length(80)), (1827, Length(200))] {
      ask_for(ann, wedding_day, hem)
      expect asked_by(ann) == Asked { wedding: day(wedding_day), hem }
    }

    // Her request only holds back the cut that was due.
    expect shop.plan().turns == turns.map(it => Turn { ..it, is_cut_due: false })
    expect ann.send(Server.wedding.details()) == fitting(june_12, 146)
  })
}

test "only a bride who has accepted can ask" with scenarios {
  play(() => {
    (shop, _) = iris_and_ann()
    di = shop.admirer("Di", september_4, 144)
    shop.invite()
    for bride in [di, joined("Eve")] {
      expect ask_for(bride, september_11, 144) fails e and e.message == no_place
    }
  })
}

test "each request mails every enabled fitter and nobody else, even if the relay is down for a time"
    with scenarios {
  play(() => {
    Iris { shop, ann, .. } = iris_with_three()
    for name in ["fay", "gus"] { _ = invited(name, :fitter) }
    shop.set_disabled("gus", true)
    first = checkpoint()
    ask_for(ann, june_19, 145)
    for name in ["fay", "admin"] {
      expect only_mail_to(name, first).lines() == [
        "A bride who holds Iris has asked for a new date or hem. Open requests are in the workroom:",
        "",
        "https://app.example/",
      ]
    }

    expect first.outgoing_calls("MAIL").size == 2

    set_peer("smtp", :down)
    for hem in [144, 143] { ask_for(ann, june_19, hem) }
    wait(30m)
    later = checkpoint()
    set_peer("smtp", :ok)
    wait(1h)
    expect later.outgoing_calls("MAIL fay@").size == 2 and later.outgoing_calls("MAIL").size == 4
  })
}

test "a Withdraw from an old screen doesn't end a newer request" with scenarios {
  play(() => {
    (_, ann) = iris_and_ann()
    ask_for(ann, june_19, 145)
    stale = Server.asking.withdraw(Seen.of(Asked { wedding: day(june_19), hem: 145 }))
    ask_for(ann, june_19, 144)
    expect ann.send(stale) fails e and e.code == "changed_elsewhere"
    withdraw_request(ann)
    expect asked_by(ann) is none and own_places(ann)[0].stage is :accepted
  })
}

test "a request ends with its place, and doesn't come back with the same place" with scenarios {
  play(() => {
    (shop, ann) = iris_and_ann()
    ask_for(ann, june_19, 145)
    leave_first(ann)
    expect asked_by(ann) is none
    tick(ann, shop)
    shop.invite()
    accept_first(ann)
    expect asked_by(ann) is none
  })
}

// A scene starts just after 23:00 in this zone, where the date is a day ahead of UTC an hour later.
test "a request that nobody answers ends with no mail, by the shop's date" with scenarios {
  play_in_zone("AAA-14", () => {
    Iris { shop, bea, ann, cy } = iris_with_three()
    ask_for(bea, may_1 + 7, 150)
    ask_for(ann, april_10, 151)
    ask_for(cy, september_11, 140)
    for is_disabled in [true, false] { shop.set_disabled("Cy", is_disabled) }

    expect asked_by(signed_in("Cy")) is none
    wait(20s)
    since = checkpoint()
    wait(24h * april_10)
    expect asked_by(signed_in("Ann")) is not none
    wait(1h)
    expect asked_by(signed_in("Ann")) is none
    expect own_places(signed_in("Ann")).map(it => (it.stage, it.wedding))
      == [(:accepted, day(june_12))]

    wait(24h * (may_1 - 1 - april_10) - 1h)
    expect asked_by(signed_in("Bea")) is not none
    wait(1h)
    on_the_day = signed_in("Bea")
    expect asked_by(on_the_day) is none
    expect ask_for(on_the_day, may_1 + 7, 150) fails e and e.message.contains("on your wedding day")
    wait(24h)
    expect own_places(on_the_day).map(it => (it.stage, it.hem)) == [(:worn, 150)]
    expect ask_for(on_the_day, may_1 + 7, 150) fails e and e.message == no_place
    expect since.outgoing_calls("MAIL").is_empty()

    // Her old request doesn't attach itself to a place for a second celebration.
    save_details(on_the_day, fitting(may_1 + 14, 150))
    Shop { ..shop, fitter: signed_in("admin") }.invite()
    accept_first(on_the_day)
    expect asked_by(on_the_day) is none
  })
}

// ## Through the page

test "a bride is told that she can ask, and then asks, replaces her request and withdraws it"
    with scenarios, test_tabs {
  play(() => {
    Iris { ann, .. } = iris_with_three()
    (tab, since) = (ann.open_tab("/wedding"), checkpoint())
    tab.type("Wedding date", "2027-06-19")
    tab.click("Save my details")
    expect tab.screen().contains("To change them, ask for a new date or hem")

    tab.click("Ask for a new date or hem")
    expect (tab.value("New date"), tab.value("New hem (cm)")) == ("2027-06-12", "146")
    type_request(tab, -1, 146)
    expect tab.is_visible("That date has already passed.")
    type_request(tab, june_12, 79)
    expect tab.is_visible("Enter whole centimeters, from 80 to 200.")
    type_request(tab, june_12, 146)
    expect tab.is_visible("Your gown is already held for that date and hem.")

    tab.set_network(:lost_reply(1))
    type_request(tab, june_19, 145)
    wait(45s)
    expect tab.texts(css(".place p")) == [
      "Saturday, June 12, 2027, hemmed to 146 cm.",
      "You're bride 2 of 3 so far.",
      "You've asked for Saturday, June 19, 2027, hemmed to 145 cm.",
    ]
    expect since.outgoing_calls("MAIL").size == 1

    tab.click("Change my request")
    expect (tab.value("New date"), tab.value("New hem (cm)")) == ("2027-06-19", "145")
    type_request(tab, june_12, 144)
    expect tab.is_visible("You've asked for Saturday, June 12, 2027, hemmed to 144 cm.")
    tab.click("Withdraw my request")
    expect tab.is_visible("Ask for a new date or hem") and asked_by(ann) is none
  })
}
