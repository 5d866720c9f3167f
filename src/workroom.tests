import calls { Edit, Seen }
import random
import test_tabs { BrowserTab, css }
import server/scenarios { TestClient, wait }
import ../share/sizes { Sizing }
import ./account { joined, signed_in }
import ./dates { july_10, september_4 }
import ./gowns
import ./helpers {
  accept_first, fitting, iris_and_ann, open_shop, own_places, save_details, tick, usual_sizing,
}
import ./invitations
import ./main { play }

test "the fitter invites the longest sequence, and is told why the others are left out"
    with scenarios {
  play(() => {
    shop = open_shop()
    _ = (shop.admirer("Ann", 10, 140), shop.admirer("Bo", 40, 148), shop.admirer("Cy", 20, 150))
    _ = (shop.admirer("Di", 44, 148), shop.admirer("Eve", 60, 145, 80))
    tick(joined("Flo"), shop)
    expect shop.sequence() == ["Cy proposed", "Bo proposed"]
    shop.invite()
    expect shop.sequence() == ["Cy invited", "Bo invited"]
    expect shop.left_out().sorted() == [
      "Ann: Cutting it for her would leave it too short for Cy.",
      "Di: There's no time to clean it between her wedding and Bo's.",
      "Eve: It can't be let out to her waist.",
      "Flo: She hasn't entered her date and measurements.",
    ]
    expect open_shop("Willow").sequence().is_empty()
  })
}

test "nobody is invited from a sequence that has changed since the fitter saw it" with scenarios {
  play(() => {
    shop = open_shop()
    ann = shop.admirer("Ann", 10, 150)
    inviting = Server.invitations.invite(Seen.of(shop.plan().proposal))
    expect ann.send(inviting) fails e and e.kind is :forbidden
    _ = shop.admirer("Bo", 20, 150)
    expect shop.fitter.send(inviting) fails e and e.message.contains("The sequence has changed")
    expect shop.sequence() == ["Ann proposed", "Bo proposed"]
  })
}

test "an invited bride doesn't give way to one who only ticked sooner" with scenarios {
  play(() => {
    shop = open_shop()
    (ann, _) = (shop.admirer("Ann", 10, 160), shop.admirer("Bo", 10, 150))
    shop.invite()
    save_details(ann, fitting(10, 150))
    expect shop.sequence() == ["Bo invited"]
  })
}

// Ann could hand on to Bo, or Cy to Di, and no other two can share.
test "the pair who ticked earlier on average is proposed, even if they tick again" with scenarios {
  (delay, expected) = each((3m, "Ann proposed, Bo proposed"), (5m, "Cy proposed, Di proposed"))
  play(() => {
    shop = open_shop()
    ann = shop.admirer("Ann", 10, 140)
    wait(4m)
    _ = (shop.admirer("Cy", 12, 150), shop.admirer("Di", 19, 150))
    wait(delay)
    _ = shop.admirer("Bo", 17, 140)
    tick(ann, shop)
    expect shop.sequence().join(", ") == expected
  })
}

// ## Through the page

test "the fitter reads a sequence, invites it, and follows the answers" with scenarios, test_tabs {
  play(() => {
    shop = open_shop()
    (bo, _) = (shop.admirer("Bo", 40, 148, 72), shop.admirer("Cy", 20, 150))
    _ = (shop.admirer("Ann", 10, 140), shop.admirer("Di", 50, 145))
    tab = shop.fitter.open_tab("/")
    tab.click("Odette")
    expect tab.texts(css(".turns strong")) == ["Cy", "Bo", "Di"]
    expect tab.texts(css(".turns small"))[1] == "Apr 10, 2027 · hem 148 cm · waist 72 cm"
    expect tab.texts(css(".left-out p")) == ["Cutting it for her would leave it too short for Cy."]
    tab.click("Invite 3 brides")
    accept_first(bo)
    tab.visit("/")
    expect tab.texts(css(".stats dd")) == ["0", "2", "1", "0"]
    expect tab.texts(css(".plan .badge")) == ["Invited", "Accepted", "Invited"]
    expect tab.is_visible("155 cm now · 1 left out")
  })
}

test "a bride whom the gown can't fit is left out for one reason, her waist before her hem"
    with scenarios, test_tabs {
  play(() => {
    (shop, _) = iris_and_ann()
    _ = shop.admirer("Di", july_10, 156)
    _ = (shop.admirer("Eve", july_10, 144, 65), shop.admirer("Flo", july_10, 156, 75))
    tab = shop.open_sequence()
    expect tab.texts(css(".left-out strong")) == ["Di", "Eve", "Flo"]
    expect tab.texts(css(".left-out p")) == [
      "She needs more length than it has.",
      "It can't be taken in to her waist.",
      "It can't be let out to her waist.",
    ]
  })
}

test "the fitter is asked before an invitation makes way for two others" with scenarios, test_tabs {
  play(() => {
    shop = open_shop()
    _ = shop.admirer("Ann", 10, 140)
    shop.invite()
    _ = (shop.admirer("Bo", 20, 150), shop.admirer("Cy", 30, 149))
    tab = shop.open_sequence()
    tab.click("Invite 2 brides")
    expect tab.is_visible("Withdraw the invitation to Ann?")
    tab.click("Withdraw and invite")
    expect shop.sequence() == ["Bo invited", "Cy invited"]
  })
}

test "the workroom counts an invitation until it's withdrawn" with scenarios, test_tabs {
  play(() => {
    shop = open_shop()
    _ = shop.admirer("Ann", 10, 140)
    shop.invite()
    _ = (shop.admirer("Bo", 20, 150), shop.admirer("Cy", 30, 149))
    expect shop.fitter.open_tab("/").texts(css(".stats dd")) == ["2", "1", "0", "0"]
  })
}

test "the workroom's totals are the places that the brides themselves see" (seed: u32)
    with scenarios, test_tabs {
  set_time_limit(2m)
  play(() => {
    shop = open_shop()
    var draws = random.new(seed), brides = List<TestClient>()
    rounds_of_invitations = 1 + draws.below(4)
    for i, name in ["Ann", "Bo", "Cy", "Di", "Eve", "Flo", "Gem", "Hal"] {
      bride = shop.admirer(name, 7 * draws.below(10), 140 + draws.below(15))
      if i < rounds_of_invitations { shop.invite() }
      if draws.below(3) == 0 and not own_places(bride).is_empty() { accept_first(bride) }
      brides.push(bride)
    }

    wait(24h)
    (held, stages) =
      (brides.flat_map(bride => own_places(bride)), [Stage.invited, :accepted, :worn])
    expect shop.fitter.open_tab("/").texts(css(".stats dd"))[1..]
      == stages.map(stage => "{held.count(place => place.stage == stage)}")
  })
}

test "the fitter can see that a bride has been trying one hem after another"
    with scenarios, test_tabs {
  play(() => {
    (shop, _) = iris_and_ann()
    eve = shop.admirer("Eve", september_4, 148)
    for hem in [144, 146, 147] {
      save_details(eve, fitting(september_4, hem))
      shop.invite()
    }

    expect shop.open_sequence().screen().contains("3 changes")
  })
}

// The chart runs from day 3 to day 80 over 740 units, and 1 cm is 11 units.
test "the chart puts each wedding at its date and its hem" with scenarios, test_tabs {
  play(() => {
    shop = open_shop()
    _ = shop.admirer("Ann", 10, 152)
    shop.invite()
    _ = shop.admirer("Bo", 66, 145)
    tab = shop.open_sequence()
    (ann, bo) = (css(".step.invited circle"), css(".step.proposed circle"))
    expect tab.attribute(ann, "cx") == "77" and tab.attribute(ann, "cy") == "147"
    expect tab.attribute(bo, "cx") == "615" and tab.attribute(bo, "cy") == "70"
    expect tab.attribute(css(".step.invited .cleaning"), "width") == "67"
    expect tab.texts(css(".step text")) == ["1", "Ann", "152 cm", "2", "Bo", "145 cm"]
    expect tab.texts(css(".month")) == ["Apr 2027", "May 2027"]
  })
}

test "every bride's number, name and hem has room on the chart, however close her wedding"
    with scenarios, test_tabs {
  set_time_limit(2m)
  close_together = each(2, 3, 12)
  play(() => {
    shop = open_shop()
    var expected = List<Text>()
    for i in 0..=close_together {
      name: Text = if i == 1 { "Wilhelmina-Maximiliane" } else { "Bo{i}" }
      _ = shop.admirer(name, 10 + 7 * i + if i == close_together { 365 } else { 0 }, 150 - i / 2)
      expected.append(["{i + 1}", name, "{150 - i / 2} cm"])
    }

    tab = shop.open_sequence()
    expect tab.texts(css(".step text")) == expected

    // A number's circle reaches 10 units to each side, and a letter is about 7 wide.
    view_box = tab.attribute(css("figure svg"), "viewBox") else panic("it has none")
    var room_ends = view_box.split(' ').list()[2].to_int() else panic("it isn't a number")
    for i in reverse 0..=close_together {
      step: Text = "figure g:nth-of-type({i + 1})"
      letters = max(expected[3 * i + 1].size, "150 cm".size)
      expect drawn(tab, "{step} .quiet", "x") + 7 * letters <= room_ends
      room_ends = drawn(tab, "{step} circle", "cx") - 10
    }
  })
}

// Ann and Bo wear the gown, at 150 cm and 148 cm, and the fitter then edits its sizes.
fn chart_after_edit(sizing: Sizing) -> BrowserTab {
  shop = open_shop()
  brides = [shop.admirer("Ann", 0, 150), shop.admirer("Bo", 7, 148)]
  shop.invite()
  for bride in brides { accept_first(bride) }
  wait(24h * 8)
  listing = copy shop.plan().listing
  change = Edit.of(listing, Listing { ..listing, sizing })
  _ = shop.fitter.send(Server.gowns.update(shop.gown_id, change))
  shop.open_sequence()
}

test "the chart of a gown that's relisted shorter starts from its first hem"
    with scenarios, test_tabs {
  play(() => {
    tab = chart_after_edit(Sizing { ..usual_sizing, length: 120 })
    expect tab.attribute(css(".uncut"), "height") == "180"
    expect tab.texts(css("figure text"))[0] == "150 cm"
  })
}

test "however a gown is relisted, its chart has no hem grow and no wedding at the cleaner's"
    with scenarios, test_tabs {
  sizing = Sizing {
    ..usual_sizing,
    length: each(80, 149, 150, 200),
    cleaning_days: each(1, 8, 180),
  }

  play(() => {
    tab = chart_after_edit(sizing)
    (ann, bo) = ("figure g:nth-of-type(1)", "figure g:nth-of-type(2)")
    expect 0 < drawn(tab, "{bo} .cloth", "height") <= drawn(tab, "{ann} .cloth", "height")
    expect drawn(tab, "{ann} .cloth", "height") <= drawn(tab, ".uncut", "height")
    for step in [ann, bo] {
      expect 0 < drawn(tab, "{step} .cleaning", "width") <= drawn(tab, "{step} .cloth", "width")
    }
  })
}

fn drawn(tab: BrowserTab, selector: Str, dimension: Str) -> Int {
  tab.attribute(css(selector), dimension)?.to_int() else panic("it isn't a number")
}
