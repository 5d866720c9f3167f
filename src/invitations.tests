import test_tabs { css }
import server/scenarios { checkpoint, wait }
import ./dates { june_12, may_1, september_11, september_4 }
import ./helpers {
  accept_first, ask_for, fitting, iris_and_ann, offered_to, open_shop, own_places,
  remove_details_of, save_details, tick, untick,
}
import ./main { play }

test "a bride who is set aside makes way for the next, until she's put back"
    with scenarios, test_tabs {
  play(() => {
    shop = open_shop()
    (ann, _) = (shop.admirer("Ann", 10, 150), shop.admirer("Bo", 10, 150))
    shop.invite()
    tab = shop.open_sequence()
    tab.click("Set aside Ann")
    tab.click("Withdraw it")
    expect shop.sequence() == ["Bo proposed"] and own_places(ann).is_empty()
    tab.click("Put back Ann")
    expect shop.sequence() == ["Ann proposed"]
  })
}

const set_aside_note = "She has been set aside for this gown."

test "a bride who holds another gown can be put back, and then offered this one"
    with scenarios, test_tabs {
  play(() => {
    (iris, ann) = iris_and_ann()
    rose = iris.twin("Rose")
    tick(ann, rose)
    rose.set_aside("Ann")
    _ = iris.holder("Cy", september_4, 140)
    ask_for(ann, september_11, 146)
    wait(20s)
    (tab, since) = (iris.fitter.open_tab("/"), checkpoint())
    expect tab.is_visible("There's no other gown to offer.")

    tab.click("Rose")
    expect tab.texts(css(".left-out p")) == ["She has accepted another gown. {set_aside_note}"]
    tab.click("Put back Ann")
    expect tab.texts(css(".left-out p")) == ["She has accepted another gown."]
    wait(20s)
    expect rose.sequence().is_empty() and since.outgoing_calls("MAIL").is_empty()
    tab.visit("/")
    tab.click("Offer Rose to Ann")
    expect offered_to(ann) == "Rose"
  })
}

test "a clash is given as a reason for a bride who is set aside only once the other has accepted"
    with scenarios, test_tabs {
  play(() => {
    (iris, _) = iris_and_ann()
    (cy, _) = (iris.admirer("Cy", september_4, 140), iris.admirer("Di", september_4 + 3, 140))
    iris.set_aside("Di")
    iris.invite()
    expect iris.open_sequence().texts(css(".left-out p")) == [Text(set_aside_note)]
    accept_first(cy)
    expect iris.open_sequence().texts(css(".left-out p"))
      == ["There's no time to clean it between her wedding and Cy's. {set_aside_note}"]
    iris.set_disabled("Di", true)
    expect iris.open_sequence().texts(css(".left-out p"))
      == ["Her account is disabled. {set_aside_note}"]
  })
}

// Each of these leaves Ann listed on Rose's screen. The columns are the first list that has her,
// and what else it says.
table Standing            | list: Str   | says: Str {
  free                    | ".left-out" | ""
  holding_iris            | ".left-out" | "She has accepted another gown."
  disabled                | ".left-out" | "Her account is disabled."
  no_details              | ".left-out" | "She hasn't entered her date and measurements."
  retired                 | ".left-out" | "The gown is retired."
  too_tight               | ".left-out" | "It can't be let out to her waist."
  after_a_shorter_hem     | ".left-out" | "By her wedding it will have been cut shorter, for Cy."
  offered                 | ".offers"   | "She has been offered this gown"
  offered_and_unticked    | ".offers"   | "She has been offered this gown"
  worn                    | ".turns"    | "Worn"
  worn_and_marrying_again | ".turns"    | "Worn"
}

test "whatever else is true of a bride who is set aside, each row of hers says so and puts her back"
    with scenarios, test_tabs {
  set_time_limit(2m)
  standing = each(Standing.all)
  play(() => {
    iris = open_shop("Iris")
    rose = iris.twin("Rose")
    ann = rose.admirer("Ann", 0, 146)
    tick(ann, iris)
    if standing is :worn | :worn_and_marrying_again {
      rose.invite()
      accept_first(ann)
      wait(24h)
    }

    if standing is not :worn { save_details(ann, fitting(june_12, 146)) }
    if standing is :holding_iris | :offered | :offered_and_unticked {
      iris.invite()
      accept_first(ann)
      ask_for(ann, september_11, 146)
      if standing is not :holding_iris { rose.offer_to("Ann") }
    }

    rose.set_aside("Ann")
    match standing {
      :disabled => rose.set_disabled("Ann", true)
      :no_details => {
        remove_details_of(ann)
        tick(ann, rose)
      }
      :retired => rose.retire()
      :too_tight => save_details(ann, fitting(june_12, 146, 90))
      :after_a_shorter_hem => _ = rose.holder("Cy", may_1, 140)
      :offered_and_unticked => untick(ann, rose)
      else => {}
    }

    tab = rose.open_sequence()
    rows = tab.texts(css("main li")).filter(it => it.contains("Ann"))
    expect rows.size == if standing is :offered | :worn_and_marrying_again { 2 } else { 1 }
    expect rows.all(it => it.contains(set_aside_note) and it.contains("Put back"))
    expect rows[0].contains(standing.says)

    tab.click(css("{standing.list} button", text: "Put back"))
    expect not tab.screen().contains(set_aside_note) and not tab.screen().contains("Put back")
  })
}

test "an invitation to a disabled account can be withdrawn with nobody to replace her"
    with scenarios, test_tabs {
  play(() => {
    shop = open_shop()
    _ = shop.admirer("Ann", 10, 150)
    shop.invite()
    shop.set_disabled("Ann", true)
    shop.open_sequence().click("Withdraw it")
    expect shop.plan().proposal.to_withdraw.is_empty()
  })
}
