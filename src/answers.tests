import test_tabs { css }
import server/scenarios { checkpoint, wait }
import ./fit { day, fitting }
import ./main { play }
import ./notices { only_mail_to }
import ./places { offers }
import ./requests {
  Iris, ask_for, asked_by, iris_with_three, june_19, september_11, type_request, withdraw_request,
}
import ./workroom { Shop, iris_and_ann, june_12, september_4 }

const august_7 = 159

test "the fitter is told which of a bride's requests fit, and the bride isn't"
    with scenarios, test_tabs {
  too_long = "By her wedding it will have been cut shorter, for"
  cases: List<(Int, Int, Text?)> = [
    (june_12 + 2, 146, none),
    (september_4 - 7, 146, none),
    (june_12, 150, none),
    (september_11, 140, none),
    (september_4 - 6, 146, "There's no time to clean it between her wedding and Cy's."),
    (june_12, 151, "{too_long} Bea."),
    (june_12, 139, "Cutting it for her would leave it too short for Cy."),
    (september_11, 141, "{too_long} Cy."),
  ]

  play(() => {
    Iris { shop, ann, .. } = iris_with_three()
    tab = ann.open_tab("/wedding")
    var pages = Set<Text>()
    for i, (wedding_day, hem, obstacle) in cases {
      tab.click(if i == 0 { "Ask for a new date or hem" } else { "Change my request" })
      type_request(tab, wedding_day, hem)
      expect shop.requests().map(it => (it.obstacle, it.made)) == [(obstacle, i + 1)]
      pages.add(tab.screen().replace(tab.texts(css(".request p"))[0], ""))
    }

    expect pages.size == 1
    workroom = shop.fitter.open_tab("/")
    expect workroom.texts(css(".requests small")) == ["Iris · 8 requests in all"]
    expect workroom.texts(css(".requests dd"))
      == ["Jun 12, 2027 · hem 146 cm", "Sep 11, 2027 · hem 141 cm"]
    expect workroom.texts(css(".verdict")) == ["It doesn't fit. {too_long} Cy."]

    since = checkpoint()
    workroom.click("Decline Ann's request")
    workroom.click("Yes, decline")
    expect only_mail_to("Ann", since).lines()[0]
      == "We're sorry, but the fitter has declined your request. Iris is still held for you as it was:"
    expect workroom.count(css(".requests")) == 0 and asked_by(ann) is none
    anns = copy shop.plan().turns[1]
    expect (anns.fitting, anns.changes) == (fitting(june_12, 146), 0) and anns.stage is :accepted
  })
}

test "requests are listed oldest first, and one that's replaced goes to the end" with scenarios {
  play(() => {
    Iris { shop, bea, ann, cy } = iris_with_three()
    for bride in [copy cy, ann, bea] { ask_for(bride, august_7, 146) }
    expect shop.requests().map(it => it.name) == ["Cy", "Ann", "Bea"]
    ask_for(cy, august_7, 146)
    expect shop.requests().map(it => it.name) == ["Ann", "Bea", "Cy"]
  })
}

test "a request that has been replaced or has ended can't be answered" with scenarios {
  what_happens = each("replaced", "repeated", "withdrawn", "lapsed")
  play(() => {
    (shop, ann) = iris_and_ann()
    ask_for(ann, 0, 146)
    stale = shop.request_of("Ann")
    match what_happens {
      "replaced" => ask_for(ann, june_19, 146)
      "repeated" => ask_for(ann, 0, 146)
      "withdrawn" => withdraw_request(ann)
      else => wait(24h)
    }

    (left, is_open) = (shop.requests(), what_happens is "replaced" | "repeated")
    why = if is_open { "replaced her request" } else { "no longer open" }
    expect shop.decline(stale) fails e and e.message.contains(why)
    expect shop.requests() == left and left.size == if is_open { 1 } else { 0 }
    expect offers(ann).map(it => (it.stage, it.wedding)) == [(:accepted, day(june_12))]
  })
}
