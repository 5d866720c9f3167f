import test_tabs { css }
import server/scenarios { kill, start }
import ./brides
import ./dates { june_12, september_4 }
import ./gallery
import ./helpers { fitting, iris_and_ann, open_shop, save_details }
import ./main { play }
import ./people { id_of }

test "the fitter sees a bride's changes of date or hem, and can still invite her"
    with scenarios, test_tabs {
  play(() => {
    (shop, ann) = iris_and_ann()
    anns_gowns = ann.send(Server.gallery.list())
    eve = shop.admirer("Eve", september_4, 148)
    save_details(eve, fitting(september_4, 147))
    for _ in 0..2 { save_details(eve, fitting(september_4, 147, 71)) }
    expect save_details(eve, fitting(-1, 147, 71)) fails _
    tab = shop.open_sequence()
    expect tab.texts(css(".left-out .changes")) == ["1 change of date or hem"]

    save_details(eve, fitting(september_4 + 7, 146, 71))
    tab.visit("/")
    expect tab.texts(css(".plan .changes")) == ["2 changes of date or hem"]
    tab.click("Iris")
    expect tab.texts(css(".turns strong")) == ["Ann", "Eve"] and tab.count(css(".changes")) == 1
    expect tab.texts(css(".step text")) == ["1", "Ann", "146 cm", "2", "Eve", "146 cm", "2 changes"]
    expect tab.is_visible("There's a place for Eve (2 changes of date or hem).")
    tab.click("2 changes of date or hem")
    expect tab.texts(css(".earlier li"))
      == ["Was Sep 4, 2027 · hem 147 cm", "Was Sep 4, 2027 · hem 148 cm"]
    tab.click("Invite 1 bride")
    expect shop.sequence() == ["Ann accepted", "Eve invited"]

    for hem in 141..=145 { save_details(eve, fitting(september_4, hem)) }
    kill()
    start([])
    tab.reload()
    tab.click("7 changes of date or hem")
    expect tab.texts(css(".earlier li")) == [
      "Was Sep 4, 2027 · hem 144 cm",
      "Was Sep 4, 2027 · hem 143 cm",
      "Was Sep 4, 2027 · hem 142 cm",
      "Was Sep 4, 2027 · hem 141 cm",
      "Was Sep 11, 2027 · hem 146 cm",
    ]

    expect ann.send(Server.gallery.list()) == anns_gowns
    expect ann.send(Server.brides.earlier_entries(id_of(shop.fitter, "Eve"))) fails e
      and e.kind is :forbidden
  })
}

test "a change that's refused for her accepted place isn't counted" with scenarios {
  play(() => {
    (shop, ann) = iris_and_ann()
    expect save_details(ann, fitting(june_12, 145)) fails _
    expect shop.plan().turns[0].changes.count == 0
  })
}

test "the fitter sees a bride's changes when she's asked to withdraw an invitation for her"
    with scenarios, test_tabs {
  play(() => {
    shop = open_shop()
    _ = shop.admirer("Ann", 10, 140)
    shop.invite()
    (_, cy) = (shop.admirer("Bo", 20, 150), shop.admirer("Cy", 30, 148))
    save_details(cy, fitting(30, 149))
    tab = shop.open_sequence()
    tab.click("Invite 2 brides")
    expect tab.texts(css("dialog p"))
      == ["There's a place for Bo and Cy (1 change of date or hem)."]
  })
}
