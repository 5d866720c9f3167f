import test_tabs { css }
import server/scenarios { TestClient }
import ./account { joined }
import ./helpers { fitting, iris_and_ann, save_details }
import ./main { play, play_in_zone }
import ./people { id_of }

test "a bride saves her details, once her date makes sense" with scenarios, test_tabs {
  play(() => {
    ann = joined("Ann")
    tab = ann.open_tab("/wedding")
    tab.type("Hem length (cm)", "150")
    tab.type("Waist (cm)", "68")
    tab.type("Wedding date", "2027-02-28")
    tab.click("Save my details")
    expect tab.is_visible("That date has already passed.")
    tab.type("Wedding date", "2207-03-31")
    tab.click("Save my details")
    expect tab.is_visible("Choose a date within the next five years.")
    tab.type("Wedding date", "2027-03-31")
    tab.click("Save my details")
    expect tab.is_visible("Your details are saved.")
    expect ann.send(Server.wedding.details()) == fitting(30, 150, 68)
    expect joined("Bo").send(Server.wedding.details()) is none
  })
}

test "a bride who has accepted can save only a waist in her gown's range, and that isn't counted"
    with scenarios, test_tabs {
  play(() => {
    (shop, ann) = iris_and_ann()
    tab = ann.open_tab("/wedding")
    tab.type("Waist (cm)", "75")
    tab.click("Save my details")
    expect tab.is_visible(
      "Your gown is held for a waist in its range. To make this change, give up your place first."
    )

    tab.type("Waist (cm)", "74")
    tab.click("Save my details")
    expect tab.is_visible("Your details are saved.") and tab.is_visible("Iris is yours for the day")
    fitters = shop.open_sequence()
    expect fitters.texts(css(".turns small")) == ["Jun 12, 2027 · hem 146 cm · waist 74 cm"]
    expect fitters.count(css(".changes")) == 0
  })
}

test "a form that's out of date doesn't undo a save from another device" with scenarios {
  play(() => {
    ann = joined("Ann")
    save_details(ann, fitting(30, 150))
    save_details(ann, fitting(30, 152))
    stale = Edit.of(some(fitting(30, 150)), some(fitting(30, 149)))
    expect ann.send(Server.wedding.save(stale)) fails e and e.code == "changed_elsewhere"
  })
}

// When the scene starts on March 1 in UTC, it's still February 28 in Hawaii.
test "a day isn't over until it's over at the shop" with scenarios {
  play_in_zone("HST10", () => {
    ann = joined("Ann")
    save_details(ann, fitting(-1, 150))
    expect save_details(ann, fitting(-2, 150)) fails e
      and e.message == "That date has already passed."
  })
}

test "a fitter has the link to her wedding only if she has entered its details"
    with scenarios, test_tabs {
  play(() => {
    (shop, ann) = iris_and_ann()
    shop.fitter.send(Server.people.set_role(id_of(shop.fitter, "Ann"), :fitter))
    tab = ann.open_tab("/")
    expect tab.texts(css("nav a")) == ["Gowns", "Brides", "People", "My wedding"]
    tab.click("My wedding")
    expect tab.is_visible("Iris is yours for the day")
    expect shop.fitter.open_tab("/").texts(css("nav a")) == ["Gowns", "Brides", "People"]
    expect joined("Bo").open_tab("/").texts(css("nav a")) == ["Gowns", "My wedding"]
  })
}
