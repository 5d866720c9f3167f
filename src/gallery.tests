import test_tabs { BrowserTab, css }
import server/scenarios { wait }
import ./account { joined, signed_in }
import ./helpers {
  accept_first, add_gown, fitting, iris_and_ann, leave_first, open_shop, save_details,
}
import ./main { play }
import ./people { id_of }
import ./roles { Role }

test "a bride ticks and unticks gowns, and her ticks are her own" with scenarios, test_tabs {
  play(() => {
    fitter = signed_in("admin")
    for name in ["Odette", "Willow"] { _ = add_gown(fitter, name) }
    tab = joined("Ann").open_tab("/")
    tab.click("Love Willow")
    tab.click("Loved")
    expect tab.texts(css(".gown-card h2")) == ["Willow"]
    expect not joined("Bo").send(Server.gallery.list()).any(gown => gown.is_loved)
    wait(1s)
    tab.click("Love Willow")
    expect tab.is_visible("Press the heart on a gown, and it will be kept here.")
  })
}

test "a bride is told when a gown isn't her size" with scenarios, test_tabs {
  play(() => {
    (ann, odette) = (joined("Ann"), add_gown(signed_in("admin"), "Odette"))
    save_details(ann, fitting(30, 156))
    tab = ann.open_tab("/")
    expect tab.texts(css(".badge")) == ["Shorter than you need"]
    tab.click("My size")
    expect tab.is_visible("There's no gown in your size just now.")
    save_details(ann, fitting(30, 155, 77))
    tab.visit("/gowns/{odette}")
    expect tab.texts(css(".badge")) == ["Not in your waist size"]
  })
}

test "a gown that doesn't exist can't be ticked" with scenarios {
  play(() => {
    expect joined("Ann").send(Server.gallery.set_loved("nothing", true)) fails e
      and e.kind is :not_found
  })
}

test "a gown may be shorter once a bride has accepted it, unless she leaves it uncut"
    with scenarios {
  play(() => {
    shop = open_shop()
    (ann, bo) = (shop.admirer("Ann", 10, 150), joined("Bo"))
    looking = Server.gallery.one(shop.gown_id)
    shop.invite()
    expect not bo.send(looking).sharing.may_be_shorter
    accept_first(ann)
    expect bo.send(looking).sharing.may_be_shorter
    leave_first(ann)
    expect not bo.send(looking).sharing.may_be_shorter
  })
}

test "a fitter who is a bride goes from her wedding to the gowns, and ticks them"
    with scenarios, test_tabs {
  play(() => {
    (iris, ann) = iris_and_ann()
    rose = iris.twin("Rose")
    iris.fitter.send(Server.people.set_role(id_of(iris.fitter, "Ann"), :fitter))
    tab = ann.open_tab("/")
    tab.click("My wedding")
    tab.click("Give up my place")
    tab.click("Yes, give it up")
    tab.click("See the gowns")
    expect tab.texts(css("h1")) == ["Find the gown you love"]
    tab.click("Love Iris")
    tab.click("Rose")
    tab.click("Love Rose")

    tab.click("Gowns")
    expect tab.texts(css("h1")) == ["The workroom"]
    expect tab.texts(css(".plan .name")) == ["Ann", "Ann"]
    expect iris.sequence() == ["Ann proposed"] and rose.sequence() == ["Ann proposed"]
  })
}

// Ann and Bo have the same details and ticks, but Ann is on the staff. Both have ticked Lily and
// not Willow, which are retired.
test "a bride's links and hearts lead to the same screens, whatever her role"
    with scenarios, test_tabs {
  role = each(Role.fitter, :admin)
  play(() => {
    lily = open_shop("Lily")
    (willow, _) = (lily.twin("Willow"), lily.twin("Rose"))
    brides = [lily.admirer("Ann", 10, 150), lily.admirer("Bo", 10, 150)]
    lily.fitter.send(Server.people.set_role(id_of(lily.fitter, "Ann"), role))
    for gown in [lily, willow] { gown.retire() }

    tabs = brides.map(bride => bride.open_tab("/wedding"))
    for target in [
      "See the gowns", "Love Rose", "Loved", "Rose", "Love Rose", "← All gowns", "My size", "Lily",
      "← All gowns", "Love Lily", "My wedding",
    ] {
      for tab in tabs { tab.click(target) }
      wait(1s)
      expect (target, contents(tabs[0])) == (target, contents(tabs[1]))
    }
  })
}

fn contents(tab: BrowserTab) -> (List<Text>, Int) {
  (tab.texts(css("main")), tab.count(css(".heart[aria-pressed=true]")))
}
