import test_tabs { css, open_tab }
import server/scenarios { TestClient, anonymous, kill, start }
import ./account { join_by_form, joined, signed_in }
import ./gallery
import ./helpers { accept_first, add_gown, open_shop, tick }
import ./main { play }

test "a bride joins and sees the gowns, and a sign-out clears every tab" with scenarios, test_tabs {
  play(() => {
    fitter = signed_in("admin")
    for name in ["Odette", "Willow"] { _ = add_gown(fitter, name) }
    tab = open_tab("/")
    join_by_form(tab, "Ann")
    expect tab.texts(css(".gown-card h2")) == ["Odette", "Willow"]
    open_tab("/").click("Sign out")
    expect tab.is_visible("Sign in") and not tab.is_visible("Odette")
  })
}

test "a bride can't list a gown, and a visitor can't see one" with scenarios {
  play(() => {
    expect add_gown(joined("Ann"), "Odette") fails e and e.kind is :forbidden
    expect anonymous().send(Server.gallery.list()) fails e and e.kind is :signed_out
  })
}

test "a gown is listed once, even if it's sent again after the server is killed" with scenarios {
  play(() => {
    fitter = signed_in("admin")
    same_call = fitter.with_header("idempotency-key", "k1")
    _ = add_gown(same_call, "Odette")
    kill()
    start([])
    _ = add_gown(same_call, "Odette")
    expect fitter.send(Server.gallery.list()).size == 1
  })
}

test "a fitter lists a gown, and is told of her mistakes" with scenarios, test_tabs {
  play(() => {
    tab = signed_in("admin").open_tab("/")
    tab.click("List a gown")
    tab.type("Name", "Odette")
    tab.type("Silhouette", "Mermaid")
    tab.type("Length (cm)", "61")
    tab.type("Cleaning time (days)", "10")
    tab.type("Smallest waist (cm)", "80")
    tab.type("Largest waist (cm)", "72")
    tab.click("Add to the list")
    expect tab.is_visible("Enter whole centimeters, from 80 to 200.")
    tab.type("Length (cm)", "154")
    tab.click("Add to the list")
    expect tab.is_visible("The smallest waist can't be more than the largest.")
    tab.type("Smallest waist (cm)", "62")
    tab.click("Add to the list")
    expect tab.is_visible("Mermaid · Ivory · 154 cm now")
    expect tab.texts(css(".facts dd")) == ["154 cm", "62–72 cm", "10 days"]
  })
}

test "an edit can't cost a bride her place" with scenarios, test_tabs {
  play(() => {
    shop = open_shop()
    (ann, _) = (shop.admirer("Ann", 10, 150), shop.admirer("Bo", 20, 145))
    shop.invite()
    accept_first(ann)
    (field, too_far, far_enough) = each(
      ("Length (cm)", "149", "150"),
      ("Cleaning time (days)", "11", "10"),
      ("Smallest waist (cm)", "71", "70"),
    )
    tab = shop.open_sequence()
    tab.click("Edit")
    tab.type(field, too_far)
    tab.click("Save")
    expect tab.has_text(css("form"), "couldn't wear it")
    tab.type(field, far_enough)
    tab.click("Save")
    expect tab.has_text(css(".facts"), far_enough)
    expect shop.sequence() == ["Ann accepted", "Bo invited"]
  })
}

test "a retired gown keeps the brides who accepted, and takes no others" with scenarios, test_tabs {
  play(() => {
    shop = open_shop()
    (ann, bo, cy) = (shop.admirer("Ann", 10, 150), shop.admirer("Bo", 20, 145), joined("Cy"))
    shop.invite()
    accept_first(ann)
    tab = shop.open_sequence()
    tab.click("Retire")
    tab.click("Yes, retire it")
    expect shop.sequence() == ["Ann accepted"]
    expect bo.open_tab("/").texts(css(".badge")) == ["No longer offered"]
    expect cy.send(Server.gallery.list()).is_empty()
    expect tick(cy, shop) fails e and e.kind is :not_found
    tab.click("Offer it again")
    expect shop.sequence() == ["Ann accepted", "Bo proposed"]
  })
}
