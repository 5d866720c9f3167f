import test_tabs { css }
import server/scenarios { wait }
import ./main { play }
import ./people
import ./places { accept_first, leave_first, offers }
import ./workroom { iris_and_ann, may_1, open_shop }

test "a gown stays short after the bride that it was cut for has left" with scenarios, test_tabs {
  play(() => {
    shop = open_shop()
    ann = shop.admirer("Ann", 10, 146)
    shop.invite()
    accept_first(ann)
    tab = shop.open_sequence()
    tab.click("Record the cut")
    tab.click("Yes, it's cut")
    expect tab.is_visible("A-line · Ivory · 146 cm now") and not tab.is_visible("Record the cut")

    leave_first(ann)
    (bo, _) = (shop.admirer("Bo", 20, 147), shop.admirer("Cy", 30, 146))
    tab.reload()
    expect tab.texts(css(".turns strong")) == ["Cy"]
    expect tab.texts(css(".left-out p")) == ["It has already been cut shorter than she needs."]

    bos_screen = bo.open_tab("/gowns/{shop.gown_id}").screen()
    expect bos_screen.contains("may be shorter now") and not bos_screen.contains("146 cm")
  })
}

// Her screen follows each change while she's being asked, and so loses the button that she pressed.
test "a cut is recorded even if a bride ticks or leaves while the fitter confirms it"
    with scenarios, test_tabs {
  does_ann_leave = each(false, true)
  play(() => {
    (shop, ann) = iris_and_ann()
    tab = shop.open_sequence()
    tab.click("Record the cut")
    if does_ann_leave { leave_first(ann) } else { _ = shop.admirer("Bea", may_1, 150) }
    wait(15s)
    tab.click("Yes, it's cut")
    expect shop.plan().length_now == 146 and tab.is_visible("A-line · Ivory · 146 cm now")
    if does_ann_leave { return }
    expect shop.sequence() == ["Ann accepted"]
    expect tab.texts(css(".left-out strong")) == ["Bea"]
    expect tab.texts(css(".left-out p")) == ["It has already been cut shorter than she needs."]
  })
}

test "the hem isn't cut for a bride until she accepts, or while another could go first"
    with scenarios {
  play(() => {
    shop = open_shop()
    ann = shop.admirer("Ann", 30, 146)
    shop.invite()
    too_soon = Server.lines.record_cut(shop.gown_id, Seen.of(shop.plan().turns[0]))
    expect shop.fitter.send(too_soon) fails e and e.message.contains("isn't due to be cut")

    accept_first(ann)
    cutting = Server.lines.record_cut(shop.gown_id, Seen.of(shop.plan().turns[0]))
    _ = shop.admirer("Bo", 10, 150)
    expect shop.fitter.send(cutting) fails e and e.message.contains("isn't due to be cut")
    expect shop.plan().length_now == 155
  })
}

test "a bride who is set aside makes way for the next, until she's put back"
    with scenarios, test_tabs {
  play(() => {
    shop = open_shop()
    (ann, _) = (shop.admirer("Ann", 10, 150), shop.admirer("Bo", 10, 150))
    shop.invite()
    tab = shop.open_sequence()
    tab.click("Set aside Ann")
    tab.click("Withdraw it")
    expect shop.sequence() == ["Bo proposed"] and offers(ann).is_empty()
    tab.click("Put back Ann")
    expect shop.sequence() == ["Ann proposed"]
  })
}

test "the fitter can free an accepted place only once its bride's account is disabled"
    with scenarios, test_tabs {
  play(() => {
    shop = open_shop()
    ann = shop.admirer("Ann", 10, 150)
    shop.invite()
    accept_first(ann)
    ann_id = copy shop.plan().turns[0].bride_id
    for call in [
      Server.lines.set_aside(shop.gown_id, ann_id),
      Server.lines.release(shop.gown_id, ann_id),
    ] {
      expect shop.fitter.send(call) fails e and e.message == only_she_can
    }

    shop.fitter.send(Server.people.set_disabled(ann_id, true))
    expect shop.sequence() == ["Ann accepted"]
    tab = shop.open_sequence()
    tab.click("Release her place")
    tab.click("Release it")
    expect shop.sequence().is_empty() and tab.is_visible("Her account is disabled.")
    shop.fitter.send(Server.people.set_disabled(ann_id, false))
    expect shop.sequence() == ["Ann proposed"]
  })
}

test "an invitation to a disabled account can be withdrawn with nobody to replace her"
    with scenarios, test_tabs {
  play(() => {
    shop = open_shop()
    _ = shop.admirer("Ann", 10, 150)
    shop.invite()
    shop.fitter.send(Server.people.set_disabled(shop.plan().turns[0].bride_id, true))
    shop.open_sequence().click("Withdraw it")
    expect shop.plan().proposal.to_withdraw.is_empty()
  })
}
