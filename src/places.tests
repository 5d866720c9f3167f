import tasks
import test_tabs { css }
import server/scenarios { TestClient, becomes_true, kill, start, wait }
import ./account { joined }
import ./dates { day, july_10 }
import ./helpers {
  accept_first, first_won, fitting, iris_and_ann, leave_first, open_shop, own_places, race,
  save_details, tick, untick,
}
import ./invitations
import ./main { play }
import ./wedding

test "two newcomers can't displace a bride who has accepted, even after a restart" with scenarios {
  play(() => {
    shop = open_shop()
    ann = shop.admirer("Ann", 10, 140)
    shop.invite()
    accept_first(ann)
    kill()
    start([])
    _ = (shop.admirer("Bo", 20, 150), shop.admirer("Cy", 30, 149))
    shop.invite()
    expect shop.sequence() == ["Ann accepted"]
    leave_first(ann)
    expect shop.sequence() == ["Bo proposed", "Cy proposed"] and shop.plan().left_out.is_empty()
  })
}

test "if a bride accepts just as the fitter replaces her, exactly one of them succeeds"
    with scenarios {
  play(() => {
    shop = open_shop()
    ann = shop.admirer("Ann", 10, 140)
    shop.invite()
    _ = (shop.admirer("Bo", 20, 150), shop.admirer("Cy", 30, 149))
    accepting = Server.places.accept(Seen.of(own_places(ann)[0]))
    replacing = Server.invitations.invite(Seen.of(shop.plan().proposal))
    has_accepted = first_won(race((ann, accepting), (shop.fitter, replacing)))
    expect shop.sequence().join(", ")
      == if has_accepted { "Ann accepted" } else { "Bo invited, Cy invited" }
  })
}

test "a bride who changes her hem just as she's invited isn't left invited with the old one"
    with scenarios {
  play(() => {
    shop = open_shop()
    ann = shop.admirer("Ann", 10, 140)
    saving = Server.wedding.save(calls.Edit.of(some(fitting(10, 140)), some(fitting(10, 150))))
    inviting = Server.invitations.invite(Seen.of(shop.plan().proposal))
    replies = race((ann, saving), (shop.fitter, inviting))
    expect replies[0].status() == 200
    expect replies[1].status() == 200 or replies[1].contains("The sequence has changed")
    expect shop.sequence() == ["Ann proposed"] and own_places(ann) == []
  })
}

test "a bride who accepts two gowns at once gets one, and the other is freed" with scenarios {
  play(() => {
    (odette, willow) = (open_shop("Odette"), open_shop("Willow"))
    ann = odette.admirer("Ann", 10, 140)
    tick(ann, willow)
    odette.invite()
    willow.invite()
    both = own_places(ann).map(it => Server.places.accept(Seen.of(it)))
    replies = race((ann, both[0]), (ann, both[1]))
    expect replies.count(reply => reply.contains("no longer open")) == 1
    expect odette.sequence() + willow.sequence() == ["Ann accepted"]
    expect odette.left_out() + willow.left_out() == ["Ann: She has accepted another gown."]
  })
}

test "an acceptance is saved, even if the server crashes or its disk fails" with scenarios {
  play(() => {
    shop = open_shop()
    ann = shop.admirer("Ann", 10, 140)
    shop.invite()
    (accepting, same_call) =
      (Server.places.accept(Seen.of(own_places(ann)[0])), ann.with_header("idempotency-key", "k1"))
    _ = simulate(() => same_call.post_call(accepting))
    same_call.send(accepting)
    expect shop.sequence() == ["Ann accepted"]
  })
}

test "a bride can't answer another's invitation, or lose her own by unticking" with scenarios {
  play(() => {
    shop = open_shop()
    ann = shop.admirer("Ann", 10, 140)
    shop.invite()
    (bo, anns) = (shop.admirer("Bo", 10, 140), Seen.of(own_places(ann)[0]))
    expect bo.send(Server.places.accept(anns)) fails e and e.message.contains("no longer open")
    expect bo.send(Server.places.leave(anns)) fails e and e.message.contains("no longer open")
    expect untick(ann, shop) fails e and e.message.contains("You have a place")
    expect shop.sequence() == ["Ann invited"]
  })
}

test "a Decline from an old screen doesn't give up a place that she has since accepted"
    with scenarios {
  play(() => {
    shop = open_shop()
    ann = shop.admirer("Ann", 10, 140)
    shop.invite()
    declining = Server.places.leave(Seen.of(own_places(ann)[0]))
    accept_first(ann)
    expect ann.send(declining) fails e and e.code == "changed_elsewhere"
  })
}

test "new details end an invitation, and are refused if they'd break an accepted place"
    with scenarios {
  play(() => {
    shop = open_shop()
    (ann, bo) = (shop.admirer("Ann", 10, 150), shop.admirer("Bo", 20, 145))
    shop.invite()
    accept_first(ann)
    for changed in [fitting(11, 150), fitting(10, 149), fitting(10, 150, 77)] {
      expect save_details(ann, changed) fails e and e.message.contains("give up your place")
    }

    save_details(ann, fitting(10, 150, 76))
    save_details(bo, fitting(21, 145))
    expect shop.sequence() == ["Ann accepted", "Bo proposed"]
    expect shop.plan().turns.map(it => it.fitting) == [fitting(10, 150, 76), fitting(21, 145)]
  })
}

test "a wedding that has come can't be taken back, and an unanswered invitation lapses"
    with scenarios {
  play(() => {
    (shop, other) = (open_shop(), open_shop("Willow"))
    (ann, bo) = (shop.admirer("Ann", 0, 148), other.admirer("Bo", 0, 150))
    shop.invite()
    other.invite()
    accept_first(ann)
    too_late = Server.places.accept(Seen.of(own_places(bo)[0]))
    expect leave_first(ann) fails e and e.message.contains("on the wedding day")
    wait(24h)
    expect leave_first(ann) fails e and e.message == "Your wedding day has passed."
    expect bo.send(too_late) fails e and e.message.contains("no longer open")
    expect shop.sequence() == ["Ann worn"] and shop.plan().length_now == 148
    expect other.sequence().is_empty() and other.plan().length_now == 155

    // A second celebration is like a new bride's, and leaves the first as it was.
    save_details(ann, fitting(30, 148))
    tick(ann, other)
    other.invite()
    ann.send(Server.places.accept(Seen.of(own_places(ann)[1])))
    expect own_places(ann).map(it => (it.stage, it.wedding))
      == [(:worn, day(0)), (:accepted, day(30))]
  })
}

// At 09:00 UTC on day 1, it's still day 0 in Hawaii.
test "a lapsed invitation doesn't come back with old details if the shop's date goes back"
    with scenarios {
  play(() => {
    shop = open_shop()
    ann = shop.admirer("Ann", 0, 140)
    shop.invite()
    wait(24h)
    save_details(ann, fitting(30, 160))
    kill()
    start(["TZ=HST10"])
    save_details(joined("Bo"), fitting(0, 140))
    expect own_places(ann) == []
  })
}

// ## Through the page

test "an invitation appears by itself, and is accepted even if the reply is lost"
    with scenarios, test_tabs {
  play(() => {
    shop = open_shop()
    (ann, _, cy) =
      (shop.admirer("Ann", 10, 152), shop.admirer("Bo", 20, 150), shop.admirer("Cy", 50, 140))
    tab = shop.admirer("Di", 33, 147).open_tab("/")
    shop.invite()
    for bride in [ann, cy] { accept_first(bride) }
    expect becomes_true(15s, () => tab.is_visible("Answer now"))
    tab.reload()
    expect tab.is_visible("A-line · Ivory · 2 brides so far")
    tab.click("Answer now")

    // Bo hasn't answered, so she isn't counted.
    expect tab.texts(css(".place p"))
      == ["Saturday, April 3, 2027, hemmed to 147 cm.", "You'd be bride 2 of 3 so far."]
    tab.set_network(:lost_reply(1))
    tab.click("Accept Odette")
    expect becomes_true(45s, () => tab.is_visible("Odette is yours for the day"))
    expect tab.is_visible("You're bride 2 of 3 so far.")
    wait(45s)
    tab.click("Give up my place")
    tab.click("Yes, give it up")
    expect shop.sequence() == ["Ann accepted", "Bo invited", "Cy accepted"]
  })
}

test "a bride who is invited to two gowns is told of both, and that accepting closes the other"
    with scenarios, test_tabs {
  play(() => {
    (iris, _) = iris_and_ann()
    (rose, di) = (iris.twin("Rose"), iris.admirer("Di", july_10, 144))
    tick(di, rose)
    expect di.open_tab("/wedding").is_visible(
      "You love 2 gowns. When there's a place for you, we'll email you, and your invitation will be here."
    )

    iris.invite()
    rose.invite()
    tab = di.open_tab("/")
    expect tab.has_text(css(".next-step"), "You're invited to wear Iris or Rose.")
    tab.click("My wedding")
    tab.click("See the gowns")
    expect tab.has_text(css(".next-step"), "You're invited to wear Iris or Rose.")

    tab.click("Answer now")
    not_held = "It isn't held for you until you accept."
    with_others: Text = "{not_held} Accepting closes your other invitations."
    expect tab.texts(css(".place small")) == [with_others, with_others]
    tab.click("Decline Rose")
    tab.click("Yes, decline")
    expect tab.texts(css(".place small")) == [Text(not_held)]
  })
}

test "a bride who declines isn't proposed again" with scenarios, test_tabs {
  play(() => {
    shop = open_shop()
    ann = shop.admirer("Ann", 10, 152)
    shop.invite()
    tab = ann.open_tab("/wedding")
    tab.click("Decline Odette")
    tab.click("Yes, decline")
    expect tab.is_visible("Next, tick the gowns that you love.") and shop.sequence().is_empty()
  })
}

test "after her wedding a bride sees the gown that she wore" with scenarios, test_tabs {
  play(() => {
    shop = open_shop()
    (ann, bo) = (shop.admirer("Ann", 0, 152), shop.admirer("Bo", 20, 150))
    shop.invite()
    for bride in [copy ann, bo] { accept_first(bride) }
    wait(24h)
    tab = ann.open_tab("/wedding")
    expect tab.is_visible("You wore Odette") and tab.is_visible("You were bride 1 of 2.")
    expect not tab.is_visible("Give up my place")
  })
}
