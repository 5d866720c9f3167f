import calls { Seen }
import cores
import random
import tasks
import test_tabs { css }
import zone
import server/scenarios {
  Behavior, PeerResponse, TestClient, becomes_true, checkpoint, kill, move_clock, set_peer,
  set_peer_behavior, start, wait,
}
import ./account { signed_in }
import ./dates { day, june_12, september_4 }
import ./helpers { Shop, accept_first, iris_and_ann, only_mail_to, open_shop, own_places, race }
import ./main { play, play_in_zone }
import ./people { id_of, invited }
import ./places

// Returns false if it's refused.
fn try_release(shop: Shop, staff: TestClient, name: Str) -> Bool {
  reply = staff.post_call(Server.hold.release(shop.gown_id, id_of(staff, name)))
  expect reply.status() is 200 | 400
  reply.status() == 200
}

// The overview and the gown's own screen have to say the same.
fn notes(shop: Shop) -> List<Text> {
  tab = shop.fitter.open_tab("/")
  in_overview = tab.texts(css(".hold"))
  tab.click("Iris")
  expect tab.texts(css(".hold")) == in_overview
  expect tab.is_visible("Release her place")
    == shop.plan().turns.any(it => it.hold is some(:ended(_)))
  tab.close()
  in_overview
}

test "the fitter can free an accepted place only once its bride's account has stayed disabled"
    with scenarios, test_tabs {
  play(() => {
    shop = open_shop()
    ann = shop.admirer("Ann", 20, 150)
    shop.invite()
    accept_first(ann)
    ann_id = copy shop.plan().turns[0].bride_id
    for call in [
      Server.invitations.set_aside(shop.gown_id, ann_id),
      Server.hold.release(shop.gown_id, ann_id),
    ] {
      expect shop.fitter.send(call) fails e and e.message == only_she_can
    }

    shop.set_disabled("Ann", true)
    wait(24h * 14)
    expect shop.sequence() == ["Ann accepted"]
    tab = shop.open_sequence()
    tab.click("Release her place")
    tab.click("Release it")
    expect shop.sequence().is_empty() and tab.is_visible("Her account is disabled.")
    shop.set_disabled("Ann", false)
    expect shop.sequence() == ["Ann proposed"]
  })
}

// A scene starts just after 09:00 UTC, which is 09:00 or 18:00 at these shops.
test "a place can be released from the shop's midnight, 14 days after its bride is disabled"
    with scenarios, test_tabs {
  (shop_zone, until_midnight) = each(("UTC0", 15h), ("JST-9", 6h))
  role = each("admin", "fay")
  play_in_zone(shop_zone, () => {
    ((shop, _), _) = (iris_and_ann(), invited("fay", :fitter))
    wait(20s)
    (staff, since) = (signed_in(role), checkpoint())
    shop.set_disabled("Ann", true)
    expect only_mail_to("Ann", since).lines()[0]
      == "The shop has disabled your account. If it stays disabled, your place in Iris can be released from 15 March 2027. Please get in touch with the shop. Once you can sign in again, your place is here:"
    expect not try_release(shop, staff, "Ann") and shop.sequence() == ["Ann accepted"]

    wait(24h * 4)
    shop.set_disabled("Ann", true)
    wait(24h * 9 + until_midnight - 10m)
    expect notes(shop) == ["Her account is disabled. Her place can be released from Mar 15, 2027."]
    expect not try_release(shop, staff, "Ann") and since.outgoing_calls("MAIL").size == 1

    wait(10m)
    expect notes(shop) == ["Her account is disabled. Her place can be released from Mar 15, 2027."]
    since_release = checkpoint()
    expect try_release(shop, staff, "Ann") and shop.sequence().is_empty()
    expect only_mail_to("Ann", since_release).contains("Iris is no longer held for your wedding")
  })
}

test "enabling a bride ends the count, and it starts afresh if she's disabled again"
    with scenarios {
  play(() => {
    (shop, _) = iris_and_ann()
    shop.set_disabled("Ann", true)
    wait(24h * 9)
    shop.set_disabled("Ann", false)
    wait(24h)
    expect not try_release(shop, shop.fitter, "Ann") and shop.plan().turns[0].hold is none
    wait(24h)
    since = checkpoint()
    shop.set_disabled("Ann", true)
    expect only_mail_to("Ann", since).contains("from 26 March 2027.")
    for days in [3, 10] {
      wait(24h * days)
      expect not try_release(shop, shop.fitter, "Ann")
    }

    wait(24h)
    expect try_release(shop, shop.fitter, "Ann") and shop.sequence().is_empty()
  })
}

test "a place stays held if the wedding is on the day that it could be released"
    with scenarios, test_tabs {
  play(() => {
    (shop, _) = iris_and_ann()
    _ = shop.holder("Di", 14, 152)
    wait(20s)
    since = checkpoint()
    shop.set_disabled("Di", true)
    expect only_mail_to("Di", since).lines()[0]
      == "The shop has disabled your account, but Iris stays held for your wedding. Please get in touch with the shop. Once you can sign in again, your place is here:"
    for days in [13, 1] {
      wait(24h * days)
      expect not try_release(shop, shop.fitter, "Di")
      expect notes(shop) == ["Her account is disabled. Her place stays held for her wedding."]
    }

    wait(24h)
    expect shop.sequence() == ["Di worn", "Ann accepted"] and shop.plan().length_now == 152
    expect notes(shop).is_empty()
  })
}

test "a bride who is only invited, or is married, isn't mailed when she's disabled" with scenarios {
  play(() => {
    shop = open_shop()
    _ = (shop.holder("Ann", 0, 150), shop.admirer("Bo", 30, 150))
    shop.invite()
    wait(24h)
    since = checkpoint()
    for name in ["Ann", "Bo"] { shop.set_disabled(name, true) }
    wait(20s)
    expect since.outgoing_calls("MAIL").is_empty()
  })
}

test "a bride who accepts just as she's disabled never holds a place unwarned" with scenarios {
  play(() => {
    shop = open_shop()
    ann = shop.admirer("Ann", june_12, 146)
    shop.invite()
    wait(20s)
    accepting = Server.places.accept(Seen.of(own_places(ann)[0]))
    disabling = Server.people.set_disabled(id_of(shop.fitter, "Ann"), true)
    since = checkpoint()
    replies = race((ann, accepting), (shop.fitter, disabling))
    wait(20s)
    expect replies[1].status() == 200
    expect since.outgoing_calls("MAIL").size == shop.sequence().count(it => it == "Ann accepted")
  })
}

test "a bride is told of the exception wherever she's promised her place"
    with scenarios, test_tabs {
  play(() => {
    (shop, ann) = iris_and_ann()
    for tab in [ann.open_tab("/wedding"), ann.open_tab("/gowns/{shop.gown_id}")] {
      expect tab.texts(css(".promise")) == [
        "Once you accept a place, nobody can take it from you, with one exception. If the shop disables your account, we'll email you, and once it has stayed disabled for 14 days in a row, the fitter can release your place.",
      ]
    }
  })
}

// ## A warning that the relay doesn't take

const held_note = "Her account is disabled. Her place can be released from Mar 15, 2027."
const unsent_note = "Her warning email hasn't been sent."

// With 250 the relay takes her mail again.
fn answer_ann_with(status: Int) {
  response = if status == 250 { PeerResponse.ok } else { :status(status) }
  set_peer_behavior("smtp", Behavior { response, path: "Ann@example.com" }, optional: true)
}

test "a warning is sent once the relay takes it, and until then the workroom says that it hasn't been"
    with scenarios, test_tabs {
  is_mailbox_full = each(true, false)
  play(() => {
    (shop, _) = iris_and_ann()
    wait(20s)
    if is_mailbox_full { answer_ann_with(552) } else { set_peer("smtp", :down) }
    shop.set_disabled("Ann", true)
    wait(if is_mailbox_full { 1m } else { 24h * 4 })
    while_refused = notes(shop)

    since = checkpoint()
    if is_mailbox_full { answer_ann_with(250) } else { set_peer("smtp", :ok) }
    kill()
    start([])
    wait(24h)
    expect only_mail_to("Ann", since).contains("can be released from 15 March 2027.")
    expect (while_refused, notes(shop)) == (["{held_note} {unsent_note}"], [Text(held_note)])
  })
}

test "a place can be released on its day though the warning is unsent, and the fitter is told so"
    with scenarios, test_tabs {
  is_refused = each(true, false)
  play(() => {
    (shop, _) = iris_and_ann()
    _ = shop.admirer("Cy", september_4, 140)
    wait(20s)
    if is_refused { answer_ann_with(550) }
    shop.set_disabled("Ann", true)
    wait(1h)
    since = checkpoint()
    shop.invite()
    expect only_mail_to("Cy", since).contains("a place for you in Iris")

    wait(24h * 13)
    expect not try_release(shop, shop.fitter, "Ann")
    wait(24h)
    tab = shop.open_sequence()
    tab.click("Release her place")
    expect tab.texts(css("dialog p"))[0].contains(unsent_note) == is_refused
    since_release = checkpoint()
    answer_ann_with(250)
    tab.click("Release it")
    expect shop.sequence() == ["Cy invited"]
    wait(24h)
    expect only_mail_to("Ann", since_release).contains("Iris is no longer held for your wedding")
  })
}

test "a bride who is enabled before her warning is sent never gets it" with scenarios {
  play(() => {
    (shop, _) = iris_and_ann()
    wait(20s)
    answer_ann_with(each(452, 550))
    shop.set_disabled("Ann", true)
    wait(48h)
    shop.set_disabled("Ann", false)
    wait(each(0h, 24h))
    since = checkpoint()
    answer_ann_with(250)
    wait(48h)
    expect since.outgoing_calls("MAIL").is_empty()
  })
}

test "a bride who is disabled a second time is sent only the warning with her new day"
    with scenarios {
  play(() => {
    (shop, _) = iris_and_ann()
    wait(20s)
    answer_ann_with(552)
    shop.set_disabled("Ann", true)
    wait(48h)
    for is_disabled in [false, true] { shop.set_disabled("Ann", is_disabled) }
    since = checkpoint()
    answer_ann_with(250)
    wait(24h)
    expect only_mail_to("Ann", since).contains("from 17 March 2027.")
  })
}

test "a warning that the relay is still taking doesn't count for a later one" with scenarios {
  play(() => {
    (shop, _) = iris_and_ann()
    wait(20s)
    set_peer("smtp", :slow(10s))
    shop.set_disabled("Ann", true)
    wait(2s)
    set_peer("smtp", :status(552))
    for is_disabled in [false, true] { shop.set_disabled("Ann", is_disabled) }
    wait(1h)
    expect shop.plan().turns[0].is_warning_unsent
  })
}

test "a warning outlasts a relay that refuses it or hangs, until her wedding is over"
    with scenarios {
  (relay, days) = (each(PeerResponse.status(550), :stall), each(20, 21))
  play(() => {
    shop = open_shop()
    _ = shop.holder("Ann", 20, 146)
    wait(20s)
    set_peer("smtp", relay)
    shop.set_disabled("Ann", true)
    wait(24h * days)
    since = checkpoint()
    set_peer("smtp", :ok, optional: true)
    wait(1h)
    expect since.outgoing_calls("MAIL").size == if days == 20 { 1 } else { 0 }
  })
}

test "other mail is still given up when the relay refuses it" with scenarios {
  play(() => {
    shop = open_shop()
    _ = shop.holder("Ann", 14, 146)
    wait(20s)
    answer_ann_with(552)
    shop.set_disabled("Ann", true)
    wait(1m)
    since = checkpoint()
    answer_ann_with(250)
    wait(24h)
    expect since.outgoing_calls("MAIL").is_empty() and not shop.plan().turns[0].is_warning_unsent
  })
}

// Her tab misses all that happens in between, so the button that she pressed never goes.
test "a release that's left unconfirmed isn't taken for the answer about a later warning"
    with scenarios, test_tabs {
  play(() => {
    (shop, _) = iris_and_ann()
    shop.set_disabled("Ann", true)
    wait(24h * 14)
    tab = shop.open_sequence()
    tab.click("Release her place")
    tab.hide()
    wait(1m)
    answer_ann_with(550)
    for is_disabled in [false, true] { shop.set_disabled("Ann", is_disabled) }
    move_clock(24h * 14)
    tab.show()
    expect becomes_true(15s, () => not tab.is_visible("Release it"))
    tab.click("Release her place")
    expect tab.texts(css("dialog p"))[0].contains(unsent_note)
  })
}

// Each round sets the relay, takes a step, and lets a day or four pass. Only `:ok` takes a mail.
test "whatever the relay does, a warning is sent within a day of its working, or shown as unsent" (
  seed: u32,
) with scenarios, test_tabs {
  set_time_limit(5m)
  cores.at_most(1)
  refusals: [PeerResponse] = [
    :down, :stall, :drop, :status(421), :status(452), :status(550), :status(552), :status(554),
  ]
  play(() => {
    var draws = random.new(seed), shop = open_shop("Iris")
    wedding_day = 16 + draws.below(10)
    _ = shop.holder("Ann", wedding_day, 146)
    wait(20s)

    var today = 0, first_day: Int? = none, is_unsent = false, is_held = true
    while today <= wedding_day + 1 {
      is_working = draws.below(5) == 0 or today > wedding_day
      relay: PeerResponse = if is_working { :ok } else { refusals[draws.below(refusals.size)] }
      set_peer("smtp", relay, optional: true)
      since = checkpoint()
      match if first_day is none { 0 } else { draws.below(10) } {
        0 => {
          shop.set_disabled("Ann", true)
          if first_day is none {
            (first_day, is_unsent) = (today + 14, wedding_day > today + 14)
          }
        }
        1 => {
          shop.set_disabled("Ann", false)
          (first_day, is_unsent) = (none, false)
        }
        2 => is_held = not try_release(shop, shop.fitter, "Ann") and is_held
        3 => {
          kill()
          start([])
        }
        else => {}
      }

      is_due = is_unsent and is_held and today <= wedding_day
      days = if is_working or draws.below(2) == 0 { 1 } else { 4 }
      wait(24h * days)
      today += days
      shop.fitter = signed_in("admin")
      if is_working {
        warnings = since.outgoing_calls("MAIL").filter(it => it.contains("can be released from"))
        expect warnings.size == if is_due { 1 } else { 0 }
        if is_due and first_day is some(promised) {
          expect warnings[0].contains(zone.format("%-d %B", day(promised).start_of_day()))
        }

        is_unsent = false
      }

      has_a_day = is_held and today < wedding_day
      expect notes(shop).any(it => it.contains(unsent_note)) == (is_unsent and has_a_day)
      if has_a_day
          and first_day is some(promised)
          and today >= promised
          and promised < wedding_day {
        expect release_question(shop).contains(unsent_note) == is_unsent
      }
    }
  })
}

fn release_question(shop: Shop) -> Text {
  tab = shop.open_sequence()
  tab.click("Release her place")
  question = copy tab.texts(css("dialog p"))[0]
  tab.close()
  question
}
