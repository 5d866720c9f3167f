import calls { Seen }
import random
import server/scenarios { Checkpoint, PeerResponse, checkpoint, last_as_reply, set_peer, wait }
import ./gowns
import ./helpers { Shop, accept_first, only_mail_to, open_shop, own_places, tick }
import ./invitations
import ./main { play }

test "a bride is mailed once when she's invited" with scenarios {
  play(() => {
    shop = open_shop()
    _ = shop.admirer("Ann", 10, 150)
    since = checkpoint()
    shop.invite()
    _ = shop.admirer("Bo", 20, 145)
    shop.invite()
    body = only_mail_to("Ann", since)
    expect body.contains("a place for you in Odette")
      and body.contains("https://app.example/wedding")
  })
}

test "a bride is mailed however her invitation is withdrawn" with scenarios {
  play(() => {
    shop = open_shop()
    _ = shop.admirer("Ann", 10, 140)
    shop.invite()
    ann_id = copy shop.plan().turns[0].bride_id
    _ = (shop.admirer("Bo", 20, 150), shop.admirer("Cy", 30, 149))
    wait(20s)
    shop.set_disabled("Ann", each(false, true))
    since = checkpoint()
    shop.fitter.send(
      each(
        Server.invitations.invite(Seen.of(shop.plan().proposal)),
        Server.invitations.set_aside(shop.gown_id, ann_id),
        Server.gowns.set_retired(shop.gown_id, true),
      )
    )
    expect only_mail_to("Ann", since).contains("Odette is no longer open")
  })
}

// She can't sign in to look, so the mail is her only way to find out.
test "a bride whose account is disabled is mailed when her place is released" with scenarios {
  play(() => {
    shop = open_shop()
    ann = shop.admirer("Ann", 20, 140)
    shop.invite()
    accept_first(ann)
    ann_id = copy shop.plan().turns[0].bride_id
    shop.set_disabled("Ann", true)
    wait(24h * 14)
    since = checkpoint()
    shop.fitter.send(Server.hold.release(shop.gown_id, ann_id))
    expect only_mail_to("Ann", since).contains("Odette is no longer held for your wedding")
  })
}

test "an invitation that the relay held up doesn't arrive after its withdrawal" with scenarios {
  play(() => {
    shop = open_shop()
    _ = shop.admirer("Ann", 10, 150)
    set_peer("smtp", :down)
    shop.invite()
    wait(30m)
    since = checkpoint()
    set_peer("smtp", :ok)
    shop.set_aside("Ann")
    wait(30m)
    expect only_mail_to("Ann", since).contains("Odette is no longer open")
  })
}

test "a withdrawal waits until a slow relay has taken the invitation" with scenarios {
  play(() => {
    shop = open_shop()
    _ = shop.admirer("Ann", 10, 150)
    since = checkpoint()
    set_peer("smtp", :slow(10s))
    for _ in 0..2 {
      invite_or_withdraw(shop)
      wait(2s)
    }

    expect since.outgoing_calls("MAIL").size == 1
    wait(1m)
    expect since.outgoing_calls("MAIL").map(it => it.contains("a place for you")) == [true, false]
  })
}

test "however the relay fares, a bride's last mail about each gown is true" (seed: u32)
    with scenarios {
  set_time_limit(2m)
  play(() => {
    var draws = random.new(seed)
    shops = [open_shop("Odette"), open_shop("Willow")]
    ann = shops[0].admirer("Ann", 10, 150)
    tick(ann, shops[1])
    relays: [PeerResponse] = [:ok, :down, :slow(20s)]
    since = checkpoint()
    for step in 0..8 {
      set_peer("smtp", relays[draws.below(relays.size)], optional: true)
      invite_or_withdraw(shops[if step < 2 { step } else { draws.below(2) }])
      wait(if draws.below(2) == 0 { 1s } else { 2m })
    }

    set_peer("smtp", :ok, optional: true)
    wait(30m)
    for shop in shops {
      name = copy shop.plan().listing.name
      last = last_as_reply(since.outgoing_calls("MAIL").filter(it => it.contains(name)))
      expect last.contains("a place for you")
        == own_places(ann).any(it => it.gown_id == shop.gown_id)
    }
  })
}

fn invite_or_withdraw(shop: Shop) {
  turn = copy shop.plan().turns[0]
  if turn.stage is :proposed { return shop.invite() }
  shop.set_aside(turn.name)
  shop.fitter.send(Server.invitations.put_back(shop.gown_id, turn.bride_id))
}
