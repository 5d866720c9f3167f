import codec
import test_tabs { css }
import server/scenarios { anonymous }
import ./account { joined }
import ./helpers { open_shop }
import ./main { play }

const one_pixel =
  "iVBORw0KGgoAAAANSUhEUgAAAAEAAAABCAYAAAAfFcSJAAAADUlEQVR42mP8z8BQDwAEhQGAhKmMIQAAAABJRU5ErkJggg=="

pub fn picture() -> calls.Upload<8_000_000> {
  bytes = codec.from_base64(one_pixel) else panic("it's base64")
  calls.Upload { client_file_name: "gown.png", client_content_type: "image/png", bytes }
}

test "a photo takes the sketch's place until the fitter removes it" with scenarios, test_tabs {
  play(() => {
    (shop, ann) = (open_shop(), joined("Ann"))
    tab = shop.open_sequence()
    tab.add_file("gown.png", "image/png", picture().bytes)
    tab.type(css("input[type=file]"), "gown.png")
    expect ann.open_tab("/").count(css(".picture img")) == 1
    expect ann.get("/photos/{shop.gown_id}").status() == 200
    expect anonymous().get("/photos/{shop.gown_id}").status() == 401
    tab.click("Remove photo")
    tab.click("Yes, remove it")
    expect ann.open_tab("/").count(css(".picture .sketch")) == 1
  })
}

test "a file that isn't a picture is refused" with scenarios {
  play(() => {
    shop = open_shop()
    script = calls.Upload { ..picture(), bytes: concat(["<script></script>"]) }
    expect shop.fitter.send(Server.photos.set(shop.gown_id, script)) fails e
      and e.message.contains("Choose a JPEG")
  })
}
