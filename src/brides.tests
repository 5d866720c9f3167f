import test_tabs { css }
import server/scenarios { wait }
import ./helpers { accept_first, open_shop }
import ./main { play }

test "the fitter's table has every bride by date, and no bride can open it"
    with scenarios, test_tabs {
  play(() => {
    (shop, _) = (open_shop(), open_shop("Willow"))
    (ann, _) = (shop.admirer("Ann", 20, 145, 66), shop.admirer("Bo", 10, 150))
    shop.invite()
    accept_first(ann)
    _ = (shop.admirer("Cy", 30, 158), shop.admirer("Di", 0, 140))
    wait(24h)
    cells = shop.fitter.open_tab("/brides").texts(css("tbody th, tbody td"))
    expect cells[..7] == ["Di", "Mar 1, 2027", "140", "70", "1", "Married", ""]
    expect cells[7..14] == ["Bo", "Mar 11, 2027", "150", "70", "1", "Invited", "Odette"]
    expect cells[14..21] == ["Ann", "Mar 21, 2027", "145", "66", "1", "Accepted", "Odette"]
    expect cells[21..] == ["Cy", "Mar 31, 2027", "158", "70", "1", "Waiting", ""]
    expect ann.send(Server.brides.list()) fails e and e.kind is :forbidden
  })
}
