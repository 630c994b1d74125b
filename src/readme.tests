// The example in README.md, with its figures.
import test_tabs { css, open_tab }
import server/scenarios { becomes_true, day, move_clock }
import ./account { join_by_form, signed_in }
import ./main { play }
import ./testing/readings { headline }

test "README.md's example runs as shown in any month" with scenarios, test_tabs {
  set_time_limit(2m)
  play(() => {
    move_clock(day * 31 * each(0..12))
    office = signed_in("admin").open_tab("/")
    office.click("Add a good")
    office.type("Name", "Rice")
    office.type("Unit", "bags")
    office.type("Monthly use", "100")
    office.type("Unit price ($)", "4")
    office.type("Monthly storage cost ($)", "0.25")
    office.click("Add to the board")

    shop = open_tab("/", browser: "private")
    shop.click("Offer Rice")
    join_by_form(shop, "ann")
    shop.type("How many bags", "500")
    shop.type("Use by the end of", shop.texts(css("option"))[3])  // The first isn't a month.
    shop.type("Collection cost ($)", "40")
    expect headline(shop) == ["$935.00", "300", "200"]
    expect shop.texts(css(".working dd"))
      == ["$1,200.00", "$0.00", "-$225.00", "-$40.00", "$935.00"]
    shop.click("Send offer")

    office.click(css(`nav [href="/offers"]`))
    office.click("Rice")
    expect office.is_visible(
      "The best amount is 300 bags, which saves $1,085.00. The whole offer comes to $935.00."
    )
    expect office.texts(css(".working dd")) == ["$1,200.00", "-$75.00", "-$40.00", "$1,085.00"]
    office.click("Send request")

    expect becomes_true(15s, () => shop.is_visible("Approve 300 bags"))
    shop.click("Approve 300 bags")
    expect shop.is_visible("300 bags agreed") and headline(shop) == ["$1,085.00", "300", "0"]
    office.click("Savings")
    expect office.texts(css("tbody tr > :last-child")) == ["$1,085.00"]
    office.click("Storeroom")
    expect office.texts(css("tbody tr > :nth-child(4)"))[..5] == ["100", "0", "0", "0", "100"]
  })
}
