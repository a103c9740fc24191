// Follows the example in README.md, step by step. Change the two together.
import test_tabs { css, open_tab }
import server/scenarios { checkpoint }
import ./account { join_by_form, sign_in_by_form }
import ./fixtures { news_for, settle_by_form, table_rows }
import ./main { play }

test "the README's example runs as it's shown, on an empty server" with scenarios, test_tabs {
  play(() => {
    desk = open_tab("/")
    sign_in_by_form(desk, "admin", "a-password")
    desk.click("Promotions")
    desk.click("Record a promotion")
    desk.type("Code", "SAVE20")
    desk.type("Name that shoppers see", "Save 20")
    desk.type("Percent off", "20")
    for (side, minimum) in [("Advertised", "40"), ("Set up", "50")] {
      desk.type("{side} first day", "2020-01-01")
      desk.type("{side} minimum spend", minimum)
    }

    desk.click("Record promotion")
    expect table_rows(desk)[2] == "Minimum spend | $40.00 | $50.00 | Stricter than advertised"

    anns = open_tab("/", browser: "private")
    join_by_form(anns, "ann", called: "Ann")
    anns.type("Discount code", "SAVE20")
    anns.type("Basket total ($)", "45")
    anns.click("Toys")
    anns.click("Check my basket")
    expect not anns.screen().contains("$50")
      and anns.texts(css(".verdict :is(h2, p)")) == [
        "Owed the discount: $9.00",
        "Your basket met every advertised condition, so the code should have worked.",
      ]

    desk.click("Complaints")
    desk.click("#1001")
    expect desk.is_visible("The basket met the advert. The settings refused it on: minimum spend.")

    since = checkpoint()
    desk.click("Grant $9.00")
    expect news_for("ann", since) == ["We've granted your SAVE20 discount."]
    expect anns.is_visible("We granted you $9.00") and anns.is_visible("Payment is to come.")

    desk.click("Payouts")
    desk.click("Draw up a payout")
    desk.click("Download CSV")
    expect desk.downloads()[0].body.utf8_lossy().lines()
      == ["payout,email,name,amount,reports", `"1","ann@example.com","Ann","9.00","1001"`]
    settle_by_form(desk)
    expect news_for("ann", since)[1..] == ["We've paid you $9.00."]
    expect anns.has_text(css(".payment"), "Paid on Mar 1, 2027")
  })
}
