import test_tabs { css }
import server/scenarios { kill, start }
import ./account { joined }
import ./fixtures { lead_with_save20, report_save20, revise_save20, save20 }
import ./main { play }

test "the shopper and the team both see what was owed before and after each revision"
    with scenarios, test_tabs {
  play(() => {
    (lee, ann) = (lead_with_save20(), joined("ann"))
    number = report_save20(ann, 35)
    adverts = [
      save20(),
      save20(minimum: 38),
      save20(minimum: 30),
      save20(percent: 10, minimum: 30),
      save20(percent: 10, minimum: 20),
    ]
    for i in 1..adverts.size {
      revise_save20(lee, :correction_of(none), adverts[i - 1], adverts[i])
    }

    kill()
    start([])
    for tab in [ann.open_tab("/reports/{number}"), lee.open_tab("/complaints/{number}")] {
      expect tab.texts(css(".timeline p")) == [
        "It still wasn't owed.",
        "It went from not owed to owed $7.00.",
        "The amount owed went from $7.00 to $3.50.",
        "The amount owed stayed at $3.50.",
      ]
    }
  })
}
