import csv
import server/scenarios { TestClient, kill, start }
import ./account { joined }
import ./fixtures { Cast, decide, draw_up, report_save20, set_disabled, three_grants }
import ./main { play }

// The file's rows, as a spreadsheet would read them.
fn file_rows(lead: TestClient, number: Int) -> List<Text> {
  csv.rows(lead.send(Server.payout_records.file(number)), ',').map(cells => cells.join("|"))
}

test "a payout's file has a row for each line, and is the same every time" with scenarios {
  play(() => {
    Cast { lee, gus, cy, .. } = three_grants()
    decide(gus, report_save20(cy, 30), :grant)
    waiting = report_save20(cy, 41)
    expect file_rows(lee, draw_up(lee)) == [
      "payout|email|name|amount|reports",
      "1|ann@example.com|Ann|18.60|1001 1002",
      "1|bo@example.com|Bo|9.20|1003",
      "1|cy@example.com|Cy|6.00|1004",
    ]

    first = lee.send(Server.payout_records.file(1))
    decide(gus, waiting, :grant)
    expect file_rows(lee, draw_up(lee))[1..] == ["2|cy@example.com|Cy|8.20|1005"]
    set_disabled(gus, "ann", true)
    kill()
    start([])
    expect lee.send(Server.payout_records.file(1)) == first and first.starts_with("\u{feff}")
  })
}

test "a line can be for more than any one grant" with scenarios {
  play(() => {
    Cast { lee, ann, .. } = three_grants()
    for day in 10..16 {
      decide(lee, report_save20(ann, 1_000_000, on: "2027-02-{day}"), :grant)
    }

    expect file_rows(lee, draw_up(lee))[1]
      == "1|ann@example.com|Ann|1200018.60|1001 1002 1004 1005 1006 1007 1008 1009"
  })
}

test "a name or an address stays in one cell, and can't run as a formula" with scenarios {
  play(() => {
    Cast { lee, gus, .. } = three_grants()
    _ = draw_up(lee)
    for (address, name) in [
      ("di", "=SUM(1,2)"),
      ("jo", `Núñez, "Jo"`),
      ("kit", "  @SUM(1)"),
      ("mo", "Mo\n+1+A1"),
      ("=1+2", "-A1"),
    ] {
      decide(gus, report_save20(joined(address, called: name), 45), :grant)
    }

    expect file_rows(lee, draw_up(lee))[1..] == [
      "2|'=1+2@example.com|'-A1|9.00|1008",
      "2|di@example.com|'=SUM(1,2)|9.00|1004",
      `2|jo@example.com|Núñez, "Jo"|9.00|1005`,
      "2|kit@example.com|'@SUM(1)|9.00|1006",
      "2|mo@example.com|Mo\n'+1+A1|9.00|1007",
    ]
  })
}
