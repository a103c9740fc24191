import server/scenarios { checkpoint, wait }
import ./account { joined, signed_in }
import ./fixtures {
  Cast, decide, draw_up, lines_of, on_desk, report_save20, revise_save20, save20, set_disabled,
  three_grants,
}
import ./main { play }
import ./payout_records

const nothing_due = "Nothing is due that you can put in a payout."

test "a payout takes all that's due, with a line for each shopper, and mails nobody"
    with scenarios {
  play(() => {
    Cast { lee, gus, cy, .. } = three_grants()
    decide(gus, report_save20(cy, 30), :grant)
    waiting = report_save20(cy, 41)
    wait(1m)
    since = checkpoint()
    expect draw_up(lee) == 1 and lee.send(Server.payout_records.one(1)).amount == 33.80
    drawn: List<Text> = ["Ann 18.60 1001 1002", "Bo 9.20 1003", "Cy 6.00 1004"]
    expect lines_of(lee, 1) == drawn
    expect on_desk(gus, :in_payout) == [1001, 1002, 1003, 1004] and on_desk(gus, :due).is_empty()
    expect draw_up(lee) fails e and e.message == nothing_due
    wait(1m)
    expect since.outgoing_calls("MAIL").is_empty()

    decide(gus, waiting, :grant)
    expect draw_up(lee) == 2
    expect lines_of(lee, 1) == drawn and lines_of(lee, 2) == ["Cy 8.20 1005"]
  })
}

test "a payout leaves out the grants of whoever draws it up" with scenarios {
  play(() => {
    Cast { lee, gus, .. } = three_grants()
    decide(gus, report_save20(lee, 45), :grant)
    expect lines_of(lee, draw_up(lee)) == ["Ann 18.60 1001 1002", "Bo 9.20 1003"]
    expect on_desk(gus, :due) == [1004]
    expect draw_up(lee) fails e and e.message == nothing_due
    expect lines_of(lee, draw_up(signed_in("admin"))) == ["lee 9.00 1004"]
  })
}

test "a disabled account's grant stays due, and a revised advert changes no line" with scenarios {
  play(() => {
    Cast { lee, gus, .. } = three_grants()
    set_disabled(gus, "bo", true)
    revise_save20(lee, :correction_of(none), save20(), save20(percent: 10))
    expect lines_of(lee, draw_up(lee)) == ["Ann 18.60 1001 1002"]
    expect draw_up(lee) fails e and e.message == nothing_due

    revise_save20(lee, :correction_of(none), save20(percent: 10), save20(percent: 30))
    set_disabled(gus, "ann", true)
    expect lines_of(lee, 1) == ["Ann 18.60 1001 1002"]
    set_disabled(gus, "bo", false)
    expect lines_of(lee, draw_up(lee)) == ["Bo 9.20 1003"]
  })
}

test "lines are in order of address, whatever its capitals" with scenarios {
  play(() => {
    Cast { lee, gus, .. } = three_grants()
    for shopper in [joined("Di", called: "Abe"), joined("al", called: "Zoe")] {
      decide(gus, report_save20(shopper, 45), :grant)
    }

    expect lines_of(lee, draw_up(lee))
      == ["Zoe 9.00 1005", "Ann 18.60 1001 1002", "Bo 9.20 1003", "Abe 9.00 1004"]
  })
}
