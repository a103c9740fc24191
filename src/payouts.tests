import tasks
import server/scenarios { anonymous, checkpoint, kill, start, wait }
import ./account { joined, signed_in }
import ./fixtures {
  Cast, cancel, decide, draw_up, lines_of, mails_to, on_desk, report, revise_advert, save20,
  set_disabled, settle, three_grants,
}
import ./grant { PaymentStatus }
import ./main { play }
import ./payout_records
import ./reports

const nothing_due = "Nothing is due that you can put in a payout."

test "a payout takes all that's due, with a line for each shopper, and mails nobody"
    with scenarios {
  play(() => {
    Cast { lee, gus, cy, .. } = three_grants()
    decide(gus, report(cy, 30), :grant)
    waiting = report(cy, 41)
    wait(1m)
    since = checkpoint()
    expect draw_up(lee) == 1 and lee.send(Server.payout_records.one(1)).amount == 33.80
    drawn: List<Text> = ["Ann 18.60 1001 1002", "Bo 9.20 1003", "Cy 6.00 1004"]
    expect lines_of(lee, 1) == drawn
    expect on_desk(gus, :in_payout) == [1001, 1002, 1003, 1004] and on_desk(gus, :due).is_empty()
    expect draw_up(lee) fails e and e.message == nothing_due
    wait(1m)
    expect since.outgoing_calls("MAIL").is_empty()

    decide(gus, waiting, :grant)
    expect draw_up(lee) == 2
    expect lines_of(lee, 1) == drawn and lines_of(lee, 2) == ["Cy 8.20 1005"]
  })
}

test "a payout leaves out the grants of whoever draws it up" with scenarios {
  play(() => {
    Cast { lee, gus, .. } = three_grants()
    decide(gus, report(lee, 45), :grant)
    expect lines_of(lee, draw_up(lee)) == ["Ann 18.60 1001 1002", "Bo 9.20 1003"]
    expect on_desk(gus, :due) == [1004]
    expect draw_up(lee) fails e and e.message == nothing_due
    expect lines_of(lee, draw_up(signed_in("admin"))) == ["lee 9.00 1004"]
  })
}

test "a disabled account's grant stays due, and a revised advert changes no line" with scenarios {
  play(() => {
    Cast { lee, gus, .. } = three_grants()
    set_disabled(gus, "bo", true)
    revise_advert(lee, :correction_of(none), save20(), save20(percent: 10))
    expect lines_of(lee, draw_up(lee)) == ["Ann 18.60 1001 1002"]
    expect draw_up(lee) fails e and e.message == nothing_due

    revise_advert(lee, :correction_of(none), save20(percent: 10), save20(percent: 30))
    set_disabled(gus, "ann", true)
    expect lines_of(lee, 1) == ["Ann 18.60 1001 1002"]
    settle(lee, 1)
    expect on_desk(gus, :paid) == [1001, 1002] and on_desk(gus, :due) == [1003]
    set_disabled(gus, "bo", false)
    expect lines_of(lee, draw_up(lee)) == ["Bo 9.20 1003"]
  })
}

test "lines are in order of address, whatever its capitals" with scenarios {
  play(() => {
    Cast { lee, gus, .. } = three_grants()
    for shopper in [joined("Di", called: "Abe"), joined("al", called: "Zoe")] {
      decide(gus, report(shopper, 45), :grant)
    }

    expect lines_of(lee, draw_up(lee))
      == ["Zoe 9.00 1005", "Ann 18.60 1001 1002", "Bo 9.20 1003", "Abe 9.00 1004"]
  })
}

// ## Ending one

test "settling pays each line but those that failed, whose grants are due again" with scenarios {
  play(() => {
    Cast { lee, gus, ann, bo, .. } = three_grants()
    bos = bo.send(Server.reports.one(1003))
    expect draw_up(lee) == 1 and bo.send(Server.reports.one(1003)) == bos
    wait(1h)
    settle(lee, 1, failed: ["bo"])
    expect on_desk(gus, :paid) == [1001, 1002] and on_desk(gus, :due) == [1003]

    record = lee.send(Server.payout_records.one(1))
    ended = record.ended else panic("it has been settled")
    expect record.status is :settled
      and ended.note == "BANK-17"
      and ended.act.at - record.drawn_up.at >= 1h
    expect record.lines.map(line => line.result) == [:paid, :failed]
    expect ann.send(Server.reports.mine()).map(it => it.payment)
      == [:paid(ended.act.at), :paid(ended.act.at)]
    expect not ann.post_call(Server.reports.mine()).contains("BANK-17")
    expect bo.send(Server.reports.one(1003)) == bos

    refusal = "Payout 1 has already been settled."
    expect settle(lee, 1) fails e and e.message == refusal
    expect cancel(lee, 1) fails e and e.message == refusal
    expect lee.send(Server.payout_records.file(1)) fails e and e.message == refusal
    expect lines_of(lee, draw_up(lee)) == ["Bo 9.20 1003"]
  })
}

test "cancelling makes all of its grants due again, and the payout stays on record" with scenarios {
  play(() => {
    Cast { lee, gus, .. } = three_grants()
    cancel(lee, draw_up(lee))
    expect on_desk(gus, :due) == [1001, 1002, 1003]
    expect draw_up(lee) == 2 and lines_of(lee, 1) == ["Ann 18.60 1001 1002", "Bo 9.20 1003"]
    expect lee.send(Server.payout_records.one(1)).lines.map(it => it.result)
      == [:cancelled, :cancelled]

    refusal = "Payout 1 has already been cancelled."
    expect settle(lee, 1) fails e and e.message == refusal
    expect cancel(lee, 1) fails e and e.message == refusal
    expect lee.send(Server.payout_records.file(1)) fails e and e.message == refusal
    expect on_desk(gus, :in_payout) == [1001, 1002, 1003]
  })
}

test "ending one payout leaves the same shopper's other grants alone" with scenarios {
  play(() => {
    Cast { lee, gus, ann, .. } = three_grants()
    _ = draw_up(lee)
    decide(gus, report(ann, 41), :grant)
    _ = draw_up(lee)
    decide(gus, report(ann, 42), :grant)
    settle(lee, 2)
    expect on_desk(gus, :in_payout) == [1001, 1002, 1003]
    expect on_desk(gus, :paid) == [1004] and on_desk(gus, :due) == [1005]
    cancel(lee, 1)
    expect on_desk(gus, :paid) == [1004] and on_desk(gus, :due) == [1001, 1002, 1003, 1005]
  })
}

test "an ending needs a reference or a reason, and a failed line has to be in the payout"
    with scenarios {
  play(() => {
    Cast { lee, gus, .. } = three_grants()
    _ = draw_up(lee)
    keyed = lee.with_header("idempotency-key", "0123456789abcdef0123456789abcdef")
    for reference in [Text(""), " ", "é".repeat(81)] {
      refused = keyed.post(
        "/_calls/payouts/settle",
        "\{\"number\":1,\"reference\":\"{reference}\",\"failed\":[]}",
      )
      expect refused.status() == 400 and refused.contains("Enter a reference")
    }

    refused = keyed.post("/_calls/payouts/cancel", `{"number":1,"reason":" "}`)
    expect refused.status() == 400 and refused.contains("Say why")
    expect settle(lee, 1, failed: ["cy"]) fails e and e.kind is :invalid
    expect settle(lee, 2) fails e and e.kind is :not_found
    expect on_desk(gus, :in_payout) == [1001, 1002, 1003]

    longest = Reference.of("é".repeat(80)) else panic("that's allowed")
    lee.send(Server.payouts.settle(1, longest, []))
  })
}

test "nobody below a lead reads, downloads, ends or draws up a payout" with scenarios {
  play(() => {
    Cast { lee, gus, ann, .. } = three_grants()
    _ = draw_up(lee)
    decide(gus, report(ann, 41), :grant)
    for (outsider, status) in [(gus, 403), (ann, 403), (anonymous(), 401)] {
      expect [
        outsider.post_call(Server.payout_records.overview()),
        outsider.post_call(Server.payout_records.one(1)),
        outsider.post_call(Server.payout_records.file(1)),
        outsider.post_call(Server.payouts.settle(1, "BANK-17", [])),
        outsider.post_call(Server.payouts.cancel(1, "No reason.")),
        outsider.post_call(Server.payouts.draw_up()),
      ].all(reply => reply.status() == status)
    }
  })
}

test "nobody ends a payout that has a line for them, even by failing that line" with scenarios {
  is_settled = each(true, false)
  play(() => {
    (Cast { lee, gus, .. }, admin) = (three_grants(), signed_in("admin"))
    decide(gus, report(lee, 45), :grant)
    cancel(lee, draw_up(lee))
    expect draw_up(admin) == 2 and lee.send(Server.payout_records.one(2)).amount == 36.80
    expect settle(lee, 2) fails e and e.kind is :forbidden
    expect settle(lee, 2, failed: ["lee"]) fails e and e.kind is :forbidden
    expect cancel(lee, 2) fails e and e.kind is :forbidden
    if is_settled { settle(admin, 2) } else { cancel(admin, 2) }
    expect on_desk(gus, :in_payout).is_empty()
  })
}

// ## Races

test "of two leads who act at once, one draws up, and one ends it" with scenarios {
  set_time_limit(5m)
  play(() => {
    (Cast { lee, gus, .. }, admin) = (three_grants(), signed_in("admin"))
    wait(1m)
    since = checkpoint()
    simulate(only: [], () => {
      (lees, admins) = tasks.all(
        () => lee.post_call(Server.payouts.draw_up()),
        () => admin.post_call(Server.payouts.draw_up()),
      )
      expect [lees.status(), admins.status()].sorted() == [200, 400]
      expect lee.send(Server.payout_records.one(2)) fails e and e.kind is :not_found

      (settling, cancelling) = tasks.all(
        () => lee.post_call(Server.payouts.settle(1, "BANK-17", [])),
        () => admin.post_call(Server.payouts.cancel(1, "The bank was shut.")),
      )
      expect [settling.status(), cancelling.status()].sorted() == [200, 400]
      (is_settled, record) = (settling.status() == 200, lee.send(Server.payout_records.one(1)))
      expect record.status == if is_settled { :settled } else { :cancelled }
      wait(1m)

      kill()
      start([])
      wait(1m)
      expect lee.send(Server.payout_records.one(1)) == record
      expect on_desk(gus, if is_settled { :paid } else { :due }) == [1001, 1002, 1003]
      paid = "We've paid you $18.60.||That's for reports 1001, 1002:|https://app.example/reports"
      expect mails_to("ann", since) == if is_settled { [Text(paid)] } else { [] }
    })
  })
}

// This one has no restart, so it can be tried in more orders.
test "a payout that's ended twice and drawn up again at once holds each grant once" with scenarios {
  play(() => {
    (Cast { lee, gus, .. }, admin) = (three_grants(), signed_in("admin"))
    _ = draw_up(lee)
    wait(1m)
    simulate(only: [], () => {
      (settling, cancelling, drawing) = tasks.all(
        () => lee.post_call(Server.payouts.settle(1, "BANK-17", [])),
        () => admin.post_call(Server.payouts.cancel(1, "The bank was shut.")),
        () => admin.post_call(Server.payouts.draw_up()),
      )
      status: PaymentStatus = match (settling.status(), cancelling.status(), drawing.status()) {
        (200, 400, 400) => :paid
        (400, 200, 400) => :due
        (400, 200, 200) => :in_payout
        else => panic("no order of those calls gives these replies")
      }

      expect on_desk(gus, status) == [1001, 1002, 1003]
    })
  })
}
