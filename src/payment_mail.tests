import tasks
import server/scenarios { checkpoint, kill, set_peer, start, wait }
import ../share/basket { Total }
import ./fixtures {
  Cast, cancel, decide, draw_up, mails_to, news_for, report, set_disabled, settle, three_grants,
}
import ./main { play }

test "each paid line sends one mail, and a failed or cancelled one sends none" with scenarios {
  play(() => {
    Cast { lee, gus, .. } = three_grants()
    wait(1m)
    since = checkpoint()
    cancel(lee, draw_up(lee))
    settle(lee, draw_up(lee), failed: ["bo"])
    wait(1m)
    expect mails_to("ann", since)
      == ["We've paid you $18.60.||That's for reports 1001, 1002:|https://app.example/reports"]
    expect since.outgoing_calls("MAIL").size == 1

    _ = draw_up(lee)
    set_disabled(gus, "bo", true)
    settle(lee, 3)
    wait(1m)
    expect mails_to("bo", since)
      == ["We've paid you $9.20.||That's for report 1003:|https://app.example/reports"]
    expect since.outgoing_calls("MAIL").size == 2
  })
}

test "a payment's mail replaces no other, and outlasts later ones and a crash" with scenarios {
  play(() => {
    Cast { lee, gus, ann, .. } = three_grants()
    wait(1m)
    set_peer("smtp", :down)
    since = checkpoint()
    for total in [Total(41), 42] {
      decide(gus, report(ann, total), :grant)
      settle(lee, draw_up(lee))
    }

    decide(gus, report(ann, 30), :refuse)
    kill()
    start([])
    set_peer("smtp", :ok)
    wait(1h)
    expect news_for("ann", since).sorted() == [
      "We've granted your SAVE20 discount.",
      "We've granted your SAVE20 discount.",
      "We've paid you $26.80.",
      "We've paid you $8.40.",
      "We've refused your SAVE20 discount.",
    ]
  })
}
