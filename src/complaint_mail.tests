import test_tabs
import server/scenarios { PeerResponse, checkpoint, kill, last_as_reply, set_peer, start, wait }
import ../share/basket { Total }
import ./account { joined, signed_in }
import ./decisions { Decision }
import ./fixtures {
  decide, lead_with_save20, mails_to, news_for, report, revise_advert, save20, set_up,
}
import ./main { play }
import ./notes

test "a shopper is mailed about each decision, with a link to their report" with scenarios {
  play(() => {
    (lee, ann) = (lead_with_save20(), joined("ann"))
    number = report(ann, 30)
    since = checkpoint()
    for decision in [Decision.refuse, :reopen, :grant] {
      decide(lee, number, decision)
      wait(10s)
    }

    expect news_for("ann", since) == [
      "We've refused your SAVE20 discount.",
      "We're taking another look at your SAVE20 discount.",
      "We've granted your SAVE20 discount.",
    ]
    expect mails_to("ann", since)[2].contains("https://app.example/reports/1001")
  })
}

test "the whole mail is the same whatever the settings and the notes are" with scenarios {
  settings = each(set_up(also_excluding: :shoes), save20().terms)
  play(() => {
    (lee, ann) = (lead_with_save20(settings: settings), joined("ann"))
    number = report(ann, 45)
    lee.send(Server.notes.add(number, "The minimum is {settings.minimum}."))
    since = checkpoint()
    decide(lee, number, :grant)
    expect mails_to("ann", since) == [
      "We've granted your SAVE20 discount.||The details are in report 1001:|https://app.example/reports/1001",
    ]
  })
}

test "the mail is still sent if the server is killed just after the decision" with scenarios {
  play(() => {
    (lee, ann) = (lead_with_save20(), joined("ann"))
    number = report(ann, 45)
    since = checkpoint()
    decide(lee, number, :grant)
    kill()
    start([])
    wait(1m)
    expect last_as_reply(since.outgoing_calls("MAIL ann@example.com")).contains("We've granted")
  })
}

test "a refusal that the relay held up doesn't arrive after the grant" with scenarios {
  play(() => {
    (lee, ann) = (lead_with_save20(), joined("ann"))
    number = report(ann, 30)
    since = checkpoint()
    set_peer("smtp", :down)
    decide(lee, number, :refuse)
    wait(1h)
    set_peer("smtp", :ok)
    for decision in [Decision.reopen, :grant] { decide(lee, number, decision) }
    wait(1h)
    expect last_as_reply(since.outgoing_calls("MAIL ann@example.com")).contains("We've granted")
  })
}

test "a mail about an amount that hasn't gone gives way to a later one" with scenarios {
  play(() => {
    (lee, ann, bo) = (lead_with_save20(), joined("ann"), joined("bo"))
    for shopper in [ann, bo] { _ = report(shopper, 50) }
    set_peer("smtp", :down)
    revise_advert(lee, :correction_of(none), save20(), save20(percent: 10))
    revise_advert(lee, :correction_of(none), save20(percent: 10), save20(percent: 30))
    decide(lee, 1002, :grant)
    wait(1m)

    since = checkpoint()
    set_peer("smtp", :ok)
    wait(1h)
    expect news_for("ann", since) == ["You're now owed $15.00 for your SAVE20 discount."]
    expect news_for("bo", since) == ["We've granted your SAVE20 discount."]
  })
}

test "a mail outlasts two days without the relay, but not four" with scenarios, test_tabs {
  (days, is_sent) = each((2, true), (4, false))
  play(() => {
    (lee, ann) = (lead_with_save20(), joined("ann"))
    number = report(ann, 45)
    set_peer("smtp", :down)
    decide(lee, number, :grant)
    wait(days * 24h)

    since = checkpoint()
    set_peer("smtp", :ok)
    wait(24h)
    expect news_for("ann", since)
      == if is_sent { ["We've granted your SAVE20 discount."] } else { [] }
    expect signed_in("ann").open_tab("/reports/{number}").is_visible("We granted you $9.00")
  })
}

type Relay = up | down | slow | hanging_up
type Pause = no_time | seconds | an_hour

// Takes one of two complaints a step further, while the relay behaves like that.
data Turn { is_about_second: Bool, relay: Relay, then: Pause }

table Relay.response(self) -> PeerResponse {
  :up         => :ok
  :down       => :down
  :slow       => :slow(3s)
  :hanging_up => :drop
}

table Pause.length(self) -> Duration {
  :no_time => 0s
  :seconds => 5s
  :an_hour => 1h
}

type Turns = List<Turn> where it.size <= 6

test "the last mail about each complaint tells how it stands, whatever the relay does" (
  turns: Turns,
) with scenarios {
  set_time_limit(5m)
  play(() => {
    (lee, ann) = (lead_with_save20(), joined("ann"))
    for total in [Total(30), 31] { _ = report(ann, total) }
    since = checkpoint()
    var steps_taken = [0, 0]
    for turn in turns {
      which = if turn.is_about_second { 1 } else { 0 }
      set_peer("smtp", turn.relay.response(), optional: true)
      decide(lee, 1001 + which, if steps_taken[which] % 2 == 0 { :refuse } else { :reopen })
      steps_taken[which] += 1
      wait(turn.then.length())
    }

    set_peer("smtp", :ok, optional: true)
    wait(1h)
    for which, steps in steps_taken {
      sent = since.outgoing_calls("MAIL ann@example.com")
        .filter(it => it.contains("/reports/{1001 + which}"))
      expect sent.is_empty() == (steps == 0)
      if steps > 0 {
        expect last_as_reply(sent).contains(if steps % 2 == 1 { "refused" } else { "another look" })
      }
    }
  })
}
