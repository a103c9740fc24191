// Tells a shopper by email when they've been paid.
import json { Json }
import server/backend { Tx }
import server/jobs
import server/private_rows
import ../share/terms { Money }
import ./mail_settings { Mailer }
import ./payout { Payout }
import ./shopper_mail
import ./state { database }

// All that the mail is made from.
pub data Receipt { shopper_id: Text, amount: Money, reports: List<Int> }
Receipt is Json { is_saved = true }

// These have a queue of their own, so they neither replace other mail nor are replaced.
data Receipts {}

Receipts is jobs.Queue {
  name = "payment_receipts"
  Value = Receipt
}

pub fn receipts_for(settled: Payout) -> List<Receipt> {
  claim are_just_those_paid(result, settled)

  var receipts = List<Receipt>()
  for shopper_id, line in settled.lines {
    invariant every receipt in receipts { is_made_from(receipt, settled) }
    invariant every id: Text {
      receipts.count(it => it.shopper_id == id)
        == if is_paid(settled, id) and not _rest.has(id) { 1 } else { 0 }
    }

    if settled.result_for(shopper_id) is not :paid { continue }
    receipts.push(Receipt { shopper_id, amount: line.amount, reports: line.reports })
  }

  receipts
}

// There's one for each paid line, with its amount and its reports, and none for any other.
pub spec fn are_just_those_paid(receipts: [Receipt], settled: Payout) -> Bool {
  (every receipt in receipts { is_made_from(receipt, settled) }) and every id: Text {
    receipts.count(it => it.shopper_id == id) == if is_paid(settled, id) { 1 } else { 0 }
  }
}

spec fn is_made_from(receipt: Receipt, settled: Payout) -> Bool {
  settled.lines.get(receipt.shopper_id) is some(line)
    and receipt.amount == line.amount
    and receipt.reports == line.reports
}

spec fn is_paid(settled: Payout, shopper_id: Str) -> Bool {
  settled.lines.has(shopper_id)
    and settled.ending is some(ending)
    and ending.outcome is :settled(_, failed)
    and not failed.has(shopper_id)
}

// Call this in the change that settles the payout, so that a crash can't come between the two.
pub fn announce_all(edit tx: Tx, receipts: [Receipt]) {
  claim announce.calls.size == receipts.size
  claim every receipt in receipts { announce(_, receipt) called }
  claim tx.user_id == old tx.user_id and tx.role == old tx.role and tx.now == old tx.now

  for receipt in receipts { announce(edit tx, receipt) }
}

pub fn announce(edit tx: Tx, receipt: Receipt) {
  Receipts {}.add(edit tx, receipt.shopper_id, receipt)
}

// Sends them until the server stops. account_mail.stet logs what's wrong with the settings.
pub fn send_receipts() {
  (mailer, site_url) = (mail_settings.mailer(), mail_settings.site_url()) catch _ { return }
  Receipts {}.run_calls(database, :one_peer, job => send(mailer, site_url, job))
}

fn send(mailer: Mailer, site_url: Href, job: jobs.Job<Receipt>) {
  // So it can't add anything else from the payout.
  claim never uses private_rows.read_as

  Receipt { shopper_id, amount, reports } = job.value
  noun = if reports.size == 1 { "report" } else { "reports" }
  link: Href = "{site_url}/reports"
  details = "That's for {noun} {reports.map(number => "{number}").join(", ")}:\n{link}"
  shopper_mail.send(mailer, job.idempotency_key, shopper_id, "We've paid you ${amount}", details)
}
