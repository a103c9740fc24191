// Tells a shopper by email when they've been paid.
import json { Json }
import server/backend { Tx }
import server/jobs
import server/private_rows
import ../share/terms { Money }
import ./mail_settings { Mailer }
import ./payout { Payout }
import ./shopper_mail
import ./state { database }

// All that the mail is made from.
pub data Receipt { shopper_id: Text, amount: Money, reports: List<Int> }
Receipt is Json { is_saved = true }

// These have a queue of their own, so they neither replace other mail nor are replaced.
data Receipts {}

Receipts is jobs.Queue {
  name = "payment_receipts"
  Value = Receipt
}

// Call this in the change that settles the payout, so that a crash can't come between the two.
pub fn announce_all(edit tx: Tx, settled: Payout) {
  for shopper_id, line in settled.lines {
    if settled.result_for(shopper_id) is not :paid { continue }
    announce(edit tx, Receipt { shopper_id, amount: line.amount, reports: line.reports })
  }
}

pub fn announce(edit tx: Tx, receipt: Receipt) {
  Receipts {}.add(edit tx, receipt.shopper_id, receipt)
}

// Sends them until the server stops. account_mail.stet logs what's wrong with the settings.
pub fn send_receipts() {
  (mailer, site_url) = (mail_settings.mailer(), mail_settings.site_url()) catch _ { return }
  Receipts {}.run_calls(database, :one_peer, job => send(mailer, site_url, job))
}

fn send(mailer: Mailer, site_url: Href, job: jobs.Job<Receipt>) {
  // So it can't add anything else from the payout.
  claim never uses private_rows.read_as

  Receipt { shopper_id, amount, reports } = job.value
  noun = if reports.size == 1 { "report" } else { "reports" }
  link: Href = "{site_url}/reports"
  details = "That's for {noun} {reports.map(number => "{number}").join(", ")}:\n{link}"
  shopper_mail.send(mailer, job.idempotency_key, shopper_id, "We've paid you ${amount}", details)
}
