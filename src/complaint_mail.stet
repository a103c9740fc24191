// Tells a shopper by email when their complaint is decided, or what they're owed changes.
import json { Json }
import server/backend { Tx }
import server/jobs
import server/private_rows
import ./complaint { Complaint }
import ./mail_settings { Mailer }
import ./shopper_mail
import ./state { database }

// The mail only announces the news. The explanation stays behind the sign-in.
pub data Notice { shopper_id: Text, number: Int, subject: Text }
Notice is Json { is_saved = true }

data Notices {}

Notices is jobs.Queue {
  name = "decision_notices"  // Mail that hasn't gone is saved under this name, so it can't change.
  Value = Notice
}

pub fn notice_of_decision(shopper_id: Str, number: Int, decided: Complaint) -> Notice {
  claim result.shopper_id == shopper_id and result.number == number

  code = decided.report.code
  subject = match decided.status {
    :granted => "We've granted your {code} discount"
    :refused => "We've refused your {code} discount"
    else => "We're taking another look at your {code} discount"
  }

  Notice { shopper_id, number, subject }
}

pub fn notice_of_amount(shopper_id: Str, number: Int, revised: Complaint) -> Notice {
  claim result.shopper_id == shopper_id and result.number == number

  subject = "You're now owed ${revised.discount()} for your {revised.report.code} discount"
  Notice { shopper_id, number, subject }
}

// Call this in the change that it tells of, so that a crash can't come between the two.
pub fn announce(edit tx: Tx, notice: Notice) {
  // Jobs are retried in any order, so an older mail that's still waiting could have the last word.
  complaint = "complaint {notice.number}"
  Notices {}.remove_for(edit tx, complaint)
  Notices {}.add(edit tx, complaint, notice)
}

pub fn announce_all(edit tx: Tx, notices: [Notice]) {
  claim announce.calls.size == notices.size
  claim every notice in notices { announce(_, notice) called }
  claim tx.user_id == old tx.user_id and tx.role == old tx.role and tx.now == old tx.now

  for notice in notices { announce(edit tx, notice) }
}

// Sends them until the server stops. account_mail.stet logs what's wrong with the settings.
pub fn send_notices() {
  (mailer, site_url) = (mail_settings.mailer(), mail_settings.site_url()) catch _ { return }
  in_turn = jobs.Options { max_concurrent_per_owner: 1 }  // so none overtakes one that's on its way
  Notices {}.run_calls(database, :one_peer, job => send(mailer, site_url, job), options: in_turn)
}

fn send(mailer: Mailer, site_url: Href, job: jobs.Job<Notice>) {
  // So it can't add anything from the settings, a note or another complaint.
  claim never uses private_rows.read_as

  Notice { shopper_id, number, subject } = job.value
  link: Href = "{site_url}/reports/{number}"
  details = "The details are in report {number}:\n{link}"
  shopper_mail.send(mailer, job.idempotency_key, shopper_id, subject, details)
}
