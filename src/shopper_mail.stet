// Sends a shopper a mail from the checkout team.
import error
import smtp
import server/jobs
import server/mail
import ./mail_settings { Mailer }
import ./state { database }

// Call this in a job's handler, with its idempotency key.
pub fn send(mailer: Mailer, key: Str, shopper_id: Str, subject: Str, details: Str) {
  shopper = database.members().get(shopper_id) else return
  address = smtp.Address.parse_international(shopper.name)
    else fail jobs.give_up(error.other("a shopper's address can't be mailed"))
  message = smtp.Mail {
    sender: smtp.Mailbox { name: "The checkout team", address: mailer.sender },
    to: [smtp.Mailbox { name: "", address }],
    subject,
    text: "{subject}.\n\n{details}\n",
  }

  jobs.require_sent(mail.try_send_smtp(mailer.relay, key, message))
}
