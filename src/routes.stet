// The server's routes.
import system
import server/backend
import server/http
import ./account
import ./account_mail
import ./bulk_grants
import ./cases
import ./complaint_mail
import ./decisions
import ./mismatches
import ./notes
import ./payment_mail
import ./payout_records
import ./payouts
import ./people
import ./promotions
import ./queue
import ./reports
import ./reset
import ./revisions
import ./state { database }
import ./versions

// To keep one user from filling the server, add `calls_per_tenant` (`stet doc OVERLOAD`).
pub fn config() -> http.Config {
  http.Config {
    logged_params: ["id"],  // The log shows each mutation's id, so it mustn't be a secret.
  }
}

// A file's add_routes serves its queries and mutations.
pub fn add(edit router: backend.Router) {
  account.add_routes(edit router)
  cases.add_routes(edit router)
  decisions.add_routes(edit router)
  mismatches.add_routes(edit router)
  notes.add_routes(edit router)
  people.add_routes(edit router)
  promotions.add_routes(edit router)
  queue.add_routes(edit router)
  reports.add_routes(edit router)
  reset.add_routes(edit router)
  versions.add_routes(edit router)

  // Revising an advert saves each of its complaints again, and may queue a mail for each, however
  // many there are. A payout likewise takes all that's due, and "Grant all" a whole mismatch. Only
  // the team gets that far.
  roomy = http.Options { memory: system.no_limit, cpu: 60s }
  router.with(roomy, group => {
    bulk_grants.add_routes(edit group)
    payout_records.add_routes(edit group)
    payouts.add_routes(edit group)
    revisions.add_routes(edit group)
  })

  backend.add_sign_out(edit router, database)
  router.background(() => account_mail.send_codes(database))
  router.background(() => account_mail.send_links(database))
  router.background(() => complaint_mail.send_notices())
  router.background(() => payment_mail.send_receipts())
}

// Says who sent each request.
pub fn identify(request: backend.Credentials) -> backend.Identity {
  backend.identify(request, database.members())
}
