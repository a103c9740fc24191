# Why My Code Failed

A checkout team's desk for rejected discount codes. The team records each promotion twice, as it was advertised and as it was set up. A shopper reports a refused code, and the app checks their basket against both and lists every condition that it failed. Agents grant or refuse the discount, a lead decides the risky ones, and the team sees which mismatched settings cause the most complaints, and can grant a setting's complaints in one go. A lead draws up the grants into a payout, downloads the file to pay from, and records what was paid.

The app keeps records. It isn't connected to a checkout, so it doesn't change the real settings, and it moves no money. It takes a lead's word for what was paid, and can't undo a payment that's returned later. Nor can it call back a file, so cancelling a payout whose file has been sent could get its grants paid twice. NOTES.md has the roles and the rules.

It has these limits too:
- "Grant all" can't tell that baskets with different dates are the same one.
- A mail is given up after three days, or once the relay refuses it. The report still shows the news.
- A scheduled advert can be corrected but not removed, and it takes over even if the promotion has ended meanwhile.
- Any agent can enable a disabled shopper, which releases their held payment.

## Starting it
    ADMIN_EMAIL=you@example.com ADMIN_PASSWORD=a-long-password stet run --watch

Open http://127.0.0.1:8081, sign in as that admin and record a promotion. Invite agents and leads under People. Shoppers join by themselves, with a mailed code, and `stet run` prints the mail. Admins can demote or disable each other. The tests and `--watch` need Node 22.15 or later.

    stet prove              # proves the claims
    stet test --scripts     # runs the tests, and tries the built server and its page
    slow/full_desk.py       # after `stet build`, tries it with a very full desk
    stet accept             # records the saved types, after they change

## What's proved
These are all about the server. What the page shows and sends is only tested, and so is mail, once the server has asked for it to be sent.

No change to the saved data can break these rules, and each is checked again as a change is saved (src/rules.stet):
- A basket that meets any one advert of its day is marked as owed, even if that advert is recorded after the complaint. No other basket becomes owed. Once owed, it stays owed.
- A complaint has the terms and the offer of the best advert of its day. It only keeps an older advert if the new one would leave it not owed. An advert for other dates doesn't change it.
- Every complaint keeps a copy of the settings that it was checked against, and that copy never changes.
- A report is never changed, deleted or made in someone else's name.
- Only the team grants or refuses, and never a complaint from their own account. Only a lead or an admin refuses what's owed, reopens a refusal or records a promotion.
- No agent grants more than $100.00 on a complaint.
- No agent grants or refuses a complaint from someone who is on record as having written any version of its advert. That a change or a correction is recorded in the right person's name is only tested.
- A refusal is reopened if a revised advert makes it owed. That's the only way for a lead to reopen their own complaint.
- A grant is for the complaint's own offer on its own total, and is final.
- A complaint's history only grows. Each change to its status or its advert adds an entry, in the name of whoever made the change. A new advert's entry has what was owed before and after. That an entry names the right action is only tested.
- No version of an advert or of the settings is rewritten, and a promotion that has complaints isn't deleted.
- A new grant above $0.00 begins as due, and keeps its shopper and its amount. No other grant ever becomes due or enters a payout.
- A payout takes only what's due, and each line is exactly the sum of its shopper's grants in it. Its lines never change, it's settled or cancelled only once, and it isn't deleted.
- Only a lead or an admin draws up, settles or cancels a payout, in their own name, and never one that has a line for their own account.
- A grant is only paid when its payout is settled without its line failing, and then it stays paid. A failed line or a cancelled payout makes it due again.

No change can break this one either, though it isn't checked again (src/payout_checks.stet):
- Each grant that began as due is now exactly one of due, in one open payout, or paid by one payout. So on the record, none is lost or paid twice.

What each action does:
- A report is accepted if, and only if, its code is recorded, its date has come, it isn't a repeat and its shopper is under the daily limit. It's saved as it was sent. A shopper can withdraw their own waiting reports, and no others (src/reports.stet).
- A decision on one complaint grants, refuses or reopens it as was asked, and leaves its finding alone. That the message is saved, and that a decision from an outdated screen is refused, are only tested (src/decisions.stet).
- "Grant all" offers exactly the complaints that qualify, each with what it's owed. One qualifies if it's waiting, is owed and counts against that setting, its shopper isn't disabled and has no other report of that date that hasn't been withdrawn, and this person could grant it alone (src/bulk_grants.stet). That the offer is worked out from the current complaints and accounts is only tested.
- Confirming sends that list back. If it isn't empty, and each complaint on it still qualifies for the same amount, exactly those are granted, for those amounts. Otherwise nothing changes. Whatever list is sent, it never grants a disabled account's complaint, or one whose shopper has such another report. Each grant gets one history entry, with the message and in the confirmer's name, and one mail (src/bulk_grants.stet).
- Changing or correcting an advert or the settings adds one version, with the date and the values that the form sent. It only replaces values that the form began from. A change that's recorded before its date takes over at midnight, and any other change during its day (src/revisions.stet).
- A revised advert mails each shopper whose complaint is then waiting, and has become owed or is owed another amount. There's one mail for each such complaint, and none for any other (src/revisions.stet, src/rechecks.stet).
- A new payout takes everything that's due, apart from the lead's own grants and those of disabled accounts. It's refused if, and only if, that leaves nothing (src/payouts.stet).
- A payout can only be settled or cancelled while it's open. The reference, the failed lines or the reason are saved as the lead sent them (src/payouts.stet).
- Settling sends one mail for each paid line, with that line's amount and reports, and none for any other line. Nothing else sends such a mail (src/payouts.stet, src/payment_mail.stet).

How a basket is judged:
- The best advert of a day is one that was in force during it. Of those that the basket meets, it has the largest discount, and is the later on a tie. If the basket meets none, it's the day's last (src/best_advert.stet, share/history.stet).
- A complaint is checked against the settings of its date. If they changed that day, it's checked against the last of that day's settings that would refuse it, if any would (src/finding.stet).
- A finding lists exactly the conditions that the basket failed, as advertised and as set up. Its causes are those that were met as advertised and failed as set up, once each. The cause is only unknown if the basket met both, and the settings have no say in whether it's owed (share/checking.stet, src/finding.stet).
- An existing finding is the same whatever the settings become (src/independence.stet).
- A discount is right to the cent, and is never more than the basket (share/advert.stet, src/complaint.stet).
- The ranking counts against a setting exactly the complaints that it refused, and that are owed and not withdrawn. Every setting that has one is listed, with the highest count first (src/mismatches.stet).
- A setting that differs from the advert is rightly called stricter or looser, and one that matches is called neither (share/checking.stet).

Shoppers learn nothing of the settings or the team's notes (src/independence.stet, src/independent_writes.stet):
- When a shopper reads, lists, makes or withdraws a report, the answer is the same whatever the settings and the notes say. The reports that they're shown are their own.
- Reporting, withdrawing, deciding, "Grant all" and revising an advert copy no setting or note to anything that a shopper can read. Nor does recording a promotion, revising its settings or adding a note. The settings do decide which complaints "Grant all" covers, but its grants are saved like any other.
- The mail about a decision or a new amount is for that complaint's shopper, and is made from what they may already read (src/decisions.stet, src/bulk_grants.stet, src/rechecks.stet). The compiler checks that the code which sends it can't read the settings or the notes.

Shoppers see nothing of a payout but their own payment (src/independence.stet, src/reports.stet, src/payouts.stet):
- A shopper's report says that payment is to come, or when it was paid, just as the record does. Nothing else about any payout makes a difference when they read or list their reports, not even a failure.
- Drawing up or cancelling a payout changes nothing on a shopper's reports.

## Where the proofs stop
- They take Stet's store, its queue of mail and its sign-in on trust, and say nothing of timing or of a call that panics.
- The rules are proved of this release's changes. Rows that an earlier release saved are checked at the first start instead, against `invariants` in src/rules.stet. That can't tell whether an older complaint copied the right day's settings. The proofs about payouts begin from data that has none, as an earlier release's does.
- The proofs about secrets and about mail cover the routes that are named above, so a new route needs its own.
- The rules go by accounts, and can't tell that two belong to one person. So a lead with a second account can still get around the rules about who decides: they can report from it, revise the advert to suit, and grant and pay themselves any amount. An agent with one can grant themselves up to $100.00 a complaint.
- Nothing stops the team from typing the settings into a message or a promotion's name. Reports are numbered in order, so a shopper can tell how many others have been made.

## What's only tested
- That only an admin sets a role. That rule is also checked on every change.
- That the team's decisions and revisions, and settling or cancelling a payout, are accepted when they should be.
- That a new advert or new settings keep what the lead entered when the date changes. src/revision_forms.tests fills in both forms in generated orders.
- That a payout's ticks last in their tab, and reach no other payout or account. src/payout_ticks.tests tries generated walks through a tab. They're kept in the tab's storage, as the ids of accounts, where someone who uses that tab next could dig them out.
- That nobody's text reorders the words around it. test/reading_order.py measures each screen in Chromium, and is skipped without it. One notice is Stet's own, and isn't covered: when it quotes your unsaved typing back to you, that can move its quotation marks.
- That the ranking lists each setting once, its amounts, its recent counts and its ties, and the desk's totals. src/desk_model.tests compares most of these, and those decisions and revisions, with a plain model on generated histories.
- Which rows have a "Grant all" button, the count and the total that its confirmation shows, that it sends back the list that it showed, and the figures and the link afterwards. The model covers the rows' waiting counts, and the figures that the server gives.
- A payout's file: its cells, their order, that none can run as a formula, and that it's refused once the payout has ended. Also that a line has the right address and name, and that only leads can read a payout.
- The Payouts screen's lists and totals, and the payouts in a complaint's history. The model covers the totals, the lines and the history too.
- That no other route shows a shopper the settings, a note, a payout or someone else's report. Those rows are private, and src/access.tests tries the routes as an outsider.
- How a typed code is tidied, which day it is in the shop, and which versions of an advert or of the settings were corrected and so were never in force. The claims use the same helpers as the code for those.
- Whether a mismatch still has an effect, the desk's filters and its marks for payment and "Needs a lead", the mail's words, its queueing, its order and its delivery, and all that the page shows.

The desk and the ranking read every complaint, one at a time. With 50,000 that each had the longest comment, both took under 100 ms in a trial by hand. slow/full_desk.py tries every query with 32,000, and checks that correcting their offer mails each one. That correction takes a second and a half, or about three if it replaces mail that hasn't gone, and other saves wait meanwhile. Mail about decisions waits its turn behind those. People sends every account at once, and has only been tried with 2,500.

The same script then grants them, to 1,600 shoppers, all but one by "Grant all" with the longest message. The confirmation takes a tenth of a second and the granting under three, while other saves wait. slow/grant_all_in_full.py grants 30,399 with a short message in about a second, and test/grant_all.py over 5,000. Confirming sends back each complaint's number and amount, so the server's usual 2 MB limit on a request would refuse a batch of more than about 100,000, and grant none of it.

Listing what's due, drawing up, the file, cancelling and settling each take under a quarter of a second, and the 1,600 mails go out. The payout screens are sent all of their lines at once, and haven't been tried with more than that.

## The code
- share/ has terms, baskets and the check itself, which both sides use.
- src/ is the server. Start at state.stet, rules.stet and access.stet.
- site/src/ is the page, with a file for each screen.

The page uses Stet's data table, dialogs, menus, tabs and toasts. It leaves out these parts that might have fitted:
- MultiSelect, since a shopper can see and tick all twelve kinds of goods at once.
- diff_view, which compares texts. Here each difference is a condition that's stricter or looser.
- Shortcuts, since a grant is final and shouldn't be one key away.
- The data table's own row selection, since a payout's tick has to say that it means "Payment failed".

## Putting it online
Stet's pages are experimental, and `stet doc KNOWN.pages` lists their known bugs.

For a hosting service, run `stet release --verify --target x86_64-linux-gnu` and then `stet deploy docker`, which adds a Dockerfile and out/backup. Ship everything in out/, and give it these settings. `stet doc DEPLOY BACKUPS` has the rest.
- HOST=0.0.0.0 serves other machines, and PORT is 8080 by default. HOSTS lists the names that people call it by, separated by commas, such as notes.example.com or a router's nas.lan or nas.fritz.box. The server refuses any other, apart from an address or a local name such as localhost.
- STET_BEHIND_PROXY=https says that a proxy in front of it handles TLS. With no proxy, as on a local network, set it to `none`. Passwords and cookies then travel unencrypted.
- DATA is the folder that it saves in, which has to be on a disk that lasts. After the first start, set DATA_THERE=1, so that it won't start empty if that disk is missing. Back it up with `out/backup --from FOLDER --to NEW_FOLDER`, and never with cp.
- ADMIN_EMAIL and ADMIN_PASSWORD add an admin. Use an address that's yours, since its mail can reset the password. If no admin can sign in, a new address adds another.
- TZ is the shop's time zone, as in America/New_York. It decides when one day ends and the next begins.
- SMTP is the mail relay's HOST:PORT, and SMTP_LOGIN is user:password@HOST if it needs a login. MAIL_FROM is the sender's address, and SITE_URL is where a mail's links lead.
