# Why My Code Failed

This is a checkout team's desk for rejected discount codes. The team records each promotion twice, as it was advertised and as it was set up. A shopper reports a refused code, and the app checks their basket against both records. Agents grant or refuse the discount, leads decide the risky cases and pay the grants, and the team sees which wrong settings cause the most complaints. NOTES.md has the roles and the rules.

## Its limits
- It only keeps records. It doesn't change the checkout's real settings, and it moves no money.
- It takes a lead's word for what was paid, and can't undo a payment that's returned later. Cancelling a payout whose file has been sent could get its grants paid twice.
- "Grant all" can't tell that baskets with different dates are the same one.
- A mail is given up after three days, or once the relay refuses it. The report still shows the news.
- A scheduled advert can be corrected but not removed, and it takes over even if the promotion has ended meanwhile.
- Any agent can enable a disabled shopper, which releases their held payment.

## From a refused code to a payment
You need Stet, and Node 22.15 or later. Start an empty server, which prints its mail in the terminal, and open http://127.0.0.1:8081.

    ADMIN_EMAIL=you@example.com ADMIN_PASSWORD=a-long-password stet run --watch

1. **Record a promotion whose minimum is too high.** Sign in with that address and password. Choose Promotions, and then "Record a promotion". Type `SAVE20` for the code, `Save 20` for the name and `20` for the percent off. Under "As advertised", make the first day January 1, 2020 and the minimum spend `40`. Under "As set up", give the same first day and a minimum spend of `50`. Press "Record promotion", and its table has this row:

       Minimum spend | $40.00 | $50.00 | Stricter than advertised

2. **Report a basket as a shopper.** Nobody can decide their own complaint, so open the same address in a private window, and press "Create an account". Type `ann@example.com`, `Ann` and `another-password`, and press "Join". Enter the code that the terminal prints under "Your code to join", and press "Join" again. Then type `SAVE20` for the discount code and `45` for the total, tick Toys, and press "Check my basket". Ann sees the advertised terms, and nothing of the $50:

       Owed the discount: $9.00
       Your basket met every advertised condition, so the code should have worked.

3. **See why it's owed.** In the first window, choose Complaints and open #1001. The team is told which setting is to blame:

       The basket met the advert. The settings refused it on: minimum spend.

4. **Grant it.** Press "Grant $9.00". Ann is mailed, and her report says "We granted you $9.00" and "Payment is to come."

5. **Pay it.** Choose Payouts, and press "Draw up a payout". Press "Download CSV" for the file that you would pay from:

       payout,email,name,amount,reports
       "1","ann@example.com","Ann","9.00","1001"

   Press "Settle", type `BANK-17` for the payment reference, and press "Yes, settle". Ann is mailed "We've paid you $9.00", and her report says when it was paid.

Mismatches ranks the wrong settings, and "Grant all" there grants one setting's complaints in one go. Invite agents and leads under People, where admins can also demote or disable each other.

## What's proved
The proofs are about the server, and "a lead" here includes an admin. The rules in src/rules.stet are also checked as each change is saved, apart from the one that accounts for every grant.

**A shopper is owed what was advertised.**
- A basket that meets any one advert of its day is marked as owed, even if that advert is recorded later, and it stays owed. No other basket becomes owed, and the settings have no say.
- A complaint has the terms and the offer of the best advert of its day, unless that would take "owed" away. Its discount is right to the cent, and never more than the basket.
- A revised advert reopens a refusal that it makes owed.

**Shoppers learn nothing of the settings or the team's notes.**
- When a shopper reads, lists, makes or withdraws a report, the answer is the same whatever those say, and they're shown only their own reports.
- Reporting, withdrawing, deciding, recording or revising a promotion and adding a note copy no setting or note to anything that a shopper can read. Nor does "Grant all", though the settings decide which complaints it covers.
- A shopper's report says that payment is to come, or when it was paid, just as the record does. Nothing else about a payout changes what they read there, not even a failure.

**A finding is right, and fixing the settings never changes it.**
- A complaint keeps a copy of the settings that its basket ran into. Its finding lists exactly the conditions that were failed as advertised and as set up, and blames those that were failed only as set up. The cause is only unknown if the basket met both.
- The ranking counts against a setting exactly the owed complaints that it refused and that haven't been withdrawn. It lists every setting that has one, with the highest count first.
- A setting that differs from the advert is rightly called stricter or looser, and one that matches is called neither.

**On the record, no grant is lost or paid twice.**
- A grant is for the complaint's own discount, and is final. A new one above $0.00 is always exactly one of due, in one open payout, or paid by one payout. No other grant enters a payout.
- A new payout takes all that's due, apart from its lead's own grants and those of disabled accounts, and is refused only if that leaves nothing. Each line is exactly the sum of its shopper's grants in it.
- A payout is settled or cancelled only once, with the reference, failed lines or reason that the lead sent. A line that's settled without failing is paid for good. The grants of a failed line or a cancelled payout are due again.

**Only the right person acts.**
- Only the team grants or refuses, and never a complaint from their own account. A lead can't reopen their own either, except by revising the advert so that it's owed.
- It takes a lead to grant more than $100.00, to refuse what's owed, to reopen a refusal, to record a promotion, or to decide for someone who is on record as having written its advert.
- Only a lead draws up, settles or cancels a payout, in their own name, and never one with a line for their own account.

**Each action does what was asked.**
- A report is saved as it was sent, in its sender's name. It's turned away if, and only if, its code is unknown, its date hasn't come, it's a repeat or its shopper has reached the daily limit. A shopper can withdraw their own waiting reports, and no others.
- A decision grants, refuses or reopens as was asked, and leaves the finding alone.
- "Grant all" offers exactly the complaints that NOTES.md says it covers. If some were offered and each still qualifies for the same amount, confirming grants just those, with the message and in the confirmer's name. Otherwise nothing changes, whatever list is sent.
- A revision adds one version, with the date and the values that were sent, and only replaces values that its form began from. It takes over at the time that NOTES.md gives.

**The record isn't rewritten.**
- A report or a payout's lines are never changed or deleted. No version of an advert or of the settings is rewritten, and a promotion with complaints isn't deleted.
- A complaint's history only grows. Each change to its status or its advert adds an entry in the name of whoever made it, and a new advert's entry has what was owed before and after.

**The right shoppers are mailed.**
- Each grant, refusal or reopening by hand asks for one mail. A revised advert asks for one for each waiting complaint that becomes owed or is owed another amount, and for no other. Each mail is for the complaint's own shopper, and is made from what they may already read.
- Settling asks for one mail for each paid line, with its amount and its reports, and nothing else sends such a mail.

## Where the proofs stop
- They take Stet's store, its queue of mail and its sign-in on trust, and say nothing of timing or of a call that panics.
- The rules are proved of this release's changes. Rows that an earlier release saved are checked at the first start instead, against `invariants` in src/rules.stet. That can't tell whether an older complaint copied the right day's settings. The proofs about payouts begin from data that has none, as an earlier release's does.
- The proofs about secrets and about mail cover the actions that are named above, so a new route needs its own.
- The rules go by accounts, and can't tell that two belong to one person. So a lead with a second account can report from it, revise the advert to suit, and grant and pay themselves any amount. An agent with one can grant themselves up to $100.00 a complaint.
- Nothing stops the team from typing the settings into a message or a promotion's name. Reports are numbered in order, so a shopper can tell how many others have been made.

## What's only tested
- **The page is only tested,** in all that it shows and sends. That includes the figures and the list in a "Grant all" confirmation, what a revision's form keeps, and a payout's ticks. The ticks are stored in the tab as account ids, where its next user could dig them out.
- Chromium measures that nobody's text reorders the words around it, and that test is skipped without it. It doesn't cover Stet's own notice of unsaved typing, whose quotation marks can move.
- Tests show that no other route gives a shopper the settings, a note, a payout or someone else's report, and that only leads read payouts. That only an admin sets a role is tested, and checked on every change.
- Tests show that decisions, revisions and a payout's ending are accepted when they should be, and that a decision from an outdated screen is refused. They also show that a decision's message is saved, that a history entry names the right action, and that a revision names the right author.
- The claims share the code's helpers for tidying a typed code, for which day it is in the shop, and for which versions were corrected, so those are only tested. So is giving "Grant all" the current complaints and accounts.
- A payout's file is tested for its cells, their order, that none can run as a formula, and that it's refused once the payout has ended. So are each line's name and address.
- The team's lists, filters, marks and totals are tested, and so is the rest of the ranking. src/desk_model.tests compares many of them with a plain model, on generated histories.
- Mail is only tested once the server has asked for it: its words, its order and its delivery.

## The code
The server is in src/, where state.stet, rules.stet and access.stet are the place to start. The page is in site/src/, with a file for each screen, and share/ has what both use. AGENTS.md says how to change them.

    stet prove              # proves the claims
    stet test --scripts     # runs the tests, and tries the built server and its page
    slow/full_desk.py       # after `stet build`, tries it with a very full desk
    stet accept             # records the saved types, after they change

The page uses Stet's data table, dialogs, menus, tabs and toasts. It leaves out these parts that might have fitted:
- MultiSelect, since a shopper can see and tick all twelve kinds of goods at once.
- diff_view, which compares texts. Here each difference is a condition that's stricter or looser.
- Shortcuts, since a grant is final and shouldn't be one key away.
- The data table's own row selection, since a payout's tick has to say that it means "Payment failed".

## Putting it online
Stet's pages are experimental, and `stet doc KNOWN.pages` lists their known bugs.

For a hosting service, run `stet release --verify --target x86_64-linux-gnu` and then `stet deploy docker`, which adds a Dockerfile and out/backup. Ship everything in out/, and give it these settings. `stet doc DEPLOY BACKUPS` has the rest.
- HOST=0.0.0.0 serves other machines, and PORT is 8080 by default. HOSTS lists the names that people call it by, separated by commas, such as notes.example.com or a router's nas.lan or nas.fritz.box. The server refuses any other, apart from an address or a local name such as localhost.
- STET_BEHIND_PROXY=https says that a proxy in front of it handles TLS. With no proxy, as on a local network, set it to `none`. Passwords and cookies then travel unencrypted.
- DATA is the folder that it saves in, which has to be on a disk that lasts. After the first start, set DATA_THERE=1, so that it won't start empty if that disk is missing. Back it up with `out/backup --from FOLDER --to NEW_FOLDER`, and never with cp.
- ADMIN_EMAIL and ADMIN_PASSWORD add an admin. Use an address that's yours, since its mail can reset the password. If no admin can sign in, a new address adds another.
- TZ is the shop's time zone, as in America/New_York. It decides when one day ends and the next begins.
- SMTP is the mail relay's HOST:PORT, and SMTP_LOGIN is user:password@HOST if it needs a login. MAIL_FROM is the sender's address, and SITE_URL is where a mail's links lead.

Every query has been tried with 32,000 complaints from 1,600 shoppers. At that size, revising their advert or granting them all holds up other saves for up to about three seconds, and later mail waits behind theirs. The other calls take well under a second. People and the payout screens are sent all of their rows at once, and have only been tried with 2,500 accounts and 1,600 lines. "Grant all" refuses a batch of more than about 100,000 complaints, since a request is limited to 2 MB.
