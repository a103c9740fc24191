# Why My Code Failed

A checkout team's desk for rejected discount codes. The team records each promotion twice, as it was advertised and as it was set up. A shopper reports a refused code, and the app checks their basket against both and lists every condition that it failed. Agents grant or refuse the discount, and the team sees which mismatched settings cause the most complaints.

The app keeps records. It isn't connected to a checkout, so it neither changes the real settings nor pays out a grant. NOTES.md has the roles, the rules and the open questions.

## Starting it
    ADMIN_EMAIL=you@example.com ADMIN_PASSWORD=a-long-password stet run --watch

Open http://127.0.0.1:8081, sign in as that admin and record a promotion. Invite agents and leads under People. Shoppers join by themselves, with a mailed code, and `stet run` prints the mail. Admins can demote or disable each other. The tests and `--watch` need Node 22.15 or later.

    stet prove              # proves the claims
    stet test --scripts     # runs the tests, and opens the built page in Chromium
    stet accept             # records the saved types, after they change

## What's proved
For every mutation, and checked again as each change is saved (src/rules.stet):
- A basket that meets the advert in force on its date is marked as owed, even if that advert is recorded after the complaint. Once owed, it stays owed.
- A complaint's copy of the settings never changes, and its copy of the advert only changes when that promotion gets a new version of its advert.
- A report is never changed, deleted or made in someone else's name.
- Only the team grants or refuses, and never their own complaint. Only a lead or an admin refuses what's owed, reopens a refusal or records a promotion.
- A grant is for the discount that the complaint shows, and is final.

For every input:
- A finding lists just the conditions that the basket failed, as advertised and as set up, and the settings have no say in whether it's owed (share/checking.stet, src/finding.stet).
- A discount is right to the cent, and is never more than the basket (share/advert.stet).
- The two queries that show shoppers their reports give the same answer whatever the settings and the team's notes are. An existing finding is the same whatever the settings become (src/independence.stet).

The proofs take Stet's store and sign-in on trust.

## What's only tested
- That a new complaint copies the right day's settings, and isn't marked as owed if it missed the advert.
- That a discount is worked out from the complaint's own offer and total.
- That no other route shows a shopper the settings, a note or someone else's report. Those rows are private, and src/access.tests tries the routes as an outsider. Nothing stops an agent from typing the settings into a message.
- The ranking of mismatches, the desk's totals and filters, the mail, and all that the page shows.

The desk and the ranking read every complaint. With 20,000 of them, each took about 35 ms in a trial by hand.

## The code
- share/ has terms, baskets and the check itself, which both sides use.
- src/ is the server. Start at state.stet, rules.stet and access.stet.
- site/src/ is the page, with a file for each screen.

The page uses Stet's data table, dialogs, menus, tabs and toasts. It leaves out three parts that might have fitted:
- MultiSelect, since a shopper can see and tick all twelve kinds of goods at once.
- diff_view, which compares texts. Here each difference is a condition that's stricter or looser.
- Shortcuts, since a grant is final and shouldn't be one key away.

## Putting it online
Stet's pages are experimental, and `stet doc KNOWN.pages` lists their known bugs.

For a hosting service, run `stet release --verify --target x86_64-linux-gnu` and then `stet deploy docker`, which adds a Dockerfile and out/backup. Ship everything in out/, and give it these settings. `stet doc DEPLOY BACKUPS` has the rest.
- HOST=0.0.0.0 serves other machines, and PORT is 8080 by default. HOSTS lists the names that people call it by, separated by commas, such as notes.example.com or a router's nas.lan or nas.fritz.box. The server refuses any other, apart from an address or a local name such as localhost.
- STET_BEHIND_PROXY=https says that a proxy in front of it handles TLS. With no proxy, as on a local network, set it to `none`. Passwords and cookies then travel unencrypted.
- DATA is the folder that it saves in, which has to be on a disk that lasts. After the first start, set DATA_THERE=1, so that it won't start empty if that disk is missing. Back it up with `out/backup --from FOLDER --to NEW_FOLDER`, and never with cp.
- ADMIN_EMAIL and ADMIN_PASSWORD add an admin. Use an address that's yours, since its mail can reset the password. If no admin can sign in, a new address adds another.
- TZ is the shop's time zone, as in America/New_York. It decides when one day ends and the next begins.
- SMTP is the mail relay's HOST:PORT, and SMTP_LOGIN is user:password@HOST if it needs a login. MAIL_FROM is the sender's address, and SITE_URL is where a mail's links lead.
