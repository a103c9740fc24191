# Reviews
Both bugs below have been fixed, and the owner has settled every question. "Grant all" now passes over the doubtful claims, and a payout's ticks are kept. The rest stay as they were.

## 2027-01-09, a second review, at d6cf36a
This looked where the review below didn't. One small bug was found. The code is the same as it was then, so that review's bug is still open.

### Bug: a shopper's name can reverse a complaint's number, and the warning about a second claim
**Input,** in Chromium:
1. A visitor joins by the usual form, and pastes in the name `Eve` followed by U+202E, which is invisible and makes text run from right to left.
2. They report a $45.00 basket (1001), which is granted, and then $45.01 for the same code and day (1002).
3. An agent opens 1002.

**The right answer** is the heading "Eve · #1002" and the warning "Eve has already been granted a discount for this code", or else that the name is refused. A shopper shouldn't be able to change the desk's own words, least of all a warning about themselves.

**What it did:** the heading read "Eve2001# ·", and the warning "Everof tnuocsid a detnarg neeb ydaerla sah .edoc siht". The history's first entry was reversed too. No screen can change the name afterwards. The saved data was right, and 1001 was still listed as granted further down.

### For the owner to decide
Each of these is allowed by NOTES.md or README.md, or looks deliberate, but could hurt someone. All were seen.
1. **A shopper who was granted too little can't be given the rest.** A 20% advert was recorded as 2%, and "Grant all" gave $0.90 on a $45 basket. After the correction her report says "Owed the discount: $9.00" and "We've granted $0.90". She gets no mail and can't report it again, and no list or total shows the team the $8.10. Should the desk list these, or top them up?
2. **One basket can be granted more than it cost.** A shopper reported the same $45 basket and date under three 50% codes. An agent's "Grant all" on each row granted $67.50 in all, and passed over none. Should it pass over a basket that's been granted under another code?
3. **A scheduled advert can't be called off, and can bring back a promotion that has ended.** A lead scheduled 50% for February 1, and called it off in the only way there is, by correcting it to the usual 20%. They then recorded that the promotion ends on January 15. A trial basket of January 20 misses the advert, but one of February 2 is owed. Should a scheduled advert be removable?
4. **An agent can release a payment that an admin has held.** An admin disabled a shopper, which kept $68.40 out of payouts. An agent enabled them, and it was listed as payable again, with no mark. Should that take a lead?
5. **A shopper who lets an invitation lapse can't join.** Eight days after an agent invited her, her link had expired, "Create an account" told her to use that link, and "Forgot your password?" mailed nothing. That last screen says to ask for another invitation, but not whom to ask. Should a shopper be able to join anyway?
6. **Mail is dropped if the relay is down for three days.** A mail about a corrected amount went after an outage of 70 hours, but not after one of 74. This bears on rule 15, as the earlier review's item 7 does.
7. **A batch over the 2 MB limit can't be granted in parts.** With 150,000 complaints the confirmation offers $1,930,500.00, and confirming says only "the request is too large". Nothing was granted, as README.md says, but the screen then has no way to grant them but one at a time.

### What was tried, and held
All of this was on the built program, and the screens in Chromium. Items 5 and 6 above were seen in scenes.
- **Forms:** amounts with commas and points in six browser languages, and impossible, half-typed and five-digit dates. Also reloading or going back with a form half filled, typing before the script has loaded, and two leads' dates that clash.
- **Doing it twice:** a double click on "Reopen", and a double click or Enter on a "Grant all" whose figures had changed. Also an offer corrected under an open confirmation, and "Next waiting" with a message typed.
- **Shared browsers:** signing out and going back as a shopper, another account in a second tab, and being demoted or disabled with a screen or a dialog open.
- **Text and tables:** markup in names and comments, a name with line breaks in a payout's file, odd addresses for the desk, sorting by amount and date, and ticks across pages and searches. Most of the team's screens were opened at a phone's width. A name of 100 letters with no spaces makes its complaint's screen scroll sideways.
- **Starting up:** ADMIN_EMAIL naming a demoted, disabled, invited or ordinary account, a misspelled TZ, SITE_URL with a slash or a path, a missing disk, and two servers on one folder.
- **Size:** with 150,000 complaints, the desk, the ranking and a rename each took under a third of a second. A payout of 7,500 lines was drawn up and settled on the screen, and People opened with 195,000 accounts.
- **Not tried:** `out/backup`, since `stet deploy docker` needs a tool that this copy of Stet lacks.

## 2027-01-09, at 8071f4c
One bug was found, in the forms that record a new advert or new settings.

### Bug: typing the date undoes what a lead has already typed, and the old value is saved
**Input,** in Chromium with US dates, on 2027-01-09:
1. A promotion is advertised as 20% off $40 or more. A second advert makes it 50% off from 2027-01-02.
2. A lead presses "Record a new advert", and types 20 in "Percent off" and 30 in "Minimum spend".
3. They click the month of "In force from", type `01152027` key by key, and press "Save advert".

**The right answer** is 20% off $30 from January 15. That's what they typed, nobody else changed anything, and the project's own test says that this form "keeps what's typed".

**What it did:** it saved **50%** off $30 from January 15, with no warning and no second press. "Percent off" went back to 50 at the date's fourth key, just after the date had read January 1. So shoppers from January 15 would be owed two and a half times what was advertised.

- If only the percentage is typed, the save is refused with "That's the same as what's already recorded."
- Typing the date before the other fields saves the right advert.
- The settings' form does it too. Take the same first advert, and settings that exclude toys, whose minimum went from $40 to $50 on January 2. Press "Record new settings" and "Copy from the advert", set the date to January 1 and then to January 8, and save. It saves a $50 minimum, where $40 was copied.

### For the owner to decide
NOTES.md or README.md allows each of these, but each could hurt someone. All were seen.
1. **A typo in an advert can be paid out after it has been corrected.** An advert was recorded as 90% off $4, and corrected to 9% off $40. A $30 basket that was reported in between stayed owed $27.00, and an agent's "Grant all" granted it. The complaint's own screen warns of the correction, but the confirmation doesn't. Should it pass over those?
2. **A typo that's mended by a new advert can never be corrected.** After a change to 90% and another to 9% on one day, a $45 basket of that day is owed $40.50, even if it's reported afterwards. Should each of a day's versions be correctable?
3. **Recording a past sale can make later baskets owed for good.** A lead recorded 50% off $10 from January 2, and then the usual 20% off $40 from January 4. A refused $20 basket of January 9 was reopened by the first step, and is still owed $10.00. The other order is refused, as being no change. Should a lead be shown what a revision will make owed before it's saved?
4. **"Grant all" grants what the team has already turned away.** A lead refused a $45.00 basket with "No such order". Its shopper reported $45.01 for the same day, and an agent's "Grant all" granted that. It also grants a disabled account's complaints, though their payment is held. Should it pass over both?
5. **An agent can grant their own second account $2,000.00 a day.** One invited a second address, reported twenty $500 baskets from it, and granted them in one press. A lead's next payout had the line, with no mark. This bears on the open question in NOTES.md.
6. **A payout's "Payment failed" ticks are lost without a notice** on a reload, or on following a line's report link and coming back. The settle dialog does count the ticks, but a lead who misses that records a failed line as paid, for good. Should the ticks be kept?
7. **A mail that's refused for a full mailbox is never sent again.** Only the server's log says so, and the report still shows the news. Rule 15 has a shopper told of each new amount. Should such mail be tried again?
8. **A payout's file alters an address that begins with `+` or `-`,** as in `'+a@example.com`. A payment service that reads the file directly gets another address. Should the screen point those lines out?

### What was tried, and held
- **Input:** totals at and past each limit, badly typed amounts, the years 0 and 27, codes such as `-X` and `007`, twenty names that resemble formulas or dates, and addresses outside ASCII.
- **Accounts:** joining while invited, and inviting or withdrawing an account that's in use.
- **Upgrades and races:** random histories from three earlier releases were opened by this one. Six callers then reported, decided, revised, granted and paid at once, and the server was killed. Shoppers' findings and grants were kept, the totals added up, no grant was paid twice, and each count matched its link. A journal that's cut short stops the start, and says why.
- **Size:** 60,000 complaints were granted in one go in 2.3 s, with one mail each despite a kill. They were drawn up into a payout 41 times over, and People opened with 30,000 accounts. A batch over the 2 MB limit wasn't tried.
- **Mail:** addresses that a relay refused or deferred held up no others, and the deferred mail went five minutes later. A kill while sending lost none, but sent a few twice, as Stet's guide says it may.
- **The page:** lost replies and withdrawals during "Grant all", deciding on an outdated screen, and screens left open past midnight.
