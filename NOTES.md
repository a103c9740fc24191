# Notes

## Open questions
There are none.

## Rules that always hold
src/rules.stet has the same headings, up to Payouts, and checks the saved data against those rules.

### Accounts
1. The roles are shopper, agent, lead and admin, and each can do all that the ones before it can. The last three are the team. A visitor has to join or sign in first. Only an admin gives a role or takes one away, and only the team sets someone else's name.

### Promotions
2. Only a lead records, renames, revises or deletes a promotion. No version of its advert or its settings is ever rewritten, and it can only be deleted while nobody has complained about it.

### Reports
3. What a shopper reported is never changed or deleted, and nobody reports in someone else's name.

### Findings
4. A basket that meets every condition of any one advert in force during its date is marked as owed, whenever it's reported, and then stays owed. A complaint has the terms and the offer of the best advert of its day, unless that would take "owed" away.
5. A finding lists every condition that the basket failed, and no other. Fixing a promotion's settings never changes the finding on an earlier complaint.

### Decisions
6. Only its shopper withdraws a complaint, and only while it's waiting. Only the team grants, refuses or reopens one, and nobody decides their own. An agent may make any such decision but these, which take a lead:
   - Granting more than $100.00 on a complaint, whether it's owed or not.
   - Refusing a discount that's owed.
   - Granting or refusing for someone who has ever recorded, changed or corrected that promotion's advert, before or after reporting.
   - Reopening a refusal.
7. A refusal is reopened when a revised advert makes it owed, even if it's the reviser's own.
8. A grant is final, and is never for more than the basket's total. A later revision doesn't undo it, lower it or top it up.

### History and notes
9. A complaint's history says who made each change to it, and is never rewritten. A revised advert adds what was owed before and after, for the shopper and the team to read, though an early release's entries have no amounts. Only the team adds notes, and they stay as they are.

### Payouts
10. Every grant above $0.00 that was made since payouts began is exactly one of due, in one open payout, or paid, for the amount that was granted. Once paid it stays paid, and is never in another payout. No other grant ever enters a payout.
11. A payout has one line for each shopper in it, which is exactly the sum of their grants in it. Its lines never change, it's ended only once, and it's never deleted.
12. Only a lead draws up, settles or cancels a payout, and nobody does so if it has a line for them.

### Grant all
13. "Grant all" grants exactly what its confirmation showed, or nothing.
14. It only covers complaints that are waiting, are owed, count against that row's setting, and could be granted alone by that person. It never covers a disabled account's complaint, or a *same-day report*: one whose shopper has another report of that date that hasn't been withdrawn, whatever its code, total, finding or decision.

### Who sees what
15. A shopper sees their own reports and the advertised terms, and never the settings, the team's notes or another shopper's report. They're shown that a payment is to come, and then when it was paid, and nothing else of a payout, not even a failure.
16. An agent reads every complaint, both records of every promotion and the ranking. Only a lead reads a payout. A complaint's history shows an agent each payout's number, who acted and the result, but not the reference or the reason.
17. What a waiting shopper is owed never changes without their being told. They get one mail, with the new amount, when a revised advert makes their complaint owed or changes that amount. That includes a refusal that the revision reopens.

### The page
18. Changing a revision's date never replaces what a lead typed, ticked or copied. The rest of the form follows the last version of that date.
19. Leaving a payout's screen never loses its ticks. They belong to one tab, one account and one payout, and last until they're cleared, the payout ends or the tab is closed, even if that lead signs out and in again. If the browser can't store one, the screen says so.
20. Nobody's text can reorder the desk's own words. It's saved as it was typed, even with invisible characters, and Hebrew and Arabic read from right to left in their own place in the line.

## Other rules
These add to the ones in README.md.

### People
- An agent can invite shoppers. Anyone on the team can disable or enable someone of a lower role, or withdraw their invitation.

### Baskets and reports
- Dates are on the shop's calendar. A promotion's first and last days both count, and so does a total of exactly the minimum. One excluded item spoils the whole basket.
- Amounts are in US dollars, up to 1,000,000. A percentage is rounded to the nearest cent, with half a cent going to the shopper. A fixed discount stops at the basket's total.
- Codes ignore capitals, and spaces at either end. Shoppers can't list them, but reporting one shows its advertised terms. Codes aren't secret, and nor are the numbers that a shopper's list shows for their reports.
- A shopper's daily limit is 20 reports in 24 hours. A *repeat* has the code, date and total of a report of theirs that hasn't been withdrawn. So a shopper who was refused can't report that basket again, and needs a lead to reopen it.
- A setting keeps its count in the ranking after it's fixed.

### Versions
- A version of an advert or of the settings is in force from its own date until the next one's. The first covers all earlier dates. An advert can be scheduled, but settings can't.
- A change that's recorded before its date takes over at midnight, in place of any that was scheduled for that date. Any other change, even a backdated one, took over during its day, so that day had more than one version. An early release's adverts all count from midnight.
- A version that was corrected was never in force, and its correction takes its place from the same moment. Of those that began on one day, only the last can be corrected.
- The *best advert* of a basket's day is the one with the largest discount of those that it meets, and the later on a tie. If it meets none, it's the day's last.
- A complaint is checked against the settings of its date. If they changed that day, it's checked against the last that would refuse it, counting those that the day began with. "Try a basket" uses the best advert too, but the day's last settings, so that a fix can be tried at once.
- A revised offer changes the discount that's shown, up or down. A complaint that's only owed by an advert that has since been corrected keeps that advert's offer, and still counts against the settings that refused it.
- In a new version's form, each kind of goods counts as entered by itself, and a percentage or an amount that's typed keeps its kind of discount. If the date has changed what the form began from, the first press of Save only asks the lead to look again, and which value to keep wherever they've entered another.

### Deciding
- A discount that isn't owed may be granted as goodwill. Refusing one that's owed takes a reason. Neither changes the finding.
- An agent who opens a complaint that needs a lead is told why. The desk marks the waiting complaints that only a lead can grant, owed or not, and can list just those. Shoppers see none of this.
- A mismatch's row has "Grant all" while any complaint that counts against it is waiting, even if the setting has been fixed. There's no limit on the total, even for an agent.
- Its confirmation gives the number and the total, or says that there's nothing to grant, and says what's passed over. Such a complaint still waits, stays owed, counts in the ranking, and can be decided alone.
- The figures stay as they were when it opened. A complaint that arrives or comes to qualify later isn't included, and doesn't stop the rest. If one that it covers no longer qualifies, or is owed another amount, nothing is granted, and it shows new figures and keeps the message.
- Each of its grants is an ordinary one, with the one optional message, and nothing marks it as one of many. Afterwards the screen says how many were granted, for how much, and how many of that row's complaints were still waiting then, with a link to those.

### Paying
- A grant from before payouts began is paid by hand, and the desk says so. A grant of $0.00 needs no payment, and has no mark. Neither one's report says anything of payment. Due, in open payouts, paid and paid by hand add up to the desk's "Granted so far".
- The grants that a new payout leaves out stay due, and the screen says why. Payouts are numbered from 1, and several may be open.
- A line keeps the name and the address that its shopper had when it was drawn up. If they're disabled afterwards, it can still be paid, and they're mailed.
- Only an open payout can be downloaded, by any lead, even one who has a line in it. Its CSV has the columns `payout,email,name,amount,reports`, in order of address, with amounts like `1234.50` and report numbers ascending. Cells may be in quotes, and a name loses any spaces at its ends. A name or an address that a spreadsheet would run or change, such as `=SUM(1,2)` or `007`, gets a `'` before it.
- Settling takes a reference of 1 to 80 characters that isn't blank, and only settling records the ticks. Any of the lines may be ticked as failed, or all of them, and the rest count as paid from that moment.
- Cancelling takes a reason that isn't blank, after a warning that a file which has been sent could be paid twice.

### Mail
- No mail says who acted.
- A mail about a decision or an amount that hasn't gone yet is dropped when there's a later one about the same complaint.
- The mail about a paid line replaces no other, and none replaces it. Nothing else about a payout sends any.
