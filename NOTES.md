# Notes

## Open questions
There are none.

## Who may see and do what
Each role can do all that the ones above it can.

| Role | May |
|-|-|
| Visitor | Join or sign in. |
| Shopper | Report a refused code, read their own reports, and withdraw one that's waiting. |
| Agent | Read every complaint with the payouts that it was in, both records of every promotion and the ranking of mismatches. Grant a discount of up to $100.00, refuse one of any size that isn't owed, use "Grant all" on a mismatch, and leave notes for the team. Invite shoppers. Disable or enable anyone of a lower role, or withdraw their invitation. |
| Lead | Record, rename or delete a promotion, and change or correct its advert and its settings. Grant more than $100.00, decide the complaint of someone else who wrote its advert, refuse a discount that's owed, and reopen a refusal. Read, draw up, download, settle and cancel payouts. |
| Admin | Give out roles. The first one comes from the server's settings. |

## Rules that always hold
1. A basket that meets every condition of any one advert in force during its date is always marked as owed the discount, whenever it's reported.
2. Shoppers see only the advertised terms. They never see a promotion's settings, the team's notes or another shopper's report.
3. Fixing a promotion's settings never changes the finding on an earlier complaint.
4. A finding lists every condition that the basket failed, and no other.
5. Once a complaint is marked as owed, it stays owed. It has the terms and the offer of the best advert of its day, unless that would take "owed" away. If a revised advert makes a refused complaint owed, it's reopened.
6. What a shopper reported is never changed or deleted, and nobody reports in someone else's name.
7. Only the team grants or refuses, and nobody decides their own complaint.
8. Only a lead can refuse a discount that's owed, or reopen a refusal. A lead's own complaint is only reopened by another lead, or by a revised advert that makes it owed.
9. A grant is final, so no complaint is paid twice. It's never for more than the basket's total.
10. Only a lead records promotions, and no version of an advert or of the settings is ever rewritten. A promotion can only be deleted while nobody has complained about it.
11. Only an admin gives a role or takes one away.
12. A complaint's history says who made each change to it, and is never rewritten. A revised advert adds what was owed before and after, for the shopper and the team to read. Revisions from before this rule have no amounts.
13. No agent grants more than $100.00 on a complaint, whether it's owed or not.
14. No agent grants or refuses a complaint from someone who has ever recorded, changed or corrected its promotion's advert, before or after reporting. Earlier grants stand.
15. What a waiting shopper is owed never changes without their being told.
16. Every grant above $0.00 that was made since payouts began is exactly one of due, in one open payout, or paid, for the amount that was granted. Once paid it stays paid, and is never in another payout. No other grant ever enters a payout.
17. A payout has one line for each shopper in it, which is exactly the sum of their grants in it. Its lines never change, it's ended only once, and it's never deleted.
18. Only a lead draws up or ends a payout, and nobody draws up or ends one that has a line for them.
19. A shopper is shown that a payment is to come, and then when it was paid. They see nothing else of a payout, not even a failure.
20. "Grant all" grants exactly what its confirmation showed, or nothing.
21. "Grant all" only grants complaints that are waiting, are owed, and count against that row's setting.
22. "Grant all" never grants a disabled account's complaint, or one whose shopper has another report of that date that hasn't been withdrawn.
23. Changing a revision's date never replaces what a lead entered.
24. Leaving a payout's screen never loses its ticks.
25. Nobody's text can reorder the desk's own words.

## Other rules
- Dates are on the shop's calendar. A promotion's first and last days both count, and so does a total of exactly the minimum.
- Amounts are in US dollars, up to 1,000,000. A percentage is rounded to the nearest cent, with half a cent going to the shopper. A fixed discount stops at the basket's total.
- Codes ignore capitals, and spaces at either end. Shoppers can't list them, but reporting one shows its advertised terms. Codes and report numbers aren't secret. A report of a code that hasn't been recorded is turned away.
- A version of an advert or of the settings is in force from its own date until the next one's. The first covers all earlier dates. An advert can be scheduled, but settings can't.
- In a new version's form, whatever the lead hasn't typed, ticked or copied follows the last version of its date. Each kind of goods counts by itself, and a percentage or an amount that's typed keeps its kind of discount. If the date has changed what the form began from, the first press of Save only asks them to look again, and which value to keep wherever they've entered another.
- A change that's recorded before its date takes over at midnight, in place of any that was scheduled for that date. Any other change, even a backdated one, took over during its day, so that day had more than one version. Adverts that were saved before this rule count from midnight.
- A version that was corrected was never in force, and its correction takes its place from the same moment. Of those that began on one day, only the last can be corrected.
- The best advert of a basket's day is the one with the largest discount of those that it meets, and the later on a tie. If it meets none, it's the day's last.
- On a day that the settings changed, a complaint is checked against the last settings of that day that would refuse it, counting those that the day began with.
- "Try a basket" uses the advert that a report would get, and the day's last settings, so that a fix can be tried at once.
- A revised offer changes the discount that's shown, up or down. A grant keeps its amount, and isn't topped up.
- A complaint that's only owed by an advert that has since been corrected keeps that advert's offer, and still counts against the settings that refused it.
- One excluded item spoils the whole basket.
- A basket that met both the advert and the settings is still owed, and its cause is shown as unknown.
- An agent may grant a discount that isn't owed, as goodwill. Its finding stays as it was.
- A lead who refuses what's owed has to give a reason, and it stays marked as owed.
- An agent who opens a complaint that needs a lead is told why. The desk marks the waiting complaints that only a lead can grant, owed or not, and can list just those. Shoppers see none of this.
- A report can't be for a date to come. A shopper can't repeat a code, date and total unless they've withdrawn the earlier report, and can make 20 reports in 24 hours. So one who was refused needs a lead to reopen their report.
- A name or any other text is saved as it was typed, even with invisible characters. Hebrew and Arabic read from right to left, in their own place in the line.
- A shopper's list of reports shows each one's number.
- The ranking counts an owed complaint against each setting that refused it, unless it has been withdrawn. A setting keeps its count after it's fixed.
- A shopper is emailed each time that someone grants, refuses or reopens their complaint by hand.
- They also get one mail when a revised advert makes their complaint owed, or changes the amount that it's owed, if it's then waiting. That includes a refusal that the revision reopens. The mail gives the new amount.
- No mail says who acted. A mail about a decision or an amount that hasn't gone yet is dropped when there's a later one about the same complaint.

## Grant all
- A mismatch's row has the button while any complaint that counts against it is waiting, even if the setting has been fixed.
- It passes over the complaints in rule 22, whatever the other report's code, total, finding or decision, and the confirmation says so. Such a complaint still waits, stays owed, counts in the ranking, and can be decided alone.
- It also passes over any that this person couldn't grant alone, by rules 7, 13 and 14: their own, and for an agent, one of more than $100.00 or from someone who wrote the advert. So an agent and a lead may be shown different figures.
- The $100.00 limit is on each complaint. There's no limit on the total, even for an agent.
- The confirmation gives the number and the total, or says that there's nothing to grant. Its figures stay as they were when it opened. A complaint that arrives or comes to qualify after that isn't included, and doesn't stop the rest.
- If one that it covers no longer qualifies, or is owed another amount, nothing is granted. The confirmation then shows new figures, for all that qualify by then, and keeps the message.
- Each is an ordinary grant, in the name of whoever confirmed, with the one optional message and its own history entry and mail. Nothing marks it as one of many.
- Afterwards the screen says how many were granted, for how much, and how many of that row's complaints were still waiting then, with a link to those.

## Payouts
- A grant from before payouts began is paid by hand, and the desk says so. A grant of $0.00 needs no payment, and has no mark. Neither one's report says anything of payment. A complaint that was waiting then, and is granted now, is due like any other.
- Due, in open payouts, paid and paid by hand add up to the desk's "Granted so far".
- A payout takes everything that's due, but for the grants of whoever draws it up and of disabled accounts. Those stay due, and the screen says why. If nothing else is due, it's refused. Payouts are numbered from 1, and several may be open.
- A line keeps the name and the address that its shopper had when it was drawn up. Disabling them afterwards changes nothing: the line can be paid, and they're mailed.
- Only an open payout can be downloaded, by any lead, even one who has a line in it. Its CSV has the columns `payout,email,name,amount,reports`, in order of address, with amounts like `1234.50` and report numbers ascending. Cells may be in quotes, and a name loses any spaces at its ends. A name or an address that a spreadsheet would run or change, such as `=SUM(1,2)` or `007`, gets a `'` before it.
- Settling takes a reference of 1 to 80 characters that isn't blank. The grants of the lines that are ticked as failed are due again, even if that's all of them, and the rest are paid. A grant counts as paid at the moment that its payout was settled.
- Only settling records the ticks. Until then they belong to one tab, one account and one payout, and last until they're cleared, the payout ends or the tab is closed. They're still there if that lead signs out and in again. If the browser can't store one, the screen says so.
- Cancelling takes a reason that isn't blank, after a warning that a file which has been sent could be paid twice. All of its grants are due again.
- A complaint's history shows agents each payout's number, who acted and the result, but not the reference or the reason.
- Each paid line sends its shopper one mail, with its amount and its report numbers. It replaces no other mail, and none replaces it. Nothing else about a payout sends any.
