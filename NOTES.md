# Notes

## Open questions
The brief is silent on these. Each says what the app does today. The first four can cost money or a shopper's discount, so please answer them before a release.

- **May a lead's advert make their own complaint owed?** Yes, as it would anyone's, and it reopens a refusal. A lead can correct the advert to 100% off, and then correct it back. Their complaint stays owed at 100%, and an agent can grant it but can't refuse it. The agent sees a warning, and who revised the advert. The alternative is that another lead has to decide such a complaint.
- **Should a large grant need a second person?** None does. "Their own complaint" means their own account, and anyone may join. So an agent can report from a second address and grant it: $200,000 on an invented basket, even one that isn't owed. The alternative is a limit above which a lead has to agree.
- **May a revised offer change what a shopper has been told?** Yes. "Owed $10.00" can become "Owed $0.01" with no mail. If it goes up after a grant, the difference can't be granted. The alternative is that the amount owed never falls, and that a grant can be topped up.
- **Can a discount that's owed be refused?** Shoppers describe their own baskets, so an invented one can be owed. A lead may refuse it, with a reason, and an agent may not. It stays marked as owed.
- **What if the advert was recorded wrongly?** A lead corrects it, and the complaints for those dates are checked again. That can make a complaint owed, but never takes "owed" away, since the shopper has been told. Such a complaint keeps the mistaken offer, and still counts against a setting that was right.
- **What if a shopper ticked the wrong goods, and has been refused?** They can't withdraw it or report that basket again, until a lead reopens it. The alternative is to accept a repeat whose goods differ, which also lets someone untick an excluded item.
- **Are codes and report counts secret?** Only from a glance. A shopper can try hundreds of codes a second, and reporting one shows its advert even before the promotion starts. Report numbers show how many reports there have been. The alternatives are a limit on wrong codes, turning away a code that hasn't been announced, and random numbers.
- **Does one excluded item spoil the whole basket?** Yes. A report has a total and kinds of goods, but no prices for them, so the rest can't be counted alone.
- **What about a code that the team hasn't recorded?** The report is turned away, and the shopper is asked to check the spelling.

## Who may see and do what
Each role can do all that the ones above it can.

| Role | May |
|-|-|
| Visitor | Join or sign in. |
| Shopper | Report a refused code, read their own reports, and withdraw one that's waiting. |
| Agent | Read every complaint, both records of every promotion and the ranking of mismatches. Grant or refuse a discount, and leave notes for the team. Invite shoppers. Disable or enable anyone of a lower role, or withdraw their invitation. |
| Lead | Record, rename or delete a promotion, and change or correct its advert and its settings. Refuse a discount that's owed, and reopen a refusal. |
| Admin | Give out roles. The first one comes from the server's settings. |

## Rules that always hold
1. A basket that meets every condition of any one advert in force during its date is always marked as owed the discount, whenever it's reported.
2. Shoppers see only the advertised terms. They never see a promotion's settings, the team's notes or another shopper's report.
3. Fixing a promotion's settings never changes the finding on an earlier complaint.
4. A finding lists every condition that the basket failed, and no other.
5. Once a complaint is marked as owed, it stays owed. It has the terms and the offer of the best advert of its day, unless that would take "owed" away. If a revised advert makes a refused complaint owed, it's reopened.
6. What a shopper reported is never changed or deleted, and nobody reports in someone else's name.
7. Only the team grants or refuses, and nobody decides their own complaint.
8. Only a lead can refuse a discount that's owed, or reopen a refusal. A lead's own complaint is only reopened by another lead, or by a revised advert that makes it owed.
9. A grant is final, so no complaint is paid twice. It's never for more than the basket's total.
10. Only a lead records promotions, and no version of an advert or of the settings is ever rewritten. A promotion can only be deleted while nobody has complained about it.
11. Only an admin gives a role or takes one away.
12. A complaint's history says who made each change to it, and is never rewritten.

## Other rules
- Dates are on the shop's calendar. A promotion's first and last days both count, and so does a total of exactly the minimum.
- Amounts are in US dollars, up to 1,000,000. A percentage is rounded to the nearest cent, with half a cent going to the shopper. A fixed discount stops at the basket's total.
- Codes ignore capitals, and spaces at either end. Shoppers can't list them, but reporting one shows its advertised terms.
- A version of an advert or of the settings is in force from its own date until the next one's. The first covers all earlier dates. An advert can be scheduled, but settings can't. A new version's form begins from the last one of its date.
- A change that's recorded before its date takes over at midnight, in place of any that was scheduled for that date. Any other change, even a backdated one, took over during its day, so that day had more than one version. Adverts that were saved before this rule count from midnight.
- A version that was corrected was never in force, and its correction takes its place from the same moment. Of those that began on one day, only the last can be corrected.
- The best advert of a basket's day is the one with the largest discount of those that it meets, and the later on a tie. If it meets none, it's the day's last.
- On a day that the settings changed, a complaint is checked against the last settings of that day that would refuse it, counting those that the day began with.
- "Try a basket" uses the advert that a report would get, and the day's last settings, so that a fix can be tried at once.
- A revised offer changes the discount that's shown, but not an amount that has been granted.
- A basket that met both the advert and the settings is still owed, and its cause is shown as unknown.
- An agent may grant a discount that isn't owed, as goodwill. Its finding stays as it was.
- A report can't be for a date to come. A shopper can't repeat a code, date and total unless they've withdrawn the earlier report, and can make 20 reports in 24 hours.
- The ranking counts an owed complaint against each setting that refused it, unless it has been withdrawn. A setting keeps its count after it's fixed.
- A shopper is emailed each time that someone grants, refuses or reopens their complaint by hand. They aren't told who did it. A mail that hasn't gone yet is dropped when there's a later one about the same complaint.
