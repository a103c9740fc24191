# Notes

## Open questions
The brief is silent on these. Each says what the app does today.

- **Can a discount that's owed be refused?** Shoppers describe their own baskets, so an invented one can be owed. A lead may refuse it, with a reason, and an agent may not. It stays marked as owed.
- **What if the advert was recorded wrongly?** A lead corrects it, and the complaints for those dates are checked again. That can make a complaint owed, but never takes "owed" away, since the shopper has been told.
- **Does one excluded item spoil the whole basket?** Yes. A report has a total and kinds of goods, but no prices for them, so the rest can't be counted alone.
- **What about a code that the team hasn't recorded?** The report is turned away, and the shopper is asked to check the spelling.

## Who may see and do what
Each role can do all that the ones above it can.

| Role | May |
|-|-|
| Visitor | Join or sign in. |
| Shopper | Report a refused code, read their own reports, and withdraw one that's waiting. |
| Agent | Read every complaint, both records of every promotion and the ranking of mismatches. Grant or refuse a discount, and leave notes for the team. Invite and disable shoppers. |
| Lead | Record, rename or delete a promotion, and change or correct its advert and its settings. Refuse a discount that's owed, and reopen a refusal. |
| Admin | Give out roles. The first one comes from the server's settings. |

## Rules that always hold
1. A basket that meets every advertised condition in force on its date is always marked as owed the discount.
2. Shoppers see only the advertised terms. They never see a promotion's settings, the team's notes or another shopper's report.
3. Fixing a promotion's settings never changes the finding on an earlier complaint.
4. A finding lists every condition that the basket failed, and no other.
5. Once a complaint is marked as owed, it stays owed.
6. What a shopper reported is never changed or deleted, and nobody reports in someone else's name.
7. Only the team grants or refuses, and nobody decides their own complaint.
8. Only a lead can refuse a discount that's owed, or reopen a refusal.
9. A grant is final, so no complaint is paid twice. It's never for more than the basket's total.
10. Only a lead records promotions, and no version of an advert or of the settings is ever rewritten. A promotion can only be deleted while nobody has complained about it.
