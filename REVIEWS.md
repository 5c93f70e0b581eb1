# Reviews

## 2027-01-07, at 17ca632
**No bug found.**

### What was tried
All of it went through a Go caller that isn't committed, with the release build.
- 80,000 random replans, most with missed days, from 16 goroutines at once. Half had shoppers who are all alike, and every product's days on both shelves matched a new pack-by-pack model. In all of them, the three calls agreed with each other, the order of the products and of the missed days made no difference, and nothing changed before the first missed day.
- 100,000 replans with numbers at the ends of their ranges. Each finished or gave `ErrTooLarge`.
- Missed days at and past both ends of the run, given twice, and beyond 32 bits. Names with a NUL, an emoji, quotes, bad UTF-8 or a million bytes. An empty scenario, and a run of no days.
- README.md's `dropslow` commands, whose figures are right, and some bad command lines.
- Time. A comparison of 500 products over three years, with 5,000 shoppers a day, took 0.5 s, with or without every other day missed. It grew in step with the days, the products and the shoppers, and took 9 s when each of 500 segments named every product. Memory stayed at about 16 MB over 13,500 calls, two thirds of them refused.

### For the owner to decide
These follow the written rules, but could mislead a buyer.
1. **A missed day can make a replan earn more, by canceling a dropped product's last order for free.** This is the open question in NOTES.md, but it needs no run-down days. Take README.md's replan on day 92, and miss day 91. One case of fig never comes and is never charged, so fig's leftover falls from 15 packs to 3, the changed shelf earns 11.40 more than with no stoppage, and the replan's gain rises from 64.39 to 70.00. Would the supplier really cancel that case? If not, it should be charged, or shown with the leftover.
2. **A stoppage can go on costing sales after the trucks are back,** since its empty days count in the forecast, as the ticket asks. Take the sample's plain alone, with 40 shoppers a day who take any date, seven recent days of 40, a 7-day forecast and no safety days, and miss days 10 to 16. It loses 268 sales in the stoppage, and another 84 on days 18 to 25. With 1 safety day it loses none afterward. Should README.md's limits say so?

### Limits that the owner has already settled
Each was tried on the sample shelf, and works as described.
- Stock that's left at the end isn't charged, which can reverse a short run's answer. Dropping rhubarb and fig loses 3.97 over 14 days, but gains 9.98 over 28.
- Orders count packs that shoppers refuse for their date. Dropping fig gains 48.77, but only 14.90 if its segment takes any date.
- With 14 recent days of no sales, plain sells 5,733 packs in place of 5,849.
- README.md says to try a short-lived product with fewer delivery days, but that can make it look worse. With a life of 3 days, plain earns 274.05 with 5 delivery days, and loses 426.96 with 1. Most of that is down to refused dates: if its segment takes any date, it earns 1,478.11 and 1,272.07.

### What's called proved
In a scratch copy, each of these slips left all 243 claims proved, though README.md called the rule proved. The tests caught all three, and the committed code has none of them.
- `Crowd.new` ignores its seed. The claims only say that it's handed the caller's seed.
- `Listing.capacity_on` gives each facing room for one pack. The claim that the shelf is filled uses that same function.
- `Listing.facings_to_order` gives at most one facing, except on a replan's changed shelf. The claim on an order's target uses that same function.
