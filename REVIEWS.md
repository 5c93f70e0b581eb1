# Reviews

## 2027-01-07, at 17ca632
**No bug found.**

### What was tried
All of it went through a Go caller that isn't committed, with the release build.
- 80,000 random replans, most with missed days, from 16 goroutines at once. Half had shoppers who are all alike, and every product's days on both shelves matched a new pack-by-pack model. In all of them, the three calls agreed with each other, the order of the products and of the missed days made no difference, and nothing changed before the first missed day.
- 100,000 replans with numbers at the ends of their ranges. Each finished or gave `ErrTooLarge`.
- Missed days at and past both ends of the run, given twice, and beyond 32 bits. Names with a NUL, an emoji, quotes, bad UTF-8 or a million bytes. An empty scenario, and a run of no days.
- README.md's `dropslow` commands, whose figures are right, and some bad command lines.
- Time. A comparison of 500 products over three years, with 5,000 shoppers a day, took 0.5 s, with or without every other day missed. It grew in step with the days, the products and the shoppers, and took 9 s when each of 500 segments named every product. Memory stayed at about 16 MB over 13,500 calls, two thirds of them refused.

### For the owner to decide
These follow the written rules, but could mislead a buyer.
1. **A missed day can make a replan earn more, by canceling a dropped product's last order for free.** This is the open question in NOTES.md, but it needs no run-down days. Take README.md's replan on day 92, and miss day 91. One case of fig never comes and is never charged, so fig's leftover falls from 15 packs to 3, the changed shelf earns 11.40 more than with no stoppage, and the replan's gain rises from 64.39 to 70.00. Would the supplier really cancel that case? If not, it should be charged, or shown with the leftover.
2. **A stoppage can go on costing sales after the trucks are back,** since its empty days count in the forecast, as the ticket asks. Take the sample's plain alone, with 40 shoppers a day who take any date, seven recent days of 40, a 7-day forecast and no safety days, and miss days 10 to 16. It loses 268 sales in the stoppage, and another 84 on days 18 to 25. With 1 safety day it loses none afterward. Should README.md's limits say so?

### Limits that the owner has already settled
Each was tried on the sample shelf, and works as described.
- Stock that's left at the end isn't charged, which can reverse a short run's answer. Dropping rhubarb and fig loses 3.97 over 14 days, but gains 9.98 over 28.
- Orders count packs that shoppers refuse for their date. Dropping fig gains 48.77, but only 14.90 if its segment takes any date.
- With 14 recent days of no sales, plain sells 5,733 packs in place of 5,849.
- README.md says to try a short-lived product with fewer delivery days, but that can make it look worse. With a life of 3 days, plain earns 274.05 with 5 delivery days, and loses 426.96 with 1. Most of that is down to refused dates: if its segment takes any date, it earns 1,478.11 and 1,272.07.

### What's called proved
In a scratch copy, each of these slips left all 243 claims proved, though README.md called the rule proved. The tests caught all three, and the committed code has none of them.
- `Crowd.new` ignores its seed. The claims only say that it's handed the caller's seed.
- `Listing.capacity_on` gives each facing room for one pack. The claim that the shelf is filled uses that same function.
- `Listing.facings_to_order` gives at most one facing, except on a replan's changed shelf. The claim on an order's target uses that same function.

## 2027-01-07, at be01ad8
**No bug found.** This review looked where the one above didn't: at shoppers who differ, the random draws, the exact limit on money, and life inside somebody else's Go program.

### What was tried
All of it went through a separate Go module that isn't committed, set up as README.md says, with the release build.
- 40,000 random replans and 40,000 comparisons, with two to four segments whose shoppers differ. Each shopper's segment, reach and substitutes were first found from outside, by sending them to probe shelves, and then given to a new pack-by-pack model. Every field of every result matched, including the moves, the order of the rows, `Displaced`, `Gained`, `Leftovers` and `Listed`.
- The draws, over runs of 20,000 seeds that step by 1, -1, 2^32 and 2^48, with shares from 1 to 2,147,483,647 and substitutes that 1 to 99 percent accept. The proportions, and the spread from seed to seed, were as chance gives, even for a run's first shopper.
- Money at its limit. Waste, a change in margin and a leftover's cost of exactly 2^63 - 1 come back right. One more cent of waste, or a cent more on each leftover pack, gives `ErrTooLarge`.
- Changing one thing. Ending a replan early leaves its earlier days as they were, and multiplying every price and cost by 1,000 multiplies the change in margin by 1,000.
- 3,000 goroutines at once, with the profiler and the collector running, refused calls among the good ones, and a recovered nil pointer after each, both with and without `-race`. All got the same answer, and the scenario wasn't changed. A static link works. Running out of memory gives `ErrStopped`, and the next call is right.
- Time, over ten years of 500 shoppers a day. Up to 3,650 delivery or safety days with packs that never expire took under 0.2 s, and 100,000 segments took 1 s. With 2,000 products it took 3 s and 1.9 GB, since every product's days are returned. One day of 50 million shoppers took 2 s.
- `dropslow` with every product dropped, flags out of place or given twice, a run-down longer than the run, and output to a full device.

### For the owner to decide
These break no written rule, but could mislead a buyer or stop her programmer.
1. **The safety days take no account of a product's life, and can make a good short-lived product look like one to drop.** There's one setting for the whole shelf. On the sample shelf, give plain a life of 2 days, and let cooks take any date. With the sample's 2 safety days, plain sells 5,833 packs, discards 3,971 and loses 200.83. With none, it sells 5,743, discards 142 and earns 1,874.52. It has 1 delivery day, so README.md's limit on short lives doesn't cover it. Should the limits say so, or should the target stop at what can sell within a pack's life?
2. **Adding a substitute to a segment changes which shoppers come, even with the same seed.** That's the step that README.md gives for trying a new product. Add mango to the sample with a width of 0, and nothing changes. Then add it to the lunchers' substitutes at 0 percent, so that nobody can or would buy it. The full shelf's margin goes from 6,377.93 to 6,419.82, and dropping fig gains 35.11 in place of 48.77. Over 200 seeds it averages out, and each call's two shelves still get the same shoppers. But a buyer who tries two new products in two scenarios may take that noise for a difference between them. Should README.md say to put every candidate in one scenario?
3. **A Go program that vendors its dependencies can't build with the library.** After README.md's steps, `go mod vendor` copies the archive but not the generated headers and C files, and `go build` stops with `lib/yogurtshelf.h: No such file or directory`. Does the buyer's tool vendor? If so, this needs mending, and if not, a line in README.md would do.
