# Notes

## Open questions
1. **What is the chain's policy?** SPEC.md gives no amounts. A premium here is a share of the worker's wage for each minute that's added, cut or moved to another branch, by days of notice. The default figures are made up, and the admin should replace them before the first schedule is posted.
2. **How long after a deletion is a shift still "created again"?** Here, for as long as the deletion itself was at short notice. So a manager who deletes a shift 10 days ahead, and puts the same hours back on the day, owes nothing, though the worker thought that they were free. That follows SPEC.md, but the chain may not want it. A deletion with full notice is final, and hours that are put back later count as added. Otherwise posting and deleting a shift would make those hours free to add for good.
3. **What does accepting a change do?** Here it isn't a request, so it never gives up a premium. It turns hours that were added at short notice into a promise.

## Rules that must always hold
1. I'm paid for every minute that I worked, once, whether or not it was on a schedule.
2. If a manager changes my promised hours at short notice, I get the policy's premium, even if I accept the change.
3. A change that I asked for earns no premium, and nobody else can say that I asked for one.
4. Deleting my shift and creating it again pays the same as editing it.
5. A week isn't closed while a difference in it is unexplained, and a payslip never changes.
6. Only payroll and I see my pay, and a manager changes only their own branches' shifts.

## Other rules
- Notice is the number of calendar days, in the chain's one time zone, from the change to the day that the minute falls on. So the two halves of an overnight shift can be in different tiers, and each is listed as its own difference.
- A shift that's first published at short notice counts as added.
- A minute that's changed several times earns one premium, for how it ends up. If it ends up as promised, it earns none.
- Added or moved minutes earn their premium only if they're worked. Added minutes that are withdrawn earn a cut's premium only if the worker had accepted them, by the end of their day.
- When a shift that was deleted at short notice comes back, under 8 hours from where it was, the minutes that it lost count as cut on that later day.
- A request or a trade gives up the premium only on the minutes that it alters. It can't be approved once its shift has changed or the time has passed.
- A trade needs no manager's approval, though a manager of either branch may decline one that's pending.
- Moving a shift between branches takes a manager of both. Otherwise one deletes it and the other creates it, which pays the same.
- Time that has passed can't be rescheduled. So a shift that has begun can be shortened or extended, but not deleted.
- A shift, a stretch that payroll adds, or a settlement is 24 hours at most, and dates are in the years 2000 to 2999.
- Clocking in rounds down to the minute, and clocking out rounds up. A stretch that's still open is paid up to now.
- Breaks are unpaid. Minutes in a break or the grace earn no premium, unless payroll settles them on a manager.
- A difference that's settled on a manager is priced as an amendment on the day. A settlement lapses for minutes whose clocked place is then corrected.
- A statement takes the rest of the week to go as it's scheduled, so it shows premiums that are still to come, but only wages for time clocked.
- Wages and premiums are each rounded up to the cent, once a week. There's no overtime or tax.
- Where a policy's tiers overlap, the best one is paid. Once any shift has been posted, a new policy can't begin sooner than the longest notice in it or in the one it replaces.
- A week can be closed from an hour after it ends. Its clock, settlements and wages are then fixed until payroll reopens it. Closing it again issues payslips for the difference, which may be negative.
- The admin sets a starting wage but can't read anyone's pay. They hand out every token, though, so they have to be trusted.
