# Notes

## Open questions
1. **What is the chain's policy?** SPEC.md gives no amounts. A premium here is a share of the worker's wage for each minute that's added, cut or moved to another branch, by days of notice. The default figures are made up, and the admin should replace them before the first schedule is posted.
2. **How long after a deletion is a shift still "created again"?** Here, for as long as the deletion itself was at short notice. So a manager who deletes a shift 10 days ahead, and puts the same hours back on the day, owes nothing, though the worker thought that they were free. That follows SPEC.md, but the chain may not want it. A deletion with full notice is final, and hours that are put back later count as added. Otherwise posting and deleting a shift would make those hours free to add for good.
3. **What does accepting a change do?** Here it isn't a request, so it never gives up a premium. It turns hours that were added at short notice into a promise.

## Rules that must always hold
1. I'm paid for every minute that I worked, once, whether or not it was on a schedule.
2. If a manager changes my promised hours at short notice, I get the policy's premium, even if I accept the change.
3. A change that I asked for earns no premium, and nobody else can say that I asked for one.
4. Deleting my shift and creating it again pays the same as editing it.
5. A week isn't closed while a difference in it is unexplained, and a payslip never changes.
6. Only payroll and I see my pay, and a manager changes only their own branches' shifts.
