# Notes

## Open questions
- May a manager's premium totals count the minutes that payroll settled on a manager? The ticket gives them payroll's rows without the cents, but a row that grew after a settlement would show how it went, against rule 14. So those minutes are left out, and a manager's rows can be lower than payroll's.
- May they count a cut that was promised at their branch, but moved to one that they don't run and agreed on there? It would show what the worker answered, against rule 13, so it's left out too.

## Rules that must always hold
1. I'm paid for every minute that I worked, once, whether or not it was on a schedule.
2. If a manager changes my promised hours at short notice, I get the policy's premium, even if I accept the change.
3. Hours that are added to my schedule earn the premium for the notice that I really had, whatever was posted and withdrawn on earlier days.
4. A change that I asked for earns no premium, and nobody else can say that I asked for one.
5. Deleting my shift and creating it again pays the same as editing it, within the limits that README.md gives.
6. A week isn't closed while a difference in it is unexplained, and a payslip never changes.
7. Only payroll and I see my pay, and a manager changes only their own branches' shifts.
8. A manager can't change my shift over a request of mine that a manager could still approve.
9. Turning up for added hours protects me just as accepting them does.
10. Time that I clock with no shift beside it is paid, and reaches payroll's list.
11. Unless payroll decides it, a difference is settled only when I and a manager of its branch gave the same answer about those very minutes. Silence is never agreement.
12. No explanation alters the wages for time that I clocked.
13. What I said stays on record, and only I, payroll and that branch's managers can read it.
14. Managers learn no wage or amount, nor how payroll settled anything.
15. Across all branches, payroll's premium totals count each minute that earns a premium exactly once, at the percentage on that worker's statement.

## Other rules
- Notice is the number of calendar days, in the chain's one time zone, from the change to the day that the minute falls on. So the two halves of an overnight shift can be in different tiers, and each is listed as its own difference.
- A shift that's first published at short notice counts as added.
- A minute that's changed several times earns one premium, for how it ends up. If it ends up as promised, it earns none.
- A minute's notice starts again whenever it's sent to another branch, or a manager restores what the worker asked to drop, even within one day.
- Added or moved minutes earn their premium only if they're worked. Added minutes that are withdrawn earn a cut's premium only if the worker had accepted them, by the end of their day. An acceptance still counts after the minutes are withdrawn and put back.
- Turning up counts from its own day, as a call of `accept` would. So turning up after midnight leaves the shift's earlier day unaccepted. If the shift is changed during a minute that's clocked, both its old and its new hours stood at that minute.
- Hours that were moved to another branch, or that the worker asked for, are promised hours, so working them accepts nothing. Running over means being on the clock, without a gap and at one branch, from promised time into time that isn't, or the other way. If that's more than the grace in all, each added minute of it counts as turning up.
- A request or a trade gives up the premium only on the minutes that it alters. It can't be approved once its shift has changed or the time has passed.
- A pending request holds up only a manager's own changes, so another request or a trade can still be approved over it. It does so even while another shift is in its way. A change that's invalid, in the past or overlapping is refused for that first.
- A trade needs no manager's approval, though a manager of either branch may decline one that's pending.
- The daily limit goes by the chain's days. A request that's later declined or withdrawn still counts, as does an answer that's replaced. A manager's explanations count toward nobody's limit. A call that has something else wrong with it is refused for that first.
- Moving a shift between branches takes a manager of both. Otherwise one deletes it and the other creates it, which pays the same.
- Time that has passed can't be rescheduled. So a shift that has begun can be shortened or extended, but not deleted.
- A shift, a stretch that payroll adds, a settlement or an explanation is 24 hours at most, and dates are in the years 2000 to 2999.
- Clocking in rounds down to the minute, and clocking out rounds up. A stretch that's still open is paid up to now.
- The grace covers an unbroken difference only if all of it fits, even where it runs past midnight or into another week. Each day's part goes by that day's limit. The scheduled time that it's beside may be at any branch, and needn't have been worked.
- Breaks are unpaid. Minutes in a break or the grace earn no premium, unless they're settled or agreed on a manager.
- A difference that's settled or agreed on a manager is priced as an amendment on the day. A settlement or an answer lapses for minutes whose clocked place is then corrected, and stands again if that's corrected back.
- Time that's clocked with no shift beside it leaves payroll's list as any other does, once the worker and a manager agree on it.
- An answer stands if its minutes later become excused, as when an absence turns out to be a break. So the worker's `manager` or `clock` then disputes them, and a manager's answer waits for the worker's.
- A manager has to run the branch when they answer or read the list. Their answer stands if they stop running it.
- One call is one explanation, however many differences it covers. Its note is shown with each of them, so the managers of each one's branches can read it.
- An explanation's week is the one that it starts in. One that runs on into the next gets `nothing_to_explain`, unless the first is closed.
- A statement's differences aren't split by what was answered, as the list's items are.
- A statement takes the rest of the week to go as it's scheduled, so it shows premiums that are still to come, but only wages for time clocked.
- A statement shows a promised shift whole, with all of its stretches, if any of them has a part in its week. So a match across Sunday's midnight is in both weeks, though each minute is paid in one.
- Wages and premiums are each rounded up to the cent, once a week. There's no overtime or tax.
- In a branch's premium totals, an added or moved minute counts where it's worked, and a cut one where it was promised or, for added hours, last accepted. Hours that the worker asked for are promised where they asked for them. Each row is rounded up once.
- A branch's totals are worked out as statements are, so in a closed week they show what's earned by today's rules, and not what was paid.
- A manager's totals leave out every minute that payroll has settled, whichever way, even one that had been agreed. They count an agreed minute only if the manager runs the branch where it was scheduled or worked.
- Anyone who may not read a branch's totals gets 403, even if there's no such branch or week.
- Where a policy's tiers overlap, the best one is paid. Once any shift has been posted, a new policy can't begin sooner than the longest notice in it or in the one it replaces.
- A week can be closed from an hour after it ends, or once Sunday's grace has run out if that's longer. Where Postgres's rules for the zone have it end later, closing also waits until half an hour after that, and answers `not_over` meanwhile. The week's clock, settlements, explanations, wages and policy are then fixed until payroll reopens it. Closing it again issues payslips for the difference, which may be negative.
- A correction beside a closed week is refused if it makes time there unexplained that wasn't already, as when it takes away the end of a break, or has the worker turn up for a shift whose other hours they missed. Payroll has to reopen that week first.
- A statement works out what's earned by today's rules, even in a closed week. If that's not what was paid, nothing more is paid until payroll reopens the week.
- The admin sets a starting wage but can't read anyone's pay. They hand out every token, though, so they have to be trusted.
