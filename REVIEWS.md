# Reviews

## 2027-01-09, at a8e7c79

Amounts are cents, at $16 an hour under the starting policy. "Promised" means published 20 days or more ahead, at North.

**Tried,** on the built server, and through the routes on the tests' clock where days had to pass:
- Deleting, creating and editing shifts on different days, with a second shift nearby.
- Strangers and the wrong roles, repeated keys, odd times, ids and text, misspelled fields, and the first and last weeks allowed.
- Two calls at once: accepting and deleting, asking and deleting, two partners for one shift, and agreeing while the worker changes their answer. Also 16 managers publishing, 1,000 workers clocking and 8 closings of one week.
- Closing while others clock and read that week, and killing the server during a closing. Each worker got one payslip.
- 5,000 workers in 100 branches, with 38 weeks of history. A closing took about 0.5 s, and a branch's totals 0.04 s.

That found one bug.

### Bug: a shift that's deleted and created again pays less than the edit, if another shift was moved in between

Ann is promised 6–11 and 15–18 on one day.
1. Ten days ahead, Max deletes 6–11.
2. Nine days ahead, he edits 15–18 to 18–21, where it stays.
3. A day ahead, he creates the deleted shift again, as 11–16.

**The right answer** is a premium of 12,320, with 6–11 cut at 100%, which is 8,000. That's what the program pays if he skips step 1, and edits 6–11 to 11–16 in step 3. SPEC.md and rule 5 say that the two pay the same. README.md says that days apart, "cuts are paid as one edit on the later day", and none of its limits applies: only one shift was deleted, at short notice, and the new one begins where that ended.

**The program** gives her 5,920, with 6–11 cut at 20%, which is 1,600. North's totals are short by the same 6,400, and nothing is on anyone's list. If step 2 comes before step 1, she gets the 12,320.

It also happens when the other shift moves to another day. She's promised 6–12 and 15–19. The first is deleted ten days ahead, the second is moved two days later nine days ahead, and the first is created again as 13–19 a day ahead. She gets 4,160, where the edit pays 11,840.

### For the owner to decide

README.md or NOTES.md names each of these, and each was tried.

1. **A manager's totals can be lower than the real cost, and the reply doesn't say so.** Ann is promised 9–17 and clocks 9–15. She and Max agree on `manager`, and he sees (cut, 100, 120). Payroll then settles it on the manager too. Payroll's row stays, and Max's `rows` are empty. So a manager who never agrees never sees those costs, though the ticket gives them payroll's rows. It's the first open question in NOTES.md.
2. **Putting a cancelled shift back at the last minute takes its premium away.** Ann's promised 9–17 is deleted ten days ahead, and her statement shows 2,560. It's created again at 8:59 on the day, and she works it. Her premium is 0, though she had a minute's notice.
3. **A worker who's called in and turned away gets nothing, even if the manager owns up.** 9–17 is published a day ahead, and Ann doesn't call `accept` or clock in. Next day both answer `manager` for it. It's `agreed_on_manager`, at 0%. She also gets 0 if she clocks in at 8:55 and it's deleted at 8:58.
4. **One branch's new shift can multiply another's cost.** Max deletes Ann's promised 9–17 ten days ahead, and North's row is (cut, 20, 480, 2,560). A day ahead, Sue gives her 19–22 at South. North's row becomes (cut, 100, 480, 12,800), though Max did nothing more.
5. **A few workers with scripts can still hold up the chain's pay.** README.md times one worker with a year of trades and 5,040 stretches, but a trade takes two. With two such workers, loaded as test/large_chain.py loads one, the closing took 3.1 s, and payroll's list and the branch's totals each got 503 at least once. With four, one closing of two got 503. Clocking alone does it too: with 40 workers of consecutive ids who clock every other minute for a week, the list, the totals and the closing all got 503. With 20 they took 2 s.
