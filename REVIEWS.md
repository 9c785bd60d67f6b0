# Reviews

## 2027-01-09, at a8e7c79

Amounts are cents, at $16 an hour under the starting policy. "Promised" means published 20 days or more ahead, at North.

**Tried,** on the built server, and through the routes on the tests' clock where days had to pass:
- Deleting, creating and editing shifts on different days, with a second shift nearby.
- Strangers and the wrong roles, repeated keys, odd times, ids and text, misspelled fields, and the first and last weeks allowed.
- Two calls at once: accepting and deleting, asking and deleting, two partners for one shift, and agreeing while the worker changes their answer. Also 16 managers publishing, 1,000 workers clocking and 8 closings of one week.
- Closing while others clock and read that week, and killing the server during a closing. Each worker got one payslip.
- 5,000 workers in 100 branches, with 38 weeks of history. A closing took about 0.5 s, and a branch's totals 0.04 s.

That found one bug.

### Bug: a shift that's deleted and created again pays less than the edit, if another shift was moved in between

Ann is promised 6–11 and 15–18 on one day.
1. Ten days ahead, Max deletes 6–11.
2. Nine days ahead, he edits 15–18 to 18–21, where it stays.
3. A day ahead, he creates the deleted shift again, as 11–16.

**The right answer** is a premium of 12,320, with 6–11 cut at 100%, which is 8,000. That's what the program pays if he skips step 1, and edits 6–11 to 11–16 in step 3. SPEC.md and rule 5 say that the two pay the same. README.md says that days apart, "cuts are paid as one edit on the later day", and none of its limits applies: only one shift was deleted, at short notice, and the new one begins where that ended.

**The program** gives her 5,920, with 6–11 cut at 20%, which is 1,600. North's totals are short by the same 6,400, and nothing is on anyone's list. If step 2 comes before step 1, she gets the 12,320.

It also happens when the other shift moves to another day. She's promised 6–12 and 15–19. The first is deleted ten days ahead, the second is moved two days later nine days ahead, and the first is created again as 13–19 a day ahead. She gets 4,160, where the edit pays 11,840.

### For the owner to decide

README.md or NOTES.md names each of these, and each was tried.

1. **A manager's totals can be lower than the real cost, and the reply doesn't say so.** Ann is promised 9–17 and clocks 9–15. She and Max agree on `manager`, and he sees (cut, 100, 120). Payroll then settles it on the manager too. Payroll's row stays, and Max's `rows` are empty. So a manager who never agrees never sees those costs, though the ticket gives them payroll's rows. It's the first open question in NOTES.md.
2. **Putting a cancelled shift back at the last minute takes its premium away.** Ann's promised 9–17 is deleted ten days ahead, and her statement shows 2,560. It's created again at 8:59 on the day, and she works it. Her premium is 0, though she had a minute's notice.
3. **A worker who's called in and turned away gets nothing, even if the manager owns up.** 9–17 is published a day ahead, and Ann doesn't call `accept` or clock in. Next day both answer `manager` for it. It's `agreed_on_manager`, at 0%. She also gets 0 if she clocks in at 8:55 and it's deleted at 8:58.
4. **One branch's new shift can multiply another's cost.** Max deletes Ann's promised 9–17 ten days ahead, and North's row is (cut, 20, 480, 2,560). A day ahead, Sue gives her 19–22 at South. North's row becomes (cut, 100, 480, 12,800), though Max did nothing more.
5. **A few workers with scripts can still hold up the chain's pay.** README.md times one worker with a year of trades and 5,040 stretches, but a trade takes two. With two such workers, loaded as test/large_chain.py loads one, the closing took 3.1 s, and payroll's list and the branch's totals each got 503 at least once. With four, one closing of two got 503. Clocking alone does it too: with 40 workers of consecutive ids who clock every other minute for a week, the list, the totals and the closing all got 503. With 20 they took 2 s.

## 2027-01-09, at 3ea3b6e

A second look, where the review above didn't. The code is the same, so its bug and its five points still stand. Amounts and "promised" are as above.

**Tried,** through the routes on the tests' clock:
- Requests and trades that are left pending while their shift changes, and turning up beside cancelled hours.
- Posting another shift between a deletion and a creation, trading into cancelled hours, and a correction beside a closed week.
- Working and closing through March's clock changes, in seven zones. Each minute was paid once.

And on the built server, with 5,000 workers:
- Closing while others publish, hire, read payslips, set wages and correct the clock, and with the database's connections cut during it.
- Two copies of the server, racing on one closing, one key and the daily limit.
- Paging long lists, odd and borrowed cursors, and a manager who has lost their branch.
- A tool that deletes the schedule and posts it again, from nightly to hourly.

That found four bugs.

### Bug 1: a manager can bring an old request back, and cancel a shift for nothing

1. Ann is promised 9–17, and asks to drop it. Nobody answers.
2. Next day she asks for 10–17 instead, and Max approves that.
3. A day ahead, he wants to cancel the shift. Approving the drop gets 409 `out_of_date`.
4. He edits the shift to 9–17, and approves the drop again.

**The right answer** is 409 again, as NOTES.md says that a request "can't be approved once its shift has changed". He then has to delete the shift, which pays her 11,200 by rule 2. She never asked to drop 10–17.

**The program** answers 204. The shift is gone, her premium is 0, and the cut is put down to her `request`. Nothing is on payroll's list, and the week closes. A trade that's `out_of_date` can be approved again in the same way.

### Bug 2: clocking in two minutes early loses the protection of turning up

Ann is promised 9–17. A day ahead it's changed to 17–23, and she doesn't call `accept`. She clocks in at 16:58 and out at 17:04, when Max sends her home and shortens the shift to 17:04.

**The right answer** is a premium of 22,294, with 17:04–23 cut at 100%. That's what she gets if she calls `accept`, and rule 9 says that turning up protects her just as well. If she clocks in at 17:00, she gets 22,347. README.md excepts running over promised hours, and NOTES.md's wording of that would fit here. But those hours were cancelled, so she had no shift to run over, and came only for the added one.

**The program** gives her 12,800, with nothing for 17:04–23. Nothing is on payroll's list, and the week closes. If Max sends her home without editing the shift, the rest is `not_accepted`, and settling it on the manager still pays 0 for it.

### Bug 3: posting another shift in between makes deleting and creating pay less, even if it's withdrawn at once

Ann is promised 9–14.
1. Ten days ahead, Max deletes it.
2. Straight away, he publishes 20–23 on that day for her, and deletes that too.
3. A day ahead, he creates the first shift again, as 13–18.

**The right answer** is a premium of 9,600, with 9–13 cut at 100%. That's what the program pays without step 2, which leaves her schedule as it was. SPEC.md and rule 5 have it pay as an edit on the later day. README.md says that telling shifts apart by their hours "favors the worker", and here it lets a manager fix the cheaper price.

**The program** gives her 4,480, with 9–13 cut at 20%. Unlike the first review's bug, no other shift is edited.

It also happens when the other shift is real. If 20–23 is published nine days ahead and stays, she gets 4,960, where editing 9–14 to 13–18 in step 3 pays 10,080. She gets the 10,080 too if 20–23 is published before step 1.

### Bug 4: a schedule that's often posted again makes its week impossible to close

200 workers of consecutive ids have five shifts a week. A scheduling tool deletes each shift and creates it again, unchanged, every two hours for the 14 days before it. They work just as posted.

**The right answer** is 200 payslips with no premium. SPEC.md invites deleting and creating, and README.md gives no limit on a manager's changes.

**The program** answers the closing with 500, "this needs more than a request's memory limit", and the branch's totals with 507. At every hour, payroll's list gets 507 too. That closing failed all three times that it was sent, and the record of changes can't be deleted, so nobody in the chain can be paid for that week. At every three hours, it closes in 1.4 s.

Those past weeks were loaded as test/large_chain.py loads one. The totals' 507 was also reached for a future week through the routes alone, after about 770,000 changes.

### For the owner to decide

README.md or NOTES.md names each of these, and each was tried.

1. **A correction can leave a closed week underpaid, and nobody is told.** Sunday 22 to Monday 6 is added for Ann a day ahead. She forgets to clock in, and at 23 Max ends the shift. Payroll closes Monday's week, and then adds her Sunday hour, which gets 204. Monday's week has now earned 9,600 and paid 0. It's on no list, and the branch's totals count it.
2. **Offering to cover for someone gives up a cancellation's premium for good.** Ann's promised 9–17 is deleted a day ahead, for 12,800. She takes Bob's 9–17 by a trade, and gives it back the same day. She's off, just as Max left her, and gets 0.
3. **Another branch can take away a premium at a minute's notice.** Ann accepts an added 17–21 at South, and it's deleted a day ahead, for 6,400. At 16:59, 17–21 at North is published for her. She neither accepts it nor goes. Her premium is 0, and the time is `unexplained`, as if she had agreed to come.
4. **Moving a shift to the next day is far cheaper in two steps.** Editing a promised Monday 9–17 to Tuesday, on the Sunday, pays 16,000. Deleting it ten days ahead and creating Tuesday's on the Sunday pays 5,760, by the limit of 8 hours.
5. **A shift can be off all day, and keep its old notice.** 17–23 is added ten days ahead, deleted at 0:01 on the day, and created again at 16:59. She works it and gets 960, where a call-in at 16:59 pays 50%, or 4,800.
