# Pay for Changed Shifts

An HTTP service on Postgres for a restaurant chain. Managers publish and amend shifts, and the crew accept changes, ask for their own, trade shifts and clock in and out. The service compares all of that, minute by minute, and says who initiated each difference. The worker and a manager can explain a difference between them. Payroll settles what's left, and closes each week with payslips. Payroll and a branch's managers can see what short notice costs that branch.

## The policy

Every clocked minute earns the worker's wage. A minute that a manager changed at short notice also earns a share of that wage. These figures apply until the admin sets others:

| Notice, in calendar days | Added | Cut | Moved to another branch |
|-|-|-|-|
| 7 to 13 | 10% | 20% | 10% |
| 2 to 6 | 25% | 50% | 25% |
| 0 or 1 | 50% | 100% | 50% |

A shift that's moved to other hours has some minutes cut and some added. Clocking up to 5 minutes off the schedule, or out for a break of up to 35, needs no explanation. That grace excuses time outside the schedule only where it directly precedes or follows scheduled time. Any other is unexplained, however short, and is still paid. Accepting a change never gives up its premium.

Clocking any of a shift's added hours, at its branch, counts as accepting the shift as it stood at that minute. That goes by the clock as payroll has corrected it. Working only promised hours accepts nothing. Nor does running over them, at either end, by no more than the grace, or asking to extend a shift. A change's `accepted_at` shows only a call of `accept`.

When a manager puts back a minute that has been off the schedule since an earlier day, whether by an edit or a deletion, the notice for its added or moved premium counts from the day that it's put back. A minute that's taken off and put back on one calendar day keeps the notice that it had.

Deleting a shift and creating it again pays the same as editing it, within these limits:
- On one day, it always pays as one edit.
- Days apart, hours that end up as promised still earn nothing, and cuts are paid as one edit on the later day. If the new shift is 8 hours or more from the old, it's another shift, and the cut counts from the deletion.
- Editing another shift leaves that cut as it is, and so does deleting another afterward and creating it again. The exception is a shift that's moved into the deleted hours, or closer to them than to where it was, which counts as the deleted one coming back.
- If two shifts under 8 hours apart are both deleted, and the one that was deleted first is then created again, that also counts as moving the second, whose cut is priced from that day.
- Added or moved hours that come back on a later day pay the same as editing them away and back on those two days.
- A deletion with full notice is final, so hours that come back at short notice count as added.

A manager has to answer a request first. While it's pending, they can't edit or delete its shift, or schedule the worker for a minute that it asks for, at that branch. They get 409 with the code `request_pending`, and the message names the request's id. A trade holds nothing up, and nor does a request whose shift has changed or whose time has passed.

## Explaining a difference

The crew can list their own unexplained differences, a manager those whose scheduled or worked branch they run, and payroll all of them. The worker and a manager each answer for any minutes on their own list: `manager` or `worker` for who initiated it, or `clock` if the clock is wrong. For each minute, the worker's latest answer stands, and so does the latest from any manager.

If both say `manager`, or both `worker`, the minute leaves the list, is paid as if payroll had settled it so, and can't be answered again. `clock` never settles anything. Payroll's settlement overrules any answers, and an answer lapses for minutes whose clocked place is then corrected.

The worker may also answer for their `grace`, `meal_break` and `not_accepted` time. It's unexplained while their latest answer is `manager` or `clock`. Their `worker` leaves it excused, unless a manager has said `worker` too, which is an agreement.

## What short notice costs a branch

A branch's totals for a week, open or closed, have a row for each kind and percentage that has any premium minutes. Rows go `added`, `cut`, `moved`, and within a kind from the lowest percentage. An added or moved minute counts where it's worked. A cut minute counts where it was promised or, for added hours, where it was accepted. As in a statement, each minute belongs to the week that it falls in, and time still to come is taken to go as scheduled.

`premium_cents` uses each minute's own wage, and is rounded up once for the row. A payslip is rounded once for the worker, so the rows can differ from the payslips' sum.

A manager's rows have no `premium_cents`, and can have fewer minutes than payroll's. They leave out the minutes that payroll has settled, and a cut that was agreed on after it was moved to a branch that the manager doesn't run. Otherwise they would show how payroll settled, or what the worker answered there.

[NOTES.md](NOTES.md) has the finer rules.

## Running it

Build it with `stet build`, which writes tmp/main. It needs Postgres 14 or later, and makes its own tables.

    export ADMIN_TOKEN=$(openssl rand -hex 16) TIME_ZONE=America/New_York
    kit/bin/with-database tmp/main &

That uses a development database. In production, set DATABASE_URL and run the program itself. It listens on HOST and PORT (127.0.0.1:8080), and HOSTS lists the names that it answers to. TIME_ZONE can't change after the first start, and Postgres has to know that zone too. The server goes by its own copy of the zone's rules, so build it again with a newer Stet if those change.

Once it says that it's ready, this posts a shift five days ahead, and shows the premium to come:

    api() { curl -s "127.0.0.1:8080$3" -X "$2" -H "Authorization: Bearer $1" ${4:+--json "$4"}; echo; }
    token() { api "$ADMIN_TOKEN" POST "/accounts/$1/token" | cut -d'"' -f4; }

    api "$ADMIN_TOKEN" POST /branches '{"name": "North"}'
    api "$ADMIN_TOKEN" POST /accounts '{"name": "Max", "role": "manager"}'
    api "$ADMIN_TOKEN" POST /accounts '{"name": "Ann", "role": "crew", "hourly_cents": 1600}'
    api "$ADMIN_TOKEN" PUT /branches/1/managers/2

    day=$(date -d '5 days' +%F); monday=$(date -d "$day $((1 - $(date -d "$day" +%u))) days" +%F)
    api "$(token 2)" POST /branches/1/shifts \
      '{"shifts": [{"worker_id": 3, "starts_at": "'$day'T14:00:00Z", "ends_at": "'$day'T22:00:00Z"}]}'
    api "$(token 3)" GET "/weeks/$monday/workers/3"

## Routes

Send a token as `Authorization: Bearer …`. Times are RFC 3339, in whole minutes, and a week is named by its Monday. *Hours* are `{branch_id, starts_at, ends_at}`. A list is `{items, next}`, and `?after=` that `next` gets the following page. A write that's sent again with the same `Idempotency-Key` header is done once.

| Who | Route | Body or query |
|-|-|-|
| Admin | `POST /accounts` | `name`, `role` (crew, manager, payroll or admin), and for crew `hourly_cents` |
| | `POST`, `DELETE /accounts/:id/token` | Replaces or ends the account's token |
| | `POST /branches` | `name` |
| | `PUT`, `DELETE /branches/:id/managers/:manager_id` | |
| | `PUT /policy/:day` | The policy from that day on, in the form that `GET` shows |
| Anyone signed in | `GET /accounts`, `/branches`, `/policy/:day`, `/weeks` | |
| | `GET /weeks/:monday/shifts` | `?branch_id=`, `?worker_id=` |
| Manager | `POST /branches/:id/shifts` | `shifts`, each with `worker_id`, `starts_at` and `ends_at`. All are published, or none |
| | `PUT`, `DELETE /shifts/:id` | For `PUT`, the new hours |
| Crew | `POST /changes/:id/accept` | |
| | `POST /requests` | `shift_id` and new `hours`. Leave out `hours` to drop the shift, or `shift_id` to ask for an extra one |
| | `POST /trades` | `shift_id`, `partner_id`, and for a swap `partner_shift_id`. It's a request that the partner approves |
| | `POST /clock/in`, `/clock/out` | For `in`, `branch_id` |
| Crew, manager | `GET /requests` | `?status=` pending, approved, declined or withdrawn |
| | `POST /requests/:id/approve`, `/decline`, `/withdraw` | |
| The worker, manager | `POST /workers/:id/explanations` | `starts_at`, `ends_at`, `answer` (manager, worker or clock), `note` |
| Crew, manager, payroll | `GET /changes` | `?worker_id=` |
| | `GET /weeks/:monday/unexplained` | `?waiting_for=` payroll, worker, manager or both. Send it with each page |
| The branch's manager, payroll | `GET /weeks/:monday/branches/:id/premiums` | Replies `{rows}`, each with `kind`, `premium_percent`, `minutes` and, for payroll, `premium_cents` |
| The worker, payroll | `GET /weeks/:monday/workers/:id` | The statement (below) |
| | `GET /payslips` | `?monday=` |
| | `GET /workers/:id/corrections` | |
| Payroll | `POST /workers/:id/settlements` | `starts_at`, `ends_at`, `initiator` (manager or worker), `note` |
| | `POST /workers/:id/corrections` | `remove` (stretches' ids), `add` (hours), `note` |
| | `PUT /workers/:id/wage/:day` | `hourly_cents`, from that day on |
| | `POST /weeks/:monday/close`, `/reopen` | |

An unexplained item is a difference, with `worker_says` and `manager_says`, each null or `{answer, note, by, at}`, and `waiting_for`. That's `payroll` if the answers differ or either is `clock`, and otherwise who hasn't answered. An item is split wherever these change, and a manager's has no `hourly_cents`. An explanation gets 409 `week_closed` in a closed week, and 409 `nothing_to_explain` unless the caller may answer for all of its minutes, and they're in one week.

In one calendar day, a worker may make 100 requests, trades and explanations in all, counting the trades that they approve as the partner. The next gets 429 with the code `daily_limit`, and changes nothing. A refused call doesn't count. Declining, withdrawing and clocking are never rationed.

A statement has what's `earned` and `paid`, the `matches` of worked stretches to promised shifts, payroll's `settlements`, all of the week's `explanations`, oldest first, and the `differences`. Each difference has one of these causes:

| Cause | Initiator | Meaning |
|-|-|-|
| `amendment` | manager | A change at short notice |
| `request` | worker | An approved request or a trade |
| `not_accepted` | worker | Hours added at short notice and not worked, which the worker neither accepted nor turned up for |
| `settled_on_manager`, `settled_on_worker` | as payroll found | The clock and the schedule disagreed |
| `agreed_on_manager`, `agreed_on_worker` | as both answered | The same, but the worker and a manager agreed on why |
| `grace`, `meal_break` | | They disagree, within the policy's tolerance |
| `unexplained` | | They disagree, and the week can't be closed |

## Limits

- Ids are consecutive. A gap shows that someone else clocked in or got a payslip, though not who or how much.
- If agreed minutes leave a manager's totals, they can tell that payroll has settled or corrected them, though not what it decided.
- The database doesn't refuse a backdated change or acceptance, so that old schedules can be imported. No route takes such a time, but someone with access to the database can write one.
- Which deleted shift has come back is told by its hours alone, so creating one again can reprice another's cut, as [the policy](#the-policy) says. That favors the worker.
- Clocking in before added hours begin doesn't accept them. A worker who clocks in at 8:55 for added 9 to 17, and whose shift is deleted at 8:58, gets no cut premium unless they had called `accept`.
- Trades can pile up on a shift that's published far ahead, since the limit is for each day. With 5,040 stretches in the week, a year of them takes about 2 s to close and 4 s for a statement, which is near the 3 s that a transaction may sit idle.
- Explanations can pile up too, and a manager's have no limit. A week that differs at every minute, with 700 explanations of whole days, takes 2 to 5 s to read or close.
- An explanation or a settlement for a week that's over can make a closing start again. If they come without a pause, it can fail with 503, and has to be sent again. Explanations for the running week get in its way no more than clocking does, apart from those for its first two hours.

## What's proved, and what's only tested

**Proved,** for any history of a worker's shifts and hours:

*Pay*
- A week's wages cover each clocked minute once, at its day's wage. So no explanation alters them.
- A week's premium is the sum of each minute's own percentage of its day's wage. Wages and premium are each rounded up by less than a cent.
- A week's differences list each minute that differs, once and in order, with its cause, percentage and wage.
- A worker's payslip is refused if any minute of their week is unexplained, and only then. Otherwise it brings what they've been paid for the week to just what they've earned.

*Changes to the schedule*
- Only a minute that a manager initiated earns a premium, and one that's scheduled and worked as promised earns none.
- The minutes that a worker's request alters earn no premium, unless it's settled or agreed that a manager overruled it. †
- A promised minute that a manager cancels at short notice earns at least the policy's percentage, whether or not the worker accepts that. Shorter notice never earns less. †
- So does an added minute that the worker accepted by the end of its day, if the very next change is a manager's that withdraws it. †
- A minute that a manager adds or moves at short notice earns at least the policy's percentage once it's worked, accepted or not. If the worker wasn't due at that branch when a day began, their notice counts from that day at the earliest, whatever was posted and withdrawn before. A minute that's taken off and put back at the same branch on one day keeps its notice.
- Turning up for a shift, at its branch and as a manager left it, accepts that manager's change by that day. It never undoes or delays a call of `accept`. Which clocked minutes count as turning up is only tested.
- Deleting a shift and creating it again on one day pays as one edit. Days apart, a minute that comes back by its own day pays as if it had been edited away and back on those days. One that ends up cut or as promised pays as one edit on the later day, if the deletion was at short notice and the new shift is under 8 hours from the old. All of this is proved only where the worker's schedule has no other change in between. With one, it can pay less, as [REVIEWS.md](REVIEWS.md) shows.
- Editing another shift never alters a cut, if that shift keeps some of its own hours and takes over none of the deleted one's.

† Proved while that's the latest change to the worker's schedule. Apart from the last two rules above, what later changes do to the minute is only tested.

*When the clock and the schedule disagree*
- Payroll's latest settlement comes first, and no answer changes it. Then comes an agreement, and then the worker's `manager` or `clock`, which makes the minute unexplained. A settlement or an answer counts only while the minute is scheduled and clocked as it was then.
- Failing those, the minute is unexplained unless it's in a break, in the grace, or was added late and neither accepted nor worked. A break is time off between two stretches that are close enough. The grace has to fit the whole difference, even across midnight, in scheduled time or directly beside it. That a settlement, a break or the grace then keeps the minute off the list is only tested.
- Time on the clock with no scheduled time in it or beside it is unexplained, however short, unless it's settled or agreed.
- A minute is agreed only if both sides gave the same answer about it. A manager's answer alone changes nothing, and the worker's alone can only make it unexplained.
- The minute earns a premium only if it's settled or agreed on a manager, and those two pay the same. If it's not as promised, that's the percentage for no notice. What it pays for added hours that were accepted and then missed, as when the worker is sent home, is only tested.

*Branches and matches*
- A minute that earns a premium counts at exactly one branch: where it's worked, or else where it was promised, or else where it was accepted. No other minute counts anywhere.
- Once the differences are found, a branch's totals have each minute that counts there once, under its own kind and percentage and at its own wage. The rows are in order, no two have the same kind and percentage, and each is rounded up by less than a cent.
- Once the promised shifts are found, a stretch is matched to every one that it overlaps, and is left unmatched only if none is under 8 hours away.

**Where the proofs stop.** They begin with a worker's changes, stretches, settlements and answers already read, along with each day's wage and policy, and end before anything is saved or sent. They take it that no two stretches overlap, which the database checks. They cover calls that return, so not a panic or a timeout. That a week's days follow each other without a gap is checked on every call. [src/minutes.stet](src/minutes.stet) says what they take one minute to earn, using the program's own rule in [src/verdict.stet](src/verdict.stet).

**Only tested:**
- Which minutes are promised, as when a shift is posted with full notice. The proved rules on promised minutes rely on that.
- Which day a change's notice counts from after several changes, beyond the cases above. That added hours which were never accepted earn nothing when they're withdrawn.
- That clocking in and out records the right minutes.
- Reading a week from the database, time zones, finding the promised shifts, what a statement shows, and that a closing goes through every worker and saves their payslips. Generated stories of a Sunday, Monday and Tuesday go through the routes, and their statements, matches and payslips are compared with a separate model of each minute. They have midnights, a change of policy, rises, requests, trades, acceptances, turning up, the grace, breaks, explanations, settlements, corrections and reopening.
- Which clocked minutes count as turning up, that they accept a shift which a request has since altered, and that nothing else counts as accepting.
- That a manager's change is refused just when it's about a request that could still be approved, on generated stories.
- Who may answer for which minutes, so that the manager's side is a manager of that branch and an agreement can't be changed. Also what's on each person's list, how it's split and who it's waiting for. The same generated stories compare these with the model.
- That a branch's totals go through every worker who has a premium there, and have no empty row, and which minutes a manager's leave out. The same generated stories compare each branch's rows with the model, and all of them together with the statements.
- The daily limit on requests, trades and explanations.
- That a closed week never gains an unexplained difference from what happens beside it.
- Who may call what, and that a manager keeps to their own branches.
- That no reply to another worker, a manager, the admin or a stranger depends on a worker's wage or on who payroll settled a difference on. Gaps in ids are left out of that (see [Limits](#limits)).
- That no reply to another worker, another branch's manager or the admin depends on what a worker said.
- Races and lost replies. A script lists, totals and closes a week of 5,000 workers on the built program, without explanations and with them. slow/talkative_workers.py, which is run by hand, tries the most that one worker can say.

**Checked by the database on every write,** whichever route sends it:
- Nobody has two shifts or two stretches at once.
- A change counts as a worker's only with their approved request or trade, once, and for just the hours in it. A request is never altered, apart from being answered once.
- Payslips, the record of changes, explanations and the time zone are never rewritten.
- A closed week's clocked minutes, settlements, explanations, wages and policy stay as they are. The server says when the week starts and ends, and the database checks that to within two hours. It can't be closed until half an hour after that end, and after its end by the database's own reckoning. Another program that writes during a closing is held to this only if it's serializable, as the server is.
