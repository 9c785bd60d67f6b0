// A plain model of one worker's pay, a minute at a time. It follows README.md and NOTES.md, and
// uses none of the program's code. A minute is counted on the chain's clocks, so that minute / 1440
// is its day in March. A place is a branch's id, or 0 for off.
import json { Json }

pub data Period { id: Int = 0, branch: Int, start: Int, end: Int }

fn Period.overlap(self, other: Period) -> Int {
  max(min(@end, other.end) - max(@start, other.start), 0)
}

fn Period.gap(self, other: Period) -> Int { max(max(@start - other.end, other.start - @end), 0) }

fn Period.is_on(self, days: [Int]) -> Bool {
  days.any(day => @start / 1440 <= day <= max(@start, @end - 1) / 1440)
}

pub fn place_in(period: Period?, minute: Int) -> Int {
  if period is some(found) and found.start <= minute < found.end { found.branch } else { 0 }
}

pub fn place_among(periods: [Period], minute: Int) -> Int {
  periods.sum(period => place_in(period, minute))
}

// A change to a shift, and all of the shifts after it.
pub data Event {
  id: Int,
  before: Period?,
  after: Period?,
  is_request: Bool,
  minute: Int,
  accepted_on: Int? = none,
  shifts: List<Period>,
}

fn Event.day(self) -> Int { @minute / 1440 }

pub data Rate { under_days: Int, added: Int, cut: Int, moved: Int }
pub data Terms is Json { tiers: List<Rate>, grace_minutes: Int, break_minutes: Int }

// The chain has its own policy from Tuesday the 23rd.
pub fn terms_on(day: Int) -> Terms {
  if day >= 23 {
    tiers = [Rate { under_days: 5, added: 30, cut: 70, moved: 15 }]
    return Terms { tiers: copy tiers, grace_minutes: 8, break_minutes: 20 }
  }

  Terms {
    tiers: [
      Rate { under_days: 2, added: 50, cut: 100, moved: 50 },
      Rate { under_days: 7, added: 25, cut: 50, moved: 25 },
      Rate { under_days: 14, added: 10, cut: 20, moved: 10 },
    ],
    grace_minutes: 5,
    break_minutes: 35,
  }
}

fn percent_for(day: Int, notice: Int, from: Int, to: Int) -> Int {
  terms = terms_on(day)
  rate = terms.tiers.first_where(each => notice < each.under_days) else return 0
  if from == 0 { rate.added } else if to == 0 { rate.cut } else { rate.moved }
}

// Each explanation has a note of its own.
pub data Remark { answer: Text, note: Text, by: Int }
pub data Remarks { worker: Remark? = none, manager: Remark? = none }

fn Remarks.waiting_for(self) -> Text {
  answers = [@worker, @manager].filter_map(each => each?.answer)
  if answers.has("clock") or (answers.size == 2 and answers[0] != answers[1]) { return "payroll" }
  if answers.is_empty() { "both" } else if @worker is none { "worker" } else { "manager" }
}

pub data Model {
  now: Int = 0,
  shifts: List<Period> = [],
  events: List<Event> = [],
  stretches: List<Period> = [],
  findings: Map<(Int, (Int, Int)), Text> = Map(),    // Initiators, by a minute and its places.
  remarks: Map<(Int, (Int, Int)), Remarks> = Map(),  // The latest, by the same.
  explanations: List<(Int, Int, Remark)> = [],       // Each with its start and end.
  wages: Map<Int, Int> = Map(),                      // By the day that each begins.
}

fn Model.wage_on(self, day: Int) -> Int {
  from_day = @wages.keys().filter(each => each <= day).max() else return 1200
  @wages.get(from_day) else panic("it's a key")
}

// Where the worker was due, and where they were.
pub fn Model.places(self, minute: Int) -> (Int, Int) {
  scheduled = place_among(@shifts, minute)
  (scheduled, if minute < @now { place_among(@stretches, minute) } else { scheduled })
}

pub fn Model.remarks_at(self, minute: Int) -> Remarks {
  @remarks.get((minute, @places(minute))) else Remarks {}
}

// The day since which the minute has been at `branch`, but for being off within a day.
fn placed_on(events: [Event], minute: Int, branch: Int) -> Int {
  var since: Int? = none, was = 0, last_day = 0
  for event in events {
    if was == 0 and last_day < event.day() { since = none }
    was = place_among(event.shifts, minute)
    last_day = event.day()
    if was == branch { since = since else event.day() } else if was != 0 { since = none }
  }

  since else panic("it's there")
}

// The day on which the minute was taken off, or else on which its shift came back without it.
fn cut_on(events: [Event], minute: Int) -> Int {
  at = events.find_last_where(event => place_in(event.before, minute) != 0) else panic("it's gone")
  gone = events[at].before else panic("it had the minute")
  var away = List<Period>()  // The other shifts that have been taken off since, latest first.
  for index, event in events[at..] {
    if index > 0 and event.before is some(shift) { away.insert(0, shift) }
    new = event.after else continue
    is_another = away.any(other => {
      new.gap(other) <= new.gap(gone) and new.overlap(gone) <= other.overlap(gone)
    })

    if new.gap(gone) < 480 and not is_another { return event.day() }
    if away.find_where(other => new.overlap(other) > 0) is some(back) { away.remove(back) }
  }

  events[at].day()
}

fn Model.tolerance(self, minute: Int) -> Text {
  terms = terms_on(minute / 1440)
  is_break = @stretches.any(left => @stretches.any(back => {
    left.end <= minute < back.start and back.start - left.end <= terms.break_minutes
  }))

  places = @places(minute)
  if places.1 == 0 and is_break { return "meal_break" }

  var start = minute, end = minute + 1
  while end - start <= terms.grace_minutes and @places(start - 1) == places { start -= 1 }
  while end - start <= terms.grace_minutes and @places(end) == places { end += 1 }
  is_by_a_shift = [start - 1, minute, end].any(each => place_among(@shifts, each) != 0)
  if end - start <= terms.grace_minutes and is_by_a_shift { "grace" } else { "unexplained" }
}

// What a statement says of a minute. The places are posted, promised, scheduled and worked.
pub data Entry { places: [Int; 4], wage: Int, cause: Text, notice: Int? = none, percent: Int = 0 }

// Where the worker was posted and promised, and the managers' changes that are priced against that.
fn Model.promise(self, minute: Int) -> (Int, Int, List<Event>) {
  day = minute / 1440
  deadline = day - (terms_on(day).tiers.last()?.under_days else 0)
  events = @events.filter(event => event.day() <= day)
  posted = events
      .last_where(event => event.day() <= deadline)
      .map(event => place_among(event.shifts, minute))
    else 0

  // Only what managers have done since the deadline, or since the worker's last request, counts.
  binding = events.find_last_where(event => {
    event.day() <= deadline
      or (event.is_request and place_in(event.before, minute) != place_in(event.after, minute))
  })

  promised = binding.map(at => place_among(events[at].shifts, minute)) else 0
  since = events[(binding.map(at => at + 1) else 0)..].filter(event => not event.is_request)
  (posted, promised, since)
}

fn Model.clocked_at(self, minute: Int) -> Int {
  if minute < @now { place_among(@stretches, minute) } else { 0 }
}

// Whether this minute, which is clocked, is outside the promised hours and not just running over.
fn Model.is_turning_up(self, minute: Int) -> Bool {
  if @promise(minute).1 != 0 { return false }
  (branch, grace) = (@clocked_at(minute), terms_on(minute / 1440).grace_minutes)
  var start = minute, end = minute + 1
  while @clocked_at(start - 1) == branch and @promise(start - 1).1 == 0 {
    start -= 1
    if end - start > grace { return true }
  }

  while @clocked_at(end) == branch and @promise(end).1 == 0 {
    end += 1
    if end - start > grace { return true }
  }

  @clocked_at(start - 1) != branch and @clocked_at(end) != branch
}

// The same, if the worker had called `accept` in each minute that they turned up for a shift.
fn Model.with_turning_up(self) -> Model {
  var events = copy @events
  for stretch in @stretches {
    for minute in stretch.start..min(stretch.end, @now) {
      if not @is_turning_up(minute) { continue }
      for at, event in @events {
        if event.minute > minute or (@events.get(at + 1)?.minute else minute) < minute { continue }
        shift =
          event.shifts.first_where(each => place_in(each, minute) == stretch.branch) else continue
        latest = @events[..at + 1].find_last_where(each => {
          not each.is_request and each.after?.id == shift.id
        }) else continue

        events[latest].accepted_on =
          min(events[latest].accepted_on else minute / 1440, minute / 1440)
      }
    }
  }

  Model { ..self, events }
}

fn Model.entry(self, minute: Int) -> Entry? {
  day = minute / 1440
  (posted, promised, since) = @promise(minute)
  accepted = since.last_where(event => {
    event.accepted_on is some(on) and on <= day and place_in(event.after, minute) != 0
  })

  (scheduled, actual) = @places(minute)
  expected = if promised == 0 and actual == 0 {
    place_in(accepted?.after, minute)
  } else {
    promised
  }

  entry = Entry { places: [posted, expected, scheduled, actual], wage: @wage_on(day), cause: "" }

  if scheduled != actual {
    Remarks { worker, manager } = @remarks_at(minute)
    finding = @findings.get((minute, (scheduled, actual)))
    is_agreed = worker?.answer == manager?.answer and worker?.answer != "clock"
    agreed: Text? = if is_agreed { worker?.answer } else { none }
    if (finding else agreed) is some(initiator) {
      how = if finding is none { "agreed" } else { "settled" }
      settled = Entry { ..entry, cause: "{how}_on_{initiator}" }
      if initiator == "worker" or expected == actual { return settled }
      return Entry { ..settled, notice: 0, percent: percent_for(day, 0, expected, actual) }
    }

    if (worker?.answer else "worker") != "worker" { return Entry { ..entry, cause: "unexplained" } }
    if expected == 0 and actual == 0 { return Entry { ..entry, cause: "not_accepted" } }
    return Entry { ..entry, cause: @tolerance(minute) }
  }

  if expected != actual {
    notice = day
      - if actual == 0 { cut_on(since, minute) } else { placed_on(since, minute, actual) }
    percent = percent_for(day, notice, expected, actual)
    return Entry { ..entry, cause: "amendment", notice, percent }
  }

  if posted == promised { return none }
  Entry { ..entry, cause: "request" }
}

pub fn Model.entries(self, start: Int, end: Int) -> List<Entry?> {
  accepting = @with_turning_up()
  List.filled_by(end - start, at => accepting.entry(start + at))
}

pub data Line { start: Int, end: Int, entry: Entry }

// The differences on some days. A day's like minutes are listed together.
pub fn Model.lines(self, days: [Int]) -> List<Line> {
  accepting = @with_turning_up()
  var lines = List<Line>()
  for day in days {
    for minute in day * 1440..(day + 1) * 1440 {
      entry = accepting.entry(minute) else continue
      if edit lines.last() is some(last)
          and last.end == minute
          and minute % 1440 != 0
          and last.entry == entry {
        last.end += 1
      } else {
        lines.push(Line { start: minute, end: minute + 1, entry })
      }
    }
  }

  lines
}

pub data Item { line: Line, remarks: Remarks, waiting_for: Text }

// Payroll's list, from a week's lines.
pub fn Model.items(self, lines: [Line]) -> List<Item> {
  var items = List<Item>()
  for line in lines.filter(each => each.entry.cause == "unexplained") {
    for minute in line.start..line.end {
      remarks = @remarks_at(minute)
      if edit items.last() is some(last) and minute > line.start and last.remarks == remarks {
        last.line.end += 1
      } else {
        first = Line { ..line, start: minute, end: minute + 1 }
        items.push(Item { line: first, remarks, waiting_for: remarks.waiting_for() })
      }
    }
  }

  items
}

// The minutes worked, the wages and the premiums, on the days that have these lines.
pub fn Model.pay(self, days: [Int], lines: [Line]) -> (Int, Int, Int) {
  var minutes = 0, wages = 0
  for day in days {
    for minute in day * 1440..(day + 1) * 1440 {
      if minute < @now and place_among(@stretches, minute) != 0 {
        minutes += 1
        wages += @wage_on(day)
      }
    }
  }

  premiums = lines.sum(line => (line.end - line.start) * line.entry.percent * line.entry.wage)
  (minutes, (wages + 59) / 60, (premiums + 5999) / 6000)
}

pub data Cost { kind: Text, premium_percent: Int, minutes: Int, premium_cents: Int? }
pub Cost is Json

// A premium minute's kind, and the branch that it counts at.
fn Entry.charge(self) -> (Text, Int) {
  (promised, worked) = (@places[1], @places[3])
  if worked == 0 { return ("cut", promised) }
  if promised == 0 { ("added", worked) } else { ("moved", worked) }
}

// Payroll's rows for a branch, from the lines of everyone's week.
pub fn costs_at(branch: Int, lines: [Line]) -> List<Cost> {
  var rows = List<Cost>()
  for kind in ["added", "cut", "moved"] {
    own = lines.filter(line => line.entry.charge() == (kind, branch))
    for percent in 1..=100 {
      var minutes = 0, wages = 0
      for line in own.filter(each => each.entry.percent == percent) {
        for _ in line.start..line.end {
          minutes += 1
          wages += line.entry.wage
        }
      }

      cents = (wages * percent + 5999) / 6000
      if minutes > 0 {
        rows.push(Cost { kind, premium_percent: percent, minutes, premium_cents: cents })
      }
    }
  }

  rows
}

// The same, for a manager who runs these branches.
pub fn costs_for_manager(runs: [Int], branch: Int, lines: [Line]) -> List<Cost> {
  known = lines.filter(line => {
    Entry { cause, places, .. } = line.entry
    cause == "amendment" or (cause == "agreed_on_manager" and places[2..].any(at => runs.has(at)))
  })

  costs_at(branch, known).map(row => Cost { ..row, premium_cents: none })
}

// Each unbroken run of promised time at one branch, on some days that follow each other.
pub fn Model.promised_shifts(self, days: [Int]) -> List<Period> {
  var shifts = List<Period>()
  for day in days {
    for minute in day * 1440..(day + 1) * 1440 {
      branch = @promise(minute).1
      if edit shifts.last() is some(last) and last.end == minute and last.branch == branch {
        last.end += 1
      } else if branch != 0 {
        shifts.push(Period { branch, start: minute, end: minute + 1 })
      }
    }
  }

  shifts
}

fn is_worked_for(stretch: Period, shift: Period, shifts: [Period]) -> Bool {
  if shifts.any(each => each.overlap(stretch) > 0) { return shift.overlap(stretch) > 0 }
  shift.gap(stretch) < 480 and shifts.min_by(each => each.gap(stretch)) == shift
}

// Promised shifts with their stretches' ids, and the ids of the stretches that have no shift.
pub data Matching { shifts: List<(Period, List<Int>)>, unpromised: List<Int> }

// The matching takes no notice of weeks. A statement shows whatever has a part on its days.
pub fn Model.matching(self, promised: [Period], days: [Int]) -> Matching {
  stretches = @stretches.sorted_by(each => each.start)
  own = stretches.filter(each => each.is_on(days))
  shown = promised.filter(
    shift => shift.is_on(days) or own.any(each => is_worked_for(each, shift, promised))
  )
  Matching {
    shifts: shown.map(shift => {
      (shift, stretches.filter(each => is_worked_for(each, shift, promised)).map(each => each.id))
    }),
    unpromised: own
      .filter(each => not promised.any(shift => is_worked_for(each, shift, promised)))
      .map(each => each.id),
  }
}
