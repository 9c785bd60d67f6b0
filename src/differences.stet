// Compares one worker's day with what was posted, scheduled and clocked. The day is cut wherever
// any of those starts or ends, so that one minute can speak for each piece.
import time { DayNumber }
import ./answers { Answered, Answers }
import ./minutes {
  actual_at, excuse_at, is_excused_by_grace, is_in_break, is_listed, lasts, outlasts_grace,
  standing_at, total_percent, verdict_at, whereabouts_at,
}
import ./policy { Policy }
import ./promise { Change, Initiator, Standing, Target }
import ./span { Minute, Place, Slot, Span }
import ./verdict { Excuse, Verdict }

// Payroll's finding on a difference. It lapses for a minute whose clocked time is then corrected.
pub data Settlement { span: Span, scheduled: Place, actual: Place, by: Initiator }

// All that's known about a worker. Changes, settlements and answers are in the order that they were
// made.
pub data History {
  changes: List<Change> = [],
  worked: List<Slot> = [],
  settlements: List<Settlement> = [],
  answered: List<Answered> = [],
  now: Minute,  // Later minutes are taken to go as they're scheduled.
}

// There's a day before it, and a day after.
pub data Day { number: DayNumber, span: Span, policy: Policy }
  where 0 < number < 2_932_896 and 1440 <= span.start and span.end <= 3_999_998_560

pub data Piece { span: Span, standing: Standing, actual: Place }

pub data Places { posted: Place, promised: Place, scheduled: Place, actual: Place }
pub data Difference { span: Span, places: Places, verdict: Verdict }

// Whether `test` holds wherever a shift, a stretch, a settlement or an answer starts or ends, and
// now.
spec fn History.all_edges(self, test: fn(Minute) -> Bool) -> Bool {
  test(@now)
    and (every slot in @worked { test(slot.span.start) and test(slot.span.end) })
    and (every each in @settlements { test(each.span.start) and test(each.span.end) })
    and (every each in @answered { test(each.span.start) and test(each.span.end) })
    and (every change in @changes {
      if change.before is some(shift) { test(shift.span.start) and test(shift.span.end) }
    })
    and every change in @changes {
      if change.after is some(shift) { test(shift.span.start) and test(shift.span.end) }
    }
}

// Whether nothing starts or ends inside the span, so that its first minute can speak for it.
spec fn History.is_uniform(self, during: Span, day: Day) -> Bool {
  not during.start < day.span.start < during.end
    and not during.start < day.span.end < during.end
    and @all_edges(edge => not during.start < edge < during.end)
}

fn History.edges(self) -> List<Minute> {
  claim @all_edges(edge => result.has(edge))

  var edges: List<Minute> = [@now]
  for slot in @worked { edges.extend([slot.span.start, slot.span.end]) }
  for each in @settlements { edges.extend([each.span.start, each.span.end]) }
  for each in @answered { edges.extend([each.span.start, each.span.end]) }
  for change in @changes {
    if change.before is some(shift) { edges.extend([shift.span.start, shift.span.end]) }
    if change.after is some(shift) { edges.extend([shift.span.start, shift.span.end]) }
  }

  edges
}

// The day, and as much on either side as the grace could cover.
fn Day.surroundings(self) -> Span {
  Span { start: @span.start - @policy.grace_minutes, end: @span.end + @policy.grace_minutes }
}

// The day of a minute in the surroundings.
fn Day.number_at(self, minute: Int) -> DayNumber {
  if minute < @span.start {
    @number - 1
  } else if minute < @span.end {
    @number
  } else {
    @number + 1
  }
}

spec fn History.is_true_of_each_minute(self, piece: Piece, day: Day) -> Bool {
  every minute in piece.span.start..piece.span.end {
    standing_at(self, day, minute) == piece.standing
      and actual_at(self, day, minute) == piece.actual
  }
}

fn History.piece(self, during: Span, day: Day, deadline: Int) -> Piece {
  proved require deadline == day.number - day.policy.full_notice_days()
  claim result.span == during
  claim if @is_uniform(during, day) { @is_true_of_each_minute(result, day) }

  minute = during.start
  target = Target { minute, day: day.number_at(minute), deadline }
  standing = promise.standing_of(@changes, target)
  clocked = span.place_in(@worked.first_where(slot => slot.span.has(minute)), minute)

  prove every other in during.start..during.end {
    if @is_uniform(during, day) { standing_at(self, day, other) == standing }
  } by {
    promise.standing_is_shared(@changes, target, Target { ..target, minute: other })
  }

  Piece {
    span: during,
    standing,
    actual: if minute < @now { clocked } else { standing.scheduled() },
  }
}

spec fn History.is_cut_into(self, pieces: [Piece], during: Span, day: Day) -> Bool {
  span.are_tiles(pieces.map(piece => piece.span), during) and every piece in pieces {
    @is_uniform(piece.span, day) and @is_true_of_each_minute(piece, day)
  }
}

// Each day has its own policy, so a piece outside this one is only good for its `whereabouts`.
fn History.pieces_in(self, during: Span, day: Day) -> List<Piece> {
  claim @is_cut_into(result, during, day)

  deadline = day.number - day.policy.full_notice_days()
  spans = during.cut_at(@edges() + [day.span.start, day.span.end])
  spans.map(each => @piece(each, day, deadline))
}

pub fn History.pieces_of(self, day: Day) -> List<Piece> { @pieces_in(day.span, day) }

// Where the worker was due, and where they were.
fn Piece.whereabouts(self) -> (Place, Place) { (@standing.scheduled(), @actual) }

// Whether the worker clocked out before this time off, and was back soon enough.
fn History.is_break(self, off: Span, day: Day) -> Bool {
  claim every minute in off.start..off.end {
    if @is_uniform(off, day) { result == is_in_break(self, day, minute) }
  }

  left = @worked.map(slot => slot.span.end).filter(end => end <= off.start).max() else return false
  back =
    @worked.map(slot => slot.span.start).filter(start => start >= off.end).min() else return false
  back - left <= day.policy.break_minutes
}

// The grace goes by all of the time around a piece that has the same whereabouts, so that it can't
// excuse a long absence a piece at a time, or start again at midnight. That time has to be
// scheduled, or directly beside time that is.
fn History.is_in_grace(self, pieces: [Piece], at: Int, day: Day) -> Bool {
  proved require @is_cut_into(pieces, day.surroundings(), day)
  proved require 0 <= at < pieces.size and day.span.has(pieces[at].span.start)
  claim every minute in pieces[at].span.start..pieces[at].span.end {
    result == is_excused_by_grace(self, day, minute)
  }

  whereabouts = pieces[at].whereabouts()
  var first = at, last = at
  while first > 0 and pieces[first - 1].whereabouts() == whereabouts {
    invariant 0 <= first <= at and pieces[first].span.start <= pieces[at].span.start
    invariant lasts(self, day, whereabouts, pieces[first].span.start, pieces[at].span.end - 1)

    first -= 1
  }

  while last + 1 < pieces.size and pieces[last + 1].whereabouts() == whereabouts {
    invariant at <= last < pieces.size and pieces[at].span.end <= pieces[last].span.end
    invariant lasts(self, day, whereabouts, pieces[first].span.start, pieces[last].span.end - 1)

    last += 1
  }

  (start, end) = (pieces[first].span.start, pieces[last].span.end)

  // The run goes as far back as it can.
  prove start == day.surroundings().start or whereabouts_at(self, day, start - 1) != whereabouts

  // And as far on.
  prove end == day.surroundings().end or whereabouts_at(self, day, end) != whereabouts
  prove every minute in pieces[at].span.start..pieces[at].span.end {
    outlasts_grace(self, day, minute) == (end - start > day.policy.grace_minutes)
  } by {
    minutes.run_decides_grace(self, day, minute, start, end)
  }

  if end - start > day.policy.grace_minutes { return false }

  // A run that short stops before the surroundings do, so it has a piece on each side.
  [first - 1, at, last + 1].any(each => pieces[each].standing.scheduled() != :off)
}

fn History.excuse(self, pieces: [Piece], at: Int, day: Day) -> Excuse {
  proved require @is_cut_into(pieces, day.surroundings(), day)
  proved require 0 <= at < pieces.size and day.span.has(pieces[at].span.start)
  claim every minute in pieces[at].span.start..pieces[at].span.end {
    result == excuse_at(self, day, minute)
  }

  piece = pieces[at]
  settled = @settlements.last_where(settlement => {
    settlement.span.has(piece.span.start)
      and (settlement.scheduled, settlement.actual) == piece.whereabouts()
  })

  if settled is some(settlement) { return :settled(settlement.by) }

  said = Answers {
    worker: answers.latest(@answered, :worker, piece.span.start, piece.whereabouts())?.answer,
    manager: answers.latest(@answered, :manager, piece.span.start, piece.whereabouts())?.answer,
  }

  if said.agreement() is some(initiator) { return :agreed(initiator) }
  if said.is_dispute() { return :disputed }
  if piece.actual == :off and @is_break(piece.span, day) { return :meal_break }
  if @is_in_grace(pieces, at, day) { :grace } else { :nothing }
}

// Returns none if the piece went as it was posted.
fn History.difference(self, pieces: [Piece], at: Int, day: Day) -> Difference? {
  proved require @is_cut_into(pieces, day.surroundings(), day)
  proved require 0 <= at < pieces.size and day.span.has(pieces[at].span.start)
  claim every minute in pieces[at].span.start..pieces[at].span.end {
    result?.verdict == verdict_at(self, day, minute)
  }

  claim if result is some(found) {
    found.span == pieces[at].span and minutes.is_true_of_its_minutes(self, day, found)
  }

  Piece { span: during, standing, actual } = pieces[at]
  judged = try verdict.judge(standing, actual, @excuse(pieces, at, day), day.number, day.policy)
  places = Places {
    posted: standing.posted,
    promised: verdict.expected(standing, actual),
    scheduled: standing.scheduled(),
    actual,
  }

  Difference { span: during, places, verdict: judged }
}

pub spec fn percent_in(differences: [Difference]) -> Int {
  differences.sum(each => (each.span.end - each.span.start) * each.verdict.percent)
}

fn add_or_extend(edit differences: List<Difference>, next: Difference) {
  claim percent_in(differences)
    == percent_in(old differences) + (next.span.end - next.span.start) * next.verdict.percent

  if edit differences.last() is some(last)
      and last.span.end == next.span.start
      and (last.places, last.verdict) == (next.places, next.verdict) {
    last.span.end = next.span.end
  } else {
    differences.push(next)
  }
}

// The day's differences, in order of time.
pub fn History.differences_on(self, day: Day) -> List<Difference> {
  claim is_listed(self, day, result, day.span.end)
  claim percent_in(result) == total_percent(self, day, day.span.end)

  var differences = List<Difference>()
  spec var done: Int = day.span.start  // The minutes before this have been judged.
  pieces = @pieces_in(day.surroundings(), day)
  for at, piece in pieces {
    invariant done
      == if at == 0 {
        day.span.start
      } else {
        min(max(pieces[at - 1].span.end, day.span.start), day.span.end)
      }

    invariant is_listed(self, day, differences, done)
    invariant percent_in(differences) == total_percent(self, day, done)

    if not day.span.has(piece.span.start) { continue }

    // No minute is skipped or taken twice, and no piece crosses midnight.
    prove done == piece.span.start and piece.span.end <= day.span.end
    found = @difference(pieces, at, day)
    proof minutes.total_grows(self, day, piece.span, found?.verdict.percent else 0)
    if found is some(difference) { add_or_extend(edit differences, difference) }
    spec done = piece.span.end
  }

  differences
}
