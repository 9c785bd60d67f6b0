// Compares one worker's day with what was posted, scheduled and clocked. The day is cut wherever
// any of those starts or ends, so that one minute can speak for each piece.
import time { DayNumber }
import ./policy { Policy }
import ./promise { Change, Initiator, Standing, Target }
import ./span { Minute, Place, Slot, Span }
import ./verdict { Excuse, Verdict }

// Payroll's finding on a difference. It lapses for a minute whose clocked time is then corrected.
pub data Settlement { span: Span, scheduled: Place, actual: Place, by: Initiator }

// All that's known about a worker. Changes and settlements are in the order that they were made.
pub data History {
  changes: List<Change> = [],
  worked: List<Slot> = [],
  settlements: List<Settlement> = [],
  now: Minute,  // Later minutes are taken to go as they're scheduled.
}

pub data Day { number: DayNumber, span: Span, policy: Policy }

pub data Piece { span: Span, standing: Standing, actual: Place }

pub data Places { posted: Place, promised: Place, scheduled: Place, actual: Place }
pub data Difference { span: Span, places: Places, verdict: Verdict }

fn History.edges(self) -> List<Minute> {
  var spans = @worked.map(slot => slot.span) + @settlements.map(settlement => settlement.span)
  spans += @changes.filter_map(change => change.before?.span)
  spans += @changes.filter_map(change => change.after?.span)

  var edges: List<Minute> = [@now]
  for each in spans { edges.extend([each.start, each.end]) }
  edges
}

pub fn History.pieces_of(self, day: Day) -> List<Piece> {
  deadline = day.number - day.policy.full_notice_days()
  day.span.cut_at(@edges()).map(piece => {
    minute = piece.start
    standing = promise.standing_of(@changes, Target { minute, day: day.number, deadline })
    clocked = span.place_in(@worked.first_where(slot => slot.span.has(minute)), minute)
    Piece {
      span: piece,
      standing,
      actual: if minute < @now { clocked } else { standing.scheduled() },
    }
  })
}

// Whether the worker clocked out before this time off, and was back soon enough.
fn History.is_break(self, off: Span, policy: Policy) -> Bool {
  left = @worked.map(slot => slot.span.end).filter(end => end <= off.start).max() else return false
  back =
    @worked.map(slot => slot.span.start).filter(start => start >= off.end).min() else return false
  back - left <= policy.break_minutes
}

// `run` is all of the time around the piece in which the schedule and the clock are as in it. The
// tolerances go by that, so that they can't excuse a long absence a piece at a time.
fn History.excuse(self, piece: Piece, run: Span, policy: Policy) -> Excuse {
  settled = @settlements.last_where(settlement => {
    settlement.span.has(piece.span.start)
      and settlement.scheduled == piece.standing.scheduled()
      and settlement.actual == piece.actual
  })

  if settled is some(settlement) { return :settled(settlement.by) }
  if piece.actual == :off and @is_break(run, policy) { return :meal_break }
  if run.minutes() <= policy.grace_minutes { :grace } else { :nothing }
}

fn add_or_extend(edit differences: List<Difference>, next: Difference) {
  if edit differences.last() is some(last)
      and last.span.end == next.span.start
      and (last.places, last.verdict) == (next.places, next.verdict) {
    last.span.end = next.span.end
  } else {
    differences.push(next)
  }
}

// The day's differences, in order of time.
pub fn History.differences_on(self, day: Day) -> List<Difference> {
  var differences = List<Difference>()
  pieces = @pieces_of(day)
  for alike in pieces.chunks_by(piece => (piece.standing.scheduled(), piece.actual)) {
    run = Span { start: alike[0].span.start, end: alike[alike.size - 1].span.end }
    for piece in alike {
      Piece { span: during, standing, actual } = piece
      excuse = @excuse(piece, run, day.policy)
      judged = verdict.judge(standing, actual, excuse, day.number, day.policy) else continue
      places = Places {
        posted: standing.posted,
        promised: verdict.expected(standing, actual),
        scheduled: standing.scheduled(),
        actual,
      }

      add_or_extend(edit differences, Difference { span: during, places, verdict: judged })
    }
  }

  differences
}
