// What the worker and a manager say of a minute in which the clock and the schedule disagree.
import json { Json }
import sql { Row }
import ./promise { Initiator }
import ./span { Place, Span }

// Who initiated the difference, or else that the clock is wrong.
pub type Answer = manager | worker | clock
pub Answer is Json
pub Answer is Row

pub type Side = worker | manager

// The part of an explanation that's about one difference. Like a settlement, it lapses for a minute
// whose clocked time is then corrected.
pub data Answered {
  explanation_id: Int,
  span: Span,
  scheduled: Place,
  actual: Place,
  side: Side,
  answer: Answer,
}

// The answers that stand for a minute.
pub data Answers { worker: Answer?, manager: Answer? }

pub fn Answers.agreement(self) -> Initiator? {
  match (@worker, @manager) {
    (some(:manager), some(:manager)) => :manager
    (some(:worker), some(:worker)) => :worker
    else => none
  }
}

// Whether the worker's answer takes away any excuse that the minute would have had.
pub fn Answers.is_dispute(self) -> Bool { @worker is some(:manager | :clock) }

pub type WaitingFor = payroll | worker | manager | both
pub WaitingFor is Json

// For a minute that's unexplained, so that two answers can't be an agreement.
pub table waiting_for(worker: Answer?, manager: Answer?) -> WaitingFor {
  some(:clock) | _            => :payroll
  _            | some(:clock) => :payroll
  some(_)      | some(_)      => :payroll
  some(_)      | none         => :manager
  none         | some(_)      => :worker
  none         | none         => :both
}

// The side's latest answer for a minute that has these whereabouts.
pub fn latest(
  answered: [Answered],
  side: Side,
  minute: Int,
  whereabouts: (Place, Place),
) -> Answered? {
  answered.last_where(each => {
    each.span.has(minute) and each.side == side and (each.scheduled, each.actual) == whereabouts
  })
}

// Time for which the same explanations stand, and their ids.
pub data Run { span: Span, by_worker: Int?, by_manager: Int?, waiting_for: WaitingFor }

// Splits an unexplained difference wherever another explanation comes to stand.
pub fn runs_in(answered: [Answered], during: Span, whereabouts: (Place, Place)) -> List<Run> {
  near = answered.filter(each => each.span.shared_minutes(during) > 0)
  var runs = List<Run>()
  for piece in during.cut_at(near.flat_map(each => [each.span.start, each.span.end])) {
    worker = latest(near, :worker, piece.start, whereabouts)
    manager = latest(near, :manager, piece.start, whereabouts)
    run = Run {
      span: piece,
      by_worker: worker?.explanation_id,
      by_manager: manager?.explanation_id,
      waiting_for: waiting_for(worker?.answer, manager?.answer),
    }

    if edit runs.last() is some(last) and Run { ..last, span: piece } == run {
      last.span.end = piece.end
    } else {
      runs.push(run)
    }
  }

  runs
}
