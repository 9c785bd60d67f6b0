// What the worker and a manager say of a minute in which the clock and the schedule disagree.
import json { Json }
import sql { Row }
import ./promise { Initiator }
import ./span { Place, Span }

// Who initiated the difference, or else that the clock is wrong.
pub type Answer = manager | worker | clock
pub Answer is Json
pub Answer is Row

pub type Side = worker | manager

// The part of an explanation that's about one difference. Like a settlement, it lapses for a minute
// whose clocked time is then corrected.
pub data Answered { span: Span, scheduled: Place, actual: Place, side: Side, answer: Answer }

// The answers that stand for a minute.
pub data Answers { worker: Answer?, manager: Answer? }

pub fn Answers.agreement(self) -> Initiator? {
  match (@worker, @manager) {
    (some(:manager), some(:manager)) => :manager
    (some(:worker), some(:worker)) => :worker
    else => none
  }
}

// Whether the worker's answer takes away any excuse that the minute would have had.
pub fn Answers.is_dispute(self) -> Bool { @worker is some(:manager | :clock) }

// The side's latest answer for a minute that has these whereabouts.
pub fn latest(
  answered: [Answered],
  side: Side,
  minute: Int,
  whereabouts: (Place, Place),
) -> Answered? {
  answered.last_where(each => {
    each.span.has(minute) and each.side == side and (each.scheduled, each.actual) == whereabouts
  })
}
