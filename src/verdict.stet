// Decides, for one minute, who made it differ from what was promised, and what it earns.
import json { Json }
import time { DayNumber }
import ./policy { Kind, Percent, Policy, kind_of }
import ./promise { Change, Initiator, Standing, Target, replayed }
import ./span { Place, place_in }

pub table Cause      | initiator: Initiator? {
  amendment          | :manager
  request            | :worker
  not_accepted       | :worker  // Added hours, which the worker neither accepted nor worked.
  settled_on_manager | :manager
  settled_on_worker  | :worker
  agreed_on_manager  | :manager
  agreed_on_worker   | :worker
  grace              | none
  meal_break         | none
  unexplained        | none
}

pub Cause is Json

// What's known about a minute in which the clock and the schedule disagree.
pub type Excuse = settled(Initiator) | agreed(Initiator) | disputed | grace | meal_break | nothing

pub data Verdict { cause: Cause, kind: Kind, notice_days: Int? = none, percent: Percent = 0 }

// What the worker could count on. Added hours that they accepted earn their premium if they're
// worked, and count as promised if they're taken away again.
pub fn expected(standing: Standing, actual: Place) -> Place {
  if actual == :off and standing.promised == :off { standing.accepted } else { standing.promised }
}

// This pays what an amendment on the day would have paid.
fn on_manager(cause: Cause, kind: Kind, was: Place, actual: Place, policy: Policy) -> Verdict {
  if was == actual { return Verdict { cause, kind } }
  amended = kind_of(was, actual)
  Verdict { cause, kind: amended, notice_days: 0, percent: policy.percent(amended, 0) }
}

// Returns none if the minute went as it was posted.
pub fn judge(
  standing: Standing,
  actual: Place,
  excuse: Excuse,
  day: DayNumber,
  policy: Policy,
) -> Verdict? {
  // Only what a manager initiated earns a premium.
  claim if result is some(verdict) and verdict.percent > 0 { verdict.cause.initiator == :manager }

  // A manager's amendment earns the policy's premium, whether or not the worker accepted it.
  claim if standing.amended_on() is some(on)
      and actual == standing.scheduled()
      and actual != standing.promised {
    percent_of(result) == policy.percent(kind_of(standing.promised, actual), day - on)
  }

  // A minute that's scheduled and worked as promised earns nothing, however it got there.
  claim if actual != :off and actual == standing.scheduled() and actual == standing.promised {
    percent_of(result) == 0
  }

  // Time that was worked off the schedule, and has no excuse, is put before payroll.
  claim if actual != :off and actual != standing.scheduled() and excuse == :nothing {
    result?.cause == :unexplained
  }

  // So is time that was missed, unless it was added late and never accepted.
  claim if actual == :off and standing.scheduled() != :off and excuse == :nothing {
    (result?.cause == :unexplained) == (standing.promised != :off or standing.accepted != :off)
  }

  // And any time that the worker disputes, whatever excuse it had.
  claim if actual != standing.scheduled() and excuse == :disputed { result?.cause == :unexplained }

  // Added time that's withdrawn earns a cut's premium if it was accepted, and otherwise nothing.
  claim if standing.removal is some(removal) and standing.promised == :off and actual == :off {
    percent_of(result)
      == if standing.accepted == :off { 0 } else { policy.percent(:cut, day - removal.on) }
  }

  // Off the schedule, only what's settled or agreed on a manager earns anything.
  claim if actual != standing.scheduled() and excuse is not :settled(:manager) | :agreed(:manager) {
    percent_of(result) == 0
  }

  claim if actual != standing.scheduled()
      and actual != standing.promised
      and excuse is :settled(:manager) | :agreed(:manager) {
    percent_of(result) == policy.percent(kind_of(standing.promised, actual), 0)
  }

  was = expected(standing, actual)
  if actual == standing.scheduled() {
    if standing.amended_on() is some(on) and was != actual {
      kind = kind_of(was, actual)
      percent = policy.percent(kind, day - on)
      return Verdict { cause: :amendment, kind, notice_days: day - on, percent }
    }

    if standing.posted == standing.promised { return none }
    return Verdict { cause: :request, kind: kind_of(standing.posted, standing.promised) }
  }

  kind = kind_of(standing.scheduled(), actual)
  match excuse {
    :settled(:manager) => on_manager(:settled_on_manager, kind, was, actual, policy)
    :agreed(:manager) => on_manager(:agreed_on_manager, kind, was, actual, policy)
    :settled(:worker) => Verdict { cause: :settled_on_worker, kind }
    :agreed(:worker) => Verdict { cause: :agreed_on_worker, kind }
    :disputed => Verdict { cause: :unexplained, kind }
    _ if was == :off and actual == :off => Verdict { cause: :not_accepted, kind }
    :grace => Verdict { cause: :grace, kind }
    :meal_break => Verdict { cause: :meal_break, kind }
    :nothing => Verdict { cause: :unexplained, kind }
  }
}

spec fn percent_of(verdict: Verdict?) -> Int { verdict?.percent else 0 }

// An agreement differs from payroll's finding only in the name of its cause.
pub proof fn agreeing_pays_as_settling(
  standing: Standing,
  actual: Place,
  by: Initiator,
  day: DayNumber,
  policy: Policy,
) {
  require actual != standing.scheduled()

  spec cause = if by == :manager { Cause.agreed_on_manager } else { Cause.agreed_on_worker }
  claim judge(standing, actual, :settled(by), day, policy) is some(settled)
    and judge(standing, actual, :agreed(by), day, policy) == Verdict { ..settled, cause }
}

// ## What holds for any history

// A minute that the worker last changed themselves earns nothing, unless it's settled or agreed
// that a manager then overruled it. The request leaves every other minute as it was.
pub proof fn a_request_earns_nothing(
  earlier: [Change],
  request: Change,
  target: Target,
  actual: Place,
  excuse: Excuse,
  policy: Policy,
) {
  require request.by == :worker and request.made_on <= target.day
  require excuse is not :settled(:manager) | :agreed(:manager)

  claim if place_in(request.before, target.minute) == place_in(request.after, target.minute) {
    replayed(earlier + [request], target) == replayed(earlier, target)
  } else {
    percent_of(judge(replayed(earlier + [request], target), actual, excuse, target.day, policy))
      == 0
  }
}

// Whatever came before, cancelling a promised minute at short notice pays every tier that applies.
pub proof fn a_late_cancellation_is_paid(
  earlier: [Change],
  cancellation: Change,
  target: Target,
  excuse: Excuse,
  policy: Policy,
) {
  require replayed(earlier, target).promised != :off
  require cancellation.by == :manager and target.deadline < cancellation.made_on <= target.day
  require place_in(cancellation.before, target.minute) != :off
  require place_in(cancellation.after, target.minute) == :off

  claim every tier in policy.tiers {
    if target.day - cancellation.made_on < tier.under_days {
      percent_of(
        judge(replayed(earlier + [cancellation], target), :off, excuse, target.day, policy)
      ) >= tier.cut
    }
  }
}

// So does withdrawing added hours that the worker had accepted.
pub proof fn accepted_hours_are_promised(
  earlier: [Change],
  addition: Change,
  withdrawal: Change,
  target: Target,
  excuse: Excuse,
  policy: Policy,
) {
  require addition.by == :manager and withdrawal.by == :manager
  require target.deadline < addition.made_on <= withdrawal.made_on <= target.day
  require addition.accepted_on is some(day) and day <= target.day
  require place_in(addition.after, target.minute) != :off
  require place_in(withdrawal.before, target.minute) != :off
  require place_in(withdrawal.after, target.minute) == :off

  spec standing = replayed(earlier + [addition] + [withdrawal], target)
  claim every tier in policy.tiers {
    if target.day - withdrawal.made_on < tier.under_days {
      percent_of(judge(standing, :off, excuse, target.day, policy)) >= tier.cut
    }
  }
}

// So does sending the worker somewhere new at short notice, once they've worked there.
pub proof fn a_late_placement_is_paid(
  earlier: [Change],
  amendment: Change,
  target: Target,
  branch_id: Int,
  excuse: Excuse,
  policy: Policy,
) {
  require amendment.by == :manager and target.deadline < amendment.made_on <= target.day
  require place_in(amendment.after, target.minute) == :at(branch_id)
  require replayed(earlier, target).promised != :at(branch_id)
  require replayed(earlier, target).placement?.branch_id != branch_id

  claim every tier in policy.tiers {
    if target.day - amendment.made_on < tier.under_days {
      percent_of(
        judge(replayed(earlier + [amendment], target), :at(branch_id), excuse, target.day, policy)
      ) >= if replayed(earlier, target).promised == :off { tier.added } else { tier.moved }
    }
  }
}

// A worker who wasn't due at a branch when `day` began had no notice before that day. So working
// there pays every tier that applies from then, whatever was posted and withdrawn before or since.
pub proof fn notice_is_never_overstated(
  earlier: [Change],
  day: DayNumber,
  later: [Change],
  target: Target,
  branch_id: Int,
  excuse: Excuse,
  policy: Policy,
) {
  require every change in earlier { change.made_on < day }
  require every change in later { change.made_on >= day }
  require replayed(earlier, target).scheduled() != :at(branch_id)
  require replayed(earlier + later, target).scheduled() == :at(branch_id)
  require replayed(earlier + later, target).promised != :at(branch_id)

  spec standing = replayed(earlier + later, target)
  claim every tier in policy.tiers {
    if target.day - day < tier.under_days {
      percent_of(judge(standing, :at(branch_id), excuse, target.day, policy))
        >= if standing.promised == :off { tier.added } else { tier.moved }
    }
  }

  promise.placement_is_since(earlier, day, later, target, branch_id)
}

// Even days apart, deleting and creating is judged as one edit, unless the minute ends up added or
// moved.
pub proof fn recreating_pays_as_editing(
  earlier: [Change],
  deletion: Change,
  creation: Change,
  amendment: Change,
  later: [Change],
  target: Target,
  actual: Place,
  excuse: Excuse,
  policy: Policy,
) {
  require promise.is_recreation(deletion, creation, amendment, target)

  spec recreated = replayed(earlier + [deletion, creation] + later, target)
  spec edited = replayed(earlier + [amendment] + later, target)
  claim if deletion.made_on == creation.made_on
      or edited.scheduled() == :off
      or edited.scheduled() == edited.promised {
    judge(recreated, actual, excuse, target.day, policy)
      == judge(edited, actual, excuse, target.day, policy)
  }

  promise.recreating_is_editing(earlier, deletion, creation, amendment, later, target)
}
