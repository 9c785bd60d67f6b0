// Replays the changes to one worker's schedule, to find what they were promised for a minute, and
// who changed that since. Nothing here knows a shift's id, so it makes no difference which shift a
// minute belongs to, or how many shifts it has passed through.
import json { Json }
import sql { Row }
import time { DayNumber }
import ./span { Minute, Place, Slot, Span }

pub type Initiator = manager | worker
pub Initiator is Json
pub Initiator is Row

// A new shift has no `before`, and a deleted one has no `after`.
pub data Change {
  before: Slot?,
  after: Slot?,
  by: Initiator,
  made_on: DayNumber,
  accepted_on: DayNumber? = none,
}

// The minute in question, its day, and the last day on which a change to it had full notice.
pub data Target { minute: Minute, day: DayNumber, deadline: Int }

// A manager put the worker at this branch at short notice.
pub data Placement { branch_id: Int, on: DayNumber }

// A manager took the minute away at short notice. `shift` is what it was part of, until that's
// created again.
pub data Removal { on: DayNumber, shift: Span? }

pub data Standing {
  posted: Place = :off,    // The schedule at the deadline.
  promised: Place = :off,  // The same, with the changes that the worker has asked for since.
  accepted: Place = :off,  // The last placement that the worker accepted.
  placement: Placement? = none,
  removal: Removal? = none,
}

pub fn Standing.scheduled(self) -> Place {
  if @removal is not none { return :off }
  if @placement is some(placement) { :at(placement.branch_id) } else { @promised }
}

// The day on which a manager gave the minute its scheduled place, if that was at short notice.
pub fn Standing.amended_on(self) -> DayNumber? { @removal?.on else @placement?.on }

fn posted_as(place: Place) -> Standing { Standing { posted: place, promised: place } }

fn Standing.after_removal(self, shift: Slot, on: DayNumber, target: Target) -> Standing {
  if not shift.span.has(target.minute) { return self }
  if on <= target.deadline { return posted_as(:off) }
  Standing { ..self, removal: Removal { on, shift: shift.span } }
}

fn Standing.after_placement(self, shift: Slot, change: Change, target: Target) -> Standing {
  on = change.made_on
  if not shift.span.has(target.minute) {
    // The deleted shift is back without this minute, so that's an edit, and it's made now.
    // Otherwise a manager could delete early, and pay less for what they only decide later.
    if @removal?.shift is some(deleted) and deleted.is_near(shift.span) {
      return Standing { ..self, removal: Removal { on, shift: none } }
    }

    return self
  }

  place = Place.at(shift.branch_id)
  if on <= target.deadline { return posted_as(place) }

  is_same_branch = @placement?.branch_id == shift.branch_id
  is_accepted = change.accepted_on is some(day) and day <= target.day
  Standing {
    ..self,
    accepted: if is_accepted { place } else { @accepted },
    placement: if is_same_branch {
      @placement
    } else {
      Placement { branch_id: shift.branch_id, on }
    },
    removal: none,
  }
}

// A request only speaks for the minutes that it alters, so the rest keep their premiums.
fn Standing.after_request(self, change: Change, target: Target) -> Standing {
  place = span.place_in(change.after, target.minute)
  if place == span.place_in(change.before, target.minute) { return self }
  if change.made_on <= target.deadline { return posted_as(place) }
  Standing { posted: @posted, promised: place }
}

pub fn Standing.after(self, change: Change, target: Target) -> Standing {
  // A day that's over is left alone, as its week may be closed.
  if change.made_on > target.day { return self }
  if change.by == :worker { return @after_request(change, target) }

  var next = self
  if change.before is some(shift) { next = next.after_removal(shift, change.made_on, target) }
  if change.after is some(shift) { next = next.after_placement(shift, change, target) }
  next
}

pub spec fn replayed(changes: [Change], target: Target) -> Standing {
  last = changes.last() else return Standing {}
  replayed(changes[..changes.size - 1], target).after(last, target)
}

// `changes` are in the order that they were made.
pub fn standing_of(changes: [Change], target: Target) -> Standing {
  claim result == replayed(changes, target)

  var standing = Standing {}
  for change in changes { standing = standing.after(change, target) }

  standing
}

// ## Deleting a shift and creating it again

// Whether the first two changes do in two steps what the third does in one. They're made on one
// day, or else the deletion is at short notice, and the new shift is near the old one.
pub spec fn is_recreation(
  deletion: Change,
  creation: Change,
  amendment: Change,
  target: Target,
) -> Bool {
  old_shift = amendment.before else return false
  new_shift = amendment.after else return false
  amendment.by == :manager
    and deletion.by == :manager
    and deletion.before == amendment.before
    and deletion.after is none
    and creation == Change { ..amendment, before: none }
    and (deletion.made_on == amendment.made_on
      or (target.deadline < deletion.made_on <= amendment.made_on <= target.day
        and old_shift.span.is_near(new_shift.span)))
}

pub proof fn recreating_is_editing(
  earlier: [Change],
  deletion: Change,
  creation: Change,
  amendment: Change,
  later: [Change],
  target: Target,
) {
  require is_recreation(deletion, creation, amendment, target)
  claim replayed(earlier + [deletion, creation] + later, target)
    == replayed(earlier + [amendment] + later, target)

  if not later.is_empty() {
    recreating_is_editing(earlier, deletion, creation, amendment, later[..later.size - 1], target)
  }
}
