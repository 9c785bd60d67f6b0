// Replays the changes to one worker's schedule, to find what they were promised for a minute, and
// who changed that since. Nothing here knows a shift's id, so it makes no difference which shift a
// minute belongs to, or how many shifts it has passed through.
import json { Json }
import sql { Row }
import time { DayNumber }
import ./span { Minute, Place, Slot, Span }

pub type Initiator = manager | worker
pub Initiator is Json
pub Initiator is Row

// A new shift has no `before`, and a deleted one has no `after`.
pub data Change {
  before: Slot?,
  after: Slot?,
  by: Initiator,
  made_in: Minute,
  made_on: DayNumber,  // The day of that minute.
  accepted_on: DayNumber? = none,
}

// The minute in question, its day, and the last day on which a change to it had full notice.
pub data Target { minute: Int, day: DayNumber, deadline: Int }

// A manager put the worker at this branch at short notice. It outlasts a removal only for the rest
// of that day, so that a deletion and a creation can be one edit.
pub data Placement { branch_id: Int, on: DayNumber }

// Shifts that are off the schedule, latest first. A List can be full, so the proofs couldn't take
// it that a replay returns.
pub type Shelf = empty | holds(Span, Frozen<Shelf>)

// Takes out the latest shift that `new` overlaps.
fn Shelf.without(self, new: Span) -> Shelf {
  :holds(shift, rest) = self else return :empty
  if new.shared_minutes(shift) > 0 {
    rest.value
  } else {
    :holds(shift, Frozen.of(rest.without(new)))
  }
}

// Whether `new` could as well be one of these as `deleted`: it's as close to that one, and has no
// more of the deleted hours than that one had.
fn Shelf.accounts_for(self, new: Span, deleted: Span) -> Bool {
  :holds(shift, rest) = self else return false
  (new.gap_to(shift) <= new.gap_to(deleted)
      and new.shared_minutes(deleted) <= shift.shared_minutes(deleted))
    or rest.accounts_for(new, deleted)
}

// A manager took the minute away at short notice. `shift` is what it was part of, until that's
// created again. `others` have been taken off since, and aren't back. That includes one that's
// being edited, as an edit takes its shift off and then puts it back.
pub data Removal { on: DayNumber, shift: Span?, others: Shelf = :empty }

fn Removal.after_other_removal(self, other: Span) -> Removal {
  if @shift is none { return self }
  Removal { ..self, others: :holds(other, Frozen.of(@others)) }
}

fn Removal.after_other_placement(self, new: Span, on: DayNumber) -> Removal {
  deleted = @shift else return self

  // The deleted shift is back without this minute, so that's an edit, and it's made now. Otherwise
  // a manager could delete early, and pay less for what they only decide later.
  if deleted.is_near(new) and not @others.accounts_for(new, deleted) {
    return Removal { on, shift: none }
  }

  Removal { ..self, others: @others.without(new) }
}

pub data Standing {
  posted: Place = :off,    // The schedule at the deadline.
  promised: Place = :off,  // The same, with the changes that the worker has asked for since.
  accepted: Place = :off,  // The last placement that the worker accepted.
  placement: Placement? = none,
  removal: Removal? = none,
}

pub fn Standing.scheduled(self) -> Place {
  if @removal is not none { return :off }
  if @placement is some(placement) { :at(placement.branch_id) } else { @promised }
}

// The day on which a manager gave the minute its scheduled place, if that was at short notice.
pub fn Standing.amended_on(self) -> DayNumber? { @removal?.on else @placement?.on }

fn posted_as(place: Place) -> Standing { Standing { posted: place, promised: place } }

// A minute that has been off since an earlier day has lost the notice that it had.
fn Standing.as_of(take self, day: DayNumber) -> Standing {
  if @removal is some(removal) and removal.on < day { return Standing { ..self, placement: none } }
  self
}

fn Standing.after_removal(take self, shift: Slot, on: DayNumber, target: Target) -> Standing {
  if not shift.span.has(target.minute) {
    removal = @removal else return self
    return Standing { ..self, removal: removal.after_other_removal(shift.span) }
  }

  if on <= target.deadline { return posted_as(:off) }
  Standing { ..self, removal: Removal { on, shift: shift.span } }
}

fn Standing.after_placement(take self, shift: Slot, change: Change, target: Target) -> Standing {
  on = change.made_on
  if not shift.span.has(target.minute) {
    removal = @removal else return self
    return Standing { ..self, removal: removal.after_other_placement(shift.span, on) }
  }

  place = Place.at(shift.branch_id)
  if on <= target.deadline { return posted_as(place) }

  is_same_branch = @placement?.branch_id == shift.branch_id
  is_accepted = change.accepted_on is some(day) and day <= target.day
  Standing {
    ..self,
    accepted: if is_accepted { place } else { @accepted },
    placement: if is_same_branch {
      @placement
    } else {
      Placement { branch_id: shift.branch_id, on }
    },
    removal: none,
  }
}

// A request only speaks for the minutes that it alters, so the rest keep their premiums.
fn Standing.after_request(take self, change: Change, target: Target) -> Standing {
  place = span.place_in(change.after, target.minute)
  if place == span.place_in(change.before, target.minute) { return self }
  if change.made_on <= target.deadline { return posted_as(place) }
  Standing { posted: @posted, promised: place }
}

pub fn Standing.after(take self, change: Change, target: Target) -> Standing {
  // The schedule follows each change that's made to it in time.
  spec was = span.place_in(change.before, target.minute)
  spec now = span.place_in(change.after, target.minute)
  claim if change.made_on <= target.day and (was == :off or was == @scheduled()) {
    result.scheduled() == if now == was { @scheduled() } else { now }
  }

  // A day that's over is left alone, as its week may be closed.
  if change.made_on > target.day { return self }
  if change.by == :worker { return @after_request(change, target) }

  var next = @as_of(change.made_on)
  if change.before is some(shift) { next = next.after_removal(shift, change.made_on, target) }
  if change.after is some(shift) { next = next.after_placement(shift, change, target) }
  next
}

pub spec fn replayed(changes: [Change], target: Target) -> Standing {
  last = changes.last() else return Standing {}
  replayed(changes[..changes.size - 1], target).after(last, target)
}

// `changes` are in the order that they were made.
pub fn standing_of(changes: [Change], target: Target) -> Standing {
  claim result == replayed(changes, target)

  var standing = Standing {}
  for change in changes { standing = standing.after(change, target) }

  standing
}

// Two minutes that no shift has ever told apart have the same standing.
pub proof fn standing_is_shared(changes: [Change], a: Target, b: Target) {
  require a.day == b.day and a.deadline == b.deadline
  require every change in changes {
    span.place_in(change.before, a.minute) == span.place_in(change.before, b.minute)
      and span.place_in(change.after, a.minute) == span.place_in(change.after, b.minute)
  }

  claim replayed(changes, a) == replayed(changes, b)

  if not changes.is_empty() { standing_is_shared(changes[..changes.size - 1], a, b) }
}

// ## The day from which a placement's notice counts

proof fn removal_is_before(earlier: [Change], day: DayNumber, target: Target) {
  require every change in earlier { change.made_on < day }
  claim if replayed(earlier, target).removal is some(removal) { removal.on < day }

  if not earlier.is_empty() { removal_is_before(earlier[..earlier.size - 1], day, target) }
}

// If the worker wasn't due at a branch when `day` began, only a later change can send them there.
pub proof fn placement_is_since(
  earlier: [Change],
  day: DayNumber,
  later: [Change],
  target: Target,
  branch_id: Int,
) {
  require every change in earlier { change.made_on < day }
  require every change in later { change.made_on >= day }
  require replayed(earlier, target).scheduled() != :at(branch_id)

  spec standing = replayed(earlier + later, target)
  claim if standing.as_of(day).placement is some(placement) and placement.branch_id == branch_id {
    placement.on >= day
  }

  if later.is_empty() {
    removal_is_before(earlier, day, target)
  } else {
    placement_is_since(earlier, day, later[..later.size - 1], target, branch_id)
  }
}

// However often a minute is taken off and put back on one day, it keeps the notice that it had.
pub proof fn notice_lasts_the_day(
  earlier: [Change],
  day: DayNumber,
  edits: [Change],
  target: Target,
) {
  require target.deadline < day
  require replayed(earlier, target).scheduled() != :off
  require replayed(earlier, target).amended_on() is not none
  require every edited in edits {
    edited.by == :manager
      and edited.made_on == day
      and [:off, replayed(earlier, target).scheduled()].has(
        span.place_in(edited.after, target.minute)
      )
  }

  spec standing = replayed(earlier + edits, target)
  claim if standing.scheduled() != :off {
    standing.amended_on() == replayed(earlier, target).amended_on()
  }

  claim standing.as_of(day).placement == replayed(earlier, target).placement

  if not edits.is_empty() {
    notice_lasts_the_day(earlier, day, edits[..edits.size - 1], target)
  }
}

// ## Deleting a shift and creating it again

// Whether the first two changes do in two steps what the third does in one. They're made on one
// day, or else the deletion is at short notice, and the new shift is near the old one.
pub spec fn is_recreation(
  deletion: Change,
  creation: Change,
  amendment: Change,
  target: Target,
) -> Bool {
  old_shift = amendment.before else return false
  new_shift = amendment.after else return false
  amendment.by == :manager
    and deletion.by == :manager
    and deletion.before == amendment.before
    and deletion.after is none
    and creation == Change { ..amendment, before: none }
    and (deletion.made_on == amendment.made_on
      or (target.deadline < deletion.made_on <= amendment.made_on <= target.day
        and old_shift.span.is_near(new_shift.span)))
}

// Whether the minute had been added or moved, and the two steps leave it off overnight, without
// then moving it to another branch.
spec fn loses_notice(standing: Standing, deletion: Change, creation: Change, minute: Int) -> Bool {
  placement = standing.placement else return false
  deletion.made_on < creation.made_on
    and span.place_in(deletion.before, minute) != :off
    and [:off, Place.at(placement.branch_id)].has(span.place_in(creation.after, minute))
}

// Whether the two agree on everything but the notice of an added or moved minute.
pub spec fn are_alike(a: Standing, b: Standing) -> Bool {
  a.scheduled() == b.scheduled() and a == Standing { ..b, placement: a.placement }
}

pub proof fn recreating_is_editing(
  earlier: [Change],
  deletion: Change,
  creation: Change,
  amendment: Change,
  later: [Change],
  target: Target,
) {
  require is_recreation(deletion, creation, amendment, target)

  spec recreated = replayed(earlier + [deletion, creation] + later, target)
  spec edited = replayed(earlier + [amendment] + later, target)
  claim are_alike(recreated, edited)
  claim recreated == edited
    or loses_notice(replayed(earlier, target), deletion, creation, target.minute)

  if not later.is_empty() {
    recreating_is_editing(earlier, deletion, creation, amendment, later[..later.size - 1], target)
  }
}

// A minute that's deleted and comes back is left as if its shift had been edited to `rest`, which
// doesn't have it, and back, on the same two days.
pub proof fn recreating_is_editing_away_and_back(
  earlier: [Change],
  deletion: Change,
  creation: Change,
  rest: Slot,
  later: [Change],
  target: Target,
) {
  require deletion.by == :manager and deletion.after is none
  require creation.by == :manager and creation.before is none and creation.made_on <= target.day
  require span.place_in(deletion.before, target.minute) != :off
  require span.place_in(creation.after, target.minute) != :off
  require not rest.span.has(target.minute)

  spec edits = [Change { ..deletion, after: rest }, Change { ..creation, before: rest }]
  claim replayed(earlier + [deletion, creation] + later, target)
    == replayed(earlier + edits + later, target)

  if not later.is_empty() {
    recreating_is_editing_away_and_back(
      earlier,
      deletion,
      creation,
      rest,
      later[..later.size - 1],
      target,
    )
  }
}

// ## Editing another shift

// Whether a manager edits a shift that doesn't have the minute. It keeps some of its own hours, and
// takes no more than it had of any shift that the minute was taken from.
spec fn is_edit_elsewhere(edited: Change, earlier: [Change], minute: Int) -> Bool {
  was = edited.before?.span else return false
  now = edited.after?.span else return false
  edited.by == :manager
    and not was.has(minute)
    and not now.has(minute)
    and now.shared_minutes(was) > 0
    and every change in earlier {
      if change.before is some(shift) and shift.span.has(minute) {
        now.shared_minutes(shift.span) <= was.shared_minutes(shift.span)
      }
    }
}

proof fn deleted_shift_had_the_minute(changes: [Change], target: Target) {
  claim if replayed(changes, target).removal?.shift is some(deleted) {
    deleted.has(target.minute) and any change in changes { change.before?.span == deleted }
  }

  if not changes.is_empty() {
    deleted_shift_had_the_minute(changes[..changes.size - 1], target)
  }
}

// However near it is, such an edit makes no difference to a cut, then or later.
pub proof fn another_shift_leaves_a_cut_alone(
  earlier: [Change],
  edited: Change,
  later: [Change],
  target: Target,
) {
  require is_edit_elsewhere(edited, earlier, target.minute)
  claim are_alike(replayed(earlier + [edited] + later, target), replayed(earlier + later, target))

  if later.is_empty() {
    deleted_shift_had_the_minute(earlier, target)
  } else {
    another_shift_leaves_a_cut_alone(earlier, edited, later[..later.size - 1], target)
  }
}
