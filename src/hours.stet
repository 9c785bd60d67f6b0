// Slots as they're sent and stored, with timestamps in place of minutes.
import json { Json }
import sql { Row }
import ./calendar
import ./span { Slot }

pub data Hours { branch_id: Int, starts_at: Moment, ends_at: Moment }
pub Hours is Json
pub Hours is Row

pub fn Hours.slot(self) -> Slot {
  Slot { branch_id: @branch_id, span: calendar.span_of(@starts_at, @ends_at) }
}

pub fn of_slot(slot: Slot) -> Hours {
  Hours {
    branch_id: slot.branch_id,
    starts_at: calendar.moment_of(slot.span.start),
    ends_at: calendar.moment_of(slot.span.end),
  }
}

// Fails unless the times are fit for a shift.
pub fn Hours.check_times(self) { _ = calendar.checked_span(@starts_at, @ends_at) }

// A shift's hours before and after a change. A new shift has none before, and a deleted one none
// after.
pub data Move { before: Hours?, after: Hours? }

pub fn Move.branch_ids(self) -> List<Int> {
  [@before, @after].filter_map(hours => hours?.branch_id)
}

// A Move's columns. The database keeps each three all null, or none.
pub data MoveRow {
  old_branch_id: Int?,
  old_starts_at: Moment?,
  old_ends_at: Moment?,
  new_branch_id: Int?,
  new_starts_at: Moment?,
  new_ends_at: Moment?,
}

pub MoveRow is Row

pub fn Move.row(self) -> MoveRow {
  MoveRow {
    old_branch_id: @before?.branch_id,
    old_starts_at: @before?.starts_at,
    old_ends_at: @before?.ends_at,
    new_branch_id: @after?.branch_id,
    new_starts_at: @after?.starts_at,
    new_ends_at: @after?.ends_at,
  }
}

fn joined(branch_id: Int?, starts_at: Moment?, ends_at: Moment?) -> Hours? {
  Hours { branch_id: try branch_id, starts_at: try starts_at, ends_at: try ends_at }
}

pub fn MoveRow.move(self) -> Move {
  Move {
    before: joined(@old_branch_id, @old_starts_at, @old_ends_at),
    after: joined(@new_branch_id, @new_starts_at, @new_ends_at),
  }
}
