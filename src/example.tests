// Helpers for the tests of the rules. They're all about day 100, and count hours from its start.
import time { DayNumber }
import ./differences { Day }
import ./policy
import ./promise { Change }
import ./span { Minute, Slot, Span }

pub const today: DayNumber = 100
pub const north = 1
pub const south = 2

pub fn at(hour: Int, minute: Int = 0) -> Minute { today * 1440 + hour * 60 + minute }

pub fn hours(start: Int, end: Int, branch_id: Int = north) -> Slot {
  Slot { branch_id, span: Span { start: at(start), end: at(end) } }
}

pub fn amended(notice_days: Int, before: Slot?, after: Slot?) -> Change {
  made_on = today - notice_days
  Change { before, after, by: :manager, made_in: made_on * 1440, made_on }
}

pub fn requested(notice_days: Int, before: Slot?, after: Slot?) -> Change {
  Change { ..amended(notice_days, before, after), by: :worker }
}

pub fn posted(shift: Slot) -> Change { amended(20, none, shift) }

pub fn accepted(change: Change) -> Change { Change { ..change, accepted_on: change.made_on } }

pub fn whole_day() -> Day {
  Day { number: today, span: Span { start: at(0), end: at(24) }, policy: policy.standard() }
}
