// Matches worked stretches to the shifts that were promised. It goes by time alone, so it follows a
// shift that was split, moved to another branch, or deleted and created again. A match explains a
// week, and no pay depends on one.
import ./differences { Day, History }
import ./span { Slot, Span }

// Each unbroken run of promised time at one branch, in order.
pub fn promised_shifts(history: History, days: [Day]) -> List<Slot> {
  var shifts = List<Slot>()
  pieces = days.flat_map(day => history.pieces_of(day))
  for run in pieces.chunks_by(piece => piece.standing.promised) {
    branch_id = run[0].standing.promised.branch_id() else continue
    shifts.push(Slot {
      branch_id,
      span: Span { start: run[0].span.start, end: run[run.size - 1].span.end },
    })
  }

  shifts
}

// The shifts that a stretch was worked for: those that it overlaps, or else the nearest, unless
// that's a night away.
pub fn shifts_for(stretch: Span, promised: [Slot]) -> List<Slot> {
  claim every shift in promised {
    if shift.span.shared_minutes(stretch) > 0 { result.has(shift) }
  }

  claim every shift in result { promised.has(shift) and shift.span.is_near(stretch) }
  claim result.is_empty() == not promised.any(shift => shift.span.is_near(stretch))

  overlapping = promised.filter(shift => shift.span.shared_minutes(stretch) > 0)
  if not overlapping.is_empty() { return overlapping }

  nearest = promised.min_by(shift => shift.span.gap_to(stretch)) else return []
  if nearest.span.is_near(stretch) { [nearest] } else { [] }
}
