// Time as the rules see it: whole minutes, and where a worker is during them.

// Counted from the start of 1970, in UTC.
pub type Minute = Int where 0 <= it <= 4_000_000_000

// The minutes from `start` up to `end`, which is left out.
pub data Span { start: Minute, end: Minute } where start <= end

pub fn Span.minutes(self) -> Int { @end - @start }

pub fn Span.has(self, minute: Int) -> Bool { @start <= minute < @end }

pub fn Span.shared_minutes(self, other: Span) -> Minute {
  claim result == range_list(@start, @end).count(minute => other.start <= minute < other.end)

  prove every n in 0..@end - @start + 1 {
    range_list(@start, @start + n).count(minute => other.start <= minute < other.end)
      == max(min(@start + n, other.end) - max(@start, other.start), 0)
  }

  max(min(@end, other.end) - max(@start, other.start), 0)
}

// The minutes between two spans. It's 0 if they touch or overlap.
pub fn Span.gap_to(self, other: Span) -> Int {
  max(max(@start, other.start) - min(@end, other.end), 0)
}

pub const longest_shift = 24 * 60

// Spans with a night's rest between them belong to different shifts.
pub const night_minutes = 8 * 60

pub fn Span.is_near(self, other: Span) -> Bool {
  claim result == (@start - other.end < 480 and other.start - @end < 480)

  @gap_to(other) < night_minutes
}

// Whether the pieces fill the whole, in order, with no gap or overlap, and none is empty.
pub spec fn are_tiles(pieces: [Span], whole: Span) -> Bool {
  if pieces.is_empty() { return whole.start == whole.end }
  pieces[0].start == whole.start
    and pieces[pieces.size - 1].end == whole.end
    and (every piece in pieces { whole.start <= piece.start < piece.end <= whole.end })
    and every at in 1..pieces.size { pieces[at - 1].end == pieces[at].start }
}

// Cuts the span at each of `edges` that's inside it.
pub fn Span.cut_at(self, edges: [Minute]) -> List<Span> {
  claim result.sum(piece => piece.end - piece.start) == @end - @start
  claim are_tiles(result, self)
  claim every piece in result {
    every edge in edges { not piece.start < edge < piece.end }
  }

  var pieces = List<Span>(), start: Minute = @start
  sorted = edges.sorted()
  for at, edge in sorted {
    invariant pieces.sum(piece => piece.end - piece.start) == start - @start
    invariant @start <= start <= @end and are_tiles(pieces, Span { start: @start, end: start })
    invariant every done in sorted[..at] { done <= start or done >= @end }

    if start < edge < @end {
      pieces.push(Span { start, end: edge })
      start = edge
    }
  }

  if start < @end { pieces.push(Span { start, end: @end }) }
  pieces
}

// Where a worker is during a minute.
pub type Place = off | at(Int)

pub fn Place.branch_id(self) -> Int? {
  match self {
    :off => none
    :at(branch_id) => branch_id
  }
}

pub fn place_of(branch_id: Int?) -> Place {
  if branch_id is some(id) { :at(id) } else { :off }
}

// Time at one branch, whether it's scheduled or worked.
pub data Slot { branch_id: Int, span: Span }

pub fn place_in(slot: Slot?, minute: Int) -> Place {
  if slot is some(found) and found.span.has(minute) { :at(found.branch_id) } else { :off }
}

// Whether the two put the worker in different places at some time before `now`.
pub fn differ_before(now: Minute, a: Slot?, b: Slot?) -> Bool {
  claim every minute: Int {
    if not result and minute < now { place_in(a, minute) == place_in(b, minute) }
  }

  part_before(now, a) != part_before(now, b)
}

fn part_before(now: Minute, slot: Slot?) -> Slot? {
  Slot { branch_id, span } = try slot
  if span.start >= now { return none }
  Slot { branch_id, span: Span { start: span.start, end: min(span.end, now) } }
}
