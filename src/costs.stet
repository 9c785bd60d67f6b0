// Adds up premium minutes by the branch that they count at.
import ./differences { Day, Difference, History }
import ./minutes { actual_at, is_true_of_its_minutes, percent_at, standing_at }
import ./pay { PaidDifference }
import ./policy { Kind, Percent }
import ./span { Place }

// Whether the difference earns a premium that counts at the branch. For added hours that were
// accepted and then cut, `promised` is where they were accepted.
pub fn counts_at(difference: Difference, branch_id: Int) -> Bool {
  Difference { places, verdict, .. } = difference
  place = if verdict.kind == :cut { places.promised } else { places.actual }
  verdict.percent > 0 and place == :at(branch_id)
}

// Where the minute was worked, or else where it was promised, or else where it was accepted.
spec fn charged_to(history: History, day: Day, minute: Int) -> Place {
  (standing, actual) = (standing_at(history, day, minute), actual_at(history, day, minute))
  if actual != :off { return actual }
  if standing.promised != :off { standing.promised } else { standing.accepted }
}

// No premium is left without a branch, or counted at two.
pub proof fn a_premium_has_one_branch(
  history: History,
  day: Day,
  difference: Difference,
  minute: Int,
  branch_id: Int,
) {
  require is_true_of_its_minutes(history, day, difference) and difference.span.has(minute)

  spec earns = percent_at(history, day, minute) > 0
  claim if earns { charged_to(history, day, minute) != :off }
  claim counts_at(difference, branch_id)
    == (earns and charged_to(history, day, minute) == :at(branch_id))
}

// `premium` is in hundredths of a sixtieth of a cent.
pub data Total { kind: Kind, percent: Percent, minutes: Int, premium: Int }

pub fn Total.cents(self) -> Int {
  claim 0 <= result * 6000 - @premium < 6000

  @premium.ceil_div(60 * 100)
}

fn Total.rank(self) -> (Int, Int) { (Int(@kind), @percent) }

spec fn comes_before(a: Total, b: Total) -> Bool {
  if a.kind == b.kind { a.percent < b.percent } else { a.kind == :added or b.kind == :moved }
}

pub type Totals { pub readonly rows: List<Total> = [] }
  // There's one row at most for each kind and percentage, in that order.
  claim every later in 0..@rows.size {
    every earlier in 0..later { comes_before(@rows[earlier], @rows[later]) }
  }

pub fn Totals.new() -> Totals { Totals {} }

spec fn minutes_in(rows: [Total], kind: Kind, percent: Int) -> Int {
  rows.sum(row => if row.kind == kind and row.percent == percent { row.minutes } else { 0 })
}

spec fn premium_in(rows: [Total], kind: Kind, percent: Int) -> Int {
  rows.sum(row => if row.kind == kind and row.percent == percent { row.premium } else { 0 })
}

fn Totals.add(edit self, new: Total) {
  at = @rows.find_where(row => row.rank() >= new.rank()) else @rows.size
  if edit @rows.get(at) is some(row) and row.rank() == new.rank() {
    row.minutes += new.minutes
    row.premium += new.premium
  } else {
    @rows.insert(at, new)
  }
}

// How many of the difference's minutes belong in the branch's row for this kind and percentage.
spec fn share_of(difference: Difference, branch_id: Int, kind: Kind, percent: Int) -> Int {
  Difference { span, verdict, .. } = difference
  is_its_row = verdict.kind == kind and verdict.percent == percent
  if is_its_row and counts_at(difference, branch_id) { span.end - span.start } else { 0 }
}

// Adds those of the differences that count at the branch.
pub fn Totals.count(edit self, differences: [PaidDifference], branch_id: Int) {
  // Each row gains just its own minutes, each at its own wage.
  claim every kind: Kind {
    every percent: Int {
      minutes_in(@rows, kind, percent) - minutes_in(old @rows, kind, percent)
          == differences.sum(paid => share_of(paid.difference, branch_id, kind, percent))
        and premium_in(@rows, kind, percent) - premium_in(old @rows, kind, percent)
          == differences.sum(paid => {
            share_of(paid.difference, branch_id, kind, percent) * percent * paid.hourly_cents
          })
    }
  }

  for paid in differences {
    if not counts_at(paid.difference, branch_id) { continue }
    Difference { span, verdict, .. } = paid.difference
    @add(Total {
      kind: verdict.kind,
      percent: verdict.percent,
      minutes: span.minutes(),
      premium: paid.premium(),
    })
  }
}
