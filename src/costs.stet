// Adds up premium minutes by the branch that they count at.
import ./differences { Difference }
import ./pay { PaidDifference }
import ./policy { Kind, Percent }

// Whether the difference earns a premium that counts at the branch. For added hours that were
// accepted and then cut, `promised` is where they were accepted.
pub fn counts_at(difference: Difference, branch_id: Int) -> Bool {
  Difference { places, verdict, .. } = difference
  place = if verdict.kind == :cut { places.promised } else { places.actual }
  verdict.percent > 0 and place == :at(branch_id)
}

// `premium` is in hundredths of a sixtieth of a cent.
pub data Total { kind: Kind, percent: Percent, minutes: Int, premium: Int }

pub fn Total.cents(self) -> Int { @premium.ceil_div(60 * 100) }

fn Total.rank(self) -> (Int, Int) { (Int(@kind), @percent) }

// A row for each kind and percentage, in that order.
pub type Totals { pub readonly rows: List<Total> = [] }

pub fn Totals.new() -> Totals { Totals {} }

fn Totals.add(edit self, new: Total) {
  at = @rows.find_where(row => row.rank() >= new.rank()) else @rows.size
  if edit @rows.get(at) is some(row) and row.rank() == new.rank() {
    row.minutes += new.minutes
    row.premium += new.premium
  } else {
    @rows.insert(at, new)
  }
}

// Adds those of the differences that count at the branch.
pub fn Totals.count(edit self, differences: [PaidDifference], branch_id: Int) {
  for paid in differences {
    if not counts_at(paid.difference, branch_id) { continue }
    Difference { span, verdict, .. } = paid.difference
    @add(Total {
      kind: verdict.kind,
      percent: verdict.percent,
      minutes: span.minutes(),
      premium: paid.premium(),
    })
  }
}
