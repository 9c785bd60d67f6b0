// The chain's policy: what a changed minute earns, by how much notice the worker had.
import json { Json }
import ./span { Place }

// A share of the worker's wage, which is paid on top of any wage for the minute.
pub type Percent = Int where 0 <= it <= 1000

pub type NoticeDays = Int where 1 <= it <= 365

pub const most_tolerated_minutes = 240
pub type ToleratedMinutes = Int where 0 <= it <= most_tolerated_minutes

// How a minute differs. `moved` is to another branch. A shift that moves to other hours has some
// minutes cut, and some added.
pub type Kind = added | cut | moved
pub Kind is Json

pub fn kind_of(was: Place, now: Place) -> Kind {
  if was == :off { :added } else if now == :off { :cut } else { :moved }
}

// What's paid when a worker had less than `under_days` calendar days of notice.
pub data Tier { under_days: NoticeDays, added: Percent, cut: Percent, moved: Percent }

pub fn Tier.percent(self, kind: Kind) -> Percent {
  match kind {
    :added => @added
    :cut => @cut
    :moved => @moved
  }
}

pub type Tiers = List<Tier> where it.size <= 20

pub data Policy {
  tiers: Tiers,
  grace_minutes: ToleratedMinutes,  // Clocked time may be this far from the schedule.
  break_minutes: ToleratedMinutes,  // A worker may clock out for this long during a shift.
}

pub Policy is Json { is_saved = true }

// In force until the admin sets another. Changing these figures would reprice the past.
pub fn standard() -> Policy {
  Policy {
    tiers: [
      Tier { under_days: 14, added: 10, cut: 20, moved: 10 },
      Tier { under_days: 7, added: 25, cut: 50, moved: 25 },
      Tier { under_days: 2, added: 50, cut: 100, moved: 50 },
    ],
    grace_minutes: 5,
    break_minutes: 35,
  }
}

// A change with at least this much notice is simply part of the posted schedule.
pub fn Policy.full_notice_days(self) -> Int {
  claim every tier in @tiers { tier.under_days <= result }
  claim result == 0 or any tier in @tiers { tier.under_days == result }

  @tiers.map(tier => tier.under_days).max() else 0
}

// The best of the tiers that apply, so that shorter notice never pays less.
pub fn Policy.percent(self, kind: Kind, notice_days: Int) -> Percent {
  claim every tier in @tiers {
    if notice_days < tier.under_days { tier.percent(kind) <= result }
  }

  claim result == 0 or any tier in @tiers {
    notice_days < tier.under_days and tier.percent(kind) == result
  }

  var best: Percent = 0
  for tier in @tiers {
    if notice_days < tier.under_days { best = max(best, tier.percent(kind)) }
  }

  best
}

pub proof fn waiting_never_saves_money(policy: Policy, kind: Kind, shorter: Int, longer: Int) {
  require shorter <= longer
  claim policy.percent(kind, shorter) >= policy.percent(kind, longer)
}
