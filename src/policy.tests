expect [14, 13, 7, 6, 2, 1, 0].map(days => standard().percent(:cut, days))
  == [0, 20, 20, 50, 50, 100, 100]

expect Kind.all.map(kind => standard().percent(kind, 3)) == [25, 50, 25]
expect standard().full_notice_days() == 14

expect [kind_of(:off, :at(1)), kind_of(:at(1), :off), kind_of(:at(1), :at(2))] == Kind.all

test "a policy with no tiers pays nothing" {
  policy = Policy { ..standard(), tiers: [] }
  expect policy.full_notice_days() == 0 and policy.percent(:cut, 0) == 0
}
