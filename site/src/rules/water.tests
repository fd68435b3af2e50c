expect [0, 89, 90, 180, 359].map(day => season_of(day)) == [:rains, :rains, :flood, :ebb, :dry]

test "the water rises in the rains, stands in the flood, and then falls" {
  year = Year { start: 20, high: 180, low: 40 }
  expect [0, 45, 90, 139, 230, 320].map(day => year.level_on(day)) == [20, 100, 180, 180, 110, 40]
}

test "the water never jumps, even from one year to the next" {
  var before = Year.numbered(0).start
  for days in 0..15 * year_days {
    level = Year.numbered(days / year_days).level_on(days % year_days)
    expect (level - before).abs() <= 5
    before = level
  }
}
