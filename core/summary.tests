test "every short run in a small tank is summarized exactly, wherever it's cut in two" {
  for ceiling in -1..=2 {
    limits = Limits { floor: -1, ceiling }
    for code in 0..9 * 9 * 9 * 9 {
      changes = List.filled_by(4, digit => code / 9.pow(digit) % 9 - 4)
      for cut in 0..=changes.size { expect_exact(limits, changes[..cut], changes[cut..]) }
    }
  }
}

test "runs of any changes are summarized exactly" (
  a: Int,
  b: Int,
  c: Int,
  first: List<Int>,
  second: List<Int>,
) {
  [floor, level, ceiling] = [a, b, c].sorted() else panic("there are three")
  limits = Limits { floor, ceiling }
  summary = Summary.of(limits, first).then(limits, Summary.of(limits, second))
  before = Outcome { level, spill: 7, shortfall: 9 }
  expect summary.apply(limits, before) == limits.apply_each(before, first + second)
}

fn expect_exact(limits: Limits, first: [Int], second: [Int]) {
  summary = Summary.of(limits, first).then(limits, Summary.of(limits, second))
  for level in limits.floor..=limits.ceiling {
    before = Outcome { level }
    expect summary.apply(limits, before) == limits.apply_each(before, first + second)

    changes = first + second
    levels =
      List.filled_by(changes.size + 1, count => limits.apply_each(before, changes[..count]).level)
    expect summary.furthest_from(limits, before, :low) == levels.min()
    expect summary.furthest_from(limits, before, :high) == levels.max()
  }
}
