import random

// Tries every way to pair the rows with the columns that aren't taken.
fn most_gain(gains: [List<Gain>], taken: List<Int>) -> i128 {
  row = gains.first() else return 0
  var best = most_gain(gains[1..], taken)
  for column, gain in row {
    if not taken.has(column) {
      best = max(best, gain + most_gain(gains[1..], taken + [column]))
    }
  }

  best
}

test "a row gives up its favorite column if that gains more in all" {
  expect best_pairing([[10, 9], [8, 0]], 2) == [1, 0]
}

test "a row goes without if two small gains are less than one large one" {
  expect best_pairing([[3, 0], [10, 3]], 2) == [none, 0]
}

test "a pair that gains nothing is left out" {
  expect best_pairing([[0, 0]], 2) == [none]
  expect best_pairing([[]], 0) == [none]
  expect best_pairing([], 3).is_empty()
}

test "the gain is the most that any pairing has" {
  // Small gains make many ties, and the largest don't fit in 32 bits.
  limit = each(2, 5, 1000, 1 << 54, max_gain)
  var rng = random.new(1)
  for _ in 0..300 {
    column_count = rng.below(7)
    gains =
      List.filled_by(rng.below(7), _ => List.filled_by(column_count, _ => Gain(rng.below(limit))))
    var gained: i128 = 0
    for row, choice in best_pairing(gains, column_count) {
      if choice is some(column) { gained += gains[row][column] }
    }

    expect gained == most_gain(gains, [])
  }
}

test "the check rejects a worse pairing, a shared column and false evidence" {
  gains: List<List<Gain>> = [[5], [7]]
  best = Market { column_of: [none, 0], row_of: [1], profits: [0, 2], prices: [5] }
  worse = Market { ..best, column_of: [0, none], row_of: [0] }
  expect is_certified(gains, 1, best)
  expect not is_certified(gains, 1, worse)
  expect not is_certified(gains, 1, Market { ..worse, profits: [0, 0] })
  expect not is_certified(gains, 1, Market { ..best, column_of: [0, 0], profits: [5, 2] })
}

test "the check rejects evidence that's out of range, and doesn't panic" {
  best = Market { column_of: [none, 0], row_of: [1], profits: [0, 2], prices: [5] }
  broken = each(
    Market { ..best, column_of: [none] },
    Market { ..best, column_of: [none, -1] },
    Market { ..best, column_of: [none, 1] },
    Market { ..best, row_of: [] },
    Market { ..best, profits: [-1, 2], prices: [6] },
    Market { ..best, profits: [6, 8], prices: [-1] },
    Market { ..best, profits: [0, Int.max_value()] },
  )
  expect not is_certified([[5], [7]], 1, broken)
}
