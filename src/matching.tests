import random

// Tries every way to pair the rows with the columns that aren't taken.
fn most_gain(gains: [List<Gain>], taken: List<Int>) -> i128 {
  row = gains.first() else return 0
  var best = most_gain(gains[1..], taken)
  for column, gain in row {
    if not taken.has(column) {
      best = max(best, gain + most_gain(gains[1..], taken + [column]))
    }
  }

  best
}

test "a row gives up its favorite column if that gains more in all" {
  expect best_pairing([[10, 9], [8, 0]], 2) == [1, 0]
}

test "a row goes without if two small gains are less than one large one" {
  expect best_pairing([[3, 0], [10, 3]], 2) == [none, 0]
}

test "a pair that gains nothing is left out" {
  expect best_pairing([[0, 0]], 2) == [none]
  expect best_pairing([[]], 0) == [none]
  expect best_pairing([], 3).is_empty()
}

test "the gain is the most that any pairing has" {
  // Small gains make many ties, and the largest don't fit in 32 bits.
  limit = each(2, 5, 1000, 1 << 54, max_gain)
  var rng = random.new(1)
  for _ in 0..300 {
    column_count = rng.below(7)
    gains =
      List.filled_by(rng.below(7), _ => List.filled_by(column_count, _ => Gain(rng.below(limit))))
    var gained: i128 = 0
    for row, choice in best_pairing(gains, column_count) {
      if choice is some(column) { gained += gains[row][column] }
    }

    expect gained == most_gain(gains, [])
  }
}

// Tries every pairing, for the most gain and then the fewest borrowers, whose count it negates.
fn best_outcome(gains: [List<Gain>], own_columns: [Set<Int>], taken: List<Int>) -> (i128, Int) {
  row = gains.first() else return (0, 0)
  var best = best_outcome(gains[1..], own_columns[1..], taken)
  for column, gain in row {
    if taken.has(column) { continue }
    rest = best_outcome(gains[1..], own_columns[1..], taken + [column])
    outcome = (rest.0 + gain, rest.1 - Int(not own_columns[0].has(column)))
    if outcome > best { best = outcome }
  }

  best
}

test "rows keep their own columns, unless borrowing gains more" {
  own_columns = [Set.of([1]), Set.of([0])]
  gain = each(5, max_gain - 1)
  expect best_pairing_that_borrows_least([[gain, gain], [gain, gain]], 2, own_columns) == [1, 0]
  expect best_pairing_that_borrows_least([[gain + 1, gain], [gain, gain]], 2, own_columns) == [0, 1]
}

test "a row that goes without borrows nothing" {
  expect best_pairing_that_borrows_least([[1, 0], [2, 1]], 2, [Set(), Set()]) == [none, 0]
}

test "of the pairings that gain the most, none has fewer borrowers" {
  // Gains that differ by little make many ties, however large they are.
  (least, spread) = (each(0, max_gain - 4), each(2, 3, 5))
  var rng = random.new(2), improved = 0
  for _ in 0..600 {
    column_count = rng.below(7)
    gains = List.filled_by(
      rng.below(7),
      _ => List.filled_by(column_count, _ => Gain(least * rng.below(2) + rng.below(spread))),
    )
    own_columns = gains.map(_ => Set.of(List.filled_by(rng.below(5), _ => rng.below(6))))
    pairing = best_pairing_that_borrows_least(gains, column_count, own_columns)

    var gained: i128 = 0, borrowers = 0, taken = Set<Int>()
    for row, choice in pairing {
      column = choice else continue
      expect gains[row][column] > 0 and not taken.has(column)
      taken.add(column)
      gained += gains[row][column]
      borrowers += Int(not own_columns[row].has(column))
    }

    expect (gained, -borrowers) == best_outcome(gains, own_columns, [])
    first = best_pairing(gains, column_count)
    if pairing != first {
      expect borrowers < count_borrowers(own_columns, first)
      improved += 1
    }
  }

  // The tables would show little if the first search seldom borrowed more than it had to.
  expect improved >= 20
}

test "the check rejects a worse pairing, a shared column and false evidence" {
  gains: List<List<Gain>> = [[5], [7]]
  best = Market { column_of: [none, 0], row_of: [1], profits: [0, 2], prices: [5] }
  worse = Market { ..best, column_of: [0, none], row_of: [0] }
  expect is_certified(gains, 1, best)
  expect not is_certified(gains, 1, worse)
  expect not is_certified(gains, 1, Market { ..worse, profits: [0, 0] })
  expect not is_certified(gains, 1, Market { ..best, column_of: [0, 0], profits: [5, 2] })
}

test "the check rejects evidence that's out of range, and doesn't panic" {
  best = Market { column_of: [none, 0], row_of: [1], profits: [0, 2], prices: [5] }
  broken = each(
    Market { ..best, column_of: [none] },
    Market { ..best, column_of: [none, -1] },
    Market { ..best, column_of: [none, 1] },
    Market { ..best, row_of: [] },
    Market { ..best, profits: [-1, 2], prices: [6] },
    Market { ..best, profits: [6, 8], prices: [-1] },
    Market { ..best, profits: [0, Int.max_value()] },
  )
  expect not is_certified([[5], [7]], 1, broken)
}
