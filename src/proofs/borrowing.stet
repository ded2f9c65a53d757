// Why the second search finds a best pairing with the fewest borrowers.
//
// A pairing gains the most if, and only if, it's tight. A tight pairing meets every stake, so it
// has the full score, less one for each borrower. One that leaves out a stake loses more than all
// of those.
part of matching

spec fn Market.has_shape_of(self, gains: [List<Gain>]) -> Bool {
  @profits.size == gains.size and every row in gains { row.size == @prices.size }
}

spec fn Market.is_pairing_of_gains(self, gains: [List<Gain>], pairing: [Int?]) -> Bool {
  is_pairing(pairing, gains.size, @prices.size) and every row, choice in pairing {
    if choice is some(column) { gains[row][column] > 0 }
  }
}

// No pairing gains more than this.
spec fn Market.bound(self) -> Int { @profits.sum() + @prices.sum() }

// The market passed its check.
spec fn Market.is_evidence_for(self, gains: [List<Gain>]) -> Bool {
  @has_shape_of(gains)
    and @is_pairing_of_gains(gains, @column_of)
    and bounds_gains(gains, @profits, @prices, gains.size)
    and total_gain(gains, @column_of) == @bound()
}

spec fn Market.score_of(self, gain: Int, own: Set<Int>, row: Int, column: Int) -> Int {
  if gain == 0 or gain != @profits[row] + @prices[column] { return 0 }
  stake_score * (stake(@profits[row]) + stake(@prices[column])) - Int(borrows(own, column))
}

spec fn Market.is_score_row(
  self,
  gains: [List<Gain>],
  own_columns: [Set<Int>],
  scores: [List<Gain>],
  row: Int,
) -> Bool {
  every column in 0..@prices.size {
    scores[row][column] == @score_of(gains[row][column], own_columns[row], row, column)
  }
}

spec fn Market.is_score_table(
  self,
  gains: [List<Gain>],
  own_columns: [Set<Int>],
  scores: [List<Gain>],
) -> Bool {
  own_columns.size == gains.size
    and gains.size < stake_score
    and @has_shape_of(scores)
    and every row in 0..gains.size { @is_score_row(gains, own_columns, scores, row) }
}

spec fn stakes(amounts: [Int]) -> [Int] { amounts.map(amount => Int(amount > 0)) }

spec fn Market.full_score(self) -> Int {
  stake_score * (stakes(@profits).sum() + stakes(@prices).sum())
}

// Each row gains just its profit plus its column's price, and every price is paid.
spec fn Market.is_tight(self, gains: [List<Gain>], pairing: [Int?]) -> Bool {
  (every row in 0..gains.size {
    gain_of(gains[row], pairing[row]) == @profits[row] + price_of(@prices, pairing[row])
  }) and prices_paid(@prices, pairing, gains.size) == @prices.sum()
}

proof fn best_is_tight(market: Market, gains: [List<Gain>], pairing: [Int?]) {
  require market.is_evidence_for(gains), is_pairing(pairing, gains.size, market.prices.size)

  claim (total_gain(gains, pairing) == market.bound()) == market.is_tight(gains, pairing)

  slack = range_list(0, gains.size).map(
    row => market.profits[row]
      + price_of(market.prices, pairing[row])
      - gain_of(gains[row], pairing[row])
  )
  prices_are_paid_once(market.prices, pairing, gains.size)
  zero_only_if_all_are(slack)
}

// Amounts that aren't negative only add up to 0 if they're all 0.
pub proof fn zero_only_if_all_are(amounts: [Int]) {
  require every amount in amounts { amount >= 0 }

  claim amounts.sum() >= 0
  claim (amounts.sum() == 0) == every amount in amounts { amount == 0 }
}

// Whether every price is paid only depends on which columns have one.
proof fn paid_in_full_together(prices: [Int], others: [Int], pairing: [Int?], count: Int) {
  require 0 <= count <= pairing.size, is_pairing(pairing, pairing.size, prices.size)
  require others.size == prices.size,
    every column, price in prices {
      price >= 0 and others[column] >= 0 and (price > 0) == (others[column] > 0)
    }

  decreases count

  claim (prices_paid(prices, pairing, count) == prices.sum())
    == (prices_paid(others, pairing, count) == others.sum())

  if count == 0 {
    zero_only_if_all_are(prices)
    zero_only_if_all_are(others)
  } else if pairing[count - 1] is some(column) {
    paid_in_full_together(
      prices.with_item_at(column, 0),
      others.with_item_at(column, 0),
      pairing,
      count - 1,
    )
  } else {
    paid_in_full_together(prices, others, pairing, count - 1)
  }
}

// A best pairing only loses a point for each borrower.
proof fn best_has_full_score(
  market: Market,
  gains: [List<Gain>],
  own_columns: [Set<Int>],
  scores: [List<Gain>],
  pairing: [Int?],
) {
  require market.is_evidence_for(gains), market.is_score_table(gains, own_columns, scores)
  require is_pairing(pairing, gains.size, market.prices.size),
    total_gain(gains, pairing) == market.bound()

  claim total_gain(scores, pairing) + borrower_count(own_columns, pairing) >= market.full_score()

  (row_stakes, column_stakes) = (stakes(market.profits), stakes(market.prices))
  best_is_tight(market, gains, pairing)
  paid_in_full_together(market.prices, column_stakes, pairing, gains.size)
  rows = range_list(0, gains.size)
  met = rows.map(row => row_stakes[row] + price_of(column_stakes, pairing[row]))
  prove met.sum() == row_stakes.sum() + prices_paid(column_stakes, pairing, gains.size)
  sum_scaled(rows, stake_score, row => met[row], row => stake_score * met[row])
  sum_le(
    rows,
    row => stake_score * met[row],
    row => gain_of(scores[row], pairing[row]) + Int(borrows(own_columns[row], pairing[row])),
  )
  prove rows.sum(row => met[row]) == met.sum()
}

// A pairing that's less than a stake from the full score is tight.
proof fn high_score_is_best(
  market: Market,
  gains: [List<Gain>],
  own_columns: [Set<Int>],
  scores: [List<Gain>],
  pairing: [Int?],
) {
  require market.is_evidence_for(gains), market.is_score_table(gains, own_columns, scores)
  require market.is_pairing_of_gains(scores, pairing)
  require total_gain(scores, pairing) > market.full_score() - stake_score

  claim total_gain(gains, pairing) == market.bound()
  claim total_gain(scores, pairing) + borrower_count(own_columns, pairing) == market.full_score()

  (row_stakes, column_stakes) = (stakes(market.profits), stakes(market.prices))
  left_out =
    range_list(0, gains.size).map(row => if pairing[row] is none { row_stakes[row] } else { 0 })
  rows = range_list(0, gains.size)
  met = rows.map(row => row_stakes[row] - left_out[row] + price_of(column_stakes, pairing[row]))
  prove met.sum()
    == row_stakes.sum() - left_out.sum() + prices_paid(column_stakes, pairing, gains.size)
  sum_scaled(
    rows,
    stake_score,
    row => met[row],
    row => gain_of(scores[row], pairing[row]) + Int(borrows(own_columns[row], pairing[row])),
  )
  prove rows.sum(
    row => gain_of(scores[row], pairing[row]) + Int(borrows(own_columns[row], pairing[row]))
  ) == total_gain(scores, pairing) + borrower_count(own_columns, pairing)
  prove rows.sum(row => met[row]) == met.sum()
  prove borrower_count(own_columns, pairing) >= 0
  prices_are_paid_once(column_stakes, pairing, gains.size)
  zero_only_if_all_are(left_out)
  paid_in_full_together(market.prices, column_stakes, pairing, gains.size)
  prove market.is_tight(gains, pairing)
  best_is_tight(market, gains, pairing)
}

proof fn top_score_settles_the_tie(
  market: Market,
  gains: [List<Gain>],
  own_columns: [Set<Int>],
  scores: [List<Gain>],
  rival: [Int?],
) {
  require market.is_evidence_for(gains), market.is_score_table(gains, own_columns, scores)
  require market.is_pairing_of_gains(scores, rival)
  require every other: [Int?] {
    if is_pairing(other, gains.size, market.prices.size) {
      total_gain(scores, other) <= total_gain(scores, rival)
    }
  }

  claim market.is_pairing_of_gains(gains, rival) and total_gain(gains, rival) == market.bound()
  claim every other: [Int?] {
    if is_pairing(other, gains.size, market.prices.size) {
      total_gain(gains, other) <= market.bound()
    }
  } by {
    gain_is_bounded(gains, market.profits, market.prices, other)
  }

  claim every other: [Int?] {
    if is_pairing(other, gains.size, market.prices.size)
        and total_gain(gains, other) == market.bound() {
      borrower_count(own_columns, rival) <= borrower_count(own_columns, other)
    }
  } by {
    // Both score in full but for their borrowers, and the rival's score is no lower.
    best_has_full_score(market, gains, own_columns, scores, other)
  }

  // The first search's pairing loses less than a stake by borrowing, so the rival leaves none out.
  best_has_full_score(market, gains, own_columns, scores, market.column_of)
  high_score_is_best(market, gains, own_columns, scores, rival)
}
