// Why the search always passes its check, and why a pairing that passes is the best.
//
// The market is stable between rows. A finished search gives prices at which no row loses by moving
// along its chain, so the market is stable again once they have moved.
part of matching

// `column_of` and `row_of` agree, and a column that nobody holds is free of charge. Nobody holds
// the `vacated` column, whatever `row_of` says.
spec fn Market.is_matched_except(self, vacated: Int?) -> Bool {
  @column_of.size == @profits.size
    and @row_of.size == @prices.size
    and (every row, choice in @column_of {
      if choice is some(column) {
        0 <= column < @row_of.size and @row_of[column] == row and vacated != column
      }
    })
    and every column, holder in @row_of {
      vacated == column
        or if holder is some(row) {
          0 <= row < @column_of.size and @column_of[row] == column
        } else {
          @prices[column] == 0
        }
    }
}

spec fn Market.is_matched(self) -> Bool { @is_matched_except(none) }

spec fn Market.is_in_range(self) -> Bool {
  (every profit in @profits { 0 <= profit <= max_gain })
    and every price in @prices { 0 <= price <= max_gain }
}

// No column would leave the row more than its profit.
spec fn Market.is_content(self, gains: [List<Gain>], row: Int) -> Bool {
  every column in 0..@prices.size { gains[row][column] <= @profits[row] + @prices[column] }
}

// The choice leaves the row exactly its profit.
spec fn Market.is_fair_choice(self, gains: [List<Gain>], row: Int, choice: Int?) -> Bool {
  column = choice else return @profits[row] == 0
  0 <= column < @prices.size
    and gains[row][column] > 0
    and gains[row][column] == @profits[row] + @prices[column]
    and @is_content(gains, row)
}

// Each row has made a fair choice, apart from one that may be `waiting` to be added.
spec fn Market.is_stable(self, gains: [List<Gain>], waiting: Int?) -> Bool {
  @profits.size == gains.size
    and (every row in gains { row.size == @prices.size })
    and @is_matched()
    and @is_in_range()
    and every row, choice in @column_of {
      @is_fair_choice(gains, row, choice) or (waiting == row and choice is none)
    }
}

spec fn Market.is_ready_for(self, gains: [List<Gain>], new_row: Int) -> Bool {
  @is_stable(gains, new_row)
    and 0 <= new_row < gains.size
    and @column_of[new_row] is none
    and @is_content(gains, new_row)
}

spec fn Market.is_solved(self, gains: [List<Gain>]) -> Bool {
  @is_stable(gains, none) and every row in 0..gains.size { @is_content(gains, row) }
}

spec fn Market.keeps_content(self, before: Market, gains: [List<Gain>]) -> Bool {
  every row in 0..gains.size {
    if before.is_content(gains, row) { @is_content(gains, row) }
  }
}

// No other row that went without has gained a column.
spec fn Market.admits_only(self, before: Market, new_row: Int) -> Bool {
  every row, choice in before.column_of {
    if choice is none and row != new_row { @column_of[row] is none }
  }
}

// The row is the new one, or holds a column whose bid is settled.
spec fn Search.has_reached(self, market: Market, row: Int) -> Bool {
  0 <= row < market.column_of.size
    and if market.column_of[row] is some(column) {
      @bids[column].is_settled
    } else {
      row == @new_row
    }
}

// What a chain gives up before it gets to the row.
spec fn Search.loss_to(self, market: Market, row: Int) -> Int {
  if market.column_of[row] is some(column) { @bids[column].loss } else { 0 }
}

// When the row was reached. This falls on the way back along a chain, so a chain has no cycle.
spec fn Search.turn_of(self, market: Market, row: Int) -> Int {
  if market.column_of[row] is some(column) { @bids[column].turn + 1 } else { 0 }
}

spec fn Search.settled_count(self) -> Int { @bids.count(bid => bid.is_settled) }

// The bid's loss is that of a chain which ends with its row making this choice.
spec fn Search.is_real_bid(
  self,
  market: Market,
  gains: [List<Gain>],
  bid: Bid,
  choice: Int?,
) -> Bool {
  if not @has_reached(market, bid.row) { return false }
  going_without = @loss_to(market, bid.row) + market.profits[bid.row]
  column = choice else return bid.loss == going_without
  gains[bid.row][column] > 0
    and bid.loss == going_without + market.prices[column] - gains[bid.row][column]
}

spec fn Search.ends_on_free_column(self, market: Market) -> Bool {
  column = @last_column else return true
  0 <= column < market.row_of.size and market.row_of[column] is none
}

spec fn Search.has_sound_end(self, market: Market, gains: [List<Gain>], loss_so_far: Int) -> Bool {
  0 <= loss_so_far <= @last.loss <= max_gain
    and @ends_on_free_column(market)
    and @is_real_bid(market, gains, @last, @last_column)
}

// The bids up to `loss_so_far` are settled. Each bid that matters is real, and is for a held
// column.
spec fn Search.has_sound_bids(self, market: Market, gains: [List<Gain>], loss_so_far: Int) -> Bool {
  every column, bid in @bids {
    (if bid.is_settled { 0 <= bid.loss <= loss_so_far } else { loss_so_far <= bid.loss })
      and if bid.is_settled or bid.loss < @last.loss {
        market.row_of[column] is not none and @is_real_bid(market, gains, bid, column)
      } else {
        true
      }
  }
}

spec fn Search.has_no_cycle(self, market: Market) -> Bool {
  every bid in @bids {
    if bid.is_settled {
      @has_reached(market, bid.row)
        and 0 <= @turn_of(market, bid.row) <= bid.turn < @settled_count()
    }
  }
}

spec fn Search.is_sound(self, market: Market, gains: [List<Gain>], loss_so_far: Int) -> Bool {
  @bids.size == market.prices.size
    and @has_sound_end(market, gains, loss_so_far)
    and @has_sound_bids(market, gains, loss_so_far)
    and @has_no_cycle(market)
}

// Each row that was reached has made its bids, apart from the one that's `next`.
spec fn Search.has_all_bids(self, market: Market, gains: [List<Gain>], next: Int?) -> Bool {
  every row in 0..gains.size {
    if @has_reached(market, row) and next != row { @has_bids_of(market, gains, row) }
  }
}

spec fn Search.has_bids_of(self, market: Market, gains: [List<Gain>], row: Int) -> Bool {
  going_without = @loss_to(market, row) + market.profits[row]
  @last.loss <= going_without and every column, bid in @bids {
    bid.loss <= going_without + market.prices[column] - gains[row][column]
  }
}

// Losses have only fallen, and the settled bids are as they were.
spec fn Search.improves_on(self, before: Search) -> Bool {
  @new_row == before.new_row
    and @last.loss <= before.last.loss
    and @bids.size == before.bids.size
    and every column, bid in @bids {
      bid.is_settled == before.bids[column].is_settled
        and bid.loss <= before.bids[column].loss
        and (not bid.is_settled or identical(bid, before.bids[column]))
    }
}

spec fn Search.has_no_open_bid_under(self, loss: Int) -> Bool {
  every bid in @bids { bid.is_settled or loss <= bid.loss }
}

spec fn Search.is_nearest(self, column: Int) -> Bool {
  0 <= column < @bids.size
    and not @bids[column].is_settled
    and @bids[column].loss < @last.loss
    and @has_no_open_bid_under(@bids[column].loss)
}

spec fn Search.is_finished(self, market: Market, gains: [List<Gain>]) -> Bool {
  @is_sound(market, gains, @last.loss) and @has_all_bids(market, gains, none)
}

// Every move along the best chain is a fair choice.
spec fn Search.has_open_chain(self, market: Market, gains: [List<Gain>]) -> Bool {
  @bids.size == market.prices.size
    and @has_no_cycle(market)
    and @ends_on_free_column(market)
    and @has_reached(market, @last.row)
    and market.is_fair_choice(gains, @last.row, @last_column)
    and every column, bid in @bids {
      if bid.is_settled { market.is_fair_choice(gains, bid.row, column) }
    }
}

spec fn price_rise(bid: Bid, chain_loss: Int) -> Int {
  if bid.is_settled { chain_loss - bid.loss } else { 0 }
}

// The first `count` columns have had their rise, at their holders' expense.
spec fn Market.is_raised(
  self,
  before: Market,
  bids: [Bid],
  new_row: Int,
  chain_loss: Int,
  count: Int,
) -> Bool {
  @column_of == before.column_of
    and @row_of == before.row_of
    and @prices.size == before.prices.size
    and @profits.size == before.profits.size
    and (every column, price in @prices {
      price - before.prices[column]
        == if column < count { price_rise(bids[column], chain_loss) } else { 0 }
    })
    and every row, profit in @profits {
      before.profits[row] - profit
        == if before.column_of[row] is some(column) and column < count {
          price_rise(bids[column], chain_loss)
        } else if row == new_row {
          chain_loss
        } else {
          0
        }
    }
}

proof fn settling_is_sound(
  before: Search,
  after: Search,
  market: Market,
  gains: [List<Gain>],
  nearest: Int,
) {
  require market.is_ready_for(gains, before.new_row), before.is_nearest(nearest)
  require before.is_sound(market, gains, before.bids[nearest].loss),
    before.has_all_bids(market, gains, none)
  require after.new_row == before.new_row,
    identical(after.last, before.last),
    after.last_column == before.last_column
  require after.bids.size == before.bids.size,
    identical(after.bids, before.bids.with_item_at(nearest, after.bids[nearest]))
  require after.bids[nearest].is_settled, after.bids[nearest].turn == before.settled_count()
  require after.bids[nearest].loss == before.bids[nearest].loss,
    after.bids[nearest].row == before.bids[nearest].row

  claim after.is_sound(market, gains, before.bids[nearest].loss)
  claim after.has_all_bids(market, gains, market.row_of[nearest])
}

proof fn raising_opens_the_chain(
  before: Market,
  after: Market,
  gains: [List<Gain>],
  search: Search,
) {
  require before.is_ready_for(gains, search.new_row), search.is_finished(before, gains)
  require after.is_raised(before, search.bids, search.new_row, search.last.loss, search.bids.size)

  claim after.keeps_content(before, gains)
  claim after.is_ready_for(gains, search.new_row)
  claim search.has_open_chain(after, gains)

  // Only the rows that the search reached give up any profit.
  prove every row in 0..gains.size {
    before.profits[row] - after.profits[row]
      == if search.has_reached(before, row) {
        search.last.loss - search.loss_to(before, row)
      } else {
        0
      }
  }
}

// No pair gains more than its row's profit plus its column's price, and none of those is negative.
spec fn bounds_gains(gains: [List<Gain>], profits: [Int], prices: [Int], row_count: Int) -> Bool {
  (every price in prices { price >= 0 }) and every row in 0..row_count {
    profits[row] >= 0
      and every column in 0..prices.size { gains[row][column] <= profits[row] + prices[column] }
  }
}

spec fn price_of(prices: [Int], choice: Int?) -> Int {
  if choice is some(column) and 0 <= column < prices.size { prices[column] } else { 0 }
}

// What the first `count` rows pay for their columns.
spec fn prices_paid(prices: [Int], pairing: [Int?], count: Int) -> Int {
  range_list(0, count).sum(row => price_of(prices, pairing[row]))
}

// A pairing pays each column's price at most once.
proof fn prices_are_paid_once(prices: [Int], pairing: [Int?], count: Int) {
  require 0 <= count <= pairing.size, is_pairing(pairing, pairing.size, prices.size)
  require every price in prices { price >= 0 }
  decreases count

  claim prices_paid(prices, pairing, count) <= prices.sum()

  if count > 0 {
    rest = if pairing[count - 1] is some(column) { prices.with_item_at(column, 0) } else { prices }
    prices_are_paid_once(rest, pairing, count - 1)
  }
}

// No pairing gains more than all the profits and prices together.
proof fn gain_is_bounded(gains: [List<Gain>], profits: [Int], prices: [Int], pairing: [Int?]) {
  require profits.size == gains.size, every row in gains { row.size == prices.size }
  require bounds_gains(gains, profits, prices, gains.size),
    is_pairing(pairing, gains.size, prices.size)

  claim total_gain(gains, pairing) <= profits.sum() + prices.sum()

  // Each row gains at most its profit plus the price of its column.
  sum_le(
    range_list(0, gains.size),
    row => gain_of(gains[row], pairing[row]),
    row => profits[row] + price_of(prices, pairing[row]),
  )
  prices_are_paid_once(prices, pairing, gains.size)
}

// If every column that has a price is held, the holders pay all the prices.
proof fn prices_are_all_paid(prices: [Int], pairing: [Int?], holders: [Int?], count: Int) {
  require 0 <= count <= pairing.size,
    is_pairing(pairing, pairing.size, prices.size),
    holders.size == prices.size
  require every column, price in prices {
    price == 0 or (holders[column] is some(row) and 0 <= row < count and pairing[row] == column)
  }

  decreases count

  claim prices_paid(prices, pairing, count) == prices.sum()

  if count > 0 {
    rest = if pairing[count - 1] is some(column) { prices.with_item_at(column, 0) } else { prices }
    prices_are_all_paid(rest, pairing, holders, count - 1)
  }
}

proof fn stable_market_gains_it_all(market: Market, gains: [List<Gain>]) {
  require market.is_stable(gains, none)

  claim total_gain(gains, market.column_of) == market.profits.sum() + market.prices.sum()

  sum_same(
    range_list(0, gains.size),
    row => gain_of(gains[row], market.column_of[row]),
    row => market.profits[row] + price_of(market.prices, market.column_of[row]),
  )
  prices_are_all_paid(market.prices, market.column_of, market.row_of, gains.size)
}
