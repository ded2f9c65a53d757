// Pairs the rows of a table with its columns, for the greatest total gain.
//
// The search is the Hungarian method, and isn't proved. It also finds evidence that its answer is
// the best, which a small proved check reads. graph.min_cost_assignment gives no such evidence, and
// its 32-bit costs can't hold a large contract in cents.

pub type Gain = Int where it >= 0

// Item r of a pairing is row r's column, if it has one. No column may be used twice.
pub spec fn is_pairing(pairing: [Int?], row_count: Int, column_count: Int) -> Bool {
  pairing.size == row_count
    and (every choice in pairing {
      if choice is some(column) { 0 <= column < column_count }
    })
    and every a in 0..row_count {
      every b in 0..a { pairing[a] is none or pairing[a] != pairing[b] }
    }
}

pub spec fn gain_of(row: [Gain], choice: Int?) -> Int {
  if choice is some(column) and 0 <= column < row.size { row[column] } else { 0 }
}

pub spec fn total_gain(gains: [List<Gain>], pairing: [Int?]) -> Int {
  range_list(0, gains.size).sum(row => gain_of(gains[row], pairing[row]))
}

// Returns each row's column in a pairing with the greatest total gain. A pair whose gain is 0 is
// never chosen, so 0 also stands for a pair that isn't allowed.
pub fn best_pairing(gains: [List<Gain>], column_count: Size) -> List<Int?> {
  require every row in gains { row.size == column_count }

  claim is_pairing(result, gains.size, column_count)
  claim every row, choice in result {
    if choice is some(column) { gains[row][column] > 0 }
  }

  claim every other: [Int?] {
    if is_pairing(other, gains.size, column_count) {
      total_gain(gains, other) <= total_gain(gains, result)
    }
  }

  market = solve(gains, column_count)
  if not is_certified(gains, column_count, market) { panic("the pairing failed its check") }
  prove every other: [Int?] {
    if is_pairing(other, gains.size, column_count) {
      total_gain(gains, other) <= market.profits.sum() + market.prices.sum()
    }
  } by {
    gain_is_bounded(gains, market.profits, market.prices, other)
  }

  market.column_of
}

// A pairing, with the evidence for it. Each column has a price, and each row's profit is the most
// that it could gain after paying for a column.
data Market { column_of: List<Int?>, row_of: List<Int?>, profits: List<Int>, prices: List<Int> }

fn solve(gains: [List<Gain>], column_count: Size) -> Market {
  var market = Market {
    column_of: List.filled(gains.size, none),
    row_of: List.filled(column_count, none),
    profits: List.filled(gains.size, 0),
    prices: List.filled(column_count, 0),
  }

  // Any order finds a best pairing, but fewer rows are displaced if the highest bidders come first.
  top_gains = gains.map(row => row.max() else 0)
  rows = List.filled_by(gains.size, row => row).sorted_by(row => -top_gains[row])
  for row in rows { market.add_row(gains, row) }
  market
}

// How much gain is given up so that `row` can take a column.
data Bid { loss: Int, row: Int, is_settled: Bool = false }

// The search for a chain. It has the best bid for each column, and the best chain so far ends with
// `last.row` taking `last_column`.
data Search { bids: List<Bid>, last: Bid, last_column: Int? = none }

// Fits one more row into the best pairing. It may take a column from another row, which takes
// another in turn, until one finds a free column or goes without.
fn Market.add_row(edit self, gains: [List<Gain>], new_row: Int) {
  @profits[new_row] = best_profit(gains[new_row], @prices)
  search = @find_chain(gains, new_row)
  @raise_prices(search.bids, new_row, search.last.loss)
  @shift_chain(search)
}

fn best_profit(row: [Gain], prices: [Int]) -> Int {
  var profit = 0
  for column, gain in row { profit = max(profit, gain - prices[column]) }
  profit
}

// Finds the chain that gives up the least, by Dijkstra's algorithm.
fn Market.find_chain(self, gains: [List<Gain>], new_row: Int) -> Search {
  going_without = Bid { loss: @profits[new_row], row: new_row }
  var search = Search { bids: List.filled(@prices.size, going_without), last: going_without }
  var row = new_row, loss_so_far = 0
  loop {
    nearest = search.add_bids(self, gains, row, loss_so_far) else return search
    search.bids[nearest].is_settled = true
    row = @row_of[nearest] else panic("a free column would have ended the chain")
    loss_so_far = search.bids[nearest].loss
  }
}

// Has `row` bid for each column that isn't settled. Returns the nearest of those columns, if a
// chain through it could still be the best.
fn Search.add_bids(
  edit self,
  market: Market,
  gains: [List<Gain>],
  row: Int,
  loss_so_far: Int,
) -> Int? {
  going_without = loss_so_far + market.profits[row]
  if going_without < @last.loss {
    @last = Bid { loss: going_without, row }
    @last_column = none
  }

  var nearest = 0, nearest_loss = @last.loss
  for column, gain in gains[row] {
    edit bid = @bids[column]
    if bid.is_settled { continue }
    loss = going_without + market.prices[column] - gain
    if loss < bid.loss { bid = Bid { loss, row } }
    if loss < @last.loss and market.row_of[column] is none {
      @last = bid
      @last_column = column
    }

    if bid.loss < nearest_loss {
      nearest = column
      nearest_loss = bid.loss
    }
  }

  if nearest_loss < @last.loss { nearest } else { none }
}

// Raises the price of each contested column, until no row loses by moving along the best chain.
fn Market.raise_prices(edit self, bids: [Bid], new_row: Int, chain_loss: Int) {
  @profits[new_row] -= chain_loss
  for column, bid in bids {
    if not bid.is_settled { continue }
    holder = @row_of[column] else panic("only a column that's held is settled")
    @prices[column] += chain_loss - bid.loss
    @profits[holder] -= chain_loss - bid.loss
  }
}

// Works back from the chain's end, and gives each column that's vacated to the row that bid for it.
fn Market.shift_chain(edit self, search: Search) {
  var row = search.last.row, column = search.last_column
  loop {
    if column is some(taken) { @row_of[taken] = row }
    vacated = replace(edit @column_of[row], column) else return
    row = search.bids[vacated].row
    column = vacated
  }
}

// No pair gains more than its row's profit plus its column's price, and none of those is negative.
spec fn bounds_gains(gains: [List<Gain>], profits: [Int], prices: [Int], row_count: Int) -> Bool {
  (every price in prices { price >= 0 }) and every row in 0..row_count {
    profits[row] >= 0
      and every column in 0..prices.size { gains[row][column] <= profits[row] + prices[column] }
  }
}

// Checks that the pairing is one, and that it gains all the profits and prices together.
fn is_certified(gains: [List<Gain>], column_count: Size, market: Market) -> Bool {
  require every row in gains { row.size == column_count }

  claim if result {
    is_pairing(market.column_of, gains.size, column_count)
      and (every row, choice in market.column_of {
        if choice is some(column) { gains[row][column] > 0 }
      })
      and market.profits.size == gains.size
      and market.prices.size == column_count
      and bounds_gains(gains, market.profits, market.prices, gains.size)
      and total_gain(gains, market.column_of) == market.profits.sum() + market.prices.sum()
  }

  Market { column_of, row_of, profits, prices } = market
  if column_of.size != gains.size or profits.size != gains.size { return false }
  if prices.size != column_count or prices.any(price => price < 0) { return false }

  var gained: i128 = 0
  for row, profit in profits {
    invariant bounds_gains(gains, profits, prices, row)
    invariant every done in 0..row {
      if column_of[done] is some(column) {
        0 <= column < column_count
          and column < row_of.size
          and gains[done][column] > 0
          and row_of[column] == done
      }
    }

    if profit < 0 { return false }
    for column, gain in gains[row] {
      if gain > profit + prices[column] { return false }
    }

    column = column_of[row] else continue
    if gains[row][column] == 0 or row_of[column] != row { return false }
    gained += gains[row][column]
  }

  gained == profits.sum(profit => i128(profit)) + prices.sum(price => i128(price))
}

spec fn price_of(prices: [Int], choice: Int?) -> Int {
  if choice is some(column) and 0 <= column < prices.size { prices[column] } else { 0 }
}

// A pairing pays each column's price at most once.
proof fn prices_are_paid_once(prices: [Int], pairing: [Int?], count: Int) {
  require 0 <= count <= pairing.size, is_pairing(pairing, pairing.size, prices.size)
  require every price in prices { price >= 0 }
  decreases count

  claim range_list(0, count).sum(row => price_of(prices, pairing[row])) <= prices.sum()

  if count > 0 {
    rest = if pairing[count - 1] is some(column) { prices.with_item_at(column, 0) } else { prices }
    prices_are_paid_once(rest, pairing, count - 1)
  }
}

// No pairing gains more than all the profits and prices together.
proof fn gain_is_bounded(gains: [List<Gain>], profits: [Int], prices: [Int], pairing: [Int?]) {
  require profits.size == gains.size, every row in gains { row.size == prices.size }
  require bounds_gains(gains, profits, prices, gains.size),
    is_pairing(pairing, gains.size, prices.size)

  claim total_gain(gains, pairing) <= profits.sum() + prices.sum()

  // Each row gains at most its profit plus the price of its column.
  sum_le(
    range_list(0, gains.size),
    row => gain_of(gains[row], pairing[row]),
    row => profits[row] + price_of(prices, pairing[row]),
  )
  prices_are_paid_once(prices, pairing, gains.size)
}
