// Pairs the rows of a table with its columns, for the greatest total gain.
//
// The search is the Hungarian method. It also finds evidence that its answer is the best, which a
// small check reads, and it's proved always to pass. graph.min_cost_assignment gives no such
// evidence, and its 32-bit costs can't hold a large contract in cents.
part proofs/matching, proofs/borrowing

// The search adds up three numbers that can each be as large as a gain.
const max_gain = Int.max_value() / 3

pub type Gain = Int where 0 <= it <= max_gain

// Item r of a pairing is row r's column, if it has one. No column may be used twice.
pub spec fn is_pairing(pairing: [Int?], row_count: Int, column_count: Int) -> Bool {
  pairing.size == row_count
    and (every choice in pairing {
      if choice is some(column) { 0 <= column < column_count }
    })
    and every a in 0..row_count {
      every b in 0..a { pairing[a] is none or pairing[a] != pairing[b] }
    }
}

pub spec fn gain_of(row: [Gain], choice: Int?) -> Int {
  if choice is some(column) and 0 <= column < row.size { row[column] } else { 0 }
}

pub spec fn total_gain(gains: [List<Gain>], pairing: [Int?]) -> Int {
  range_list(0, gains.size).sum(row => gain_of(gains[row], pairing[row]))
}

// A row borrows if it takes a column that isn't one of its own.
pub spec fn borrows(own: Set<Int>, choice: Int?) -> Bool {
  choice is some(column) and not own.has(column)
}

pub spec fn borrower_count(own_columns: [Set<Int>], pairing: [Int?]) -> Int {
  range_list(0, pairing.size).sum(row => Int(borrows(own_columns[row], pairing[row])))
}

// Returns each row's column in a pairing with the greatest total gain. A pair whose gain is 0 is
// never chosen, so 0 also stands for a pair that isn't allowed.
pub fn best_pairing(gains: [List<Gain>], column_count: Size) -> List<Int?> {
  require every row in gains { row.size == column_count }

  claim never panics
  claim terminates
  claim is_pairing(result, gains.size, column_count)
  claim every row, choice in result {
    if choice is some(column) { gains[row][column] > 0 }
  }

  claim every other: [Int?] {
    if is_pairing(other, gains.size, column_count) {
      total_gain(gains, other) <= total_gain(gains, result)
    }
  }

  market = checked_market(gains, column_count)
  prove every other: [Int?] {
    if is_pairing(other, gains.size, column_count) {
      total_gain(gains, other) <= market.profits.sum() + market.prices.sum()
    }
  } by {
    gain_is_bounded(gains, market.profits, market.prices, other)
  }

  market.column_of
}

// Of the pairings with the greatest total gain, returns one in which the fewest rows borrow.
//
// It searches twice. One search could weigh gains and borrowing together, but only in 128 bits,
// which is slower. The second search reuses the table, so that it needs no more memory.
pub fn best_pairing_that_borrows_least(
  take gains: List<List<Gain>>,
  column_count: Size,
  own_columns: [Set<Int>],
) -> List<Int?> {
  require own_columns.size == gains.size, every row in gains { row.size == column_count }

  claim never panics
  claim terminates
  claim is_pairing(result, own_columns.size, column_count)
  claim every row, choice in result {
    if choice is some(column) { (old gains)[row][column] > 0 }
  }

  claim every other: [Int?] {
    if is_pairing(other, own_columns.size, column_count) {
      total_gain(old gains, other) <= total_gain(old gains, result)
    }
  }

  claim every other: [Int?] {
    if is_pairing(other, own_columns.size, column_count)
        and total_gain(old gains, other) == total_gain(old gains, result) {
      borrower_count(own_columns, result) <= borrower_count(own_columns, other)
    }
  }

  spec original = gains
  market = checked_market(gains, column_count)
  scores = market.score_ties(gains, own_columns)
  rival = best_pairing(scores, column_count)
  proof top_score_settles_the_tie(market, original, own_columns, scores, rival)

  // The second search only replaces the first one's pairing to borrow less.
  if count_borrowers(own_columns, rival) < count_borrowers(own_columns, market.column_of) {
    rival
  } else {
    market.column_of
  }
}

// This is more than a table has rows, so it outweighs all of their borrowing.
const stake_score = 1 << 57

// A row with a profit has a stake, and so has a column with a price.
fn stake(amount: Int) -> Int { Int(amount > 0) }

// Turns the gains into scores. A pairing gains as much as the market's if each pair gains just its
// row's profit plus its column's price, and no row or column with a stake is left out. So only such
// a pair has a score, which counts its stakes, and is one less if it borrows.
fn Market.score_ties(
  self,
  take gains: List<List<Gain>>,
  own_columns: [Set<Int>],
) -> List<List<Gain>> {
  proved require @has_shape_of(gains), own_columns.size == gains.size
  proved require every profit in @profits { profit >= 0 }

  claim @is_score_table(old gains, own_columns, result)

  var scores = gains
  for row, profit in @profits {
    scores[row] = List.filled_by(@prices.size, column => {
      (gain, price) = (scores[row][column], @prices[column])
      if gain == 0 or gain - profit != price { return 0 }
      stake_score * (stake(profit) + stake(price)) - Int(not own_columns[row].has(column))
    })
  }

  scores
}

fn count_borrowers(own_columns: [Set<Int>], pairing: [Int?]) -> Int {
  proved require own_columns.size == pairing.size

  claim result == borrower_count(own_columns, pairing)

  var count = 0
  for row, choice in pairing {
    if choice is some(column) and not own_columns[row].has(column) { count += 1 }
  }

  count
}

// A pairing, with the evidence for it. Each column has a price, and each row's profit is the most
// that it could gain after paying for a column.
data Market { column_of: List<Int?>, row_of: List<Int?>, profits: List<Int>, prices: List<Int> }

fn checked_market(gains: [List<Gain>], column_count: Size) -> Market {
  proved require every row in gains { row.size == column_count }

  claim result.prices.size == column_count and result.is_evidence_for(gains)

  market = solve(gains, column_count)
  if not is_certified(gains, column_count, market) { panic("the pairing failed its check") }
  market
}

fn solve(gains: [List<Gain>], column_count: Size) -> Market {
  proved require every row in gains { row.size == column_count }

  claim result.prices.size == column_count and result.is_solved(gains)

  var market = Market {
    column_of: List.filled(gains.size, none),
    row_of: List.filled(column_count, none),
    profits: List.filled(gains.size, 0),
    prices: List.filled(column_count, 0),
  }

  // Any order finds a best pairing, but fewer rows are displaced if the highest bidders come first.
  top_gains = gains.map(row => row.max() else 0)
  rows = List.filled_by(gains.size, row => row).sorted_by(row => -top_gains[row])

  for at, row in rows {
    // The market is stable between rows, and every row that was added stays content.
    invariant market.prices.size == column_count and market.is_stable(gains, none)
    invariant every done in 0..at { market.is_content(gains, rows[done]) }
    invariant every later in at..rows.size { market.column_of[rows[later]] is none }

    market.add_row(gains, row)
  }

  market
}

// How much gain is given up so that `row` can take a column.
data Bid {
  loss: Int,
  row: Int,
  is_settled: Bool = false,
  // How many bids were settled before this one.
  turn: ProofOnly<Int> = proof_only(0),
}

// The search for a chain. It has the best bid for each column, and the best chain so far ends with
// `last.row` taking `last_column`.
data Search { new_row: Int, bids: List<Bid>, last: Bid, last_column: Int? = none }

// Fits one more row into the best pairing. It may take a column from another row, which takes
// another in turn, until one finds a free column or goes without.
fn Market.add_row(edit self, gains: [List<Gain>], new_row: Int) {
  proved require @is_stable(gains, none), 0 <= new_row < gains.size, @column_of[new_row] is none

  claim @is_stable(gains, none) and @prices.size == (old @prices).size
  claim @is_content(gains, new_row) and @keeps_content(old self, gains)
  claim @admits_only(old self, new_row)

  @profits[new_row] = best_profit(gains[new_row], @prices)
  search = @find_chain(gains, new_row)
  spec searched = self
  @raise_prices(search.bids, new_row, search.last.loss)
  proof raising_opens_the_chain(searched, self, gains, search)
  @shift_chain(search, proof_only(gains))
}

fn best_profit(row: [Gain], prices: [Int]) -> Int {
  proved require row.size == prices.size, every price in prices { price >= 0 }

  claim 0 <= result <= max_gain
  claim every column, gain in row { gain <= result + prices[column] }

  var profit = 0
  for column, gain in row { profit = max(profit, gain - prices[column]) }
  profit
}

// Finds the chain that gives up the least, by Dijkstra's algorithm.
fn Market.find_chain(self, gains: [List<Gain>], new_row: Int) -> Search {
  proved require @is_ready_for(gains, new_row)

  claim result.new_row == new_row and result.is_finished(self, gains)

  going_without = Bid { loss: @profits[new_row], row: new_row }
  var search = Search {
    new_row,
    bids: List.filled(@prices.size, going_without),
    last: going_without,
  }

  var row = new_row, loss_so_far = 0
  loop {
    invariant search.is_sound(self, gains, loss_so_far)
    invariant search.has_reached(self, row) and search.loss_to(self, row) == loss_so_far
    invariant search.has_all_bids(self, gains, row)
    decreases search.bids.size - search.settled_count()

    nearest = search.add_bids(self, gains, row, loss_so_far) else return search
    spec before = search
    search.bids[nearest] = Bid {
      ..search.bids[nearest],
      is_settled: true,
      turn: proof_only(search.settled_count()),
    }

    proof settling_is_sound(before, search, self, gains, nearest)
    row = @row_of[nearest] else panic("a free column would have ended the chain")
    loss_so_far = search.bids[nearest].loss
  }
}

// Has `row` bid for each column that isn't settled. Returns the nearest of those columns, if a
// chain through it could still be the best.
fn Search.add_bids(
  edit self,
  market: Market,
  gains: [List<Gain>],
  row: Int,
  loss_so_far: Int,
) -> Int? {
  proved require market.is_ready_for(gains, @new_row), @is_sound(market, gains, loss_so_far)
  proved require @has_reached(market, row), @loss_to(market, row) == loss_so_far
  proved require @has_all_bids(market, gains, row)

  claim @new_row == old @new_row
  claim @is_sound(market, gains, loss_so_far) and @has_all_bids(market, gains, none)
  claim if result is some(column) {
    @is_nearest(column)
  } else {
    @has_no_open_bid_under(@last.loss)
  }

  spec start = self
  going_without = loss_so_far + market.profits[row]
  if going_without < @last.loss {
    @last = Bid { loss: going_without, row }
    @last_column = none
  }

  var nearest = 0, nearest_loss = @last.loss
  for column, gain in gains[row] {
    invariant @improves_on(start) and @last.loss <= going_without
    invariant @has_sound_end(market, gains, loss_so_far)
    invariant @has_sound_bids(market, gains, loss_so_far)
    invariant every done in 0..column {
      @bids[done].loss <= going_without + market.prices[done] - gains[row][done]
        and (@bids[done].is_settled or nearest_loss <= @bids[done].loss)
    }

    invariant nearest_loss >= @last.loss
      or (0 <= nearest < column
        and not @bids[nearest].is_settled
        and @bids[nearest].loss == nearest_loss)

    edit bid = @bids[column]
    if bid.is_settled { continue }
    loss = going_without + market.prices[column] - gain
    if loss < bid.loss { bid = Bid { loss, row } }
    if loss < @last.loss and market.row_of[column] is none {
      @last = bid
      @last_column = column
    }

    if bid.loss < nearest_loss {
      nearest = column
      nearest_loss = bid.loss
    }
  }

  if nearest_loss < @last.loss { nearest } else { none }
}

// Raises the price of each contested column, until no row loses by moving along the best chain.
fn Market.raise_prices(edit self, bids: [Bid], new_row: Int, chain_loss: Int) {
  proved require @is_matched(),
    bids.size == @prices.size,
    0 <= new_row < @profits.size,
    @column_of[new_row] is none
  proved require 0 <= chain_loss <= max_gain, @is_in_range()
  proved require every column, bid in bids {
    if bid.is_settled { 0 <= bid.loss <= chain_loss and @row_of[column] is not none }
  }

  claim @is_raised(old self, bids, new_row, chain_loss, bids.size)

  spec start = self
  @profits[new_row] -= chain_loss
  for column, bid in bids {
    invariant @is_raised(start, bids, new_row, chain_loss, column)

    if not bid.is_settled { continue }
    holder = @row_of[column] else panic("only a column that's held is settled")
    @prices[column] += chain_loss - bid.loss
    @profits[holder] -= chain_loss - bid.loss
  }
}

// Works back from the chain's end, and gives each column that's vacated to the row that bid for it.
fn Market.shift_chain(edit self, search: Search, gains: ProofOnly<[List<Gain>]>) {
  proved require @is_ready_for(gains, search.new_row), search.has_open_chain(self, gains)

  claim @is_stable(gains, none) and @admits_only(old self, search.new_row)
  claim @profits == old @profits and @prices == old @prices

  spec start = self
  var row = search.last.row, column = search.last_column
  loop {
    invariant search.has_reached(start, row) and @admits_only(start, search.new_row)
    invariant start.is_fair_choice(gains, row, column) and @is_matched_except(column)
    invariant every other, choice in @column_of {
      start.is_fair_choice(gains, other, choice) or (other == search.new_row and choice is none)
    }

    invariant every other in 0..gains.size {
      if search.has_reached(start, other)
          and search.turn_of(start, other) <= search.turn_of(start, row) {
        @column_of[other] == start.column_of[other]
      }
    }

    decreases search.turn_of(start, row)

    if column is some(taken) { @row_of[taken] = row }
    vacated = replace(edit @column_of[row], column) else return
    row = search.bids[vacated].row
    column = vacated
  }
}

// Checks that the pairing is one, and that it gains all the profits and prices together.
fn is_certified(gains: [List<Gain>], column_count: Size, market: Market) -> Bool {
  require every row in gains { row.size == column_count }

  claim if result {
    is_pairing(market.column_of, gains.size, column_count)
      and (every row, choice in market.column_of {
        if choice is some(column) { gains[row][column] > 0 }
      })
      and market.profits.size == gains.size
      and market.prices.size == column_count
      and bounds_gains(gains, market.profits, market.prices, gains.size)
      and total_gain(gains, market.column_of) == market.profits.sum() + market.prices.sum()
  }

  claim if market.prices.size == column_count and market.is_solved(gains) { result }

  proof if market.is_stable(gains, none) { stable_market_gains_it_all(market, gains) }
  Market { column_of, row_of, profits, prices } = market
  if column_of.size != gains.size or profits.size != gains.size { return false }
  if row_of.size != column_count or prices.size != column_count { return false }
  if prices.any(price => price < 0) { return false }

  var gained: i128 = 0
  for row, profit in profits {
    invariant bounds_gains(gains, profits, prices, row)
    invariant every done in 0..row {
      if column_of[done] is some(column) {
        0 <= column < column_count and gains[done][column] > 0 and row_of[column] == done
      }
    }

    if profit < 0 { return false }
    for column, gain in gains[row] {
      if gain - profit > prices[column] { return false }
    }

    column = column_of[row] else continue
    if not (0 <= column < column_count) { return false }
    if gains[row][column] == 0 or row_of[column] != row { return false }
    gained += gains[row][column]
  }

  gained == profits.sum(profit => i128(profit)) + prices.sum(price => i128(price))
}
