// Gives each row of a square table its own column, so that the chosen weights add up to the most.
//
// This is Bertsekas's auction. Each row has a price, and a column that would profit more from
// another row takes it, which raises that row's price.

// `columns` has a column for each of `count` rows, and none twice.
pub spec fn is_matching(columns: [Size], count: Int) -> Bool {
  columns.size == count
    and every column in columns { column < count }
    and columns.all_distinct(column => column)
}

pub spec fn is_square(weights: [List<u8>]) -> Bool {
  every row in weights { row.size == weights.size }
}

// The weights that are chosen in the first `count` rows.
pub spec fn total(weights: [List<u8>], columns: [Size], count: Int) -> Int {
  if count <= 0 { return 0 }
  total(weights, columns, count - 1) + weight_at(weights, count - 1, columns.get(count - 1) else 0)
}

pub spec fn weight_at(weights: [List<u8>], row: Int, column: Int) -> Int {
  if 0 <= row < weights.size and 0 <= column < weights[row].size { weights[row][column] } else { 0 }
}

pub spec fn is_heaviest(weights: [List<u8>], columns: [Size]) -> Bool {
  count = weights.size
  is_matching(columns, count) and every other: List<Size> {
    if is_matching(other, count) {
      total(weights, other, count) <= total(weights, columns, count)
    }
  }
}

pub fn heaviest(weights: [List<u8>]) -> List<Size> {
  proved require is_square(weights)
  claim is_heaviest(weights, result)
  claim never panics
  claim terminates

  var columns = List.filled_by(weights.size, row => Size(row))
  var prices = List.filled(weights.size, 0)
  for row in 0..weights.size {
    while better_row(weights, prices, row, columns[row]) is some(better) {
      invariant is_auction(weights, prices, columns, row)
      decreases weights.size * highest_price(weights) - prices.sum()

      columns.swap(row, better)
      prices[better] += 1
    }
  }

  prove every other: List<Size> {
    if is_matching(other, weights.size) {
      total(weights, other, weights.size) <= total(weights, columns, weights.size)
    }
  } by {
    content_is_heaviest(weights, prices, columns, other)
  }

  columns
}

// The column's best row, if that beats the one that it has by more than a raise in price.
fn better_row(weights: [List<u8>], prices: [Int], row: Size, column: Size) -> Size? {
  proved require is_square(weights) and prices.size == weights.size
  proved require row < weights.size and column < weights.size
  proved require every price in prices { 0 <= price <= highest_price(weights) }
  claim (result is none) == is_within(weights, prices, row, column, 1)
  claim if result is some(best) {
    best < weights.size and is_within(weights, prices, best, column, 0)
  }

  profits = List.filled_by(weights.size, other => {
    Int(weights[other][column]) * (weights.size + 1) - prices[other]
  })

  best = profits.find_max_by(amount => amount) else panic("there's a row")
  if profits[best] > profits[row] + 1 { best } else { none }
}

// Each column may settle for 1 less than its best. Weights are scaled up so that all of those
// shortfalls together are less than one unit of weight.
spec fn profit(weights: [List<u8>], prices: [Int], row: Int, column: Int) -> Int {
  worth(weights, row, column) - (prices.get(row) else 0)
}

spec fn worth(weights: [List<u8>], row: Int, column: Int) -> Int {
  opaque

  claim 0 <= result < highest_price(weights)

  weight_at(weights, row, column) * (weights.size + 1)
}

// No row would bring this column more than `slack` above what `row` does.
spec fn is_within(weights: [List<u8>], prices: [Int], row: Int, column: Int, slack: Int) -> Bool {
  every other in 0..weights.size {
    profit(weights, prices, other, column) <= profit(weights, prices, row, column) + slack
  }
}

// A column that bids always holds a row that's still free of charge, so no price passes this.
spec fn highest_price(weights: [List<u8>]) -> Int { 256 * (weights.size + 1) }

// The first `done` rows, and any that have been bid for, are held by columns that are content.
spec fn is_auction(weights: [List<u8>], prices: [Int], columns: [Size], done: Int) -> Bool {
  is_matching(columns, weights.size)
    and prices.size == weights.size
    and every price in prices { 0 <= price <= highest_price(weights) }
    and every row in 0..weights.size {
      if row < done or prices[row] > 0 { is_within(weights, prices, row, columns[row], 1) }
    }
}

// What a column makes from the row that it holds.
spec fn income(weights: [List<u8>], prices: [Int], columns: [Size], column: Size) -> Int {
  profit(weights, prices, columns.find(column) else 0, column)
}

// Any matching pays each price once and has each column once, so only the shortfalls can differ.
proof fn content_is_heaviest(weights: [List<u8>], prices: [Int], columns: [Size], other: [Size]) {
  require is_auction(weights, prices, columns, weights.size) and is_matching(other, weights.size)
  claim total(weights, other, weights.size) <= total(weights, columns, weights.size)

  count = weights.size
  has_every_column(columns, count)
  has_every_column(other, count)
  prove every column: Size { columns.count_of(column) == other.count_of(column) }
  permutation_sum(columns, other, column => income(weights, prices, columns, column))
  add_up_rows(weights, prices, columns, other, count)
}

proof fn add_up_rows(
  weights: [List<u8>],
  prices: [Int],
  columns: [Size],
  other: [Size],
  count: Int,
) {
  require is_auction(weights, prices, columns, weights.size) and is_matching(other, weights.size)
  require 0 <= count <= weights.size and every column in other { columns.has(column) }
  claim total(weights, columns, count) * (weights.size + 1) - prices[..count].sum()
    == columns[..count].sum(column => income(weights, prices, columns, column))
  claim total(weights, other, count) * (weights.size + 1) - prices[..count].sum()
    <= other[..count].sum(column => income(weights, prices, columns, column)) + count
  decreases count

  if count > 0 {
    row = count - 1
    add_up_rows(weights, prices, columns, other, row)
    prove income(weights, prices, columns, columns[row])
      == profit(weights, prices, row, columns[row])
    prove profit(weights, prices, row, other[row])
      <= income(weights, prices, columns, other[row]) + 1
  }
}

pub proof fn has_every_column(columns: [Size], count: Int) {
  require is_matching(columns, count)
  claim every column in 0..count { columns.has(column) }

  pigeonhole_in_range(columns, column => column, 0, count)
}
