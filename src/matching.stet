// Gives each row of a square table its own column, so that the chosen weights add up to the most.
//
// This is Bertsekas's auction. Each row has a price, and a column that would profit more from
// another row takes it, which raises that row's price.

// `columns` has a column for each of `count` rows, and none twice.
pub spec fn is_matching(columns: [Size], count: Int) -> Bool {
  columns.size == count
    and every column in columns { column < count }
    and columns.all_distinct(column => column)
}

pub spec fn is_square(weights: [List<Size>]) -> Bool {
  every row in weights { row.size == weights.size }
}

pub spec fn total(weights: [List<Size>], columns: [Size]) -> Int {
  range_list(0, weights.size).sum(row => weight_at(weights, row, columns.get(row) else 0))
}

pub spec fn weight_at(weights: [List<Size>], row: Int, column: Int) -> Int {
  if 0 <= row < weights.size and 0 <= column < weights[row].size { weights[row][column] } else { 0 }
}

pub fn heaviest(weights: [List<Size>]) -> List<Size> {
  proved require is_square(weights)
  claim is_matching(result, weights.size)
  claim every other: List<Size> {
    if is_matching(other, weights.size) { total(weights, other) <= total(weights, result) }
  }

  var columns = List.filled_by(weights.size, row => Size(row))
  var prices = List.filled(weights.size, 0)
  for row in 0..weights.size {
    while better_row(weights, prices, row, columns[row]) is some(better) {
      columns.swap(row, better)
      prices[better] += 1
    }
  }

  columns
}

// The column's best row, if that beats the one that it has by more than a raise in price.
fn better_row(weights: [List<Size>], prices: [Int], row: Size, column: Size) -> Size? {
  var best = row
  for other in 0..weights.size {
    if profit(weights, prices, other, column) > profit(weights, prices, best, column) {
      best = other
    }
  }

  if profit(weights, prices, best, column) <= profit(weights, prices, row, column) + 1 {
    return none
  }

  best
}

// Each column may settle for 1 less than its best. Weights are scaled up so that all of those
// shortfalls together are less than one unit of weight.
fn profit(weights: [List<Size>], prices: [Int], row: Size, column: Size) -> Int {
  weights[row][column] * (weights.size + 1) - prices[row]
}
