import random

test heaviest {
  []                                 => []
  [[0]]                              => [0]
  [[1, 5], [5, 1]]                   => [1, 0]
  [[3, 2], [2, 0]]                   => [1, 0]  // The heaviest weight isn't in the best matching.
  [[9, 0, 0], [9, 1, 0], [10, 0, 0]] => [2, 1, 0]
}

// Tries every way of giving these rows the columns that are still free.
fn best_total(rows: [List<u8>], free: [Size]) -> Int {
  [first, ..] = rows else return 0
  totals = free.map(column => {
    Int(first[column]) + best_total(rows[1..], free.filter(other => other != column))
  })

  totals.max() else panic("there's a column for each row")
}

test "no matching is heavier, even where most weights are tied" (seed: u64) {
  var rng = random.new(seed)
  (count, limit) = (rng.between(1, 6), rng.between(1, 9))
  weights = List.filled_by(count, _ => List.filled_by(count, _ => u8(rng.below(limit))))
  (columns, all) = (heaviest(weights), List.filled_by(count, column => Size(column)))
  expect columns.sorted() == all
  expect all.sum(row => Int(weights[row][columns[row]])) == best_total(weights, all)
}
