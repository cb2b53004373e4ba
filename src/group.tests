fn check(take rows: List<List<Size>>) -> Group { Group.check(Table.new(rows)) }

test "a group is accepted, wherever its identity is" {
  expect check([[0]]).identity == 0

  three = check([[1, 2, 0], [2, 0, 1], [0, 1, 2]])
  expect three.identity == 2 and three.inverse(0) == 1 and three.times(1, 1) == 0
}

test "an empty table has no identity" { expect check([]) fails :no_identity }

test "an identity has to work on both sides" {
  expect check([[0, 1], [0, 1]]) fails :no_identity
  expect check([[0, 0], [1, 1]]) fails :no_identity
}

test "multiplying by zero can't be undone" {
  expect check([[0, 0], [0, 1]]) fails :no_inverse(0, 1)
}

test "a Latin square with an identity and inverses still has to be associative" {
  expect check([
    [0, 1, 2, 3, 4],
    [1, 0, 3, 4, 2],
    [2, 4, 0, 1, 3],
    [3, 2, 4, 0, 1],
    [4, 3, 1, 2, 0],
  ]) fails :not_associative(1, 1, 2)
}

test "of all 19,683 tables on three elements, three are groups" {
  var groups = 0
  for code in 0..3.pow(9) {
    rows = List.filled_by(3, a => List.filled_by(3, b => Size(code / 3.pow(3 * a + b) % 3)))
    _ = check(rows) catch Flaw(_) { continue }
    groups += 1
  }

  expect groups == 3
}
