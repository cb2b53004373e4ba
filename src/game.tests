import ./catalog

// Sorts the four turns of a square into two lanes, and checks the result.
fn checked(lanes: [Size]) -> Game {
  var game = Game.new(catalog.puzzles()[0])
  for lane in lanes {
    game.move_to(lane)
    game.select_next()
  }

  game.check()
  game
}

test "the selection wraps around" {
  var game = checked([])
  game.select_previous()
  expect game.selected == 3
  game.select_next()
  expect game.selected == 0
}

test "an element slides as far as the last lane, and back out of the first" {
  var game = checked([])
  for _ in 0..3 { game.slide_right() }
  expect game.sorting.lanes == [1, none, none, none]
  game.slide_left()
  expect game.sorting.lanes[0] == 0
  for _ in 0..2 { game.slide_left() }
  expect game.sorting.lanes[0] is none
}

test "a rejection stays until something moves" {
  var game = checked([0, 0, 1, 1])
  game.select_next()
  game.move_to(0)
  expect game.verdict is some(:rejected(_))
  game.slide_right()
  expect game.verdict is none and not game.was_solved
}

test "starting over clears the lanes, but the puzzle stays solved" {
  var game = checked([0, 1, 0, 1])
  expect game.is_won()
  game.start_over()
  expect game.sorting.members(none).size == 4 and not game.is_won() and game.was_solved
}
