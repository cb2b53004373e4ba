// The puzzles that come with the game, easiest first.
import ./puzzle { Puzzle }
import ./shapes
import ./topic { Topic }

pub fn puzzles() -> List<Puzzle> {
  square = shapes.turns_and_flips(:square)
  hexagon = shapes.turns_and_flips(:hexagon)
  [
    pose(shapes.turns(:square), 2, "Count the quarter turns. Odd plus odd is always even."),
    pose(shapes.rectangle(), 2, "Give e any one partner. There are three ways to win."),
    pose(shapes.turns(:hexagon), 3, "Suppose that you couldn't tell opposite corners apart."),
    pose(shapes.turns_and_flips(:triangle), 2, "Which moves leave the triangle face up?"),
    pose(
      square,
      2,
      "Is the square face up? Or watch the diagonal AC. There are three ways to win.",
    ),
    pose(
      shapes.clock(),
      4,
      "Lanes are all the same size. Which three hours only add up to each other?",
    ),
    pose(
      square,
      4,
      "Pair e with the other move that can come before or after any move, to the same effect.",
    ),
    pose(shapes.quaternions(), 4, "Suppose that you couldn't see minus signs."),
    pose(
      hexagon,
      4,
      "Ask two questions. Is it face up? Does the triangle ACE point the same way as before?",
    ),
    pose(shapes.tetrahedron(), 3, "Two half turns never make a third of a turn."),
    pose(hexagon, 6, "Watch only where the long diagonals AD, BE and CF go."),
  ]
}

fn pose(take topic: Topic, lane_count: Size, hint: Str) -> Puzzle {
  Puzzle.new(Frozen.of(topic), lane_count, hint) else panic("a built-in puzzle can't be won")
}

test "every built-in puzzle can be posed" { expect puzzles().size == 11 }

test "a puzzle that can't be won can't be posed" {
  expect Puzzle.new(Frozen.of(shapes.turns_and_flips(:triangle)), 3, "") is none
}
