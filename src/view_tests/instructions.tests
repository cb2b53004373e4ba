// The instructions, and their warning that colors may repeat.
import random
import ../helpers { integers, patch }
import ../view { in_puzzle, playable_size }
import ./puzzles { from_file }

const goal_of_game = "Any two lanes must multiply into a single lane: use every lane, and make each block of the table one color."
const color_warning = "Colors may repeat: n tells the lanes apart."

test "with 7 or 13 lanes, the table opens with names, and the instructions warn about colors" {
  lane_count: Size = each(7, 13)
  var player = in_puzzle(1, of: from_file(integers(2 * lane_count), "lanes: {lane_count}"))
  expect player.board().table[0][..3].map(label => label.text) == ["0", "1", "2"]
  screen = player.prose_after("")
  expect screen.contains(goal_of_game) and screen.contains(color_warning)
}

test "with six lanes, the instructions have no warning" {
  expect in_puzzle(11).read_after("").contains("""
    A───B A───B e do nothing
    F C → F C Any two lanes must multiply into a single lane: use every
    E───D E───D lane, and make each block of the table one color.

    ↑↓ pick
    """)
}

test "the warning shows exactly when two lanes can share a color, at any playable size" (
  seed: u64,
) {
  var rng = random.new(seed)
  lane_count = rng.between(1, 14)
  patches = Set.of(List.filled_by(lane_count, lane => patch(lane, :ansi16)))
  puzzles = from_file(integers(lane_count), "lanes: {lane_count}")
  var player = in_puzzle(1, size: playable_size(edit rng), of: puzzles)
  screen = player.prose_after("")
  expect screen.contains(color_warning) == (patches.size < lane_count)

  // Where the instructions give way, the advice about colors never outlasts the warning.
  crowded = player.prose_after("\rh")
  if crowded.contains("one color") {
    expect crowded.contains(color_warning) == (patches.size < lane_count)
  }
}
