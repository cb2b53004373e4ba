import colors
import ./catalog
import ./helpers { patch }

test "lanes 1 and 6 look different on a terminal with 16 colors, and so do 2 and 5" {
  expect patch(0, :ansi16) != patch(5, :ansi16) and patch(1, :ansi16) != patch(4, :ansi16)
}

test "no two lanes of a built-in puzzle look alike, or look unsorted, on any color terminal" {
  palette: colors.ColorSupport = each(:ansi16, :ansi256, :true_color)
  for puzzle in catalog.puzzles() {
    var seen = Set.of([patch(none, palette)])
    for lane in 0..puzzle.lane_count { seen.add(patch(lane, palette)) }
    expect seen.size == puzzle.lane_count + 1
  }
}
