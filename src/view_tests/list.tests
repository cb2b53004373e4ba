// The list of puzzles.
import random
import extra/term_ui as ui
import extra/tui
import ../catalog
import ../helpers { integers, posed }
import ../puzzle { Puzzle }
import ../view { Player, down, escape, in_puzzle, playable_size, some_size }
import ./puzzles { built_in, from_file }

fn expect_chosen(list: tui.Frame, puzzle: Puzzle) {
  chosen = ui.highlighted_text(list)
  words = chosen.words().list()
  expect chosen.starts_with(puzzle.topic.title[..9])
  expect words.last_items(2).join(" ") == "{puzzle.topic.group.size()} {puzzle.lane_count}"
}

test "the list shows the puzzles, and Enter opens one" {
  var player = Player.new()
  expect player.read_after("").contains("Turns and flips of a square 8 4")
  expect player.read_after("{down}{down}\r").starts_with("Turns of a hexagon, into 3 lanes 6 left")
}

test "the list has one puzzle for a number of lanes that a file gives twice" {
  var player = in_puzzle(1, of: from_file(integers(6), "lanes: 3 2 {each("3", "03", "2 2 3")}"))
  expect player.listed() == ["Z 6 3", "Z 6 2"]
}

test "at 40 by 10, the list shows the chosen puzzle" {
  var player = Player.new((40, 10))
  expect player.read_after("").contains("\nTurns of … 4 2")
  expect player.read_after(down.repeat(10)).contains("\nTurns and… 12 6")
}

test "from 40 by 10 up, the list shows the chosen puzzle, built-in or added" (seed: u64) {
  var rng = random.new(seed), player = Player.new()
  for puzzle in catalog.puzzles() {
    player.session.resize(some_size(edit rng))
    _ = player.press("")
    player.session.resize(playable_size(edit rng))
    expect_chosen(player.press(""), puzzle)
    _ = player.press(down)
  }

  player = in_puzzle(6, "---+++++")
  player.session.resize(playable_size(edit rng))
  expect_chosen(player.press(escape), posed(built_in(6).topic.value, 12))
}
