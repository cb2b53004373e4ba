// Long names on the board, and names that would look alike if they were cut short.
import random
import extra/tui
import ../tile
import ../view { down, in_puzzle, labels_in, rows_below_board, widen }
import ./attempt { Attempt }
import ./puzzles { built_in, from_file, renamed }

fn rotations() -> List<Text> { [0, 90, 180, 270].map(angle => "rotate_by_{angle}") }

// These look alike in twos, or take up more or less room than their size suggests.
const name_parts: List<Text> = ["a", "b", "rotate_", "回", "…", "\u{e9}", "e\u{301}", "\u{fff9}"]

test "a product isn't cut down to another element's name" {
  puzzle = renamed(built_in(1), ["stay", "turn", "turn_halfway", "go_back"])
  var player = in_puzzle(1, size: (40, 24), of: [puzzle])
  expect player.read_after("").contains("turn_halfway tur…\n")
}

test "at any width, each word on the board is whole or ends in an ellipsis" {
  names: List<Text> = ["e", "quarter", "half_a_turn", "three_quarters"]
  captions = "Lanes arrows show more Row · column w a s d scroll n shows lanes ? 1 2"
  var player = in_puzzle(1, size: (each(40..=100), 100), of: [renamed(built_in(1), names)])
  for keys in ["", "0120", "d", "sd"] {
    // The messages and the keys are further down.
    for row in player.press(keys).runs()[1..20] {
      for word in labels_in(row).map(label => label.text) {
        expect names.has(word) or captions.words().has(word) or word.ends_with("…")
      }
    }
  }
}

test "a narrow table still shows if its cut names differ" {
  puzzles = from_file(["identity", "quarter_turn", "half_turn", "three_quarters"])
  var player = in_puzzle(1, size: (40, 14), of: puzzles)
  expect player.read_after("").lines()[3..7].map(line => line.cut_last(' ').1 else "")
    == ["i…", "q…", "h…", "t…"]
}

test "a table whose products would read the same asks for a wider window, and play goes on" {
  var player = in_puzzle(1, size: (each(40, 50), 14), of: from_file(rotations()))
  screen = player.read_after("")
  expect screen.lines()[1].ends_with(widen) and screen.contains("> rotate_by_0")
  expect not screen.contains("Row · column") and screen.contains("q quit")
  expect screen.lines()[2..7].all(line => not line.contains("…"))

  expect not player.read_after("12n").contains(widen)
  expect player.board().table_rows()[0] == "1 2 ? ?"
  expect player.read_after("n").contains(widen)

  expect player.read_after("12\r").contains("Solved!") and not player.wait().contains(widen)
  expect player.small_table() == ["1 2", "1 1 2", "2 2 1"]

  _ = player.press(" ")
  expect player.wait().contains(widen)
}

test "at 60 columns, that table has whole names" {
  var player = in_puzzle(1, size: (60, 14), of: from_file(rotations()))
  screen = player.read_after("")
  expect screen.contains("rotate_by_270 rotate_by_270\n") and not screen.contains(widen)
}

test "the table scrolls behind a request for a wider window" {
  var player = in_puzzle(1, size: (40, 14), of: from_file(rotations()))
  expect player.read_after("dd").contains(widen)
  player.session.resize((60, 14))
  expect player.top_of_table() == ["rotate_by_180", "rotate_by_0 rotate_by_180"]
}

test "the table gives way exactly when its cut names would be the same" (seed: u64) {
  var rng = random.new(seed)
  start = "_".repeat(rng.below(13))
  names = ["a", "b", "c", "d"].map(letter => {
    "{start.first_bytes(rng.between(1, 20))}{letter}{"_".repeat(rng.below(9))}"
  })

  // These are as long, and differ from their first letters. They show where each name is cut.
  plain_names = List.filled_by(4, at => "{at}{names[at][1..]}")
  var player = in_puzzle(1, of: from_file(names)), plain = in_puzzle(1, of: from_file(plain_names))
  for columns in 40..=70 {
    player.session.resize((columns, 24))
    plain.session.resize((columns, 24))
    cut = List.filled_by(4, at => {
      cell = plain.board().table[at + 1][1].text
      if cell.strip_suffix("…") is some(kept) { "{names[at][..kept.size]}…" } else { names[at] }
    })

    if Set.of(cut).size < 4 {
      expect player.read_after("").contains(widen)
    } else {
      expect player.board().table[1..].map(row => row[1].text) == cut
    }
  }
}

test "the board never draws two elements alike, at any width" (seed: u64) {
  var rng = random.new(seed)
  names = List.filled_by(4, _ => {
    List.filled_by(rng.between(1, 8), _ => name_parts[rng.below(name_parts.size)]).join("")
  })

  // With a lane for each element, a word's color says which element it stands for.
  puzzles = from_file(names, "lanes: 4") catch _ { return }
  var player = Attempt { puzzle: puzzles[0], digits: [1, 2, 3, 4] }.play("")
  for columns in 38..=70 {
    player.session.resize((columns, rng.between(9, 24)))
    var colors = Map<Text, tui.Color>()
    frame = player.press([down, "s", "d", "a"][rng.below(4)])
    for run in frame.runs()[..frame.rows - rows_below_board].flat_map(row => row) {
      color = run.style.background
      if not [Size(0), 1, 2, 3].any(lane => color == tile.lane_color(lane)) { continue }
      for word in run.text.words() { expect colors.get_or_insert(word, color) == color }
    }
  }
}
