// Scrolling a table or lanes that don't fit, by the keys and to a rejection's cells.
import random
import ../game { Game }
import ../view { Board, escape, in_puzzle, playable_size, right, up, widen }
import ./attempt { Attempt }
import ./puzzles { built_in, some_renamed_puzzle }

test "every built-in table fits on 80 by 24" {
  expect not in_puzzle(each(1..=11)).read_after("").contains("scroll")
}

test "a table that doesn't fit scrolls to its far corner, and straight back" {
  var player = in_puzzle(6, size: (50, 16))
  expect player.read_after("").contains("w a s d scroll")
  expect player.read_after("sd".repeat(20)).contains("11h 5h 6h 7h 8h 9h 10h\n")
  expect player.read_after("a").contains("11h 4h 5h 6h 7h 8h 9h\n")
}

test "cells stay with their headings as a table scrolls" (seed: u64) {
  var rng = random.new(seed)
  attempt = Attempt.near_miss(built_in(11), edit rng)
  var player = attempt.play()
  player.session.resize((72, if player.game().is_won() { 14 } else { 15 }))  // The keys may wrap.
  for key in "wwwwwwaaaaaasdsdsdsdsdsd".chars {
    _ = player.press("{key}")
    table = player.board().table
    expect table.size == 7 and table[0].size == 10
    attempt.expect_true_cells(table)
  }
}

test "lanes that don't fit say so, and follow the selected element" {
  var player = in_puzzle(11, size: (40, 14))
  screen = player.read_after("")
  expect screen.contains("Lanes arrows") and screen.contains("? 1 2 3 4 e")

  moved = player.read_after("{up}{right.repeat(6)}")
  expect moved.contains("\n2 3 4 5 6 ") and moved.contains("─r⁵f")
}

test "a rejection scrolls to its cells" {
  var player = in_puzzle(6, size: (50, 16))
  expect player.read_after("112{"sd".repeat(20)}\r").count("!") == 4
}

test "a rejection scrolls to cells that are far from the diagonal" (seed: u64) {
  var rng = random.new(seed)
  attempt = Attempt.near_miss(built_in(11), edit rng)
  var player = attempt.play()

  // This shows five rows and columns, and no lane has more than five elements.
  player.session.resize((54, 14))
  expect player.read_after("").count("!") == 4 or not attempt.has_clash()
}

test "a rejection's cells are in view when the player comes back to it" {
  var player = in_puzzle(11, size: (54, 14))
  expect player.read_after("12312345646\r").count("!") == 4
  expect player.read_after("{escape}\r").count("!") == 4

  // The other way back is by winning the puzzle before it.
  expect player.read_after("{escape}{up}\r123232323111\r\r\r").count("!") == 4
}

test "a rejection whose cells are far apart scrolls to one of them, and so does coming back" {
  var player = in_puzzle(6, "310100100101", size: (40, 10))
  for keys in ["\r", "{escape}\r", "+-"] {
    screen = player.read_after(keys)
    expect screen.contains("! 1h · 11h = 0h in lane 3 .\n! 3h · 3h = 6h in lane 1 .")

    [headings, row] = Board.of(player.press(""), 4).table else panic("there's one row")
    column = row[1..].find_where(cell => cell.is_flagged) else panic("nothing is flagged")
    expect "{row[0].text} · {headings[column].text}" is "1h · 11h" | "3h · 3h"
  }
}

test "scrolling leaves a rejection's cells, even through a resize, until Enter goes back to them" {
  var player = in_puzzle(6, "310100100101\r", size: (40, 10))
  expect player.top_of_table() == ["11h 0h 2h", "1h 0h! 1h 3h"]
  _ = player.press("s")
  expect player.top_of_table() == ["11h 0h 2h", "3h 2h 3h 5h"]
  player.session.resize((44, 10))
  expect player.top_of_table() == ["11h 0h 2h 4h", "3h 2h 3h 5h 7h"]
  _ = player.press("\r")
  expect player.top_of_table() == ["3h 6h 9h 11h", "1h 4h 7h 10h 0h!"]
}

// How many columns of the table the second product is to the left of the first, if it's below it.
fn Attempt.crossing(self) -> Int {
  var game = Game.new(@puzzle)
  for digit in @digits {
    game.move_to(Size.of(digit - 1))
    game.select_next()
  }

  game.check()
  some(:rejected(clash)) = game.verdict else return -1
  (from, to) = (clash.second.right, clash.first.right)
  if from < to { @digits[from..to].count(digit => digit == @digits[to]) } else { 0 }
}

test "wherever a rejection's cells are, a table that scrolls to it shows a flag" (seed: u64) {
  var rng = random.new(seed)
  puzzle = if rng.below(2) == 0 {
    some_renamed_puzzle(edit rng)
  } else {
    built_in(rng.between(9, 11))
  }

  // In most clashes, the first cell is above the second and to its left. This looks for others.
  attempts = List.filled_by([1, 300][rng.below(2)], _ => Attempt {
    puzzle,
    digits: puzzle.topic.elements.map(
      _ => Size(min([0, 0, 1, 1, 2, 3][rng.below(6)], puzzle.lane_count))
    ),
  })

  attempt = attempts.max_by(other => other.crossing()) else panic("there's at least one")
  if not attempt.has_clash() { return }
  var player = attempt.play("")
  for size in [(40, 10), (40, 14), playable_size(edit rng)] {
    player.session.resize(size)
    keys = ["\r", "\r{escape}\r", "\r-+", "n\r"][rng.below(4)]
    board = player.read_after("{"sd".repeat(rng.below(12))}{keys}").cut_text("\nNo:").0
    shows_products = board.lines().size > 3 and not board.contains(widen)
    expect board.contains("!") == shows_products
  }
}
