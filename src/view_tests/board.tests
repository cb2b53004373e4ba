// What the lanes and the table show: their order, their products and their colors.
import random
import ../helpers { names_of, posed }
import ../tile
import ../view { down, in_puzzle, playable_size, right, up }
import ./attempt { Attempt }
import ./puzzles { built_in, renamed }

test "the table regroups as elements are sorted, with the unsorted ones last" {
  expect in_puzzle(1).read_after("").contains("? 1 2 e r r² r³\n")
  expect in_puzzle(1).read_after("{down}21").contains("? 1 2 r² r e r³\n")
  expect in_puzzle(1).read_after("1212").contains("r³ r³ r e r²\n")
}

test "a cell is its row times its column, and not the other way around" {
  // In a triangle, f·r is r²f.
  expect in_puzzle(4).read_after("").contains("f f r²f rf e r² r\n")
}

test "the board shows every element in its lane, and every product in its cell" (seed: u64) {
  var rng = random.new(seed)
  attempt = Attempt.near_miss(built_in(each(1..=11)), edit rng)
  names = names_of(attempt.puzzle)
  var player = attempt.play()
  board = player.board()

  expect board.lanes.size == names.size + 1
  for element, row in board.lanes[1..] {
    expect row.size == 1 and row[0].text == names[element]
    above = board.lanes[0].min_by(heading => (heading.column - row[0].column).abs())
    expect above?.text == ["?", "1", "2", "3", "4", "5", "6"][attempt.digits[element]]
  }

  headings = board.table[0].map(label => label.text)
  expect headings == names.sorted_by(name => (attempt.digit_of(name) == 0, attempt.digit_of(name)))
  expect board.table[1..].map(row => row[0].text) == headings
  attempt.expect_true_cells(board.table)
}

test "n shows lane numbers in place of names" {
  expect in_puzzle(1).read_after("112n").contains("? ? 1 1 2\n")
}

test "lane numbers aren't cut short where they're wider than the names" {
  letters = "abcdefghijkl".char_list().map(char => "{char}")
  puzzle = renamed(posed(built_in(6).topic.value, 12), letters)
  var player = in_puzzle(1, size: (76, 24), of: [puzzle])
  for lane in 1..=12 { _ = player.press("{right.repeat(lane)}{down}") }

  _ = player.press("{up}{each("n", "\r\r")}{"d".repeat(12)}")
  board = player.board()
  for row in [board.lanes[0], board.table[0], board.table[1]] {
    expect row.last_items(3).map(label => label.text) == ["10", "11", "12"]
  }
}

test "a name has its lane's color, wherever it is" {
  var player = in_puzzle(1), seen = 0
  for row in player.press("112").runs() {
    for run in row {
      for (name, lane) in [("r", some(Size(0))), ("r²", some(Size(1))), ("r³", none)] {
        if not run.text.words().has(name) { continue }

        // Headings are bold, and have the color in their text, apart from the selected element's.
        if run.style.reverse {
          expect name == "r³"
        } else if run.style.bold {
          expect run.style.color
            == (lane.map(n => tile.lane_color(n)) else tile.lane_style(none).color)
        } else {
          expect run.style.background == tile.lane_style(lane).background
        }

        seen += 1
      }
    }
  }

  // Each is in the lanes, two headings and four cells, and the selected one is also described.
  expect seen == 3 * 7 + 1
}

test "a lane's number has its color, in both tables and in the messages" (seed: u64) {
  var rng = random.new(seed)
  attempt = Attempt.winning(built_in(11), edit rng)
  var player = attempt.play()
  names = player.board().table
  _ = player.press("n")
  numbers = player.board().table
  expect numbers.map(row => row.map(label => label.text))
    == names.map(row => row.map(label => "{attempt.digit_of(label.text)}"))

  runs = player.press("\r").runs().flat_map(row => row)
  cells = (numbers[1..] + player.board().table[1..]).flat_map(row => row[1..])
  for lane in 0..6 {
    color = tile.lane_color(lane)
    expect cells.all(cell => (cell.text == "{lane + 1}") == (cell.style.background == color))
    expect runs.all(run => run.text != " lane {lane + 1} " or run.style.background == color)
  }

  expect runs.any(run => run.text.starts_with(" lane "))
}

test "twelve lanes can be filled and won, each with its own color" {
  puzzle = posed(built_in(6).topic.value, 12)
  var player = in_puzzle(1, size: (120, 24), of: [puzzle])
  _ = player.press("123456789{right.repeat(10)}{down}{right.repeat(11)}{down}{right.repeat(12)}")
  cells = copy player.board().table[1][1..]
  expect cells.size == 12
  for cell in cells {
    expect cells.count(other => other.style.background == cell.style.background) == 1
  }

  expect player.read_after("\r").contains("Solved!")
}

test "a caption that's cut short says so" {
  var player = in_puzzle(11, size: (40, 16))
  expect player.read_after("").contains("Lanes arrows s… ")
}

test "at 40 by 10, an unfinished sorting leaves a row for the board" {
  var player = in_puzzle(11, size: (40, 10))
  screen = player.read_after("000000123456\r")
  expect screen.contains("? 1 2 3 4 f rf r²f\n> e ─┊──┊──┊──┊─── f e r⁵ r⁴\n")
  expect screen.contains("Not finished: nothing clashes so far,\nbut e isn't in a lane.")
}

test "from 40 by 10 up, the picked element and a row of the table are in view" (seed: u64) {
  var rng = random.new(seed)
  listed = built_in(rng.between(1, 11))
  var attempt = Attempt.winning(listed, edit rng)
  match rng.below(4) {
    0 => attempt = Attempt.near_miss(listed, edit rng)
    1 => attempt.digits[rng.below(attempt.digits.size)] = 0
    2 => attempt.digits = List.filled(attempt.digits.size, 1)
    else => {}
  }

  // The keys pick each element in turn, while any win collapses.
  var player = attempt.play()
  for picked in 0..attempt.digits.size {
    player.session.resize(playable_size(edit rng))
    attempt.expect_board_in_view(picked, player.press(""))
    player.pass_a_beat()
    _ = player.press("{down}{["w", "a", "s", "d"][rng.below(4)]}")
  }

  attempt.digits = List.filled(attempt.digits.size, 0)
  attempt.expect_board_in_view(0, player.press("x"))
}
