// Winning, and the collapse into the small table.
import random
import ../helpers { names_of }
import ../solver
import ../view { escape, in_puzzle, right }
import ./attempt { Attempt }
import ./puzzles { built_in, renamed }

test "each of a square's three answers wins, with its lanes either way around" {
  answer = each("11112222", "22221111", "12121212", "21212121", "12122121", "21211212")
  expect in_puzzle(5).read_after("{answer}\r").contains("Solved!")
  expect in_puzzle(5).read_after("{answer}\r{escape}").contains("square 8 2 ✓ solved")
}

test "the whole game can be played through, by the answers that its hints point to" {
  var player = in_puzzle(1)
  answers = "1212 1122 123123 111222 11112222 123412341234 12123434 12341234 121212343434 123232323111 123123456456"
  for answer in answers.words() {
    expect player.read_after("{answer}\r").contains("Solved!")
    expect player.wait().contains("Lane · lane")
    _ = player.press("\r")
  }

  expect player.read_after("").count("✓ solved") == 11
}

test "a win names the identity's lane, wherever the identity is listed" (seed: u64) {
  var rng = random.new(seed)
  attempt = Attempt.winning(built_in(each(1..=11)), edit rng)
  elements = attempt.puzzle.topic.elements
  identity = elements.find_where(element => element.name is "e" | "0h" | "1") else panic("none")
  var player = attempt.play()
  expect player.read_after("").contains("""
    Solved! The lanes form a group of {attempt.puzzle.lane_count} elements, called a quotient group.
    Its identity is lane {attempt.digits[identity]} , a normal subgroup.
    """)
}

test "after a win the table collapses to the lanes' own, and Space unfolds it" {
  var player = in_puzzle(3)
  expect player.read_after("231231\r").contains("Row · column")

  _ = player.wait()
  expect player.small_table() == ["1 2 3", "1 3 1 2", "2 1 2 3", "3 2 3 1"]
  expect player.read_after(" ").contains("Its identity is lane 2")
  expect player.wait().contains("? 1 2 3 r² r⁵ e r³ r r⁴")
}

test "moving an element after a win brings back the large table" {
  var player = in_puzzle(1)
  expect player.read_after("1212\r\r").contains("Lane · lane")
  screen = player.read_after(right)
  expect screen.contains("Row · column") and not screen.contains("Solved")
}

test "a second win collapses from the start, like the first" {
  var player = in_puzzle(1)
  expect player.read_after("1212\r\rx1212\r").contains("Row · column")
  expect player.wait().contains("Lane · lane")
}

test "the small table on the screen agrees with every product" (seed: u64) {
  var rng = random.new(seed)
  attempt = Attempt.winning(built_in(each(1..=11)), edit rng)
  (group, digits) = (attempt.puzzle.topic.group, attempt.digits)
  var player = attempt.play()
  _ = player.press("\r")

  // Row 0 and column 0 are the headings, so a lane's number is also its position.
  rows =
    player.small_table().map(row => row.words().map(word => word.to_int() else panic("{word}")))
  expect rows[0] == List.filled_by(attempt.puzzle.lane_count, lane => lane + 1)
  for a, row in digits {
    expect rows[row][0] == row
    for b, column in digits { expect rows[row][column] == digits[group.times(a, b)] }
  }
}

test "the last puzzle's lanes don't commute, and a cell is its row times its column" {
  var player = in_puzzle(11, "123123456456\r\r")
  expect player.small_table() == [
    "1 2 3 4 5 6",
    "1 1 2 3 4 5 6",
    "2 2 3 1 5 6 4",  // r·f is rf, in lane 5.
    "3 3 1 2 6 4 5",
    "4 4 6 5 1 3 2",  // f·r is r²f, in lane 6.
    "5 5 4 6 2 1 3",
    "6 6 5 4 3 2 1",
  ]
}

test "long names don't keep the small table from fitting" {
  puzzle = renamed(built_in(1), ["stay", "quarter", "half", "three_quarters"])
  var player = in_puzzle(1, of: [puzzle])
  _ = player.press("1212\r\r")
  expect player.small_table() == ["1 2", "1 1 2", "2 2 1"]
}

test "the small table is the same however long the names are" (seed: u64) {
  var rng = random.new(seed)
  puzzle = built_in(rng.between(1, 11))
  solution = solver.solve(puzzle.topic.group, puzzle.lane_count) else panic("it can't be won")
  keys = solution.lanes.map(place => "{(place else panic("unsorted")) + 1}").join("")
  padding = "_".repeat(rng.between(1, 20))
  names = names_of(puzzle)

  var plain = in_puzzle(1, of: [renamed(puzzle, names)])
  var padded = in_puzzle(1, of: [renamed(puzzle, names.map(name => name + padding))])
  _ = plain.press("{keys}\r\r")
  _ = padded.press("{keys}\r\r")
  expect padded.small_table() == plain.small_table()
}

test "at 40 by 10, the table still has a row as it starts to collapse" {
  var player = in_puzzle(5, "11112222\r", size: (40, 10))
  player.pass_a_beat()
  expect player.read_after("").lines()[3].ends_with(" 1 1")
}

test "a collapse can be drawn on a screen of any size" (columns: u8, rows: u8) {
  var player = in_puzzle(7, "12123434\r")
  player.session.resize((Int(columns), Int(rows) % 64))
  _ = player.wait()
}
