// + and -, which go to the same group with more lanes or fewer.
import random
import ../catalog
import ../helpers { integers, posed }
import ../view { Player, down, escape, in_puzzle, up }
import ./puzzles { from_file }

test "- adds the clock with three lanes to the list, with a solved mark of its own" {
  var player = in_puzzle(6)
  expect player.read_after("-").starts_with("Hours of a clock, into 3 lanes 12 left to sort")
  expect player.read_after("123123123123\r").contains("Solved!")

  rows = player.listed()
  expect rows.size == 12 and rows[11] == "Hours of a clock 12 3 ✓ solved"
  expect rows[5] == "Hours of a clock 12 4"
}

test "each number of lanes keeps its own sorting and history" {
  var player = in_puzzle(6, "1234-12")
  expect player.read_after("-").contains("into 2 lanes") and player.digits() == "000000000000"
  expect player.picked() == "0h" and player.read_after("121212121212\r").contains("Solved!")

  expect player.read_after("+").contains("into 3 lanes")
  expect player.digits() == "120000000000" and player.picked() == "2h"
  _ = player.press("u")
  expect player.digits() == "100000000000"
  expect player.read_after("+").contains("into 4 lanes") and player.digits() == "123400000000"

  rows = player.listed()
  expect rows.size == 13
    and rows[11..] == ["Hours of a clock 12 3", "Hours of a clock 12 2 ✓ solved"]
}

test "an added puzzle has the general hint, and leaving it closes its help" {
  var player = in_puzzle(3)
  expect player.read_after("-h")
    .contains("Hint: Lanes are all the same size, and the one with e multiplies into itself.")
  expect player.read_after("1?").contains("\nr must go in lane 2.")
  expect player.read_after("+h").contains("Hint: Suppose that you couldn't tell opposite corners")

  screen = player.read_after("-")
  expect not screen.contains("Help:") and not screen.contains("Hint:")
  expect player.digits() == "100000"
}

test "one lane is the fewest, and winning with it doesn't solve the puzzle with two" {
  var player = in_puzzle(1)
  screen = player.read_after("-")
  expect screen.contains("into 1 lane ") and player.read_after("-") == screen
  expect player.read_after("1111\r").contains("Solved!")
  expect player.read_after("+").contains("into 2 lanes")
  expect player.app.current == 0 and player.digits() == "0000"
  expect player.listed()[0] == "Turns of a square 4 2"
}

test "a lane for each element is the most" {
  var player = in_puzzle(1, of: from_file(integers(2)))
  screen = player.read_after("")
  expect screen.contains("into 2 lanes") and player.read_after("+") == screen
  expect player.listed() == ["Z 2 2"]
}

test "+ and - skip the numbers of lanes that can't be won" {
  // Three lanes divide the hexagon's twelve moves, and two the tetrahedron's, but can't be won.
  (number, counts) = each((4, "1 2 6"), (6, "1 2 3 4 6 12"), (9, "1 2 4 6 12"), (10, "1 3 12"))
  var player = in_puzzle(number, "---")
  for count in counts.words() {
    expect player.read_after("").contains("into {count} lane")
    _ = player.press("+")
  }

  for count in reverse counts.words().list() {
    expect player.read_after("").contains("into {count} lane")
    _ = player.press("-")
  }
}

test "built-in puzzles of the same group lead to each other" {
  (from, key, to) = each((5, "+", 7), (7, "-", 5), (9, "+", 11), (11, "-", 9))
  var player = in_puzzle(from, key)
  expect player.app.current + 1 == to and player.listed().size == 11
}

test "+ and - do nothing in the list, or in a window that's too small" {
  var player = Player.new()
  (list, before) = (player.read_after(down.repeat(5)), copy player.app)
  expect player.read_after(each("+", "-")) == list and player.app == before

  _ = player.press("\r")
  player.session.resize((20, 6))
  _ = player.press("-")
  player.session.resize((80, 24))
  expect player.read_after("").contains("into 4 lanes") and player.listed().size == 11
}

test "a key with nowhere to go leaves the help, the hint and the scrolling alone" {
  var player = in_puzzle(6)
  player.session.resize((50, 16))
  (keys, last) = each(("---1?hsd", "-"), ("++1?hsd", "+"), ("++112\rsdsd", "+"))
  (screen, before) = (player.read_after(keys), copy player.app)
  expect player.read_after(last) == screen and player.app == before
}

test "a win and a rejection wait while the player tries another number of lanes" {
  var won = in_puzzle(1, "1212\r\r+")
  expect won.read_after("-").contains("Solved!") and won.wait().contains("Lane · lane")

  var rejected = in_puzzle(11, size: (54, 14))
  screen = rejected.read_after("12312345646\r")
  expect screen.count("!") == 4 and rejected.read_after("-+") == screen
}

test "after a win, Enter goes on to an added puzzle, and from the last one to the list" {
  var player = in_puzzle(1, "-{escape}{up}\r123123456456\r\r")
  expect player.read_after("\r").starts_with("Turns of a square, into 1 lane ")
  expect player.read_after("1111\r\r\r").count("✓ solved") == 2
}

test "in a file, + goes to a puzzle that's listed, and - adds one with the file's hint" {
  var player = in_puzzle(1, of: from_file(integers(6), "lanes: 2 3\nhint: Try remainders."))
  expect player.read_after("+").contains("into 3 lanes") and player.app.current == 1
  expect player.listed() == ["Z 6 2", "Z 6 3"]

  screen = player.read_after("{up}\r-h")
  expect screen.contains("into 1 lane ") and screen.contains("Hint: Try remainders.")
  expect player.listed() == ["Z 6 2", "Z 6 3", "Z 6 1"]
}

test "a number that's listed twice is one puzzle, which keeps its sorting through + and -" {
  var player = in_puzzle(1, of: from_file(integers(6), "lanes: 2 2 3"))
  _ = player.press("22{each("+-", "-+", "++--")}")
  expect player.app.current == 0 and player.digits() == "220000"
}

test "+ goes to the one puzzle for a number that's listed twice" {
  var player = in_puzzle(1, of: from_file(integers(6), "lanes: 2 3 3"))
  _ = player.press("+")
  expect player.app.current == 1 and player.listed().size == 2
}

// The numbers of lanes that can be won, from the textbooks.
table quotient_sizes(title: Str) -> Str {
  "Turns of a hexagon"            => "1 2 3 6"
  "Turns and flips of a triangle" => "1 2 6"
  "Turns and flips of a hexagon"  => "1 2 4 6 12"
  "Turns of a tetrahedron"        => "1 3 12"
  "Hours of a clock"              => "1 2 3 4 6 12"
  else                            => "1 2 4 8"
}

// The list, from README.md's words. Each puzzle is played in a program of its own, which never sees
// + or -, or another puzzle's keys.
data PlainList { players: List<Player>, current: Size }

fn PlainList.press(edit self, keys: Str) { _ = @players[@current].press(keys) }

fn PlainList.go_to(edit self, position: Size) {
  @press("{escape}\r")
  @current = position
}

fn PlainList.step(edit self, key: Str) {
  from = copy @players[@current].game().puzzle
  counts = quotient_sizes(from.topic.title)
    .words()
    .map(word => Size(word.to_int() else panic("{word}")))
    .filter(count => count <= from.topic.group.size())
  more = counts.filter(count => count > from.lane_count).min()
  fewer = counts.filter(count => count < from.lane_count).max()
  count = (if key == "+" { more } else { fewer }) else return

  listed = @players.find_where(player => {
    player.game().puzzle.topic.title == from.topic.title
      and player.game().puzzle.lane_count == count
  })

  if listed is some(position) { return @go_to(position) }

  identity = from.topic.elements[0].name
  hint = "Lanes are all the same size, and the one with {identity} multiplies into itself."
  @players.push(in_puzzle(1, of: [posed(from.topic.value, count, hint)]))
  @go_to(@players.size - 1)
}

test "any keys do what they do in a plain version of the list" (seed: u64) {
  var rng = random.new(seed)
  players = catalog.puzzles().map(puzzle => in_puzzle(1, of: [puzzle]))
  var plain = PlainList { players, current: rng.below(11) }
  var player = in_puzzle(plain.current + 1)
  for _ in 0..20 {
    keys = ["+", "+", "+", "-", "-", "-", "1", "2", "u", "?", "h", "win", "list"][rng.below(13)]
    match keys {
      "+" | "-" => {
        _ = player.press(keys)
        plain.step(keys)
      }
      "list" => {
        position = rng.below(plain.players.size)
        arrow = if position < plain.current { up } else { down }
        _ = player.press("{escape}{arrow.repeat((position - plain.current).abs())}\r")
        plain.go_to(position)
      }
      else => {
        typed = if keys == "win" { "x{"??".repeat(player.digits().size)}\r" } else { "{keys}" }
        _ = player.press(typed)
        plain.press(typed)
      }
    }

    expect player.app.current == plain.current
    expect player.app.games == plain.players.flat_map(alone => alone.app.games)
    expect player.read_after("") == plain.players[plain.current].read_after("")
  }
}
