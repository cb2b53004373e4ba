// What gives way to what in the title bar.
import ../helpers { integers, posed }
import ../topic { Topic }
import ../view { in_puzzle }
import ./puzzles { built_in, from_file }

test "the title doesn't crowd out the number of lanes" {
  var player = in_puzzle(11, size: (54, 24))
  expect player.read_after("").contains("into 6 lanes")
}

test "the number of lanes is shown whatever the title, if the screen can hold it" (
  title: Text,
  extra: u8,
) {
  puzzle = posed(Topic { ..built_in(1).topic.value, title }, 2)
  var player = in_puzzle(1, size: (40 + Int(extra) % 64, 24), of: [puzzle])
  for keys in ["", "1212", "\r"] {
    expect player.read_after(keys).lines()[0].contains("into 2 lanes")
  }
}

test "at 80 by 24, the screen mentions + and -, beside the whole of a built-in title" {
  var player = in_puzzle(each(1..=11), each("", "---", "+++++"))
  puzzle = copy player.game().puzzle
  for keys in ["", "?", "1".repeat(12), "\rh"] {
    top = player.read_after(keys).cut('\n').0
    expect top.starts_with("{puzzle.topic.title}, into {puzzle.lane_count} lane")
    expect top.ends_with(" +/- lanes")
  }
}

test "a long title gives way to + and - at 80 columns, and they give way to it at 79" {
  puzzles = from_file(integers(2), "title: {"Long ".repeat(20)}\nhint: {"Think. ".repeat(300)}")
  var player = in_puzzle(1, of: puzzles)
  expect player.read_after("h").lines()[0].ends_with("…, into 2 lanes 2 left to sort +/- lanes")
  expect player.read_after("12\r").lines()[0].ends_with("…, into 2 lanes +/- lanes")
  player.session.resize((79, 24))
  expect player.read_after("").lines()[0].ends_with("…, into 2 lanes")
}

test "a narrow window mentions + and - as soon as they fit" {
  var player = in_puzzle(1)
  player.session.resize((59, 24))
  expect player.read_after("").lines()[0] == "Turns of a square, into 2 lanes 4 left to sort"
  player.session.resize((60, 24))
  expect player.read_after("").lines()[0]
    == "Turns of a square, into 2 lanes 4 left to sort +/- lanes"
}
