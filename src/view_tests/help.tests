// What help says and stars, when it closes, and that it fits in a small window.
import random
import ../helpers { integers, names_of }
import ../view { down, escape, in_puzzle, left, playable_size, right, up }
import ./attempt { Attempt }
import ./puzzles { Origin, built_in, from_file, some_puzzle }

// The names that have a mark on the board.
fn marked_names(screen: Str) -> List<Text> {
  words = screen.cut_text("Help:").0.replace("─", " ").replace("┊", " ").words().list()
  words.filter_map(word => word.strip_prefix("*").map(name => "{name}"))
}

test "help gives a step, a second ? takes it, and only Enter wins" {
  var player = in_puzzle(1)
  expect player.prose_after("?").contains("can still be won. e can go in lane 1. Press ? again")
  expect player.digits() == "0000" and not player.read_after("2").contains("Help:")
  expect player.read_after("?").contains("r must go in lane 1.")
  _ = player.press("?????")
  expect player.digits() == "2121"

  screen = player.read_after("?")
  expect screen.contains("This wins as it is, so press Enter.") and player.read_after("?") == screen
  expect not player.read_after(escape).contains("solved")
  expect player.read_after("\r?\r").contains("Solved!")
  expect player.read_after(escape).contains("✓ solved")
}

test "help follows whichever win the player has begun" {
  var player = in_puzzle(5, "1212")
  expect player.read_after("?").contains("\nf can go in lane 1.")
  expect player.read_after("2?").contains("\nrf must go in lane 1.")
  expect player.read_after("{down}?").contains("\nr²f must go in lane 2.")

  // Once the picks wrap around to e, the step is for the first unsorted element.
  expect player.read_after("????").contains("\nrf must go in lane 1.") and player.picked() == "e"
  expect player.read_after("?\r").contains("Solved!") and player.digits() == "12122121"
  expect player.picked() == "r²f"
  _ = player.press("u")
  expect player.digits() == "12122021" and player.picked() == "e"
}

test "help sees a dead end where nothing clashes, and undo puts back what it took out" {
  var player = in_puzzle(7, "10001")
  expect player.read_after("\r").contains("Not finished")
  screen = player.read_after("?")
  expect screen.contains("can't be won. Press ? again to take out f")
  expect not screen.contains("Not finished") and player.digits() == "10001000"

  _ = player.press("?")
  expect player.digits() == "10000000" and player.picked() == "f"
  _ = player.press("u")
  expect player.digits() == "10001000" and player.picked() == "rf"
}

test "help names the fewest to take out, and spares the identity among equally few" {
  var square = in_puzzle(7, "12341234")
  screen = square.prose_after("?")
  expect ["r, r², f and r³f", "r², r³, f and rf"].any(names => screen.contains("take out {names}"))

  rectangle = in_puzzle(2, "1111??")
  expect rectangle.digits() is "1100" | "1010" | "1001"
}

test "a tie between two other elements goes the same way, however the sorting was reached" {
  (typed, helped) = (in_puzzle(1, "0201??"), in_puzzle(1, "????010??"))
  expect typed.digits() is "0200" | "0001" and helped.digits() == typed.digits()
}

test "the elements that are marked are the ones that a second ? takes out" (seed: u64) {
  var rng = random.new(seed)
  attempt = Attempt.stuck(built_in(each(1..=11)), edit rng)
  var player = attempt.play("?"), taken = List<Text>()
  marked = marked_names(player.read_after(""))
  expect not player.read_after("?").contains("*")
  for element, place in player.game().sorting.lanes {
    if place is none and attempt.digits[element] > 0 {
      taken.push(attempt.puzzle.topic.name(element))
    }
  }

  expect marked == taken
}

test "in a group of 64, following the help wins" {
  var player = in_puzzle(1, of: from_file(integers(64), "lanes: 32"))
  expect player.read_after("{"?".repeat(128)}\r").contains("Solved!")
  expect player.game().sorting.members(31) == [31, 63]
}

test "in a group of 65, help only says that it stops at 64, and undo works" {
  var player = in_puzzle(1, of: from_file(integers(65), "lanes: 5"))
  screen = player.read_after("11?")
  expect screen.contains("help stops at 64 elements.") and player.read_after("?") == screen
  _ = player.press("u")
  expect player.digits() == "1{"0".repeat(64)}" and player.picked() == "1"
}

test "help replaces a rejection, and waits behind a request for a larger window" {
  var player = in_puzzle(11, "623123456456")
  expect player.read_after("\r").contains("No:")
  screen = player.read_after("?")
  expect screen.contains("take out e (starred).")
    and not screen.contains("No:")
    and not screen.contains("!")

  player.session.resize((40, 10))
  expect player.prose_after("").contains("take out e (starred).")
  player.session.resize((20, 6))
  _ = player.press("?u")
  player.session.resize((80, 24))
  expect player.read_after("") == screen

  _ = player.press("?")
  expect player.digits() == "023123456456"
  expect player.read_after("?").contains("\ne must go in lane 1.")
}

test "while a win shows, ? does nothing" {
  var player = in_puzzle(1, "1212\r")
  (screen, before) = (player.read_after(""), copy player.app)
  expect player.read_after("?") == screen and player.read_after("?") == screen
  expect player.app == before
}

test "help closes when the sorting or the picked element changes, and at Enter or Esc" {
  var player = in_puzzle(1, "1?")
  keys = each(up, down, right, "0", "1", "x", "u", "\r", "{escape}\r")
  expect not player.read_after(keys).contains("Help:")
}

test "help stays open at a key that changes neither" {
  var player = in_puzzle(1, "?")
  expect player.read_after(each(left, "3", "x", "u", "h", "n", " ", "wasd")).contains("Help:")
}

test "from 40 by 10 up, help shows all that a second ? does, and the board is in view" (seed: u64) {
  var rng = random.new(seed)
  origin = each(Origin.all)
  attempt = Attempt.stuck(some_puzzle(origin, edit rng), edit rng)
  var player = attempt.play("?")
  promise = attempt.promise()
  for size in [(40, 10), playable_size(edit rng), (80, 24)] {
    player.session.resize(size)
    attempt.expect_board_in_view(0, player.press(""))
    for _ in 0..2 {
      screen = player.prose_after("h")
      expect screen.replace(" must go", " may go").replace(" can go", " may go").contains(promise)
      if size == (80, 24) and origin is :built_in {
        expect not screen.contains("scroll") and not screen.contains("…")
      }
    }
  }
}

test "the longest list of elements to take out fits on 40 by 10" {
  var player = in_puzzle(11, "111111111111?")
  player.session.resize((40, 10))
  screen = player.prose_after("")
  expect screen.contains("take out r, r², r⁴, r⁵, f, rf, r²f, r³f, r⁴f and r⁵f (starred).")
  expect screen.contains("q quit")
}

test "with twelve lanes, all eleven elements to take out fit on 40 by 10" {
  var player = in_puzzle(each(6, 10, 11), "++111111111111?")
  player.session.resize((40, 10))
  names = names_of(player.game().puzzle)
  screen = player.prose_after("")
  expect screen.contains("take out {names[1..11].join(", ")} and {names[11]} (starred).")
  expect screen.contains("> ") and screen.contains("q quit")
}

test "help has whole names where a rejection's are cut, and both leave room for the keys" {
  puzzles = from_file([0, 90, 180, 270].map(angle => "turn_{angle}_degrees_clockwise"))
  var player = in_puzzle(1, size: (40, 10), of: puzzles)
  keys = "↑↓ pick ←→/1-2 sort Enter check ? help u undo h hint x clear Esc list q quit"
  rejected = player.prose_after("1122\r")
  expect rejected.contains("! turn_90_degre… · turn_90_degre… = turn_180_degr…")
  helped = player.prose_after("?")
  expect helped.contains(
    "Press ? again to take out turn_90_degrees_clockwise and turn_180_degrees_clockwise (starred)."
  )

  expect rejected.contains(keys) and helped.contains(keys)
}
