// What a rejection says, which cells it flags, and that all of it shows in any window.
import random
import extra/tui
import ../game { Game }
import ../helpers { element_named, names_of, product_of }
import ../view { asks_to_enlarge, escape, in_puzzle, playable_size, right, some_size }
import ./attempt { Attempt }
import ./puzzles { Origin, built_in, from_file, renamed, some_puzzle, some_renamed_puzzle }

test "a rejection shows two products, and marks them in the table" {
  var player = in_puzzle(1)
  expect player.read_after("1122\r").contains("""
    No: lane 1 times lane 1 lands in two different lanes.
    ! e · e = e in lane 1 .
    ! r · r = r² in lane 2 .
    """)

  screen = player.read_after("")
  expect screen.contains("e e ! r r² r³\n") and screen.contains("r r r² ! r³ e\n")
  expect screen.count("!") == 4
  expect not player.read_after(right).contains("No:")
}

test "a rejection names the left lane, and then the right" {
  expect in_puzzle(11).read_after("12312345646\r").contains("""
    No: lane 2 times lane 4 lands in two different lanes.
    ! r · f = rf in lane 5 .
    ! r · r³f = r⁴f in lane 6 .
    """)
}

test "the products on the screen are true, and do clash" (puzzle: u8, places: [u8; 12]) {
  var player = in_puzzle(puzzle % 11 + 1), keys = ""
  topic = player.game().puzzle.topic.value
  for place in places[..topic.group.size()] {
    keys.add("{place % (player.game().puzzle.lane_count + 1)}")
  }

  var lanes = List<List<Size?>>()
  screen = player.read_after("{keys}\r")
  for line in screen.lines() {
    ["!", a, "·", b, "=", answer, "in", "lane", number, "."] = line.words().list() else continue
    shown = [a, b, answer].map(name => player.game().sorting.lanes[element_named(topic, name)])
    expect product_of(topic, a, b) == answer and not shown.has(none)
    expect shown[2] is some(lane) and number == "{lane + 1}"
    lanes.push(shown)
  }

  if player.game().verdict is some(:rejected(_)) {
    expect lanes is [first, second] and first[..2] == second[..2] and first[2] != second[2]
  } else {
    expect lanes.is_empty()
  }
}

test "each line of a rejection is true of what was typed" (seed: u64) {
  var rng = random.new(seed)
  attempt = Attempt.near_miss(built_in(each(1..=11)), edit rng)
  var player = attempt.play(), landings = List<Size>()
  screen = player.read_after("")
  for line in screen.lines() {
    ["!", a, "·", b, "=", answer, "in", "lane", number, "."] = line.words().list() else continue
    (row, column, landing) = (attempt.digit_of(a), attempt.digit_of(b), attempt.digit_of(answer))
    expect screen.contains("No: lane {row} times lane {column} lands in two different lanes.")
    expect product_of(attempt.puzzle.topic.value, a, b) == answer and number == "{landing}"
    landings.push(landing)
  }

  if attempt.has_clash() {
    expect landings is [first, second] and first != second
  } else {
    expect landings.is_empty() and not screen.contains("No:")
  }
}

test "the cells that are flagged are the ones that the rejection names" (seed: u64) {
  var rng = random.new(seed)
  var player = Attempt.near_miss(built_in(each(1..=11)), edit rng).play()
  (screen, table) = (player.read_after(""), player.board().table)
  for row in table[1..] {
    for index, cell in row[1..] {
      expect cell.is_flagged == screen.contains("\n! {row[0].text} · {table[0][index].text} = ")
    }
  }
}

test "a cell in the last column keeps its flag, on a screen of any width" {
  var rng = random.new(32)  // This attempt clashes in the table's last cell.
  var player = Attempt.near_miss(built_in(11), edit rng).play()
  expect player.board().table[0][11].text == "r⁵f"

  player.session.resize((each(40..=100), 24))
  screen = player.read_after("")
  expect screen.contains("! r²f · r⁵f = r³") and screen.count("!") == 4
}

test "a cell that the window cuts short still has its flag" {
  puzzles = from_file(["identity", "quarter_turn", "half_turn", "three_quarters"])
  var player = in_puzzle(1, size: (40, 14), of: puzzles)
  expect player.read_after("1122\r").lines()[3].ends_with("identity !i…")
}

test "a rejection that fits between the title and the keys is whole, however long the hint is" {
  hint = "Think about it. ".repeat(each(1, 20, 200))
  puzzles = from_file(["north", "east", "south", "west"], "hint: {hint}")
  size = each((80, 24), (80, 10), (40, 12), (40, 10), (40, 11), (40, 14))
  var player = in_puzzle(1, size: size, of: puzzles)
  expect player.prose_after("1122h\r").contains(
    "No: lane 1 times lane 1 lands in two different lanes. "
      + "! north · north = north in lane 1 . ! east · east = south in lane 2 ."
  )
}

test "the keys give way to a rejection's second product" {
  tail = "_of_this_hexagon"
  puzzle = renamed(built_in(11), names_of(built_in(11)).map(name => name + tail))
  var player = in_puzzle(1, size: (40, 10), of: [puzzle])
  screen = player.prose_after("12312345646\r")
  expect screen.contains("! r{tail} · f{tail} = rf{tail} in lane 5 .")
  expect screen.contains("! r{tail} · r³f{tail} = r⁴f{tail} in lane 6 .")
  expect not screen.contains("q quit")
}

test "a rejection is whole on every screen with room for it and one row of keys" (seed: u64) {
  var rng = random.new(seed)
  (listed, tail) = (built_in(rng.between(1, 11)), "_".repeat(rng.below(60)))
  attempt = Attempt.near_miss(renamed(listed, names_of(listed).map(name => name + tail)), edit rng)
  if not attempt.has_clash() { return }

  // A tall screen shows how many rows the rejection takes at this width.
  var player = attempt.play()
  columns = rng.between(40, 80)
  player.session.resize((columns, 100))
  tall = player.read_after("")
  start = tall.find_bytes("No:") else panic("it wasn't rejected")
  rejection = "{tall[start..].cut_last('.').0}."

  for key_rows in 1..=8 {
    player.session.resize((columns, max(1 + rejection.lines().size + key_rows, 10)))
    for _ in 0..2 { expect player.read_after("h").contains(rejection) }
  }
}

test "a rejection waits behind a request for a larger window" {
  var player = in_puzzle(7)
  products = "! e · r = r in lane 2 .\n! f · r = r³f in lane 4 ."
  before = player.read_after("12341234\r")
  expect before.contains(products)

  player.session.resize((20, 6))
  expect player.read_after("x1{escape}").trim() == "Enlarge the window\nto 40 by 10"
  player.session.resize((80, 24))
  expect player.read_after("") == before
  player.session.resize((40, 10))
  expect player.read_after("").contains(products)
}

test "the widest rejection of a built-in group leaves a row for the board on 40 by 10" {
  puzzle = in_puzzle(6, "++").game().puzzle
  attempt = Attempt { puzzle, digits: [0, 11, 12, 0, 0, 0, 0, 0, 0, 0, 10, 11] }
  var player = attempt.play()
  player.session.resize((40, 10))
  expect player.read_after("").contains("\n! 11h · 11h = 10h in lane 10 .\n")
  attempt.expect_board_in_view(0, player.press(""))
}

test "at any size, a whole rejection and the board show, or a request to enlarge" (seed: u64) {
  var rng = random.new(seed)
  listed = some_puzzle(each(Origin.all), edit rng)
  attempt = if each(true, false) {
    Attempt.near_miss(listed, edit rng)
  } else {
    Attempt.stuck(listed, edit rng)
  }

  var player = attempt.play()
  (rejection, has_clash) = (player.read_after("").lines()[19..22].join(" "), attempt.has_clash())
  expect (rejection.starts_with("No:") and rejection.count("=") == 2) == has_clash

  others = List.filled_by(12, _ => some_size(edit rng))
  for (columns, rows) in [(40, 10), playable_size(edit rng), (80, 24)] + others {
    player.session.resize((columns, rows))
    if columns < 40 or rows < 10 {
      expect asks_to_enlarge(player.read_after("h"))
      continue
    }

    attempt.expect_board_in_view(0, player.press(""))
    for _ in 0..2 {
      expect player.prose_after("h").contains(rejection) or not has_clash
    }

    player.pass_a_beat()
  }
}

test "a rejection shows names of over 14 columns whole, where it has room" {
  puzzle = renamed(built_in(1), names_of(built_in(1)).map(name => "turn_of_a_square_{name}"))
  var player = Attempt { puzzle, digits: [1, 1, 2, 2] }.play()
  expect player.prose_after("")
    .contains("! turn_of_a_square_r · turn_of_a_square_r = turn_of_a_square_r² in lane 2")
}

test "a rejection's names are cut to fit on 40 by 10, and are whole again on 80 by 24" {
  puzzles = from_file([0, 90, 180, 270].map(angle => "turn_{angle}_degrees_clockwise"))
  var player = in_puzzle(1, size: (40, 10), of: puzzles)
  expect player.prose_after("1122\r").contains(
    "! turn_0_degree… · turn_0_degree… = turn_0_degree… in lane 1 . "
      + "! turn_90_degre… · turn_90_degre… = turn_180_degr… in lane 2 ."
  )

  player.session.resize((80, 24))
  (stay, quarter) = ("turn_0_degrees_clockwise", "turn_90_degrees_clockwise")
  expect player.prose_after("").contains(
    "! {stay} · {stay} = {stay} in lane 1 . "
      + "! {quarter} · {quarter} = turn_180_degrees_clockwise in lane 2 ."
  )
}

test "names of 300 letters leave room for both products on 80 by 24" {
  letters = ["a", "b", "c", "d"]
  var player = in_puzzle(1, of: from_file(letters.map(letter => letter.repeat(300))))
  [a, b, c, _] = letters.map(letter => "{letter.repeat(13)}…") else panic("there are four")
  expect player.prose_after("1122\r")
    .contains("! {a} · {a} = {a} in lane 1 . ! {b} · {b} = {c} in lane 2 .")
}

// Leaves out what wrapping can add or take away.
fn unspaced(text: Str) -> Text { text.words().list().join("").replace("\u{200b}", "") }

// All of a rejection, unspaced, with its names cut to this many columns.
fn Attempt.rejection(self, game: Game, name_width: Size) -> Text {
  some(:rejected(clash)) = game.verdict else panic("it wasn't rejected")
  (row, column) = (@digits[clash.first.left], @digits[clash.first.right])
  var text = "No: lane {row} times lane {column} lands in two different lanes."
  for product in [clash.first, clash.second] {
    names = [product.left, product.right, product.answer].map(
      element => tui.truncate(@puzzle.topic.name(element), name_width)
    )
    text.add("! {names[0]} · {names[1]} = {names[2]} in lane {@digits[product.answer]}.")
  }

  unspaced(text)
}

test "whatever the names, a rejection is all there or the window is too small and says so" (
  seed: u64,
) {
  var rng = random.new(seed)
  attempt = Attempt.near_miss(some_renamed_puzzle(edit rng), edit rng)
  if not attempt.has_clash() { return }

  var player = attempt.play()
  (whole, cut) = (attempt.rejection(player.game(), 1000), attempt.rejection(player.game(), 14))
  for (columns, rows) in [(40, 10), (80, 24), some_size(edit rng), playable_size(edit rng)] {
    player.session.resize((columns, rows))
    for _ in 0..2 {
      screen = player.read_after("h")
      expect if columns < 40 or rows < 10 {
        asks_to_enlarge(screen)
      } else {
        unspaced(screen).contains(whole) or unspaced(screen).contains(cut)
      }
    }
  }
}
