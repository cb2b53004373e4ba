// A Session runs the view with no terminal.
import random
import ./catalog
import ./helpers {
  cyclic_table, element_named, integers, names_of, patch, posed, product_of, reordered,
  shuffled_numbers,
}
import ./lesson
import ./puzzle { Puzzle }
import ./solver
import ./tile
import ./topic { Element, Topic }

const up = "\x1b[A"
const down = "\x1b[B"
const right = "\x1b[C"
const left = "\x1b[D"
const escape = "\x1b"

// A puzzle by its number in the list, counting from 1.
fn built_in(number: Size) -> Puzzle { catalog.puzzles()[number - 1] }

// The same puzzle under other names. Like an instructor's, it has no pictures.
fn renamed(puzzle: Puzzle, names: [Text]) -> Puzzle {
  elements = names.map(name => Element { name })
  posed(Topic { ..puzzle.topic.value, elements }, puzzle.lane_count, puzzle.hint)
}

// The puzzles of an instructor's file, in which these names add up like hours on a clock.
fn from_file(names: [Text], settings: Str = "") -> List<Puzzle> {
  lesson.puzzles("{settings}\n{cyclic_table(names)}", "Z")
}

type Player { app: App, session: ui.Session }

// Starts at the list, which has the built-in puzzles unless it's made `of` others.
fn Player.new(size: (Int, Int) = (80, 24), of: List<Puzzle>? = none) -> Player {
  Player { app: App.new(of else catalog.puzzles()), session: ui.Session.new(size) }
}

// Opens a puzzle by its number in that list, counting from 1, and types these keys.
fn in_puzzle(
  number: Size,
  keys: Str = "",
  size: (Int, Int) = (80, 24),
  of: List<Puzzle>? = none,
) -> Player {
  var player = Player.new(size, of)
  _ = player.press("{down.repeat(number - 1)}\r{keys}")
  player
}

fn Player.press(edit self, keys: Str) -> tui.Frame {
  @session.send_keys(keys, uses_alt: false)
  @session.render((edit provider) => with ui.View = edit provider { show(edit @app) })
}

fn Player.game(self) -> read Game { @app.games[@app.current] }

// Returns the screen's lines after these keys, with single spaces between words.
fn Player.read_after(edit self, keys: Str) -> Text {
  @press(keys).text().lines().map(line => line.words().list().join(" ")).join("\n")
}

// The screen after these keys, with its wrapped lines joined.
fn Player.prose_after(edit self, keys: Str) -> Text { @read_after(keys).replace("\n", " ") }

// Lets any collapse finish, and returns the screen.
fn Player.wait(edit self) -> Text {
  for _ in 0..app.collapse_steps {
    @session.advance(collapse_beat)
    _ = @press("")
  }

  @read_after("")
}

// Returns the rows of a table that has collapsed.
fn Player.small_table(edit self) -> List<Text> {
  expect @read_after("").lines()[1].contains("Lane · lane")
  @board().table_rows()
}

test "the list shows the puzzles, and Enter opens one" {
  var player = Player.new()
  expect player.read_after("").contains("Turns and flips of a square 8 4")
  expect player.read_after("{down}{down}\r").starts_with("Turns of a hexagon, into 3 lanes 6 left")
}

test "a digit sorts an element and moves on, unless there's no such lane" {
  var player = in_puzzle(1, "2391")
  expect player.game().sorting.lanes == [1, 0, none, none]
  _ = player.press("{up}0")
  expect player.game().sorting.lanes == [1, none, none, none]
}

test "the arrows pick an element and slide it" {
  var player = in_puzzle(1)
  screen = player.read_after("{down}{right}{right}{left}")
  expect player.game().sorting.lanes == [none, 0, none, none]
  expect screen.contains("A───B D───A r turn 90° clockwise")
}

test "a sorting waits while the player is away, and x clears it" {
  expect in_puzzle(1).read_after("12{escape}{down}\r1{escape}{up}\r").contains("2 left to sort")
  expect in_puzzle(1).read_after("12x").contains("4 left to sort")
}

test "the hint only shows when it's asked for" {
  expect in_puzzle(1).read_after("h").contains("Hint: Count the quarter turns.")
  expect not in_puzzle(1).read_after("hh").contains("Hint")
  expect not in_puzzle(1).read_after("h{escape}{down}\r").contains("Hint")
}

test "the table regroups as elements are sorted, with the unsorted ones last" {
  expect in_puzzle(1).read_after("").contains("? 1 2 e r r² r³\n")
  expect in_puzzle(1).read_after("{down}21").contains("? 1 2 r² r e r³\n")
  expect in_puzzle(1).read_after("1212").contains("r³ r³ r e r²\n")
}

test "a cell is its row times its column, and not the other way around" {
  // In a triangle, f·r is r²f.
  expect in_puzzle(4).read_after("").contains("f f r²f rf e r² r\n")
}

test "a name has its lane's color, wherever it is" {
  var player = in_puzzle(1), seen = 0
  for row in player.press("112").runs() {
    for run in row {
      for (name, lane) in [("r", some(Size(0))), ("r²", some(Size(1))), ("r³", none)] {
        if not run.text.words().has(name) { continue }

        // Headings are bold, and have the color in their text, apart from the selected element's.
        if run.style.reverse {
          expect name == "r³"
        } else if run.style.bold {
          expect run.style.color
            == (lane.map(n => tile.lane_color(n)) else tile.lane_style(none).color)
        } else {
          expect run.style.background == tile.lane_style(lane).background
        }

        seen += 1
      }
    }
  }

  // Each is in the lanes, two headings and four cells, and the selected one is also described.
  expect seen == 3 * 7 + 1
}

test "n shows lane numbers in place of names" {
  expect in_puzzle(1).read_after("112n").contains("? ? 1 1 2\n")
}

test "every built-in table fits on 80 by 24" {
  expect not in_puzzle(each(1..=11)).read_after("").contains("scroll")
}

test "a table that doesn't fit scrolls to its far corner, and straight back" {
  var player = in_puzzle(6, size: (50, 16))
  expect player.read_after("").contains("w a s d scroll")
  expect player.read_after("sd".repeat(20)).contains("11h 5h 6h 7h 8h 9h 10h\n")
  expect player.read_after("a").contains("11h 4h 5h 6h 7h 8h 9h\n")
}

test "lanes that don't fit say so, and follow the selected element" {
  var player = in_puzzle(11, size: (40, 14))
  screen = player.read_after("")
  expect screen.contains("Lanes arrows") and screen.contains("? 1 2 3 4 e")

  moved = player.read_after("{up}{right.repeat(6)}")
  expect moved.contains("\n2 3 4 5 6 ") and moved.contains("─r⁵f")
}

test "a rejection shows two products, and marks them in the table" {
  var player = in_puzzle(1)
  expect player.read_after("1122\r").contains("""
    No: lane 1 times lane 1 lands in two different lanes.
    ! e · e = e in lane 1 .
    ! r · r = r² in lane 2 .
    """)

  screen = player.read_after("")
  expect screen.contains("e e ! r r² r³\n") and screen.contains("r r r² ! r³ e\n")
  expect screen.count("!") == 4
  expect not player.read_after(right).contains("No:")
}

test "a rejection scrolls to its cells" {
  var player = in_puzzle(6, size: (50, 16))
  expect player.read_after("112{"sd".repeat(20)}\r").count("!") == 4
}

test "an unfinished sorting says what's missing" {
  (keys, missing) = each(("121", "r³ isn't in a lane"), ("1111", "lane 2 is empty"))
  expect in_puzzle(1).read_after("{keys}\r").contains("nothing clashes so far, but {missing}.")
}

test "each of a square's three answers wins, with its lanes either way around" {
  answer = each("11112222", "22221111", "12121212", "21212121", "12122121", "21211212")
  expect in_puzzle(5).read_after("{answer}\r").contains("Solved!")
  expect in_puzzle(5).read_after("{answer}\r{escape}").contains("square 8 2 ✓ solved")
}

test "the products on the screen are true, and do clash" (puzzle: u8, places: [u8; 12]) {
  var player = in_puzzle(puzzle % 11 + 1), keys = ""
  topic = player.game().puzzle.topic.value
  for place in places[..topic.group.size()] {
    keys.add("{place % (player.game().puzzle.lane_count + 1)}")
  }

  var lanes = List<List<Size?>>()
  screen = player.read_after("{keys}\r")
  for line in screen.lines() {
    ["!", a, "·", b, "=", answer, "in", "lane", number, "."] = line.words().list() else continue
    shown = [a, b, answer].map(name => player.game().sorting.lanes[element_named(topic, name)])
    expect product_of(topic, a, b) == answer and not shown.has(none)
    expect shown[2] is some(lane) and number == "{lane + 1}"
    lanes.push(shown)
  }

  if player.game().verdict is some(:rejected(_)) {
    expect lanes is [first, second] and first[..2] == second[..2] and first[2] != second[2]
  } else {
    expect lanes.is_empty()
  }
}

test "after a win the table collapses to the lanes' own, and Space unfolds it" {
  var player = in_puzzle(3)
  expect player.read_after("231231\r").contains("Row · column")

  _ = player.wait()
  expect player.small_table() == ["1 2 3", "1 3 1 2", "2 1 2 3", "3 2 3 1"]
  expect player.read_after(" ").contains("Its identity is lane 2")
  expect player.wait().contains("? 1 2 3 r² r⁵ e r³ r r⁴")
}

test "moving an element after a win brings back the large table" {
  var player = in_puzzle(1)
  expect player.read_after("1212\r\r").contains("Lane · lane")
  screen = player.read_after(right)
  expect screen.contains("Row · column") and not screen.contains("Solved")
}

test "the whole game can be played through, by the answers that its hints point to" {
  var player = in_puzzle(1)
  answers = "1212 1122 123123 111222 11112222 123412341234 12123434 12341234 121212343434 123232323111 123123456456"
  for answer in answers.words() {
    expect player.read_after("{answer}\r").contains("Solved!")
    expect player.wait().contains("Lane · lane")
    _ = player.press("\r")
  }

  expect player.read_after("").count("✓ solved") == 11
}

test "a collapse can be drawn on a screen of any size" (columns: u8, rows: u8) {
  var player = in_puzzle(7, "12123434\r")
  player.session.resize((Int(columns), Int(rows) % 64))
  _ = player.wait()
}

test "any keys can be pressed on a screen of any size" (columns: u8, rows: u8, choices: List<u8>) {
  var player = Player.new((Int(columns), Int(rows) % 64))
  _ = player.press("")
  for choice in choices {
    events = player.session.active_events()
    player.session.send_event(events[choice % events.size])
    _ = player.press("")
  }
}

// A puzzle, and the digit that's typed for each element. The screen is compared with these, and not
// with the game's own sorting or verdict.
data Attempt { puzzle: Puzzle, digits: List<Size> }

// A win at this puzzle, with its elements and its lanes both shuffled.
fn Attempt.winning(listed: Puzzle, edit rng: random.Rng) -> Attempt {
  topic = reordered(listed.topic.value, shuffled_numbers(listed.topic.group.size(), edit rng))
  puzzle = posed(topic, listed.lane_count)
  solution = solver.solve(topic.group, puzzle.lane_count) else panic("it can't be won")
  lanes = shuffled_numbers(puzzle.lane_count, edit rng)
  Attempt { puzzle, digits: solution.lanes.map(place => lanes[place else panic("unsorted")] + 1) }
}

// Types the digits, or arrows for a lane past the ninth, and then presses Enter or another key.
fn Attempt.play(self, last_key: Str = "\r") -> Player {
  keys = @digits.map(digit => if digit > 9 { right.repeat(digit) + down } else { "{digit}" })
  in_puzzle(1, "{keys.join("")}{last_key}", of: [@puzzle])
}

test "the small table on the screen agrees with every product" (seed: u64) {
  var rng = random.new(seed)
  attempt = Attempt.winning(built_in(each(1..=11)), edit rng)
  (group, digits) = (attempt.puzzle.topic.group, attempt.digits)
  var player = attempt.play()
  _ = player.press("\r")

  // Row 0 and column 0 are the headings, so a lane's number is also its position.
  rows =
    player.small_table().map(row => row.words().map(word => word.to_int() else panic("{word}")))
  expect rows[0] == List.filled_by(attempt.puzzle.lane_count, lane => lane + 1)
  for a, row in digits {
    expect rows[row][0] == row
    for b, column in digits { expect rows[row][column] == digits[group.times(a, b)] }
  }
}

test "the last puzzle's lanes don't commute, and a cell is its row times its column" {
  var player = in_puzzle(11, "123123456456\r\r")
  expect player.small_table() == [
    "1 2 3 4 5 6",
    "1 1 2 3 4 5 6",
    "2 2 3 1 5 6 4",  // r·f is rf, in lane 5.
    "3 3 1 2 6 4 5",
    "4 4 6 5 1 3 2",  // f·r is r²f, in lane 6.
    "5 5 4 6 2 1 3",
    "6 6 5 4 3 2 1",
  ]
}

test "a win names the identity's lane, wherever the identity is listed" (seed: u64) {
  var rng = random.new(seed)
  attempt = Attempt.winning(built_in(each(1..=11)), edit rng)
  elements = attempt.puzzle.topic.elements
  identity = elements.find_where(element => element.name is "e" | "0h" | "1") else panic("none")
  var player = attempt.play()
  expect player.read_after("").contains("""
    Solved! The lanes form a group of {attempt.puzzle.lane_count} elements, called a quotient group.
    Its identity is lane {attempt.digits[identity]} , a normal subgroup.
    """)
}

// A win with a few elements moved. Its clash can be anywhere in the table, whereas a random sorting
// nearly always has one in the first rows.
fn Attempt.near_miss(listed: Puzzle, edit rng: random.Rng) -> Attempt {
  var attempt = Attempt.winning(listed, edit rng)
  for _ in 0..rng.between(1, 3) {
    attempt.digits[rng.below(attempt.digits.size)] = rng.between(0, listed.lane_count)
  }

  attempt
}

fn Attempt.digit_of(self, name: Str) -> Size { @digits[element_named(@puzzle.topic.value, name)] }

fn Attempt.has_clash(self) -> Bool {
  var landings = Map<(Size, Size), Set<Size>>()
  for a, row in @digits {
    for b, column in @digits {
      answer = @digits[@puzzle.topic.group.times(a, b)]
      if not [row, column, answer].has(0) {
        landings.get_or_insert((row, column), Set()).add(answer)
      }
    }
  }

  landings.any((_, answers) => answers.size > 1)
}

test "each line of a rejection is true of what was typed" (seed: u64) {
  var rng = random.new(seed)
  attempt = Attempt.near_miss(built_in(each(1..=11)), edit rng)
  var player = attempt.play(), landings = List<Size>()
  screen = player.read_after("")
  for line in screen.lines() {
    ["!", a, "·", b, "=", answer, "in", "lane", number, "."] = line.words().list() else continue
    (row, column, landing) = (attempt.digit_of(a), attempt.digit_of(b), attempt.digit_of(answer))
    expect screen.contains("No: lane {row} times lane {column} lands in two different lanes.")
    expect product_of(attempt.puzzle.topic.value, a, b) == answer and number == "{landing}"
    landings.push(landing)
  }

  if attempt.has_clash() {
    expect landings is [first, second] and first != second
  } else {
    expect landings.is_empty() and not screen.contains("No:")
  }
}

test "a rejection names the left lane, and then the right" {
  expect in_puzzle(11).read_after("12312345646\r").contains("""
    No: lane 2 times lane 4 lands in two different lanes.
    ! r · f = rf in lane 5 .
    ! r · r³f = r⁴f in lane 6 .
    """)
}

// A word on the board. It's flagged if a ! follows it.
data Label { text: Text, style: Style, column: Size, is_flagged: Bool = false }

// The two panes' labels, a row at a time, starting with their headings.
data Board { lanes: List<List<Label>> = [], table: List<List<Label>> = [] }

fn labels_in(runs: [Run]) -> List<Label> {
  var labels = List<Label>(), column: Size = 0, is_in_word = false
  for run in runs {
    for char in run.text.chars {
      was_in_word = replace(edit is_in_word, char is not ' ' | '─' | '┊' | '>' | '!' | '*')
      if is_in_word and not was_in_word {
        labels.push(Label { text: "", style: run.style, column })
      }

      if is_in_word { labels[labels.size - 1].text.push_char(char) }
      if char == '!' { labels[labels.size - 1].is_flagged = true }
      column += 1
    }
  }

  labels
}

// Reads a screen that's wide enough for its messages not to wrap.
fn Player.board(edit self) -> Board {
  frame = @press("")
  key_rows = tui.wrap(game_key_list(@game()), frame.columns - 2 * margin).size
  Board.of(frame, frame.rows - message_rows - key_rows)
}

// Splits a screen's first rows, counting its title, at the table's caption.
fn Board.of(frame: tui.Frame, row_count: Size) -> Board {
  rows = frame.runs()[..row_count].map(runs => labels_in(runs))
  caption = rows[1].first_where(label => label.text is "Row" | "Lane") else panic("no caption")
  var board = Board {}
  for row in rows[2..] {
    split = row.count(label => label.column < caption.column)
    if split > 0 { board.lanes.push(row[..split]) }
    if split < row.size { board.table.push(row[split..]) }
  }

  board
}

// The headings and then each row, with a ! after a cell that's flagged.
fn Board.table_rows(self) -> List<Text> {
  @table.map(
    row => row.map(label => label.text + if label.is_flagged { "!" } else { "" }).join(" ")
  )
}

// Each cell has to be the product of the headings that are shown for it, in its lane's color.
fn Attempt.expect_true_cells(self, table: [List<Label>]) {
  for row in table[1..] {
    expect row.size == table[0].size + 1
    for index, cell in row[1..] {
      expect cell.text == product_of(@puzzle.topic.value, row[0].text, table[0][index].text)
      expect cell.style.background == tile.lane_style(Size.of(@digit_of(cell.text) - 1)).background
    }
  }
}

test "the board shows every element in its lane, and every product in its cell" (seed: u64) {
  var rng = random.new(seed)
  attempt = Attempt.near_miss(built_in(each(1..=11)), edit rng)
  names = names_of(attempt.puzzle)
  var player = attempt.play()
  board = player.board()

  expect board.lanes.size == names.size + 1
  for element, row in board.lanes[1..] {
    expect row.size == 1 and row[0].text == names[element]
    above = board.lanes[0].min_by(heading => (heading.column - row[0].column).abs())
    expect above?.text == ["?", "1", "2", "3", "4", "5", "6"][attempt.digits[element]]
  }

  headings = board.table[0].map(label => label.text)
  expect headings == names.sorted_by(name => (attempt.digit_of(name) == 0, attempt.digit_of(name)))
  expect board.table[1..].map(row => row[0].text) == headings
  attempt.expect_true_cells(board.table)
}

test "the cells that are flagged are the ones that the rejection names" (seed: u64) {
  var rng = random.new(seed)
  var player = Attempt.near_miss(built_in(each(1..=11)), edit rng).play()
  (screen, table) = (player.read_after(""), player.board().table)
  for row in table[1..] {
    for index, cell in row[1..] {
      expect cell.is_flagged == screen.contains("\n! {row[0].text} · {table[0][index].text} = ")
    }
  }
}

test "cells stay with their headings as a table scrolls" (seed: u64) {
  var rng = random.new(seed)
  attempt = Attempt.near_miss(built_in(11), edit rng)
  var player = attempt.play()
  player.session.resize((72, if player.game().is_won() { 14 } else { 15 }))  // The keys may wrap.
  for key in "wwwwwwaaaaaasdsdsdsdsdsd".chars {
    _ = player.press("{key}")
    table = player.board().table
    expect table.size == 7 and table[0].size == 10
    attempt.expect_true_cells(table)
  }
}

test "a rejection that fits between the title and the keys is whole, however long the hint is" {
  hint = "Think about it. ".repeat(each(1, 20, 200))
  puzzles = from_file(["north", "east", "south", "west"], "hint: {hint}")
  size = each((80, 24), (80, 10), (40, 12), (40, 10), (40, 11), (40, 14))
  var player = in_puzzle(1, size: size, of: puzzles)
  expect player.prose_after("1122h\r").contains(
    "No: lane 1 times lane 1 lands in two different lanes. "
      + "! north · north = north in lane 1 . ! east · east = south in lane 2 ."
  )
}

table Keystroke | keys: Str {
  previous      | up
  next          | down
  slide_left    | left
  slide_right   | right
  unsort        | "0"
  first_lane    | "1"
  second_lane   | "2"
  no_such_lane  | "3"
  alternate     | "1212"
  check         | "\r"
  clear         | "x"
  undo          | "u"
  ask           | "?"
  ask_twice     | "??"
  look_around   | "hn sd"
}

// The first puzzle, from README.md's list of keys. A digit of 0 is an unsorted element.
data PlainGame {
  digits: [Size; 4] = [0; 4],
  selected: Size = 0,
  is_checked: Bool = false,
  shows_help: Bool = false,
  was_solved: Bool = false,
  history: List<([Size; 4], Size)> = [],
}

fn PlainGame.is_won(self) -> Bool { @is_checked and @digits is [1, 2, 1, 2] | [2, 1, 2, 1] }

fn PlainGame.change_to(edit self, digits: [Size; 4]) {
  if @digits == digits { return }
  @history.push((@digits, @selected))
  (@digits, @is_checked, @shows_help) = (digits, false, false)
}

fn PlainGame.move_to(edit self, digit: Size) {
  var digits = copy @digits
  digits[@selected] = digit
  @change_to(digits)
}

fn PlainGame.pick(edit self, element: Size) {
  if replace(edit @selected, element % 4) != element % 4 { @shows_help = false }
}

fn PlainGame.misplaced(self, win: [Size]) -> List<Size> {
  [Size(0), 1, 2, 3].filter(at => @digits[at] != 0 and @digits[at] != win[at])
}

// A tie may go either way, so long as it always goes as it does in a fresh game.
fn PlainGame.breaks_tie_with(self, way: [Size]) -> Bool {
  first = way.first() else return false
  in_puzzle(1, "{@digits.map(digit => "{digit}").join("")}??").game().selected == first
}

fn PlainGame.ask(edit self) {
  if @is_won() { return }
  @is_checked = false
  if not replace(edit @shows_help, true) { return }

  wins: [[Size; 4]; 2] = [[1, 2, 1, 2], [2, 1, 2, 1]]
  ways = wins.map(win => @misplaced(win)).sorted_by(way => (way.size, way.has(0)))
  is_tie = ways[0].size == ways[1].size and ways[0].has(0) == ways[1].has(0)
  taken = if is_tie and @breaks_tie_with(ways[1]) { ways[1] } else { ways[0] }
  var digits = copy @digits
  if taken.first() is some(first) {
    for element in taken { digits[element] = 0 }
    @change_to(digits)
    @pick(first)
  } else if digits.find(0) is some(first) {
    element = if digits[@selected] == 0 { @selected } else { first }
    open = wins.filter(win => @misplaced(win).is_empty()).map(win => win[element])
    digits[element] = open.min() else panic("no win is left")
    @change_to(digits)
    @pick(element + 1)
  }
}

fn PlainGame.press(edit self, stroke: Keystroke) {
  match stroke {
    :previous => @pick(@selected + 3)
    :next => @pick(@selected + 1)
    :slide_left => @move_to(max(@digits[@selected] - 1, 0))
    :slide_right => @move_to(min(@digits[@selected] + 1, 2))
    :unsort | :first_lane | :second_lane | :alternate => for key in stroke.keys.bytes {
      @move_to(Size(key - '0'))
      @pick(@selected + 1)
    }
    :check => (@is_checked, @shows_help) = (true, false)
    :clear => {
      @change_to([0; 4])
      @pick(0)
      @is_checked = false
    }
    :ask | :ask_twice => for _ in stroke.keys.bytes { @ask() }
    :undo => if @history.pop() is some((digits, selected)) {
      self = PlainGame { digits, selected, was_solved: @was_solved, history: @history }
    }
    :no_such_lane | :look_around => {}
  }

  if @is_won() { @was_solved = true }
}

test "any keys do what they do in a plain version of the game" (strokes: List<Keystroke>) {
  var player = in_puzzle(1), plain = PlainGame {}
  for stroke in strokes {
    if stroke is :check and plain.is_won() { continue }  // That would leave this puzzle.

    plain.press(stroke)
    screen = player.read_after(stroke.keys)
    expect player.game().sorting.lanes == plain.digits.map(digit => Size.of(digit - 1))
    expect player.game().selected == plain.selected
    expect screen.contains("Solved!") == plain.is_won()
    expect screen.contains("Help:") == plain.shows_help
    expect ["Solved!", "No:", "Not finished:"].any(word => screen.contains(word))
      == plain.is_checked
  }

  expect player.read_after(escape).count("✓ solved") == Int(plain.was_solved)
}

test "twelve lanes can be filled and won, each with its own color" {
  puzzle = posed(built_in(6).topic.value, 12)
  var player = in_puzzle(1, size: (120, 24), of: [puzzle])
  _ = player.press("123456789{right.repeat(10)}{down}{right.repeat(11)}{down}{right.repeat(12)}")
  cells = copy player.board().table[1][1..]
  expect cells.size == 12
  for cell in cells {
    expect cells.count(other => other.style.background == cell.style.background) == 1
  }

  expect player.read_after("\r").contains("Solved!")
}

test "lane numbers aren't cut short where they're wider than the names" {
  letters = "abcdefghijkl".char_list().map(char => "{char}")
  puzzle = renamed(posed(built_in(6).topic.value, 12), letters)
  var player = in_puzzle(1, size: (76, 24), of: [puzzle])
  for lane in 1..=12 { _ = player.press("{right.repeat(lane)}{down}") }

  _ = player.press("{up}{each("n", "\r\r")}{"d".repeat(12)}")
  board = player.board()
  for row in [board.lanes[0], board.table[0], board.table[1]] {
    expect row.last_items(3).map(label => label.text) == ["10", "11", "12"]
  }
}

test "a lane's number has its color, in both tables and in the messages" (seed: u64) {
  var rng = random.new(seed)
  attempt = Attempt.winning(built_in(11), edit rng)
  var player = attempt.play()
  names = player.board().table
  _ = player.press("n")
  numbers = player.board().table
  expect numbers.map(row => row.map(label => label.text))
    == names.map(row => row.map(label => "{attempt.digit_of(label.text)}"))

  runs = player.press("\r").runs().flat_map(row => row)
  cells = (numbers[1..] + player.board().table[1..]).flat_map(row => row[1..])
  for lane in 0..6 {
    color = tile.lane_color(lane)
    expect cells.all(cell => (cell.text == "{lane + 1}") == (cell.style.background == color))
    expect runs.all(run => run.text != " lane {lane + 1} " or run.style.background == color)
  }

  expect runs.any(run => run.text.starts_with(" lane "))
}

test "what's said to be missing needn't be the selected element, or the last lane" {
  expect in_puzzle(1).read_after("1012\r").contains("but r isn't in a lane.")
  expect in_puzzle(1).read_after("2222\r").contains("but lane 1 is empty.")
}

test "a rejection shows names of over 14 columns whole, where it has room" {
  puzzle = renamed(built_in(1), names_of(built_in(1)).map(name => "turn_of_a_square_{name}"))
  var player = Attempt { puzzle, digits: [1, 1, 2, 2] }.play()
  expect player.prose_after("")
    .contains("! turn_of_a_square_r · turn_of_a_square_r = turn_of_a_square_r² in lane 2")
}

test "a second win collapses from the start, like the first" {
  var player = in_puzzle(1)
  expect player.read_after("1212\r\rx1212\r").contains("Row · column")
  expect player.wait().contains("Lane · lane")
}

test "a rejection scrolls to cells that are far from the diagonal" (seed: u64) {
  var rng = random.new(seed)
  attempt = Attempt.near_miss(built_in(11), edit rng)
  var player = attempt.play()

  // This shows five rows and columns, and no lane has more than five elements.
  player.session.resize((54, 14))
  expect player.read_after("").count("!") == 4 or not attempt.has_clash()
}

test "a cell in the last column keeps its flag, on a screen of any width" {
  var rng = random.new(32)  // This attempt clashes in the table's last cell.
  var player = Attempt.near_miss(built_in(11), edit rng).play()
  expect player.board().table[0][11].text == "r⁵f"

  player.session.resize((each(40..=100), 24))
  screen = player.read_after("")
  expect screen.contains("! r²f · r⁵f = r³") and screen.count("!") == 4
}

test "the keys give way to a rejection's second product" {
  tail = "_of_this_hexagon"
  puzzle = renamed(built_in(11), names_of(built_in(11)).map(name => name + tail))
  var player = in_puzzle(1, size: (40, 10), of: [puzzle])
  screen = player.prose_after("12312345646\r")
  expect screen.contains("! r{tail} · f{tail} = rf{tail} in lane 5 .")
  expect screen.contains("! r{tail} · r³f{tail} = r⁴f{tail} in lane 6 .")
  expect not screen.contains("q quit")
}

test "a rejection is whole on every screen with room for it and one row of keys" (seed: u64) {
  var rng = random.new(seed)
  (listed, tail) = (built_in(rng.between(1, 11)), "_".repeat(rng.below(60)))
  attempt = Attempt.near_miss(renamed(listed, names_of(listed).map(name => name + tail)), edit rng)
  if not attempt.has_clash() { return }

  // A tall screen shows how many rows the rejection takes at this width.
  var player = attempt.play()
  columns = rng.between(40, 80)
  player.session.resize((columns, 100))
  tall = player.read_after("")
  start = tall.find_bytes("No:") else panic("it wasn't rejected")
  rejection = "{tall[start..].cut_last('.').0}."

  for key_rows in 1..=8 {
    player.session.resize((columns, max(1 + rejection.lines().size + key_rows, 10)))
    for _ in 0..2 { expect player.read_after("h").contains(rejection) }
  }
}

test "a product isn't cut down to another element's name" {
  puzzle = renamed(built_in(1), ["stay", "turn", "turn_halfway", "go_back"])
  var player = in_puzzle(1, size: (40, 24), of: [puzzle])
  expect player.read_after("").contains("turn_halfway tur…\n")
}

test "a caption that's cut short says so" {
  var player = in_puzzle(11, size: (40, 16))
  expect player.read_after("").contains("Lanes arrows s… ")
}

test "at any width, each word on the board is whole or ends in an ellipsis" {
  names: List<Text> = ["e", "quarter", "half_a_turn", "three_quarters"]
  captions = "Lanes arrows show more Row · column w a s d scroll n shows lanes ? 1 2"
  var player = in_puzzle(1, size: (each(40..=100), 100), of: [renamed(built_in(1), names)])
  for keys in ["", "0120", "d", "sd"] {
    // The messages and the keys are further down.
    for row in player.press(keys).runs()[1..20] {
      for word in labels_in(row).map(label => label.text) {
        expect names.has(word) or captions.words().has(word) or word.ends_with("…")
      }
    }
  }
}

test "long names don't keep the small table from fitting" {
  puzzle = renamed(built_in(1), ["stay", "quarter", "half", "three_quarters"])
  var player = in_puzzle(1, of: [puzzle])
  _ = player.press("1212\r\r")
  expect player.small_table() == ["1 2", "1 1 2", "2 2 1"]
}

test "the small table is the same however long the names are" (seed: u64) {
  var rng = random.new(seed)
  puzzle = built_in(rng.between(1, 11))
  solution = solver.solve(puzzle.topic.group, puzzle.lane_count) else panic("it can't be won")
  keys = solution.lanes.map(place => "{(place else panic("unsorted")) + 1}").join("")
  padding = "_".repeat(rng.between(1, 20))
  names = names_of(puzzle)

  var plain = in_puzzle(1, of: [renamed(puzzle, names)])
  var padded = in_puzzle(1, of: [renamed(puzzle, names.map(name => name + padding))])
  _ = plain.press("{keys}\r\r")
  _ = padded.press("{keys}\r\r")
  expect padded.small_table() == plain.small_table()
}

test "the title doesn't crowd out the number of lanes" {
  var player = in_puzzle(11, size: (54, 24))
  expect player.read_after("").contains("into 6 lanes")
}

test "the number of lanes is shown whatever the title, if the screen can hold it" (
  title: Text,
  extra: u8,
) {
  puzzle = posed(Topic { ..built_in(1).topic.value, title }, 2)
  var player = in_puzzle(1, size: (40 + Int(extra) % 64, 24), of: [puzzle])
  for keys in ["", "1212", "\r"] {
    expect player.read_after(keys).lines()[0].contains("into 2 lanes")
  }
}

test "a rejection's cells are in view when the player comes back to it" {
  var player = in_puzzle(11, size: (54, 14))
  expect player.read_after("12312345646\r").count("!") == 4
  expect player.read_after("{escape}\r").count("!") == 4

  // The other way back is by winning the puzzle before it.
  expect player.read_after("{escape}{up}\r123232323111\r\r\r").count("!") == 4
}

const request = "Enlarge the window to 40 by 10"

test "a rejection waits behind a request for a larger window" {
  var player = in_puzzle(7)
  products = "! e · r = r in lane 2 .\n! f · r = r³f in lane 4 ."
  before = player.read_after("12341234\r")
  expect before.contains(products)

  player.session.resize((20, 6))
  expect player.read_after("x1{escape}").trim() == "Enlarge the window\nto 40 by 10"
  player.session.resize((80, 24))
  expect player.read_after("") == before
  player.session.resize((40, 10))
  expect player.read_after("").contains(products)
}

// Most of these are near the limit, on one side of it or the other.
fn some_size(edit rng: random.Rng) -> (Int, Int) {
  if rng.below(3) == 0 { return (rng.between(1, 120), rng.between(1, 40)) }
  (rng.between(38, 44), rng.between(9, 12))
}

fn asks_to_enlarge(screen: Str) -> Bool {
  shown = screen.words().list().join("")
  whole = request.replace(" ", "")
  if shown.strip_suffix("…") is some(start) { whole.starts_with(start) } else { shown == whole }
}

test "at any size, a whole rejection and the board show, or a request to enlarge" (seed: u64) {
  var rng = random.new(seed)
  listed = some_puzzle(each(Origin.all), edit rng)
  attempt = if each(true, false) {
    Attempt.near_miss(listed, edit rng)
  } else {
    Attempt.stuck(listed, edit rng)
  }

  var player = attempt.play()
  (rejection, has_clash) = (player.read_after("").lines()[19..22].join(" "), attempt.has_clash())
  expect (rejection.starts_with("No:") and rejection.count("=") == 2) == has_clash

  others = List.filled_by(12, _ => some_size(edit rng))
  for (columns, rows) in [(40, 10), playable_size(edit rng), (80, 24)] + others {
    player.session.resize((columns, rows))
    if columns < 40 or rows < 10 {
      expect asks_to_enlarge(player.read_after("h"))
      continue
    }

    attempt.expect_board_in_view(0, player.press(""))
    for _ in 0..2 {
      expect player.prose_after("h").contains(rejection) or not has_clash
    }

    player.session.advance(collapse_beat)
  }
}

test "resizing changes nothing, and nor does a key in a window that's too small" (seed: u64) {
  var rng = random.new(seed), resized = Player.new(), steady = Player.new()
  choices: List<Text> = [
    up,
    down,
    left,
    right,
    escape,
    "\r",
    "\r",
    "1",
    "x",
    "x1212\r",
    "u",
    "?",
    "?",
    "h",
    "n",
    " ",
  ]
  for _ in 0..20 {
    keys = choices[rng.below(choices.size)]
    (columns, rows) = some_size(edit rng)
    resized.session.resize((columns, rows))
    if columns < 40 or rows < 10 {
      _ = resized.press("{keys}sd")
    } else {
      _ = resized.press(keys)
      _ = steady.press(keys)
    }

    expect resized.app == steady.app
  }

  resized.session.resize((80, 24))
  expect resized.read_after("") == steady.read_after("")
}

test "at 40 by 10, the list shows the chosen puzzle" {
  var player = Player.new((40, 10))
  expect player.read_after("").contains("\nTurns of … 4 2")
  expect player.read_after(down.repeat(10)).contains("\nTurns and… 12 6")
}

test "at 40 by 10, an unfinished sorting leaves a row for the board" {
  var player = in_puzzle(11, size: (40, 10))
  screen = player.read_after("000000123456\r")
  expect screen.contains("? 1 2 3 4 f rf r²f\n> e ─┊──┊──┊──┊─── f e r⁵ r⁴\n")
  expect screen.contains("Not finished: nothing clashes so far,\nbut e isn't in a lane.")
}

test "at 40 by 10, the table still has a row as it starts to collapse" {
  var player = in_puzzle(5, "11112222\r", size: (40, 10))
  player.session.advance(collapse_beat)
  expect player.read_after("").lines()[3].ends_with(" 1 1")
}

// From 40 by 10 up, and mostly with few rows to spare.
fn playable_size(edit rng: random.Rng) -> (Int, Int) {
  (40 + rng.below(rng.between(1, 80)), 10 + rng.below([1, 3, 30][rng.below(3)]))
}

fn expect_chosen(list: tui.Frame, puzzle: Puzzle) {
  chosen = ui.highlighted_text(list)
  words = chosen.words().list()
  expect chosen.starts_with(puzzle.topic.title[..9])
  expect words.last_items(2).join(" ") == "{puzzle.topic.group.size()} {puzzle.lane_count}"
}

test "from 40 by 10 up, the list shows the chosen puzzle, built-in or added" (seed: u64) {
  var rng = random.new(seed), player = Player.new()
  for puzzle in catalog.puzzles() {
    player.session.resize(some_size(edit rng))
    _ = player.press("")
    player.session.resize(playable_size(edit rng))
    expect_chosen(player.press(""), puzzle)
    _ = player.press(down)
  }

  player = in_puzzle(6, "---+++++")
  player.session.resize(playable_size(edit rng))
  expect_chosen(player.press(escape), posed(built_in(6).topic.value, 12))
}

// The pointer is at the picked element, under its lane's number, and the table's first row is true.
fn Attempt.expect_board_in_view(self, picked: Size, frame: tui.Frame) {
  screen = frame.text()
  lines = screen.lines()
  end = lines.find_where(line => line.starts_with(" No:") or line.starts_with(" Help:"))
    else lines.size
  board = Board.of(frame, end)
  pointer = lines.find_where(line => line.starts_with(" >")) else panic("no pointer")
  token = labels_in(frame.runs()[..end][pointer])[0]
  above = board.lanes[0].min_by(heading => (heading.column - token.column).abs())
  expect token.text == @puzzle.topic.name(picked)
  expect above?.text == if @digits[picked] == 0 { "?" } else { "{@digits[picked]}" }

  if not screen.contains("Lane · lane") { return @expect_true_cells(board.table[..2]) }

  (headings, row) = (board.table[0], board.table[1])
  expect row.size == headings.size + 1
  for index, cell in row[1..] {
    product = @puzzle.topic.group.times(@member_of(row[0]), @member_of(headings[index]))
    expect cell.text == "{@digits[product]}"
  }
}

fn Attempt.member_of(self, lane: Label) -> Size {
  @digits.find_where(digit => "{digit}" == lane.text) else panic("there's no lane {lane.text}")
}

test "from 40 by 10 up, the picked element and a row of the table are in view" (seed: u64) {
  var rng = random.new(seed)
  listed = built_in(rng.between(1, 11))
  var attempt = Attempt.winning(listed, edit rng)
  match rng.below(4) {
    0 => attempt = Attempt.near_miss(listed, edit rng)
    1 => attempt.digits[rng.below(attempt.digits.size)] = 0
    2 => attempt.digits = List.filled(attempt.digits.size, 1)
    else => {}
  }

  // The keys pick each element in turn, while any win collapses.
  var player = attempt.play()
  for picked in 0..attempt.digits.size {
    player.session.resize(playable_size(edit rng))
    attempt.expect_board_in_view(picked, player.press(""))
    player.session.advance(collapse_beat)
    _ = player.press("{down}{["w", "a", "s", "d"][rng.below(4)]}")
  }

  attempt.digits = List.filled(attempt.digits.size, 0)
  attempt.expect_board_in_view(0, player.press("x"))
}

const goal_of_game = "Any two lanes must multiply into a single lane: use every lane, and make each block of the table one color."
const color_warning = "Colors may repeat: n tells the lanes apart."

test "with 7 or 13 lanes, the table opens with names, and the instructions warn about colors" {
  lane_count: Size = each(7, 13)
  var player = in_puzzle(1, of: from_file(integers(2 * lane_count), "lanes: {lane_count}"))
  expect player.board().table[0][..3].map(label => label.text) == ["0", "1", "2"]
  screen = player.prose_after("")
  expect screen.contains(goal_of_game) and screen.contains(color_warning)
}

test "with six lanes, the instructions have no warning" {
  expect in_puzzle(11).read_after("").contains("""
    A───B A───B e do nothing
    F C → F C Any two lanes must multiply into a single lane: use every
    E───D E───D lane, and make each block of the table one color.

    ↑↓ pick
    """)
}

test "the warning shows exactly when two lanes can share a color, at any playable size" (
  seed: u64,
) {
  var rng = random.new(seed)
  lane_count = rng.between(1, 14)
  patches = Set.of(List.filled_by(lane_count, lane => patch(lane, :ansi16)))
  puzzles = from_file(integers(lane_count), "lanes: {lane_count}")
  var player = in_puzzle(1, size: playable_size(edit rng), of: puzzles)
  screen = player.prose_after("")
  expect screen.contains(color_warning) == (patches.size < lane_count)

  // Where the instructions give way, the advice about colors never outlasts the warning.
  crowded = player.prose_after("\rh")
  if crowded.contains("one color") {
    expect crowded.contains(color_warning) == (patches.size < lane_count)
  }
}

// The sorting as it would be typed, with 0 for an unsorted element.
fn Player.digits(self) -> Text {
  @game().sorting.lanes.map(place => "{(place else -1) + 1}").join("")
}

fn Player.picked(self) -> Text { @game().puzzle.topic.name(@game().selected) }

test "undo goes back a change at a time, and each puzzle has its own history" {
  var player = in_puzzle(1, "1212\r")
  screen = player.read_after("xu")
  expect player.digits() == "1212" and player.game().verdict is none
  expect screen.contains("Press Enter to check") and not screen.contains("Solved!")

  _ = player.press("{escape}{down}\r1{escape}{up}\ru")
  expect player.digits() == "1210" and player.picked() == "r³"
  start = player.read_after("uuu")
  expect player.digits() == "0000" and player.picked() == "e"
  expect player.read_after("u") == start

  expect player.read_after(escape).contains("Turns of a square 4 2 ✓ solved")
  _ = player.press("{down}\r")
  expect player.digits() == "1000"
}

test "a key that moved nothing isn't a change to undo" {
  player = in_puzzle(1, each("1{up}1u", "1{left}0u", "1{up}{right}{right}uu", "1xxuu"))
  expect player.digits() == "0000" and player.picked() == "e"
}

test "undo takes a win away, but not the solved mark" {
  var player = in_puzzle(1, "1212\r\r")
  expect player.read_after("").contains("u undo")
  screen = player.read_after("u")
  expect screen.contains("Row · column") and screen.contains("u undo")
  expect player.digits() == "1210" and player.read_after(escape).contains("✓ solved")
}

test "the keys give ? and u, on one row at 80 columns and on two at 40" {
  var player = in_puzzle(11)
  expect player.read_after("").lines()[23]
    == "↑↓ pick ←→/1-6 sort Enter check ? help u undo h hint x clear Esc list q quit"

  player.session.resize((40, 10))
  expect player.read_after("").lines()[8..]
    == ["↑↓ pick ←→/1-6 sort Enter check ? help", "u undo h hint x clear Esc list q quit"]
}

test "help gives a step, a second ? takes it, and only Enter wins" {
  var player = in_puzzle(1)
  expect player.prose_after("?").contains("can still be won. e can go in lane 1. Press ? again")
  expect player.digits() == "0000" and not player.read_after("2").contains("Help:")
  expect player.read_after("?").contains("r must go in lane 1.")
  _ = player.press("?????")
  expect player.digits() == "2121"

  screen = player.read_after("?")
  expect screen.contains("This wins as it is, so press Enter.") and player.read_after("?") == screen
  expect not player.read_after(escape).contains("solved")
  expect player.read_after("\r?\r").contains("Solved!")
  expect player.read_after(escape).contains("✓ solved")
}

test "help follows whichever win the player has begun" {
  var player = in_puzzle(5, "1212")
  expect player.read_after("?").contains("\nf can go in lane 1.")
  expect player.read_after("2?").contains("\nrf must go in lane 1.")
  expect player.read_after("{down}?").contains("\nr²f must go in lane 2.")

  // Once the picks wrap around to e, the step is for the first unsorted element.
  expect player.read_after("????").contains("\nrf must go in lane 1.") and player.picked() == "e"
  expect player.read_after("?\r").contains("Solved!") and player.digits() == "12122121"
  expect player.picked() == "r²f"
  _ = player.press("u")
  expect player.digits() == "12122021" and player.picked() == "e"
}

test "help sees a dead end where nothing clashes, and undo puts back what it took out" {
  var player = in_puzzle(7, "10001")
  expect player.read_after("\r").contains("Not finished")
  screen = player.read_after("?")
  expect screen.contains("can't be won. Press ? again to take out f")
  expect not screen.contains("Not finished") and player.digits() == "10001000"

  _ = player.press("?")
  expect player.digits() == "10000000" and player.picked() == "f"
  _ = player.press("u")
  expect player.digits() == "10001000" and player.picked() == "rf"
}

test "help names the fewest to take out, and spares the identity among equally few" {
  var square = in_puzzle(7, "12341234")
  screen = square.prose_after("?")
  expect ["r, r², f and r³f", "r², r³, f and rf"].any(names => screen.contains("take out {names}"))

  rectangle = in_puzzle(2, "1111??")
  expect rectangle.digits() is "1100" | "1010" | "1001"
}

test "help replaces a rejection, and waits behind a request for a larger window" {
  var player = in_puzzle(11, "623123456456")
  expect player.read_after("\r").contains("No:")
  screen = player.read_after("?")
  expect screen.contains("take out e (starred).")
    and not screen.contains("No:")
    and not screen.contains("!")

  player.session.resize((40, 10))
  expect player.prose_after("").contains("take out e (starred).")
  player.session.resize((20, 6))
  _ = player.press("?u")
  player.session.resize((80, 24))
  expect player.read_after("") == screen

  _ = player.press("?")
  expect player.digits() == "023123456456"
  expect player.read_after("?").contains("\ne must go in lane 1.")
}

test "while a win shows, ? does nothing" {
  var player = in_puzzle(1, "1212\r")
  (screen, before) = (player.read_after(""), copy player.app)
  expect player.read_after("?") == screen and player.read_after("?") == screen
  expect player.app == before
}

test "help closes when the sorting or the picked element changes, and at Enter or Esc" {
  var player = in_puzzle(1, "1?")
  keys = each(up, down, right, "0", "1", "x", "u", "\r", "{escape}\r")
  expect not player.read_after(keys).contains("Help:")
}

test "help stays open at a key that changes neither" {
  var player = in_puzzle(1, "?")
  expect player.read_after(each(left, "3", "x", "u", "h", "n", " ", "wasd")).contains("Help:")
}

test "in a group of 64, following the help wins" {
  var player = in_puzzle(1, of: from_file(integers(64), "lanes: 32"))
  expect player.read_after("{"?".repeat(128)}\r").contains("Solved!")
  expect player.game().sorting.members(31) == [31, 63]
}

test "in a group of 65, help only says that it stops at 64, and undo works" {
  var player = in_puzzle(1, of: from_file(integers(65), "lanes: 5"))
  screen = player.read_after("11?")
  expect screen.contains("help stops at 64 elements.") and player.read_after("?") == screen
  _ = player.press("u")
  expect player.digits() == "1{"0".repeat(64)}" and player.picked() == "1"
}

// A win with anything from none of its elements to all of them moved, or unsorted.
fn Attempt.stuck(listed: Puzzle, edit rng: random.Rng) -> Attempt {
  var attempt = Attempt.winning(listed, edit rng)
  (count, last_digit) = ([0, 1, 3, 40][rng.below(4)], rng.between(0, listed.lane_count))
  for _ in 0..count {
    attempt.digits[rng.below(attempt.digits.size)] = rng.between(0, last_digit)
  }

  attempt
}

// The names that have a mark on the board.
fn marked_names(screen: Str) -> List<Text> {
  words = screen.cut_text("Help:").0.replace("─", " ").replace("┊", " ").words().list()
  words.filter_map(word => word.strip_prefix("*").map(name => "{name}"))
}

// What the help has to say, to be true of what a second ? does.
fn Attempt.promise(self) -> Text {
  after = @play("??").game().sorting.lanes.map(place => (place else -1) + 1)
  var taken = List<Text>()
  for element, digit in after {
    if digit == @digits[element] { continue }
    name = @puzzle.topic.name(element)
    if digit > 0 {
      return "{name} may go in lane {digit}. Press ? again to put it there."
    }

    taken.push(name)
  }

  last = taken.pop() else return "This wins as it is, so press Enter."
  names = if taken.is_empty() { last } else { "{taken.join(", ")} and {last}" }
  "Press ? again to take out {names} (starred)."
}

test "the elements that are marked are the ones that a second ? takes out" (seed: u64) {
  var rng = random.new(seed)
  attempt = Attempt.stuck(built_in(each(1..=11)), edit rng)
  var player = attempt.play("?"), taken = List<Text>()
  marked = marked_names(player.read_after(""))
  expect not player.read_after("?").contains("*")
  for element, place in player.game().sorting.lanes {
    if place is none and attempt.digits[element] > 0 {
      taken.push(attempt.puzzle.topic.name(element))
    }
  }

  expect marked == taken
}

test "from 40 by 10 up, help shows all that a second ? does, and the board is in view" (seed: u64) {
  var rng = random.new(seed)
  origin = each(Origin.all)
  attempt = Attempt.stuck(some_puzzle(origin, edit rng), edit rng)
  var player = attempt.play("?")
  promise = attempt.promise()
  for size in [(40, 10), playable_size(edit rng), (80, 24)] {
    player.session.resize(size)
    attempt.expect_board_in_view(0, player.press(""))
    for _ in 0..2 {
      screen = player.prose_after("h")
      expect screen.replace(" must go", " may go").replace(" can go", " may go").contains(promise)
      if size == (80, 24) and origin is :built_in {
        expect not screen.contains("scroll") and not screen.contains("…")
      }
    }
  }
}

test "the longest list of elements to take out fits on 40 by 10" {
  var player = in_puzzle(11, "111111111111?")
  player.session.resize((40, 10))
  screen = player.prose_after("")
  expect screen.contains("take out r, r², r⁴, r⁵, f, rf, r²f, r³f, r⁴f and r⁵f (starred).")
  expect screen.contains("q quit")
}

test "help shows that the identity's lane is a subgroup that isn't normal" {
  var player = in_puzzle(7, each("10001", "12341234"))
  expect player.read_after("?")
    .contains("\nLane 1 is a subgroup that isn't normal: f is in it, but r·f·r⁻¹ = r²f isn't.\n")
}

test "help shows that the identity's lane isn't a subgroup" {
  var player = in_puzzle(4, "1101")
  expect player.read_after("?").contains("""
    Help: This can't be won. Press ? again to take out f (starred).
    Lane 1 isn't a subgroup: r is in it, but r·r = r² isn't.
    """)
}

test "help finds no fault with a lane that's the wrong size, is right, or isn't the identity's" {
  (number, keys) = each((2, "1111"), (4, "11011"), (7, "10122"), (7, "0111"))
  var player = in_puzzle(number, keys)
  screen = player.read_after("?")
  expect screen.contains("can't be won") and not screen.contains("subgroup")
}

test "a longer name's inverse has brackets" {
  puzzle = renamed(built_in(7), ["e", "ab", "c", "d", "f", "g", "h", "i"])
  var player = in_puzzle(1, size: (100, 24), of: [puzzle])
  expect player.read_after("10001?").contains("ab·f·(ab)⁻¹ = h isn't.")
}

// Puts the identity and some others in one lane, until that's as large as a winning lane.
fn Attempt.with_full_lane(listed: Puzzle, edit rng: random.Rng) -> Attempt {
  puzzle = Attempt.winning(listed, edit rng).puzzle
  (group, digit) = (puzzle.topic.group, Size(rng.between(1, listed.lane_count)))
  var digits = List.filled_by(group.size(), _ => Size(rng.between(0, listed.lane_count)))
  for edit other in digits {
    if other == digit { other = 0 }
  }

  digits[group.identity] = digit
  while digits.count(other => other == digit) < group.size() / listed.lane_count {
    digits[rng.below(group.size())] = digit
  }

  Attempt { puzzle, digits }
}

// Every true thing that help might say is wrong with the identity's lane.
fn Attempt.faults(self) -> List<Text> {
  topic = @puzzle.topic.value
  (identity, digit) = (topic.name(topic.group.identity), @digits[topic.group.identity])
  names = names_of(@puzzle)
  lane = names.filter(name => @digit_of(name) == digit)
  var products = List<Text>(), conjugates = List<Text>()
  for a in lane {
    for b in names {
      answer = product_of(topic, a, b)
      if lane.has(b) and not lane.has(answer) {
        members = if a == b { "{a} is" } else { "{a} and {b} are" }
        products.push("isn't a subgroup: {members} in it, but {a}·{b} = {answer}")
      }

      inverse = names.first_where(name => product_of(topic, b, name) == identity) else panic("none")
      moved = product_of(topic, product_of(topic, b, a), inverse)
      if not lane.has(moved) {
        conjugates.push(
          "is a subgroup that isn't normal: {a} is in it, but {b}·{a}·{b}⁻¹ = {moved}"
        )
      }
    }
  }

  faults = if products.is_empty() { conjugates } else { products }
  faults.map(fault => "Lane {digit} {fault} isn't.")
}

test "a lane's fault is true, shows on 80 by 24, and is whole or left out below that" (seed: u64) {
  var rng = random.new(seed)
  attempt = Attempt.with_full_lane(built_in(rng.between(1, 11)), edit rng)
  var player = attempt.play("?")
  (faults, promise) = (attempt.faults(), attempt.promise())
  for size in [(80, 24), (40, 10), playable_size(edit rng)] {
    player.session.resize(size)
    attempt.expect_board_in_view(0, player.press(""))
    for _ in 0..2 {
      screen = player.prose_after("h")
      is_whole = faults.any(fault => screen.replace("(", "").replace(")", "").contains(fault))
      expect is_whole
        == screen.contains("Lane {attempt.digits[attempt.puzzle.topic.group.identity]} ")
      if size == (80, 24) {
        expect is_whole != faults.is_empty() and not screen.contains("scroll")
      }

      if not faults.is_empty() { expect screen.contains(promise) }
    }
  }
}

test "a lane's fault shows as soon as it fits" {
  var player = in_puzzle(7, "10001?")
  player.session.resize((40, 10))
  expect not player.read_after("").contains("Lane 1")
  player.session.resize((40, 11))
  expect player.prose_after("").contains("f is in it, but r·f·r⁻¹ = r²f isn't.")
}

test "a tie between two other elements goes the same way, however the sorting was reached" {
  (typed, helped) = (in_puzzle(1, "0201??"), in_puzzle(1, "????010??"))
  expect typed.digits() is "0200" | "0001" and helped.digits() == typed.digits()
}

// The list's rows, after Esc has gone back to it.
fn Player.listed(edit self) -> List<Text> {
  screen = @read_after(escape)
  lines = screen.cut_text("Elements Lanes\n").1 else panic("this isn't the list")
  lines.lines().filter(line => line.size > 0 and not line.contains("q quit")).map(line => "{line}")
}

test "- adds the clock with three lanes to the list, with a solved mark of its own" {
  var player = in_puzzle(6)
  expect player.read_after("-").starts_with("Hours of a clock, into 3 lanes 12 left to sort")
  expect player.read_after("123123123123\r").contains("Solved!")

  rows = player.listed()
  expect rows.size == 12 and rows[11] == "Hours of a clock 12 3 ✓ solved"
  expect rows[5] == "Hours of a clock 12 4"
}

test "each number of lanes keeps its own sorting and history" {
  var player = in_puzzle(6, "1234-12")
  expect player.read_after("-").contains("into 2 lanes") and player.digits() == "000000000000"
  expect player.picked() == "0h" and player.read_after("121212121212\r").contains("Solved!")

  expect player.read_after("+").contains("into 3 lanes")
  expect player.digits() == "120000000000" and player.picked() == "2h"
  _ = player.press("u")
  expect player.digits() == "100000000000"
  expect player.read_after("+").contains("into 4 lanes") and player.digits() == "123400000000"

  rows = player.listed()
  expect rows.size == 13
    and rows[11..] == ["Hours of a clock 12 3", "Hours of a clock 12 2 ✓ solved"]
}

test "an added puzzle has the general hint, and leaving it closes its help" {
  var player = in_puzzle(3)
  expect player.read_after("-h")
    .contains("Hint: Lanes are all the same size, and the one with e multiplies into itself.")
  expect player.read_after("1?").contains("\nr must go in lane 2.")
  expect player.read_after("+h").contains("Hint: Suppose that you couldn't tell opposite corners")

  screen = player.read_after("-")
  expect not screen.contains("Help:") and not screen.contains("Hint:")
  expect player.digits() == "100000"
}

test "one lane is the fewest, and winning with it doesn't solve the puzzle with two" {
  var player = in_puzzle(1)
  screen = player.read_after("-")
  expect screen.contains("into 1 lane ") and player.read_after("-") == screen
  expect player.read_after("1111\r").contains("Solved!")
  expect player.read_after("+").contains("into 2 lanes")
  expect player.app.current == 0 and player.digits() == "0000"
  expect player.listed()[0] == "Turns of a square 4 2"
}

test "in a file, + goes to a puzzle that's listed, and - adds one with the file's hint" {
  var player = in_puzzle(1, of: from_file(integers(6), "lanes: 2 3\nhint: Try remainders."))
  expect player.read_after("+").contains("into 3 lanes") and player.app.current == 1
  expect player.listed() == ["Z 6 2", "Z 6 3"]

  screen = player.read_after("{up}\r-h")
  expect screen.contains("into 1 lane ") and screen.contains("Hint: Try remainders.")
  expect player.listed() == ["Z 6 2", "Z 6 3", "Z 6 1"]
}

test "a lane for each element is the most" {
  var player = in_puzzle(1, of: from_file(integers(2)))
  screen = player.read_after("")
  expect screen.contains("into 2 lanes") and player.read_after("+") == screen
  expect player.listed() == ["Z 2 2"]
}

test "+ and - do nothing in the list, or in a window that's too small" {
  var player = Player.new()
  (list, before) = (player.read_after(down.repeat(5)), copy player.app)
  expect player.read_after(each("+", "-")) == list and player.app == before

  _ = player.press("\r")
  player.session.resize((20, 6))
  _ = player.press("-")
  player.session.resize((80, 24))
  expect player.read_after("").contains("into 4 lanes") and player.listed().size == 11
}

test "+ and - skip the numbers of lanes that can't be won" {
  // Three lanes divide the hexagon's twelve moves, and two the tetrahedron's, but can't be won.
  (number, counts) = each((4, "1 2 6"), (6, "1 2 3 4 6 12"), (9, "1 2 4 6 12"), (10, "1 3 12"))
  var player = in_puzzle(number, "---")
  for count in counts.words() {
    expect player.read_after("").contains("into {count} lane")
    _ = player.press("+")
  }

  for count in reverse counts.words().list() {
    expect player.read_after("").contains("into {count} lane")
    _ = player.press("-")
  }
}

test "built-in puzzles of the same group lead to each other" {
  (from, key, to) = each((5, "+", 7), (7, "-", 5), (9, "+", 11), (11, "-", 9))
  var player = in_puzzle(from, key)
  expect player.app.current + 1 == to and player.listed().size == 11
}

test "a key with nowhere to go leaves the help, the hint and the scrolling alone" {
  var player = in_puzzle(6)
  player.session.resize((50, 16))
  (keys, last) = each(("---1?hsd", "-"), ("++1?hsd", "+"), ("++112\rsdsd", "+"))
  (screen, before) = (player.read_after(keys), copy player.app)
  expect player.read_after(last) == screen and player.app == before
}

test "a win and a rejection wait while the player tries another number of lanes" {
  var won = in_puzzle(1, "1212\r\r+")
  expect won.read_after("-").contains("Solved!") and won.wait().contains("Lane · lane")

  var rejected = in_puzzle(11, size: (54, 14))
  screen = rejected.read_after("12312345646\r")
  expect screen.count("!") == 4 and rejected.read_after("-+") == screen
}

test "after a win, Enter goes on to an added puzzle, and from the last one to the list" {
  var player = in_puzzle(1, "-{escape}{up}\r123123456456\r\r")
  expect player.read_after("\r").starts_with("Turns of a square, into 1 lane ")
  expect player.read_after("1111\r\r\r").count("✓ solved") == 2
}

test "a number that's listed twice is one puzzle, which keeps its sorting through + and -" {
  var player = in_puzzle(1, of: from_file(integers(6), "lanes: 2 2 3"))
  _ = player.press("22{each("+-", "-+", "++--")}")
  expect player.app.current == 0 and player.digits() == "220000"
}

test "+ goes to the one puzzle for a number that's listed twice" {
  var player = in_puzzle(1, of: from_file(integers(6), "lanes: 2 3 3"))
  _ = player.press("+")
  expect player.app.current == 1 and player.listed().size == 2
}

test "at 80 by 24, the screen mentions + and -, beside the whole of a built-in title" {
  var player = in_puzzle(each(1..=11), each("", "---", "+++++"))
  puzzle = copy player.game().puzzle
  for keys in ["", "?", "1".repeat(12), "\rh"] {
    top = player.read_after(keys).cut('\n').0
    expect top.starts_with("{puzzle.topic.title}, into {puzzle.lane_count} lane")
    expect top.ends_with(" +/- lanes")
  }
}

test "a long title gives way to + and - at 80 columns, and they give way to it at 79" {
  puzzles = from_file(integers(2), "title: {"Long ".repeat(20)}\nhint: {"Think. ".repeat(300)}")
  var player = in_puzzle(1, of: puzzles)
  expect player.read_after("h").lines()[0].ends_with("…, into 2 lanes 2 left to sort +/- lanes")
  expect player.read_after("12\r").lines()[0].ends_with("…, into 2 lanes +/- lanes")
  player.session.resize((79, 24))
  expect player.read_after("").lines()[0].ends_with("…, into 2 lanes")
}

test "a narrow window mentions + and - as soon as they fit" {
  var player = in_puzzle(1)
  player.session.resize((59, 24))
  expect player.read_after("").lines()[0] == "Turns of a square, into 2 lanes 4 left to sort"
  player.session.resize((60, 24))
  expect player.read_after("").lines()[0]
    == "Turns of a square, into 2 lanes 4 left to sort +/- lanes"
}

type Origin = built_in | added

// One of the puzzles that come with the game, or one that + and - add for a built-in group.
fn some_puzzle(origin: Origin, edit rng: random.Rng) -> Puzzle {
  number = rng.between(1, 11)
  if origin is :built_in { return built_in(number) }

  added = in_puzzle(number, "---+++++").app.games[11..].map(game => game.puzzle)
  added[rng.below(added.size)]
}

test "with twelve lanes, all eleven elements to take out fit on 40 by 10" {
  var player = in_puzzle(each(6, 10, 11), "++111111111111?")
  player.session.resize((40, 10))
  names = names_of(player.game().puzzle)
  screen = player.prose_after("")
  expect screen.contains("take out {names[1..11].join(", ")} and {names[11]} (starred).")
  expect screen.contains("> ") and screen.contains("q quit")
}

test "the widest rejection of a built-in group leaves a row for the board on 40 by 10" {
  puzzle = in_puzzle(6, "++").game().puzzle
  attempt = Attempt { puzzle, digits: [0, 11, 12, 0, 0, 0, 0, 0, 0, 0, 10, 11] }
  var player = attempt.play()
  player.session.resize((40, 10))
  expect player.read_after("").contains("\n! 11h · 11h = 10h in lane 10 .\n")
  attempt.expect_board_in_view(0, player.press(""))
}

// The numbers of lanes that can be won, from the textbooks.
table quotient_sizes(title: Str) -> Str {
  "Turns of a hexagon"            => "1 2 3 6"
  "Turns and flips of a triangle" => "1 2 6"
  "Turns and flips of a hexagon"  => "1 2 4 6 12"
  "Turns of a tetrahedron"        => "1 3 12"
  "Hours of a clock"              => "1 2 3 4 6 12"
  else                            => "1 2 4 8"
}

// The list, from README.md's words. Each puzzle is played in a program of its own, which never sees
// + or -, or another puzzle's keys.
data PlainList { players: List<Player>, current: Size }

fn PlainList.press(edit self, keys: Str) { _ = @players[@current].press(keys) }

fn PlainList.go_to(edit self, position: Size) {
  @press("{escape}\r")
  @current = position
}

fn PlainList.step(edit self, key: Str) {
  from = copy @players[@current].game().puzzle
  counts = quotient_sizes(from.topic.title)
    .words()
    .map(word => Size(word.to_int() else panic("{word}")))
    .filter(count => count <= from.topic.group.size())
  more = counts.filter(count => count > from.lane_count).min()
  fewer = counts.filter(count => count < from.lane_count).max()
  count = (if key == "+" { more } else { fewer }) else return

  listed = @players.find_where(player => {
    player.game().puzzle.topic.title == from.topic.title
      and player.game().puzzle.lane_count == count
  })

  if listed is some(position) { return @go_to(position) }

  identity = from.topic.elements[0].name
  hint = "Lanes are all the same size, and the one with {identity} multiplies into itself."
  @players.push(in_puzzle(1, of: [posed(from.topic.value, count, hint)]))
  @go_to(@players.size - 1)
}

test "any keys do what they do in a plain version of the list" (seed: u64) {
  var rng = random.new(seed)
  players = catalog.puzzles().map(puzzle => in_puzzle(1, of: [puzzle]))
  var plain = PlainList { players, current: rng.below(11) }
  var player = in_puzzle(plain.current + 1)
  for _ in 0..20 {
    keys = ["+", "+", "+", "-", "-", "-", "1", "2", "u", "?", "h", "win", "list"][rng.below(13)]
    match keys {
      "+" | "-" => {
        _ = player.press(keys)
        plain.step(keys)
      }
      "list" => {
        position = rng.below(plain.players.size)
        arrow = if position < plain.current { up } else { down }
        _ = player.press("{escape}{arrow.repeat((position - plain.current).abs())}\r")
        plain.go_to(position)
      }
      else => {
        typed = if keys == "win" { "x{"??".repeat(player.digits().size)}\r" } else { "{keys}" }
        _ = player.press(typed)
        plain.press(typed)
      }
    }

    expect player.app.current == plain.current
    expect player.app.games == plain.players.flat_map(alone => alone.app.games)
    expect player.read_after("") == plain.players[plain.current].read_after("")
  }
}

test "a rejection's names are cut to fit on 40 by 10, and are whole again on 80 by 24" {
  puzzles = from_file([0, 90, 180, 270].map(angle => "turn_{angle}_degrees_clockwise"))
  var player = in_puzzle(1, size: (40, 10), of: puzzles)
  expect player.prose_after("1122\r").contains(
    "! turn_0_degree… · turn_0_degree… = turn_0_degree… in lane 1 . "
      + "! turn_90_degre… · turn_90_degre… = turn_180_degr… in lane 2 ."
  )

  player.session.resize((80, 24))
  (stay, quarter) = ("turn_0_degrees_clockwise", "turn_90_degrees_clockwise")
  expect player.prose_after("").contains(
    "! {stay} · {stay} = {stay} in lane 1 . "
      + "! {quarter} · {quarter} = turn_180_degrees_clockwise in lane 2 ."
  )
}

test "names of 300 letters leave room for both products on 80 by 24" {
  letters = ["a", "b", "c", "d"]
  var player = in_puzzle(1, of: from_file(letters.map(letter => letter.repeat(300))))
  [a, b, c, _] = letters.map(letter => "{letter.repeat(13)}…") else panic("there are four")
  expect player.prose_after("1122\r")
    .contains("! {a} · {a} = {a} in lane 1 . ! {b} · {b} = {c} in lane 2 .")
}

// What a name might be padded with. These are wrapped and cut in different places.
const paddings: List<Text> = ["_", "a-", "回", "e\u{301}", "(", ")", "…", "\u{200b}"]

// Any built-in group, with any number of lanes, under names that an instructor's file could have.
fn some_renamed_puzzle(edit rng: random.Rng) -> Puzzle {
  listed = some_puzzle(if rng.below(4) == 0 { :added } else { :built_in }, edit rng)
  (before, after) = (paddings[rng.below(paddings.size)], paddings[rng.below(paddings.size)])
  longest = [8, 30, 400][rng.below(3)]
  renamed(listed, names_of(listed).map(name => {
    before.repeat(rng.below(4)) + name + after.repeat(rng.below(longest))
  }))
}

// Leaves out what wrapping can add or take away.
fn unspaced(text: Str) -> Text { text.words().list().join("").replace("\u{200b}", "") }

// All of a rejection, unspaced, with its names cut to this many columns.
fn Attempt.rejection(self, game: Game, name_width: Size) -> Text {
  some(:rejected(clash)) = game.verdict else panic("it wasn't rejected")
  (row, column) = (@digits[clash.first.left], @digits[clash.first.right])
  var text = "No: lane {row} times lane {column} lands in two different lanes."
  for product in [clash.first, clash.second] {
    names = [product.left, product.right, product.answer].map(
      element => tui.truncate(@puzzle.topic.name(element), name_width)
    )
    text.add("! {names[0]} · {names[1]} = {names[2]} in lane {@digits[product.answer]}.")
  }

  unspaced(text)
}

test "whatever the names, a rejection is all there or the window is too small and says so" (
  seed: u64,
) {
  var rng = random.new(seed)
  attempt = Attempt.near_miss(some_renamed_puzzle(edit rng), edit rng)
  if not attempt.has_clash() { return }

  var player = attempt.play()
  (whole, cut) = (attempt.rejection(player.game(), 1000), attempt.rejection(player.game(), 14))
  for (columns, rows) in [(40, 10), (80, 24), some_size(edit rng), playable_size(edit rng)] {
    player.session.resize((columns, rows))
    for _ in 0..2 {
      screen = player.read_after("h")
      expect if columns < 40 or rows < 10 {
        asks_to_enlarge(screen)
      } else {
        unspaced(screen).contains(whole) or unspaced(screen).contains(cut)
      }
    }
  }
}

const widen = "Widen the window"

fn rotations() -> List<Text> { [0, 90, 180, 270].map(angle => "rotate_by_{angle}") }

test "a table whose products would read the same asks for a wider window, and play goes on" {
  var player = in_puzzle(1, size: (each(40, 50), 14), of: from_file(rotations()))
  screen = player.read_after("")
  expect screen.lines()[1].ends_with(widen) and screen.contains("> rotate_by_0")
  expect not screen.contains("Row · column") and screen.contains("q quit")
  expect screen.lines()[2..7].all(line => not line.contains("…"))

  expect not player.read_after("12n").contains(widen)
  expect player.board().table_rows()[0] == "1 2 ? ?"
  expect player.read_after("n").contains(widen)

  expect player.read_after("12\r").contains("Solved!") and not player.wait().contains(widen)
  expect player.small_table() == ["1 2", "1 1 2", "2 2 1"]

  _ = player.press(" ")
  expect player.wait().contains(widen)
}

test "at 60 columns, that table has whole names" {
  var player = in_puzzle(1, size: (60, 14), of: from_file(rotations()))
  screen = player.read_after("")
  expect screen.contains("rotate_by_270 rotate_by_270\n") and not screen.contains(widen)
}

test "a narrow table still shows if its cut names differ" {
  puzzles = from_file(["identity", "quarter_turn", "half_turn", "three_quarters"])
  var player = in_puzzle(1, size: (40, 14), of: puzzles)
  expect player.read_after("").lines()[3..7].map(line => line.cut_last(' ').1 else "")
    == ["i…", "q…", "h…", "t…"]
}

// These look alike in twos, or take up more or less room than their size suggests.
const name_parts: List<Text> = ["a", "b", "rotate_", "回", "…", "\u{e9}", "e\u{301}", "\u{fff9}"]

test "the board never draws two elements alike, at any width" (seed: u64) {
  var rng = random.new(seed)
  names = List.filled_by(4, _ => {
    List.filled_by(rng.between(1, 8), _ => name_parts[rng.below(name_parts.size)]).join("")
  })

  // With a lane for each element, a word's color says which element it stands for.
  puzzles = from_file(names, "lanes: 4") catch _ { return }
  var player = Attempt { puzzle: puzzles[0], digits: [1, 2, 3, 4] }.play("")
  for columns in 38..=70 {
    player.session.resize((columns, rng.between(9, 24)))
    var colors = Map<Text, tui.Color>()
    frame = player.press([down, "s", "d", "a"][rng.below(4)])
    for run in frame.runs()[..frame.rows - message_rows - 2].flat_map(row => row) {
      color = run.style.background
      if not [Size(0), 1, 2, 3].any(lane => color == tile.lane_color(lane)) { continue }
      for word in run.text.words() { expect colors.get_or_insert(word, color) == color }
    }
  }
}

test "the table gives way exactly when its cut names would be the same" (seed: u64) {
  var rng = random.new(seed)
  start = "_".repeat(rng.below(13))
  names = ["a", "b", "c", "d"].map(letter => {
    "{start.first_bytes(rng.between(1, 20))}{letter}{"_".repeat(rng.below(9))}"
  })

  // These are as long, and differ from their first letters. They show where each name is cut.
  plain_names = List.filled_by(4, at => "{at}{names[at][1..]}")
  var player = in_puzzle(1, of: from_file(names)), plain = in_puzzle(1, of: from_file(plain_names))
  for columns in 40..=70 {
    player.session.resize((columns, 24))
    plain.session.resize((columns, 24))
    cut = List.filled_by(4, at => {
      cell = plain.board().table[at + 1][1].text
      if cell.strip_suffix("…") is some(kept) { "{names[at][..kept.size]}…" } else { names[at] }
    })

    if Set.of(cut).size < 4 {
      expect player.read_after("").contains(widen)
    } else {
      expect player.board().table[1..].map(row => row[1].text) == cut
    }
  }
}

test "a rejection whose cells are far apart scrolls to one of them, and so does coming back" {
  var player = in_puzzle(6, "310100100101", size: (40, 10))
  for keys in ["\r", "{escape}\r", "+-"] {
    screen = player.read_after(keys)
    expect screen.contains("! 1h · 11h = 0h in lane 3 .\n! 3h · 3h = 6h in lane 1 .")

    [headings, row] = Board.of(player.press(""), 4).table else panic("there's one row")
    column = row[1..].find_where(cell => cell.is_flagged) else panic("nothing is flagged")
    expect "{row[0].text} · {headings[column].text}" is "1h · 11h" | "3h · 3h"
  }
}

test "a cell that the window cuts short still has its flag" {
  puzzles = from_file(["identity", "quarter_turn", "half_turn", "three_quarters"])
  var player = in_puzzle(1, size: (40, 14), of: puzzles)
  expect player.read_after("1122\r").lines()[3].ends_with("identity !i…")
}

// How many columns of the table the second product is to the left of the first, if it's below it.
fn Attempt.crossing(self) -> Int {
  var game = Game.new(@puzzle)
  for digit in @digits {
    game.move_to(Size.of(digit - 1))
    game.select_next()
  }

  game.check()
  some(:rejected(clash)) = game.verdict else return -1
  (from, to) = (clash.second.right, clash.first.right)
  if from < to { @digits[from..to].count(digit => digit == @digits[to]) } else { 0 }
}

test "wherever a rejection's cells are, a table that scrolls to it shows a flag" (seed: u64) {
  var rng = random.new(seed)
  puzzle = if rng.below(2) == 0 {
    some_renamed_puzzle(edit rng)
  } else {
    built_in(rng.between(9, 11))
  }

  // In most clashes, the first cell is above the second and to its left. This looks for others.
  attempts = List.filled_by([1, 300][rng.below(2)], _ => Attempt {
    puzzle,
    digits: puzzle.topic.elements.map(
      _ => Size(min([0, 0, 1, 1, 2, 3][rng.below(6)], puzzle.lane_count))
    ),
  })

  attempt = attempts.max_by(other => other.crossing()) else panic("there's at least one")
  if not attempt.has_clash() { return }
  var player = attempt.play("")
  for size in [(40, 10), (40, 14), playable_size(edit rng)] {
    player.session.resize(size)
    keys = ["\r", "\r{escape}\r", "\r-+", "n\r"][rng.below(4)]
    board = player.read_after("{"sd".repeat(rng.below(12))}{keys}").cut_text("\nNo:").0
    shows_products = board.lines().size > 3 and not board.contains(widen)
    expect board.contains("!") == shows_products
  }
}

test "the list has one puzzle for a number of lanes that a file gives twice" {
  var player = in_puzzle(1, of: from_file(integers(6), "lanes: 3 2 {each("3", "03", "2 2 3")}"))
  expect player.listed() == ["Z 6 3", "Z 6 2"]
}

test "lane numbers stay on from one puzzle to the next, but the hint doesn't" {
  var player = in_puzzle(1, "nh")
  for (keys, goal) in [("{escape}{down}\r", "rectangle, into 2 lanes"), ("+", "into 4 lanes")] {
    screen = player.read_after(keys)
    expect screen.contains(goal) and screen.contains("n shows names")
    expect not screen.contains("Hint:")
    expect player.board().table.all(row => row.all(label => label.text == "?"))
  }
}

// The headings and the first row, which even a crowded screen has.
fn Player.top_of_table(edit self) -> List<Text> { Board.of(@press(""), 4).table_rows() }

test "scrolling leaves a rejection's cells, even through a resize, until Enter goes back to them" {
  var player = in_puzzle(6, "310100100101\r", size: (40, 10))
  expect player.top_of_table() == ["11h 0h 2h", "1h 0h! 1h 3h"]
  _ = player.press("s")
  expect player.top_of_table() == ["11h 0h 2h", "3h 2h 3h 5h"]
  player.session.resize((44, 10))
  expect player.top_of_table() == ["11h 0h 2h 4h", "3h 2h 3h 5h 7h"]
  _ = player.press("\r")
  expect player.top_of_table() == ["3h 6h 9h 11h", "1h 4h 7h 10h 0h!"]
}

test "the table scrolls behind a request for a wider window" {
  var player = in_puzzle(1, size: (40, 14), of: from_file(rotations()))
  expect player.read_after("dd").contains(widen)
  player.session.resize((60, 14))
  expect player.top_of_table() == ["rotate_by_180", "rotate_by_0 rotate_by_180"]
}

test "help has whole names where a rejection's are cut, and both leave room for the keys" {
  puzzles = from_file([0, 90, 180, 270].map(angle => "turn_{angle}_degrees_clockwise"))
  var player = in_puzzle(1, size: (40, 10), of: puzzles)
  keys = "↑↓ pick ←→/1-2 sort Enter check ? help u undo h hint x clear Esc list q quit"
  rejected = player.prose_after("1122\r")
  expect rejected.contains("! turn_90_degre… · turn_90_degre… = turn_180_degr…")
  helped = player.prose_after("?")
  expect helped.contains(
    "Press ? again to take out turn_90_degrees_clockwise and turn_180_degrees_clockwise (starred)."
  )

  expect rejected.contains(keys) and helped.contains(keys)
}
