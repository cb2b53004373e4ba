// The keys that sort, check and undo, and those that show a hint or lane numbers.
import ../view { Player, down, escape, in_puzzle, left, right, up }

test "a digit sorts an element and moves on, unless there's no such lane" {
  var player = in_puzzle(1, "2391")
  expect player.game().sorting.lanes == [1, 0, none, none]
  _ = player.press("{up}0")
  expect player.game().sorting.lanes == [1, none, none, none]
}

test "the arrows pick an element and slide it" {
  var player = in_puzzle(1)
  screen = player.read_after("{down}{right}{right}{left}")
  expect player.game().sorting.lanes == [none, 0, none, none]
  expect screen.contains("A───B D───A r turn 90° clockwise")
}

test "a sorting waits while the player is away, and x clears it" {
  expect in_puzzle(1).read_after("12{escape}{down}\r1{escape}{up}\r").contains("2 left to sort")
  expect in_puzzle(1).read_after("12x").contains("4 left to sort")
}

test "an unfinished sorting says what's missing" {
  (keys, missing) = each(("121", "r³ isn't in a lane"), ("1111", "lane 2 is empty"))
  expect in_puzzle(1).read_after("{keys}\r").contains("nothing clashes so far, but {missing}.")
}

test "what's said to be missing needn't be the selected element, or the last lane" {
  expect in_puzzle(1).read_after("1012\r").contains("but r isn't in a lane.")
  expect in_puzzle(1).read_after("2222\r").contains("but lane 1 is empty.")
}

test "undo goes back a change at a time, and each puzzle has its own history" {
  var player = in_puzzle(1, "1212\r")
  screen = player.read_after("xu")
  expect player.digits() == "1212" and player.game().verdict is none
  expect screen.contains("Press Enter to check") and not screen.contains("Solved!")

  _ = player.press("{escape}{down}\r1{escape}{up}\ru")
  expect player.digits() == "1210" and player.picked() == "r³"
  start = player.read_after("uuu")
  expect player.digits() == "0000" and player.picked() == "e"
  expect player.read_after("u") == start

  expect player.read_after(escape).contains("Turns of a square 4 2 ✓ solved")
  _ = player.press("{down}\r")
  expect player.digits() == "1000"
}

test "a key that moved nothing isn't a change to undo" {
  player = in_puzzle(1, each("1{up}1u", "1{left}0u", "1{up}{right}{right}uu", "1xxuu"))
  expect player.digits() == "0000" and player.picked() == "e"
}

test "undo takes a win away, but not the solved mark" {
  var player = in_puzzle(1, "1212\r\r")
  expect player.read_after("").contains("u undo")
  screen = player.read_after("u")
  expect screen.contains("Row · column") and screen.contains("u undo")
  expect player.digits() == "1210" and player.read_after(escape).contains("✓ solved")
}

test "the hint only shows when it's asked for" {
  expect in_puzzle(1).read_after("h").contains("Hint: Count the quarter turns.")
  expect not in_puzzle(1).read_after("hh").contains("Hint")
  expect not in_puzzle(1).read_after("h{escape}{down}\r").contains("Hint")
}

test "lane numbers stay on from one puzzle to the next, but the hint doesn't" {
  var player = in_puzzle(1, "nh")
  for (keys, goal) in [("{escape}{down}\r", "rectangle, into 2 lanes"), ("+", "into 4 lanes")] {
    screen = player.read_after(keys)
    expect screen.contains(goal) and screen.contains("n shows names")
    expect not screen.contains("Hint:")
    expect player.board().table.all(row => row.all(label => label.text == "?"))
  }
}

test "the keys give ? and u, on one row at 80 columns and on two at 40" {
  var player = in_puzzle(11)
  expect player.read_after("").lines()[23]
    == "↑↓ pick ←→/1-6 sort Enter check ? help u undo h hint x clear Esc list q quit"

  player.session.resize((40, 10))
  expect player.read_after("").lines()[8..]
    == ["↑↓ pick ←→/1-6 sort Enter check ? help", "u undo h hint x clear Esc list q quit"]
}

test "any keys can be pressed on a screen of any size" (columns: u8, rows: u8, choices: List<u8>) {
  var player = Player.new((Int(columns), Int(rows) % 64))
  _ = player.press("")
  for choice in choices {
    events = player.session.active_events()
    player.session.send_event(events[choice % events.size])
    _ = player.press("")
  }
}

table Keystroke | keys: Str {
  previous      | up
  next          | down
  slide_left    | left
  slide_right   | right
  unsort        | "0"
  first_lane    | "1"
  second_lane   | "2"
  no_such_lane  | "3"
  alternate     | "1212"
  check         | "\r"
  clear         | "x"
  undo          | "u"
  ask           | "?"
  ask_twice     | "??"
  look_around   | "hn sd"
}

// The first puzzle, from README.md's list of keys. A digit of 0 is an unsorted element.
data PlainGame {
  digits: [Size; 4] = [0; 4],
  selected: Size = 0,
  is_checked: Bool = false,
  shows_help: Bool = false,
  was_solved: Bool = false,
  history: List<([Size; 4], Size)> = [],
}

fn PlainGame.is_won(self) -> Bool { @is_checked and @digits is [1, 2, 1, 2] | [2, 1, 2, 1] }

fn PlainGame.change_to(edit self, digits: [Size; 4]) {
  if @digits == digits { return }
  @history.push((@digits, @selected))
  (@digits, @is_checked, @shows_help) = (digits, false, false)
}

fn PlainGame.move_to(edit self, digit: Size) {
  var digits = copy @digits
  digits[@selected] = digit
  @change_to(digits)
}

fn PlainGame.pick(edit self, element: Size) {
  if replace(edit @selected, element % 4) != element % 4 { @shows_help = false }
}

fn PlainGame.misplaced(self, win: [Size]) -> List<Size> {
  [Size(0), 1, 2, 3].filter(at => @digits[at] != 0 and @digits[at] != win[at])
}

// A tie may go either way, so long as it always goes as it does in a fresh game.
fn PlainGame.breaks_tie_with(self, way: [Size]) -> Bool {
  first = way.first() else return false
  in_puzzle(1, "{@digits.map(digit => "{digit}").join("")}??").game().selected == first
}

fn PlainGame.ask(edit self) {
  if @is_won() { return }
  @is_checked = false
  if not replace(edit @shows_help, true) { return }

  wins: [[Size; 4]; 2] = [[1, 2, 1, 2], [2, 1, 2, 1]]
  ways = wins.map(win => @misplaced(win)).sorted_by(way => (way.size, way.has(0)))
  is_tie = ways[0].size == ways[1].size and ways[0].has(0) == ways[1].has(0)
  taken = if is_tie and @breaks_tie_with(ways[1]) { ways[1] } else { ways[0] }
  var digits = copy @digits
  if taken.first() is some(first) {
    for element in taken { digits[element] = 0 }
    @change_to(digits)
    @pick(first)
  } else if digits.find(0) is some(first) {
    element = if digits[@selected] == 0 { @selected } else { first }
    open = wins.filter(win => @misplaced(win).is_empty()).map(win => win[element])
    digits[element] = open.min() else panic("no win is left")
    @change_to(digits)
    @pick(element + 1)
  }
}

fn PlainGame.press(edit self, stroke: Keystroke) {
  match stroke {
    :previous => @pick(@selected + 3)
    :next => @pick(@selected + 1)
    :slide_left => @move_to(max(@digits[@selected] - 1, 0))
    :slide_right => @move_to(min(@digits[@selected] + 1, 2))
    :unsort | :first_lane | :second_lane | :alternate => for key in stroke.keys.bytes {
      @move_to(Size(key - '0'))
      @pick(@selected + 1)
    }
    :check => (@is_checked, @shows_help) = (true, false)
    :clear => {
      @change_to([0; 4])
      @pick(0)
      @is_checked = false
    }
    :ask | :ask_twice => for _ in stroke.keys.bytes { @ask() }
    :undo => if @history.pop() is some((digits, selected)) {
      self = PlainGame { digits, selected, was_solved: @was_solved, history: @history }
    }
    :no_such_lane | :look_around => {}
  }

  if @is_won() { @was_solved = true }
}

test "any keys do what they do in a plain version of the game" (strokes: List<Keystroke>) {
  var player = in_puzzle(1), plain = PlainGame {}
  for stroke in strokes {
    if stroke is :check and plain.is_won() { continue }  // That would leave this puzzle.

    plain.press(stroke)
    screen = player.read_after(stroke.keys)
    expect player.game().sorting.lanes == plain.digits.map(digit => Size.of(digit - 1))
    expect player.game().selected == plain.selected
    expect screen.contains("Solved!") == plain.is_won()
    expect screen.contains("Help:") == plain.shows_help
    expect ["Solved!", "No:", "Not finished:"].any(word => screen.contains(word))
      == plain.is_checked
  }

  expect player.read_after(escape).count("✓ solved") == Int(plain.was_solved)
}
