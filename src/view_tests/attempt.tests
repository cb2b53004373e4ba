// Sortings for the screen's tests to type, and what a screen has to show for them.
import random
import extra/tui
import ../helpers { element_named, posed, product_of, reordered, shuffled_numbers }
import ../puzzle { Puzzle }
import ../solver
import ../tile
import ../view { Board, Label, Player, down, in_puzzle, labels_in, right }

// A puzzle, and the digit that's typed for each element. The screen is compared with these, and not
// with the game's own sorting or verdict.
pub data Attempt { puzzle: Puzzle, digits: List<Size> }

// A win at this puzzle, with its elements and its lanes both shuffled.
pub fn Attempt.winning(listed: Puzzle, edit rng: random.Rng) -> Attempt {
  topic = reordered(listed.topic.value, shuffled_numbers(listed.topic.group.size(), edit rng))
  puzzle = posed(topic, listed.lane_count)
  solution = solver.solve(topic.group, puzzle.lane_count) else panic("it can't be won")
  lanes = shuffled_numbers(puzzle.lane_count, edit rng)
  Attempt { puzzle, digits: solution.lanes.map(place => lanes[place else panic("unsorted")] + 1) }
}

// A win with a few elements moved. Its clash can be anywhere in the table, whereas a random sorting
// nearly always has one in the first rows.
pub fn Attempt.near_miss(listed: Puzzle, edit rng: random.Rng) -> Attempt {
  var attempt = Attempt.winning(listed, edit rng)
  for _ in 0..rng.between(1, 3) {
    attempt.digits[rng.below(attempt.digits.size)] = rng.between(0, listed.lane_count)
  }

  attempt
}

// A win with anything from none of its elements to all of them moved, or unsorted.
pub fn Attempt.stuck(listed: Puzzle, edit rng: random.Rng) -> Attempt {
  var attempt = Attempt.winning(listed, edit rng)
  (count, last_digit) = ([0, 1, 3, 40][rng.below(4)], rng.between(0, listed.lane_count))
  for _ in 0..count {
    attempt.digits[rng.below(attempt.digits.size)] = rng.between(0, last_digit)
  }

  attempt
}

// Types the digits, or arrows for a lane past the ninth, and then presses Enter or another key.
pub fn Attempt.play(self, last_key: Str = "\r") -> Player {
  keys = @digits.map(digit => if digit > 9 { right.repeat(digit) + down } else { "{digit}" })
  in_puzzle(1, "{keys.join("")}{last_key}", of: [@puzzle])
}

pub fn Attempt.digit_of(self, name: Str) -> Size {
  @digits[element_named(@puzzle.topic.value, name)]
}

pub fn Attempt.has_clash(self) -> Bool {
  var landings = Map<(Size, Size), Set<Size>>()
  for a, row in @digits {
    for b, column in @digits {
      answer = @digits[@puzzle.topic.group.times(a, b)]
      if not [row, column, answer].has(0) {
        landings.get_or_insert((row, column), Set()).add(answer)
      }
    }
  }

  landings.any((_, answers) => answers.size > 1)
}

// What the help has to say, to be true of what a second ? does.
pub fn Attempt.promise(self) -> Text {
  after = @play("??").game().sorting.lanes.map(place => (place else -1) + 1)
  var taken = List<Text>()
  for element, digit in after {
    if digit == @digits[element] { continue }
    name = @puzzle.topic.name(element)
    if digit > 0 {
      return "{name} may go in lane {digit}. Press ? again to put it there."
    }

    taken.push(name)
  }

  last = taken.pop() else return "This wins as it is, so press Enter."
  names = if taken.is_empty() { last } else { "{taken.join(", ")} and {last}" }
  "Press ? again to take out {names} (starred)."
}

// Each cell has to be the product of the headings that are shown for it, in its lane's color.
pub fn Attempt.expect_true_cells(self, table: [List<Label>]) {
  for row in table[1..] {
    expect row.size == table[0].size + 1
    for index, cell in row[1..] {
      expect cell.text == product_of(@puzzle.topic.value, row[0].text, table[0][index].text)
      expect cell.style.background == tile.lane_style(Size.of(@digit_of(cell.text) - 1)).background
    }
  }
}

// The pointer is at the picked element, under its lane's number, and the table's first row is true.
pub fn Attempt.expect_board_in_view(self, picked: Size, frame: tui.Frame) {
  screen = frame.text()
  lines = screen.lines()
  end = lines.find_where(line => line.starts_with(" No:") or line.starts_with(" Help:"))
    else lines.size
  board = Board.of(frame, end)
  pointer = lines.find_where(line => line.starts_with(" >")) else panic("no pointer")
  token = labels_in(frame.runs()[..end][pointer])[0]
  above = board.lanes[0].min_by(heading => (heading.column - token.column).abs())
  expect token.text == @puzzle.topic.name(picked)
  expect above?.text == if @digits[picked] == 0 { "?" } else { "{@digits[picked]}" }

  if not screen.contains("Lane · lane") { return @expect_true_cells(board.table[..2]) }

  (headings, row) = (board.table[0], board.table[1])
  expect row.size == headings.size + 1
  for index, cell in row[1..] {
    product = @puzzle.topic.group.times(@member_of(row[0]), @member_of(headings[index]))
    expect cell.text == "{@digits[product]}"
  }
}

fn Attempt.member_of(self, lane: Label) -> Size {
  @digits.find_where(digit => "{digit}" == lane.text) else panic("there's no lane {lane.text}")
}
