// Helpers that run the view with no terminal, and read its screen. The tests that use them are in
// view_tests/, with a file for each subject.
import random
import ./catalog
import ./puzzle { Puzzle }

pub const up = "\x1b[A"
pub const down = "\x1b[B"
pub const right = "\x1b[C"
pub const left = "\x1b[D"
pub const escape = "\x1b"

pub data Player { app: App, session: ui.Session }

// Starts at the list, which has the built-in puzzles unless it's made `of` others.
pub fn Player.new(size: (Int, Int) = (80, 24), of: List<Puzzle>? = none) -> Player {
  Player { app: App.new(of else catalog.puzzles()), session: ui.Session.new(size) }
}

// Opens a puzzle by its number in that list, counting from 1, and types these keys.
pub fn in_puzzle(
  number: Size,
  keys: Str = "",
  size: (Int, Int) = (80, 24),
  of: List<Puzzle>? = none,
) -> Player {
  var player = Player.new(size, of)
  _ = player.press("{down.repeat(number - 1)}\r{keys}")
  player
}

pub fn Player.press(edit self, keys: Str) -> tui.Frame {
  @session.send_keys(keys, uses_alt: false)
  @session.render((edit provider) => with ui.View = edit provider { show(edit @app) })
}

// Returns the screen's lines after these keys, with single spaces between words.
pub fn Player.read_after(edit self, keys: Str) -> Text {
  @press(keys).text().lines().map(line => line.words().list().join(" ")).join("\n")
}

// The screen after these keys, with its wrapped lines joined.
pub fn Player.prose_after(edit self, keys: Str) -> Text { @read_after(keys).replace("\n", " ") }

// Lets one step of a collapse go by.
pub fn Player.pass_a_beat(edit self) { @session.advance(collapse_beat) }

// Lets any collapse finish, and returns the screen.
pub fn Player.wait(edit self) -> Text {
  for _ in 0..app.collapse_steps {
    @pass_a_beat()
    _ = @press("")
  }

  @read_after("")
}

pub fn Player.game(self) -> read Game { @app.game() }

// The sorting as it would be typed, with 0 for an unsorted element.
pub fn Player.digits(self) -> Text {
  @game().sorting.lanes.map(place => "{(place else -1) + 1}").join("")
}

pub fn Player.picked(self) -> Text { @game().puzzle.topic.name(@game().selected) }

// The list's rows, after Esc has gone back to it.
pub fn Player.listed(edit self) -> List<Text> {
  screen = @read_after(escape)
  lines = screen.cut_text("Elements Lanes\n").1 else panic("this isn't the list")
  lines.lines().filter(line => line.size > 0 and not line.contains("q quit")).map(line => "{line}")
}

// The rows that are kept for messages, and two of keys.
pub const rows_below_board = message_rows + 2

// A word on the board. It's flagged if a ! follows it.
pub data Label { text: Text, style: Style, column: Size, is_flagged: Bool = false }

// The two panes' labels, a row at a time, starting with their headings.
pub data Board { lanes: List<List<Label>> = [], table: List<List<Label>> = [] }

pub fn labels_in(runs: [Run]) -> List<Label> {
  var labels = List<Label>(), column: Size = 0, is_in_word = false
  for run in runs {
    for char in run.text.chars {
      was_in_word = replace(edit is_in_word, char is not ' ' | '─' | '┊' | '>' | '!' | '*')
      if is_in_word and not was_in_word {
        labels.push(Label { text: "", style: run.style, column })
      }

      if is_in_word { labels[labels.size - 1].text.push_char(char) }
      if char == '!' { labels[labels.size - 1].is_flagged = true }
      column += 1
    }
  }

  labels
}

// Splits a screen's first rows, counting its title, at the table's caption.
pub fn Board.of(frame: tui.Frame, row_count: Size) -> Board {
  rows = frame.runs()[..row_count].map(runs => labels_in(runs))
  caption = rows[1].first_where(label => label.text is "Row" | "Lane") else panic("no caption")
  var board = Board {}
  for row in rows[2..] {
    split = row.count(label => label.column < caption.column)
    if split > 0 { board.lanes.push(row[..split]) }
    if split < row.size { board.table.push(row[split..]) }
  }

  board
}

// The headings and then each row, with a ! after a cell that's flagged.
pub fn Board.table_rows(self) -> List<Text> {
  @table.map(
    row => row.map(label => label.text + if label.is_flagged { "!" } else { "" }).join(" ")
  )
}

// Reads a screen that's wide enough for its messages not to wrap.
pub fn Player.board(edit self) -> Board {
  frame = @press("")
  key_rows = tui.wrap(game_key_list(@game()), frame.columns - 2 * margin).size
  Board.of(frame, frame.rows - message_rows - key_rows)
}

// The headings and the first row, which even a crowded screen has.
pub fn Player.top_of_table(edit self) -> List<Text> { Board.of(@press(""), 4).table_rows() }

// Returns the rows of a table that has collapsed.
pub fn Player.small_table(edit self) -> List<Text> {
  expect @read_after("").lines()[1].contains("Lane · lane")
  @board().table_rows()
}

// Most of these are near the limit, on one side of it or the other.
pub fn some_size(edit rng: random.Rng) -> (Int, Int) {
  if rng.below(3) == 0 { return (rng.between(1, 120), rng.between(1, 40)) }
  (rng.between(38, 44), rng.between(9, 12))
}

// From 40 by 10 up, and mostly with few rows to spare.
pub fn playable_size(edit rng: random.Rng) -> (Int, Int) {
  (40 + rng.below(rng.between(1, 80)), 10 + rng.below([1, 3, 30][rng.below(3)]))
}

const request = "Enlarge the window to 40 by 10"

pub fn asks_to_enlarge(screen: Str) -> Bool {
  shown = screen.words().list().join("")
  whole = request.replace(" ", "")
  if shown.strip_suffix("…") is some(start) { whole.starts_with(start) } else { shown == whole }
}

pub const widen = "Widen the window"
