// The list of puzzles and the game's screen, and what each key does on them.
import extra/term_ui as ui
import extra/tui { Run, Style }
import ./app { App, Display }
import ./game { Game }
import ./lanes_view
import ./messages { Message, Room }
import ./puzzle { Direction }
import ./table_view

const bold = Style { bold: true }
const muted = Style { dim: true }

// The smallest window that the game is played in.
const least_columns = 40
const least_rows = 10

// From this width up, the screen always mentions + and -.
const full_columns = 80

// Messages get at least this many rows, so that the table doesn't jump when they change.
const message_rows = 4

const margin = 1
const title_rows = 1
const least_key_rows = 1
const least_board_rows = 3  // a caption, the headings and one row
const board_gap = 2
const collapse_beat = 100ms

const scroll_keys: [(Char, (Int, Int)); 4] = [
  ('w', (-1, 0)),
  ('a', (0, -1)),
  ('s', (1, 0)),
  ('d', (0, 1)),
]

const lane_keys: [(Char, Direction); 2] = [('+', :more), ('-', :fewer)]

const introduction =
  "Sort a group's elements into lanes, so that the lanes themselves can be multiplied: "
    + "whichever members you pick from two lanes, their product lands in the same lane."

// The title, a gap on each side of the introduction, the headings, one puzzle and the keys.
const least_menu_rows = 6

const menu_columns = [
  ui.TableColumn { title: "Group", width: :fill },
  ui.TableColumn { title: "Elements", width: :fixed(9), align: :right },
  ui.TableColumn { title: "Lanes", width: :fixed(6), align: :right },
  ui.TableColumn { title: "", width: :fixed(9), align: :right },
]

// This runs again after every key or timer, so the state only changes inside a handler.
pub fn show(edit app: App) {
  ui.with_size((columns, rows) => {
    if columns < least_columns or rows < least_rows {
      ui.text("Enlarge the window to {least_columns} by {least_rows}")
    } else {
      ui.column(
        height: :fill,
        padding: (margin, 0),
        () => play(edit app, columns - 2 * margin, rows),
      )
    }
  })

  if ui.is_pressed(:char('q')) { ui.quit() }
}

fn play(edit app: App, columns: Size, rows: Size) {
  if app.is_playing {
    game_screen(app.game(), edit app.display, columns, rows)
    game_keys(edit app)
  } else {
    menu(edit app, columns, rows)
  }
}

fn menu(edit app: App, columns: Size, rows: Size) {
  introduction_rows = tui.wrap([Run { text: introduction }], columns).size
  ui.column(gap: 1, () => {
    ui.label("Sort the Symmetries", style: bold)
    if introduction_rows <= rows - least_menu_rows { ui.text(introduction) }
    app.current = ui.table_list(
      "puzzles",
      menu_columns,
      app.games.size,
      app.current,
      (row, column) => { menu_cell(app.games[row], column) },
    )
  })

  ui.styled_text(key_list("  ", [("↑↓", "choose"), ("Enter", "play"), ("q", "quit")]))
  if ui.is_pressed(:enter) { app.open() }
}

fn menu_cell(game: Game, column: Size) {
  match column {
    0 => ui.label(game.puzzle.topic.title)
    1 => ui.label("{game.sorting.lanes.size}", align: :right)
    2 => ui.label("{game.puzzle.lane_count}", align: :right)
    else => ui.label(if game.was_solved { "✓ solved" } else { "" }, align: :right)
  }
}

// What goes below the board, which gets the rows that this leaves. As a screen gets more crowded,
// things give way in this order:
//
// 1. The board shrinks to a caption, the headings and one row.
// 2. The picture and a lane's fault are left out, and the instructions are cut short, so as to fit
//    in `Room.below_board`.
// 3. A rejection or the help takes the rest of the board's rows. So may an open hint.
// 4. The keys shrink to one row, and then the hint is left out.
// 5. A rejection's names are cut, so as to fit in `Room.over_board`. Help that doesn't fit there
//    covers the last row of keys, and then loses its end.
data Footer { message: Message, shows_hint: Bool, keys: List<Run>, most_key_rows: Int }

fn Footer.fit(game: Game, wants_hint: Bool, columns: Size, rows: Size) -> Footer {
  keys = game_key_list(game)
  below_title = rows - title_rows
  message = Message.new(game, Room {
    columns,
    below_board: below_title - least_board_rows - tui.wrap(keys, columns).size,
    over_board: below_title - least_key_rows,
  })

  for_hint_and_keys = below_title - message.reserved_rows()
  shows_hint = wants_hint and for_hint_and_keys > least_key_rows
  most_key_rows = max(for_hint_and_keys - Int(shows_hint), least_key_rows)
  Footer { message, shows_hint, keys, most_key_rows }
}

fn Footer.show(self, game: Game) {
  ui.row(() => {
    ui.column(width: :fill, () => {
      @message.show(game)
      if @shows_hint { messages.show_hint(game) }
    })

    ui.column(height: :fixed(message_rows), () => {})  // This props the row open.
  })

  ui.column(height: :at_most(@most_key_rows), () => ui.styled_text(@keys))
}

fn game_screen(game: Game, edit display: Display, columns: Size, rows: Size) {
  title_bar(game, columns)
  ui.with_size((_, board_rows) => board(game, edit display, columns, board_rows))
  Footer.fit(game, display.shows_hint, columns, rows).show(game)

  if game.is_won() {
    if display.is_animating() and ui.every("collapse", collapse_beat) { display.animate() }
    if ui.is_pressed(:char(' ')) { display.reverse_collapse() }
  }
}

// The lanes get what the table can spare, or else what they need, up to half of the width.
fn board(game: Game, edit display: Display, columns: Size, rows: Size) {
  needed = min(lanes_view.least_width(game), columns / 2)
  spare = max(columns - board_gap - table_view.least_width(game, display), needed)
  lanes_width = lanes_view.width(game, spare)
  ui.row(gap: board_gap, () => {
    ui.canvas(width: :fixed(lanes_width), (edit frame) => lanes_view.draw(edit frame, game))
    ui.canvas((edit frame) => table_view.draw(edit frame, game, display))
  })

  table_size = (Size(max(columns - board_gap - lanes_width, 0)), rows)
  for (key, by) in scroll_keys {
    if ui.is_pressed(:char(key)) { table_view.scroll(game, edit display, table_size, by) }
  }
}

// The title is cut short, and the status left out, before the number of lanes is lost.
fn title_bar(game: Game, columns: Size) {
  goal = ", into {game.puzzle.lane_count.with_noun("lane", "lanes")}"
  var status = status_of(game)
  if goal.size + status.text.size >= columns { status.text = "" }

  // These keys go here, since the row of keys is full, and a second would take one from the table.
  var keys = "  +/- lanes"
  (title, room) = (game.puzzle.topic.title, columns - goal.size - status.text.size)
  is_narrow = columns + 2 * margin < full_columns
  if is_narrow and tui.display_width(title) + keys.size > room { keys = "" }

  title_room = max(room - keys.size, 0)
  ui.row(() => {
    ui.label(tui.truncate(title, title_room) + goal, style: bold, width: :fill)
    ui.label(status.text, style: status.style)
    ui.label(keys, style: muted)
  })
}

fn status_of(game: Game) -> Run {
  left = game.sorting.members(none).size
  if left > 0 { return Run { text: "  {left} left to sort", style: muted } }
  if game.verdict is not none or game.help is not none { return Run { text: "" } }
  Run { text: "  Press Enter to check", style: Style { color: :yellow, bold: true } }
}

fn game_keys(edit app: App) {
  sorting_keys(edit app.game())
  if ui.is_pressed(:enter) { app.proceed() }
  for (key, direction) in lane_keys {
    if ui.is_pressed(:char(key)) { _ = app.step_lanes(direction) }
  }

  if ui.is_pressed(:char('h')) { app.display.shows_hint = not app.display.shows_hint }
  if ui.is_pressed(:char('n')) {
    app.display.shows_lane_numbers = not app.display.shows_lane_numbers
  }

  if ui.is_pressed(:escape) {
    app.game().close_help()
    app.is_playing = false
  }
}

fn sorting_keys(edit game: Game) {
  if ui.is_pressed(:up) { game.select_previous() }
  if ui.is_pressed(:down) { game.select_next() }
  if ui.is_pressed(:left) { game.slide_left() }
  if ui.is_pressed(:right) { game.slide_right() }
  if ui.is_pressed(:char('x')) { game.start_over() }
  if ui.is_pressed(:char('u')) { game.undo() }
  if ui.is_pressed(:char('?')) { game.ask_for_help() }

  for number in 0..=last_digit(game) {
    if ui.is_pressed(:char(Char("0123456789"[number]))) {
      game.move_to(Size.of(number - 1))
      game.select_next()
    }
  }
}

// Lanes past the ninth are reached with the arrows.
fn last_digit(game: Game) -> Size { min(game.puzzle.lane_count, 9) }

// Single spaces keep these to one row at 80 columns, and two at 40.
fn game_key_list(game: Game) -> List<Run> {
  if game.is_won() {
    return key_list(" ", [
      ("Enter", "next"),
      ("Space", "unfold or fold"),
      ("u", "undo"),
      ("x", "play again"),
      ("Esc", "list"),
      ("q", "quit"),
    ])
  }

  key_list(" ", [
    ("↑↓", "pick"),
    ("←→/1-{last_digit(game)}", "sort"),
    ("Enter", "check"),
    ("?", "help"),
    ("u", "undo"),
    ("h", "hint"),
    ("x", "clear"),
    ("Esc", "list"),
    ("q", "quit"),
  ])
}

// `ui.key_help` would list each arrow and digit by itself, which doesn't fit in 80 columns.
fn key_list(spacing: Str, keys: [(Text, Text)]) -> List<Run> {
  var runs = List<Run>()
  for (key, action) in keys {
    gap = if runs.is_empty() { "" } else { spacing }
    runs += [Run { text: "{gap}{key}", style: bold }, Run { text: " {action}", style: muted }]
  }

  runs
}
