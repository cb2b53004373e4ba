// A Session runs the view with no terminal.
import ./catalog

const up = "\x1b[A"
const down = "\x1b[B"
const right = "\x1b[C"
const left = "\x1b[D"
const escape = "\x1b"

type Player { app: App, session: ui.Session }

fn Player.new(size: (Int, Int) = (80, 24)) -> Player {
  Player { app: App.new(catalog.puzzles()), session: ui.Session.new(size) }
}

fn Player.press(edit self, keys: Str) -> tui.Frame {
  @session.send_keys(keys, uses_alt: false)
  @session.render((edit provider) => with ui.View = edit provider { show(edit @app) })
}

fn Player.game(self) -> read Game { @app.games[@app.current] }

// Returns the screen's lines after these keys, with single spaces between words.
fn Player.read_after(edit self, keys: Str) -> Text {
  @press(keys).text().lines().map(line => line.words().list().join(" ")).join("\n")
}

fn screen_after(keys: Str) -> Text {
  var player = Player.new()
  player.read_after(keys)
}

test "the list shows the puzzles, and Enter opens one" {
  expect screen_after("").contains("Turns and flips of a square 8 4")
  expect screen_after("{down}{down}\r").starts_with("Turns of a hexagon, into 3 lanes 6 left")
}

test "a digit sorts an element and moves on, unless there's no such lane" {
  var player = Player.new()
  _ = player.press("\r2391")
  expect player.game().sorting.lanes == [1, 0, none, none]
  _ = player.press("{up}0")
  expect player.game().sorting.lanes == [1, none, none, none]
}

test "the arrows pick an element and slide it" {
  var player = Player.new()
  screen = player.read_after("\r{down}{right}{right}{left}")
  expect player.game().sorting.lanes == [none, 0, none, none]
  expect screen.contains("A───B D───A r turn 90° clockwise")
}

test "a sorting waits while the player is away, and x clears it" {
  expect screen_after("\r12{escape}{down}\r1{escape}{up}\r").contains("2 left to sort")
  expect screen_after("\r12x").contains("4 left to sort")
}

test "the hint only shows when it's asked for" {
  expect screen_after("\rh").contains("Hint: Count the quarter turns.")
  expect not screen_after("\rhh").contains("Hint")
  expect not screen_after("\rh{escape}{down}\r").contains("Hint")
}

test "any keys can be pressed on a screen of any size" (columns: u8, rows: u8, choices: List<u8>) {
  var player = Player.new((Int(columns), Int(rows) % 64))
  _ = player.press("")
  for choice in choices {
    events = player.session.active_events()
    player.session.send_event(events[choice % events.size])
    _ = player.press("")
  }
}
