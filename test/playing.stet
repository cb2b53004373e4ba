// Plays the built program, PROGRAM, on a terminal of 80 by 24.
import exec
import io
import net
import settings
import tasks
import extra/tui

// Types the keys, and returns how long it took for `text` to show.
pub fn press(terminal: net.Conn, edit screen: tui.Pane, keys: Str, text: Str) -> Duration {
  start = Clock.monotonic()
  terminal.add(keys.bytes)
  while not screen.frame(0).text().contains(text) {
    output = tasks.limit_waits(10s, () => terminal.next()) catch _ { none }
    _ = screen.push(output else panic("it didn't show {text}, but {screen.frame(0).text()}"))
  }

  Clock.monotonic() - start
}

// Saves a group on the numbers below `size`, with 0 as its identity, for `first_puzzle` to play.
pub fn save_table(size: Size, lane_count: Int, times: fn(Size, Size) -> Int) {
  rows = List.filled_by(size, a => List.filled_by(size, b => "{times(a, b)}").join(" "))
  var text = "lanes: {lane_count}\n* {rows[0]}\n"
  for name, row in rows { text.add("{name} {row}\n") }
  io.save("table.txt", text)
}

pub type Puzzles = built_in | saved_table

// Opens the first of these puzzles, runs `play`, and then quits.
pub fn first_puzzle<E>(puzzles: Puzzles, play: fn(net.Conn, edit tui.Pane) fails E) {
  program = settings.program("PROGRAM") else panic("PROGRAM isn't set")
  options = exec.Start {
    input: :terminal,
    output: :terminal,
    rows: 24,
    columns: 80,
    input_permit: exec.any_input(),
  }

  start = match puzzles {
    :built_in => exec.start(program, options)
    :saved_table => exec.start("{program} table.txt", options)
  }

  :started(child) = start else panic("it didn't start")
  terminal = Exec.stream(child, :input) else panic("it has no terminal")
  var screen = tui.Pane.new(80, 24, 0)
  _ = press(terminal, edit screen, "", "Sort the Symmetries")
  _ = press(terminal, edit screen, "\r", "left to sort")
  play(terminal, edit screen)

  // Read to the end, since it can't end while the terminal's buffer is full.
  terminal.add("q".bytes)
  while tasks.limit_waits(10s, () => terminal.next()) is not none {}
  if not exec.wait_for_end(child) is :exited(0) { panic("it didn't end cleanly") }
}
