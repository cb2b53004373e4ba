// Plays a file in the built program, PROGRAM, on a terminal of 80 by 24.
import exec
import net
import settings
import tasks
import extra/tui

// Types the keys, and returns how long it took for `text` to show.
pub fn press(terminal: net.Conn, edit screen: tui.Pane, keys: Str, text: Str) -> Duration {
  start = Clock.monotonic()
  terminal.add(keys.bytes)
  while not screen.frame(0).text().contains(text) {
    output = tasks.limit_waits(10s, () => terminal.next()) catch _ { none }
    _ = screen.push(output else panic("it didn't show {text}, but {screen.frame(0).text()}"))
  }

  Clock.monotonic() - start
}

// Opens the first puzzle of table.txt, runs `play`, and then quits.
pub fn first_puzzle<E>(play: fn(net.Conn, edit tui.Pane) fails E) {
  program = settings.program("PROGRAM") else panic("PROGRAM isn't set")
  options = exec.Start {
    input: :terminal,
    output: :terminal,
    rows: 24,
    columns: 80,
    input_permit: exec.any_input(),
  }

  :started(child) = exec.start("{program} table.txt", options) else panic("it didn't start")
  terminal = Exec.stream(child, :input) else panic("it has no terminal")
  var screen = tui.Pane.new(80, 24, 0)
  _ = press(terminal, edit screen, "", "Sort the Symmetries")
  _ = press(terminal, edit screen, "\r", "left to sort")
  play(terminal, edit screen)

  // Read to the end, since it can't end while the terminal's buffer is full.
  terminal.add("q".bytes)
  while tasks.limit_waits(10s, () => terminal.next()) is not none {}
  if not exec.wait_for_end(child) is :exited(0) { panic("it didn't end cleanly") }
}
