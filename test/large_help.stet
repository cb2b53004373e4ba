// Asks the built program, PROGRAM, for help with six switches, which have more wins than any other
// group of up to 64 elements. Each answer has to be on the screen within a second.
import exec
import io
import net
import settings
import tasks
import extra/tui

// Types the keys, and returns how long it took for `text` to show.
fn press(terminal: net.Conn, edit screen: tui.Pane, keys: Str, text: Str) -> Duration {
  start = Clock.monotonic()
  terminal.add(keys.bytes)
  while not screen.frame(0).text().contains(text) {
    output = tasks.limit_waits(10s, () => terminal.next()) catch _ { none }
    _ = screen.push(output else panic("it didn't show {text}, but {screen.frame(0).text()}"))
  }

  Clock.monotonic() - start
}

fn ask(terminal: net.Conn, edit screen: tui.Pane, answer: Str) {
  time = press(terminal, edit screen, "?", answer)
  if time >= 1s { panic("help took {time}") }
}

fn save_switches(lane_count: Int) {
  rows = List.filled_by(64, a => List.filled_by(64, b => "{a ^ b}").join(" "))
  var text = "lanes: {lane_count}\n* {rows[0]}\n"
  for name, row in rows { text.add("{name} {row}\n") }
  io.save("switches.txt", text)
}

fn play(lane_count: Int) {
  save_switches(lane_count)
  program = settings.program("PROGRAM") else panic("PROGRAM isn't set")
  options = exec.Start {
    input: :terminal,
    output: :terminal,
    rows: 24,
    columns: 80,
    input_permit: exec.any_input(),
  }

  :started(child) = exec.start("{program} switches.txt", options) else panic("it didn't start")
  terminal = Exec.stream(child, :input) else panic("it has no terminal")
  var screen = tui.Pane.new(80, 24, 0)
  _ = press(terminal, edit screen, "", "Sort the Symmetries")
  _ = press(terminal, edit screen, "\r", "64 left to sort")
  ask(terminal, edit screen, "0 can go in lane 1")

  // One lane's worth stays, and 0 is among them.
  _ = press(terminal, edit screen, "1".repeat(64), "Press Enter to check")
  ask(terminal, edit screen, "can't be won")
  ask(terminal, edit screen, " {64 - 64 / lane_count} left to sort")
  _ = press(terminal, edit screen, "u", "Press Enter to check")
  ask(terminal, edit screen, "can't be won")
  if screen.frame(0).text().contains("take out 0") { panic("it takes out the identity") }

  ask(terminal, edit screen, "left to sort")
  ask(terminal, edit screen, "go in lane 2")

  // Read to the end, since it can't end while the terminal's buffer is full.
  terminal.add("q".bytes)
  while tasks.limit_waits(10s, () => terminal.next()) is not none {}
  if not exec.wait_for_end(child) is :exited(0) { panic("it didn't end cleanly") }
}

fn main() {
  for lane_count in [2, 4, 8, 16, 32, 64] { play(lane_count) }
}
