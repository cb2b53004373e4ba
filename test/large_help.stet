// Asks the built program, PROGRAM, for help with six switches, which have more wins than any other
// group of up to 64 elements. Each answer has to be on the screen within a second.
import net
import extra/tui
import ./playing { press }

fn ask(terminal: net.Conn, edit screen: tui.Pane, answer: Str) {
  time = press(terminal, edit screen, "?", answer)
  if time >= 1s { panic("help took {time}") }
}

fn play(terminal: net.Conn, edit screen: tui.Pane, lane_count: Int) {
  _ = press(terminal, edit screen, "", "64 left to sort")
  ask(terminal, edit screen, "0 can go in lane 1")

  // One lane's worth stays, and 0 is among them.
  _ = press(terminal, edit screen, "1".repeat(64), "Press Enter to check")
  ask(terminal, edit screen, "can't be won")
  ask(terminal, edit screen, " {64 - 64 / lane_count} left to sort")
  _ = press(terminal, edit screen, "u", "Press Enter to check")
  ask(terminal, edit screen, "can't be won")
  if screen.frame(0).text().contains("take out 0") { panic("it takes out the identity") }

  ask(terminal, edit screen, "left to sort")
  ask(terminal, edit screen, "go in lane 2")
}

fn main() {
  for lane_count in [2, 4, 8, 16, 32, 64] {
    playing.save_table(64, lane_count, (a, b) => a ^ b)
    playing.first_puzzle(
      :saved_table,
      (terminal, edit screen) => play(terminal, edit screen, lane_count),
    )
  }
}
