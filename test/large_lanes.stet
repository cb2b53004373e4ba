// Steps the built program, PROGRAM, through every number of lanes for the integers mod 720, and
// back. Each puzzle has to be on the screen within a second.
import net
import extra/tui
import ./playing { press }

const size = 720

fn step(terminal: net.Conn, edit screen: tui.Pane, key: Str, lane_count: Int) {
  time = press(terminal, edit screen, key, "into {lane_count} lane")
  if time >= 1s { panic("{key} took {time} to reach {lane_count} lanes") }
}

fn main() {
  playing.save_table(size, 1, (a, b) => (a + b) % size)
  divisors = List.filled_by(size, at => at + 1).filter(count => size % count == 0)
  playing.first_puzzle(:saved_table, (terminal, edit screen) => {
    _ = press(terminal, edit screen, "1", "719 left to sort")
    for count in divisors[1..] { step(terminal, edit screen, "+", count) }
    for count in reverse divisors[..divisors.size - 1] { step(terminal, edit screen, "-", count) }
    _ = press(terminal, edit screen, "", "719 left to sort")
  })
}
