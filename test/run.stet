// Types into the built program, PROGRAM, on a terminal of its own, and checks what it draws.
//
// Keep this to starting, a key or two and quitting. Test whole screens with a ui.Session.
import ./playing { press }

fn main() {
  playing.first_puzzle(:built_in, (terminal, edit screen) => {
    _ = press(terminal, edit screen, "1", "3 left to sort")
  })
}
