// These tests run the real main on a fake terminal. Time is simulated, so waiting takes no time.
import sockets { FakeSignals }
import system { FakeDisk, FakeEnv, FakeLog, FakeStdin, FakeStdout }
import unix { FakeTerminal }
import extra/tui
import ./helpers { cyclic_table, integers }

with Env = FakeEnv.new(),
  Fs, Disk = FakeDisk.new(),
  Log = FakeLog.new(),
  Signals = FakeSignals.new(),
  Stdin = FakeStdin { input: [], stays_open: true },
  Stdout, Console = FakeStdout.new(),
  Terminal = FakeTerminal.new()

test "q quits, and the terminal is put back" {
  // If the q were lost, the program would rightly keep running.
  run_as_written()
  Stdin.after(1s, "\r")
  Stdin.after(2s, "q")
  expect main() == 0 and Terminal.mode is :normal
  expect Stdout.out.contains("left to sort")
}

test "Ctrl-C isn't a success" {
  run_as_written()
  Stdin.after(1s, "\x03")
  expect main() == 130
}

test "the terminal is put back after SIGTERM" {
  run_as_written()  // If the signal were lost, the program would rightly keep running.
  Signals.after(1s, :term)
  _ = main()
  expect Terminal.mode is :normal and Signals.exit_signal == :term
}

test "it says so if there's no terminal" {
  Terminal.attached = false
  expect main() == 1 and Log.lines.any(line => line.contains("can't use the terminal"))
}

fn give_table(text: Str) {
  Env.arguments.push("table.txt")
  Fs.files["table.txt"] = copy text.bytes
}

test "an instructor's table can be played" {
  run_as_written()
  give_table("title: Signs\n* + -\n+ + -\n- - +")
  Stdin.after(1s, "\r12\r")
  Stdin.after(5s, "q")
  expect main() == 0 and Stdout.out.contains("Signs") and Stdout.out.contains("Solved!")
}

test "a table that isn't a group is refused before anything is drawn" {
  run_as_written()
  give_table("* 1 0\n1 1 0\n0 0 0")
  expect main() == 1 and Stdout.out.is_empty()
  expect Log.lines is [line]
    and line.starts_with("symmetries: table.txt: this isn't a group: 0 has")
}

test "a missing file is reported" {
  run_as_written()
  Env.arguments.push("table.txt")
  expect main() == 1 and Log.lines == ["symmetries: table.txt: no such file or folder"]
}

test "--check needs no terminal" {
  run_as_written()
  Terminal.attached = false
  Env.arguments.push("--check")
  give_table("* + -\n+ + -\n- - +")
  expect main() == 0 and Stdout.out == "table.txt: a group of 2 elements, into 2 lanes\n"
}

test "a file can't send control codes to the terminal" {
  run_as_written()
  Env.arguments.push("--check")
  give_table(each("title: \x1b[2J\n* e\ne e", "* \x1b[2J"))
  _ = main()
  expect not Stdout.out.contains("\x1b") and not Log.lines.any(line => line.contains("\x1b"))
}

const sample_table: [u8] = embed "../tables/units-mod-15.txt"

test "the table that comes with the game gives its two puzzles" {
  run_as_written()
  Env.arguments.push("--check")
  give_table(sample_table.utf8() else panic("it isn't text"))
  expect main() == 0
    and Stdout.out.lines() == [
      "Multiplication mod 15: a group of 8 elements, into 2 lanes",
      "Multiplication mod 15: a group of 8 elements, into 4 lanes",
    ]
}

test "a table whose names would all look the same is refused, with or without --check" {
  run_as_written()
  if each(false, true) { Env.arguments.push("--check") }
  give_table(cyclic_table([0, 90, 180, 270].map(angle => "rotate_clockwise_{angle}")))
  Stdin.after(1s, "q")
  expect main() == 1 and Stdout.out.is_empty()
  expect Log.lines == [
    "symmetries: table.txt: line 1: rotate_clockwise_0 and rotate_clockwise_90 need shortening, "
      + "since they look the same once they're cut to the board's 14 columns",
  ]
}

test "started in a small window, it asks for a larger one, and q quits" {
  run_as_written()
  (columns, rows) = each((80, 8), (80, 9), (39, 24))
  Terminal.columns = columns
  Terminal.rows = rows
  Stdin.after(1s, "q")
  expect main() == 0

  // Replays the output, up to where the program gives the screen back.
  var screen = tui.Pane.new(columns, rows, 0)
  _ = screen.push(Stdout.out.cut_bytes("\x1b[?1049l").0)
  expect screen.frame(0).text().trim() == "Enlarge the window to 40 by 10"
}

test "a setting can have a space before its colon" {
  run_as_written()
  Env.arguments.push("--check")
  give_table("title : Two\nlanes : 1\n* e a\ne e a\na a e")
  expect main() == 0 and Stdout.out == "Two: a group of 2 elements, into 1 lane\n"
}

test "a setting after the table is refused as a setting" {
  run_as_written()
  give_table("* e a\ne e a\na a e\nlanes: 2")
  expect main() == 1
  expect Log.lines == ["symmetries: table.txt: line 4: settings come before the table"]
}

test "an element can have a setting's name" {
  run_as_written()
  Env.arguments.push("--check")
  give_table("* e lanes:\ne e lanes:\nlanes: lanes: e")
  expect main() == 0 and Stdout.out == "table.txt: a group of 2 elements, into 2 lanes\n"
}

test "a name that's drawn just as another is refused, with or without --check" {
  run_as_written()
  if each(false, true) { Env.arguments.push("--check") }
  fourth = "a{each("\u{fff9}", "\u{600}", "\u{1161}", "\u{200b}\u{304}")}"
  give_table(cyclic_table(["e", "a", "b", fourth]))
  Stdin.after(1s, "q")
  expect main() == 1 and Stdout.out.is_empty()
  expect Log.lines == ["symmetries: table.txt: line 1: {fourth} heads two columns"]
}

test "a table whose corner is # is refused with the line that was read as its heading" {
  run_as_written()
  (text, number) = each(("# e a\ne e a\na a e", 2), ("title: Two\n# e a\na a e\ne e a", 3))
  give_table(text)
  expect main() == 1
  expect Log.lines == [
    "symmetries: table.txt: line {number} was read as the heading, but it looks like a row. The "
      + "heading may be missing, and # can't be a corner because it begins a comment",
  ]
}

test "a number of lanes that's listed twice counts once, where it first appears" {
  run_as_written()
  Env.arguments.push("--check")
  give_table("title: Z\nlanes: 3 2 3\n{cyclic_table(integers(6))}")
  expect main() == 0
    and Stdout.out.lines()
      == ["Z: a group of 6 elements, into 3 lanes", "Z: a group of 6 elements, into 2 lanes"]
}

test "with no file, --check lists the eleven built-in puzzles" {
  run_as_written()
  Env.arguments.push("--check")
  expect main() == 0
  lines = Stdout.out.lines()
  expect lines.size == 11
  expect lines[0] == "Turns of a square: a group of 4 elements, into 2 lanes"
  expect lines[10] == "Turns and flips of a hexagon: a group of 12 elements, into 6 lanes"
}

test "a name that's repeated needs no shortening, unless an earlier one looks like it once cut" {
  run_as_written()
  (names, reason) = each(
    ("rotate_clockwise_0 rotate_clockwise_0", "rotate_clockwise_0 heads two columns"),
    (
      "rotate_clockwise_0 rotate_clockwise_90 rotate_clockwise_0",
      "rotate_clockwise_0 and rotate_clockwise_90 need shortening, since they look the same once they're cut to the board's 14 columns",
    ),
    ("a\u{fe0f} a\u{600}", "a\u{600} heads two columns"),
  )

  give_table("* {names}")
  expect main() == 1 and Log.lines == ["symmetries: table.txt: line 1: {reason}"]
}

test "of several missing rows, the refusal is about the first in the heading" {
  run_as_written()
  (text, reason) = each(
    ("* e a b\nb b e a", "e has no row"),
    ("a e a b\nb b e a", "e has no row"),
    ("a e a b\ne e a b", "line 1 was read as the heading"),
  )

  give_table(text)
  expect main() == 1
  expect Log.lines is [line] and line.starts_with("symmetries: table.txt: {reason}")
}

test "an unknown word is a corner if a space comes before its colon, and otherwise a setting" {
  run_as_written()
  (top, reason) = each(
    ("lane : 2\n* e a", "line 2: * isn't one of the elements in the heading"),
    ("Z2: e a", "line 1: the settings are title, hint and lanes, and not Z2"),
  )

  give_table("{top}\ne e a\na a e")
  expect main() == 1 and Log.lines == ["symmetries: table.txt: {reason}"]
}
