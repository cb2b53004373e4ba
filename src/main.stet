// symmetries [--check] [FILE]
//
// Plays Sort the Symmetries on the terminal until the player quits.
import cli
import io
import printf
import screen_io { ScreenIo }
import system
import terminal
import extra/term_ui as ui
import ./app { App }
import ./catalog
import ./lesson
import ./puzzle { Puzzle }
import ./table_file { Refusal }
import ./view

// A puzzle of sorting a group's elements into lanes that can be multiplied.
data Options {
  file: cli.File?,  // a multiplication table to play, in place of the built-in puzzles
  check: Bool,      // check the table and list its puzzles, without playing
}

Options is cli.Cli { file as "FILE" }

// How long the program has to finish after a signal such as SIGTERM.
const time_to_stop = 5s

// Takes over the terminal, runs the view until it ends, and then puts the terminal back.
fn run_on_screen(edit app: App) -> ui.Ending {
  (ending, received) = terminal.full_screen(time_to_stop, screen => with ScreenIo = screen.io() {
    options = ui.Options { uses_mouse: false, uses_alt: false }
    ui.run(edit app, options, (edit draft, edit provider) => with ui.View = edit provider {
      view.show(edit draft)
    })
  })

  // If a signal stopped the program, it exits by that signal once main has returned.
  if received is some(signal) { Signals.exit_with_signal(signal) }
  ending
}

fn load(options: Options) -> List<Puzzle> {
  file = options.file else return catalog.puzzles()
  text = io.read_text(file.path()) catch e { fail Refusal { reason: "{e.unquoted()}" } }
  lesson.puzzles(text, file.text()) catch e { fail Refusal { reason: "{file.text()}: {e.reason}" } }
}

fn summary(puzzle: Puzzle) -> Text {
  elements = puzzle.topic.group.size().with_noun("element", "elements")
  lanes = puzzle.lane_count.with_noun("lane", "lanes")
  "{printf.replace_control_chars(puzzle.topic.title)}: a group of {elements}, into {lanes}"
}

fn main() -> u8 {
  options = cli.read<Options>("symmetries") catch e { return cli.report(e) }
  puzzles = load(options) catch e {
    return io.report(1, "symmetries: {system.unquoted_line(e.reason)}")
  }

  if options.check {
    for puzzle in puzzles { Console.print(summary(puzzle)) }
    return 0
  }

  var app = App.new(puzzles)
  ending = run_on_screen(edit app) catch e {
    return io.report(1, "symmetries: can't use the terminal: {e}")
  }

  match ending {
    :quit => 0
    :interrupted => 130  // as a shell reports Ctrl-C
  }
}
