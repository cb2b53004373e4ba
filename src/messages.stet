// What the game says below the lanes and the table.
import extra/term_ui as ui
import extra/tui { Run, Style }
import ./fault { Fault }
import ./game { Game }
import ./group { Group }
import ./help { Help, Step, max_elements }
import ./sorting { Clash, Product }
import ./tile { Tile }

const muted = Style { dim: true }

type Line = List<Run>

// How much of the screen a message may have. view.Footer says what gives way to what.
pub data Room {
  columns: Size,
  below_board: Int,  // the rows that are left by the smallest board and all of the keys
  over_board: Int,   // the rows that are left by no board and one row of keys
}

pub type Message =
  // The picked element and the instructions, in at most this many rows, and anything that's
  // missing.
  | instructions(rows: Int, missing: Line?)
  | win(List<Line>)
  // A rejection or the help, with each line's height. The rest of the screen gives way to these.
  | urgent(List<(Line, Size)>)

pub fn Message.new(game: Game, room: Room) -> Message {
  if game.help is some(help) { return urgent(help_lines(game, help, room), room) }

  match game.verdict {
    none => :instructions(room.below_board, none)
    some(:won(quotient)) => :win(win_lines(game, quotient))
    some(:rejected(clash)) => urgent(rejection(game, clash, room), room)
    some(:unsorted(element)) =>
      unfinished("{game.puzzle.topic.name(element)} isn't in a lane", room)
    some(:empty_lane(lane)) => unfinished("lane {lane + 1} is empty", room)
  }
}

fn urgent(lines: [Line], room: Room) -> Message {
  :urgent(lines.map(line => (line, room.height_of([line]))))
}

fn Room.height_of(self, lines: [Line]) -> Size { lines.sum(line => tui.wrap(line, @columns).size) }

// How many rows the rest of the screen has to leave for it.
pub fn Message.reserved_rows(self) -> Int {
  if self is :urgent(lines) { lines.sum(((_, height)) => height) } else { 0 }
}

pub fn Message.show(self, game: Game) {
  match self {
    :instructions(rows, missing) => {
      selected_element(game, rows)
      if missing is some(line) { ui.styled_text(line) }
    }
    :win(lines) => for line in lines { ui.styled_text(line) }

    // On a crowded screen, layout takes rows from every paragraph that wraps. These keep them all.
    :urgent(lines) => for (line, height) in lines {
      ui.column(height: :fixed(height), () => ui.styled_text(line))
    }
  }
}

pub fn show_hint(game: Game) {
  ui.text("Hint: {game.puzzle.hint}", style: Style { color: :cyan })
}

fn win_lines(game: Game, quotient: Group) -> List<Line> {
  size = quotient.size().with_noun("element", "elements")
  [
    [
      headline("Solved!", :green),
      Run { text: "The lanes form a group of {size}, called a quotient group." },
    ],
    [
      Run { text: "Its identity is " },
      lane_tag(game, game.puzzle.topic.group.identity),
      Run { text: ", a normal subgroup. The lanes are its cosets." },
    ],
  ]
}

// With its names cut as on the board, any rejection fits in the smallest window.
fn rejection(game: Game, clash: Clash, room: Room) -> List<Line> {
  summary: Line = [
    headline("No:", :red),
    lane_tag(game, clash.first.left),
    Run { text: " times " },
    lane_tag(game, clash.first.right),
    Run { text: " lands in two different lanes." },
  ]

  products = [clash.first, clash.second]
  whole = [summary] + indented(products.map(product => product_line(game, product, name_tag)), room)
  if room.height_of(whole) <= room.over_board { return whole }
  [summary] + indented(products.map(product => product_line(game, product, cut_name_tag)), room)
}

// The indent mustn't cost a row, which the smallest window can't spare.
fn indented(take lines: List<Line>, room: Room) -> List<Line> {
  with_indent = lines.map(line => [Run { text: "  " }] + line)
  if room.height_of(with_indent) > room.height_of(lines) { lines } else { with_indent }
}

fn product_line(game: Game, product: Product, tag: fn(Game, Size) -> Run) -> Line {
  [
    Run { text: "!", style: tile.flag_style },
    Run { text: " " },
    tag(game, product.left),
    Run { text: " · " },
    tag(game, product.right),
    Run { text: " = " },
    tag(game, product.answer),
    Run { text: " in " },
    lane_tag(game, product.answer),
    Run { text: "." },
  ]
}

fn help_lines(game: Game, help: Help, room: Room) -> List<Line> {
  match help {
    :too_large => [
      [headline("Sorry,", :cyan), Run { text: "help stops at {max_elements} elements." }],
    ]
    :wins => [[headline("Help:", :cyan), Run { text: "This wins as it is, so press Enter." }]]
    :step(step) => step_lines(game, step)
    :take_out(taken, none) => [take_out_line(game, taken)]
    :take_out(taken, some(fault)) => {
      lines: List<Line> = [take_out_line(game, taken), fault_line(game, fault)]
      if room.height_of(lines) <= room.below_board { lines } else { lines[..1] }
    }
  }
}

fn step_lines(game: Game, step: Step) -> List<Line> {
  [
    [headline("Help:", :cyan), Run { text: "This can still be won." }],
    [
      name_in_color(game, step.element),
      Run { text: if step.is_forced { " must go in " } else { " can go in " } },
      lane_in_color("lane", step.lane),
      Run { text: "." },
    ],
    [Run { text: "Press ? again to put it there." }],
  ]
}

// The names come last, since an instructor's puzzle may have more than the screen can hold.
fn take_out_line(game: Game, taken: [Bool]) -> Line {
  var line: Line = [
    headline("Help:", :cyan),
    Run { text: "This can't be won. Press ? again to take out " },
  ]

  var left = taken.count(is_taken => is_taken)
  for element, is_taken in taken {
    if not is_taken { continue }
    left -= 1
    after = match left {
      0 => " (starred)."
      1 => " and "
      else => ", "
    }

    line += [name_in_color(game, element), Run { text: after }]
  }

  line
}

fn fault_line(game: Game, fault: Fault) -> Line {
  topic = game.puzzle.topic.value
  lane = lane_in_color("Lane", game.sorting.lanes[topic.group.identity])
  match fault {
    :not_subgroup(product) => {
      (a, b) = (topic.name(product.left), topic.name(product.right))
      members = if product.left == product.right { "{a} is" } else { "{a} and {b} are" }
      equation = "{a}·{b} = {topic.name(product.answer)}"
      [lane, Run { text: " isn't a subgroup: {members} in it, but {equation} isn't." }]
    }
    :not_normal(member, by, conjugate) => {
      (h, g) = (topic.name(member), topic.name(by))

      // Without brackets, the inverse of rf would read as r times the inverse of f.
      inverse = if g.char_count() == 1 { "{g}⁻¹" } else { "({g})⁻¹" }
      equation = "{g}·{h}·{inverse} = {topic.name(conjugate)}"
      [lane, Run { text: " is a subgroup that isn't normal: {h} is in it, but {equation} isn't." }]
    }
  }
}

fn unfinished(reason: Str, room: Room) -> Message {
  line: Line = [
    headline("Not finished:", :yellow),
    Run { text: "nothing clashes so far, but {reason}." },
  ]

  :instructions(room.below_board - room.height_of([line]), line)
}

fn headline(text: Str, color: tui.Color) -> Run {
  Run { text: "{text} ", style: Style { color, bold: true } }
}

fn selected_element(game: Game, rows: Int) {
  topic = game.puzzle.topic.value
  element = topic.elements[game.selected]
  ui.row(gap: 2, () => {
    if 0 < element.picture.size <= rows {
      picture(topic.elements[topic.group.identity].picture, muted)
      picture(["", "→"], muted)
      picture(element.picture, Style { bold: true })
    }

    // On a narrow screen, this would otherwise wrap until it left no room for the board.
    text_rows = if may_repeat_colors(game) { 4 } else { 3 }
    ui.column(width: :fill, height: :at_most(rows.clamp(0, text_rows)), () => {
      ui.styled_text([name_tag(game, game.selected), Run { text: " {element.meaning}" }])
      ui.text(instructions(game), style: muted)
    })
  })
}

fn may_repeat_colors(game: Game) -> Bool { game.puzzle.lane_count > tile.distinct_hues }

// The warning comes first, so that it isn't the part that a narrow screen cuts off.
fn instructions(game: Game) -> Text {
  goal = "Any two lanes must multiply into a single lane: use every lane, and make each block of the table one color."
  if may_repeat_colors(game) { "Colors may repeat: n tells the lanes apart. {goal}" } else { goal }
}

fn picture(lines: [Text], style: Style) {
  ui.column(width: :fit, () => for line in lines { ui.label(line, style: style) })
}

fn name_tag(game: Game, element: Size) -> Run {
  Run {
    text: " {game.puzzle.topic.name(element)} ",
    style: tile.lane_style(game.sorting.lanes[element]),
  }
}

fn cut_name_tag(game: Game, element: Size) -> Run {
  name = tui.truncate(game.puzzle.topic.name(element), tile.max_name_width)
  Run { text: " {name} ", style: tile.lane_style(game.sorting.lanes[element]) }
}

// Unlike a tag, this has no padding, so a list of them reads as a sentence.
fn name_in_color(game: Game, element: Size) -> Run {
  Run { ..name_tag(game, element), text: game.puzzle.topic.name(element) }
}

fn lane_in_color(word: Str, place: Size?) -> Run {
  Run { text: "{word} {Tile.of_lane(place).text}", style: tile.lane_style(place) }
}

// Names the lane that this element is in.
fn lane_tag(game: Game, element: Size) -> Run {
  place = game.sorting.lanes[element]
  Run { text: " lane {Tile.of_lane(place).text} ", style: tile.lane_style(place) }
}
