// What the game says below the lanes and the table.
import extra/term_ui as ui
import extra/tui { Run, Style }
import ./fault { Fault }
import ./game { Game }
import ./group { Group }
import ./help { Help, Step, max_elements }
import ./sorting { Clash, Product }
import ./tile { Tile }

const muted = Style { dim: true }

// The picture, the instructions and a lane's fault give way, so that all but the hint fits in
// `room` rows. A rejection may cover the board too, and take up to `most_rows`.
pub fn show(game: Game, shows_hint: Bool, columns: Size, room: Int, most_rows: Int) {
  match game.verdict {
    none => if game.help is some(help) {
      for line in help_lines(game, help, columns, room) { whole_text(columns, line) }
    } else {
      selected_element(game, room)
    }
    some(:won(quotient)) => win(game, quotient)
    some(:rejected(clash)) => for line in rejection(game, clash, columns, most_rows) {
      whole_text(columns, line)
    }
    some(:unsorted(element)) =>
      unfinished(game, "{game.puzzle.topic.name(element)} isn't in a lane", columns, room)
    some(:empty_lane(lane)) => unfinished(game, "lane {lane + 1} is empty", columns, room)
  }

  if shows_hint {
    ui.text("Hint: {game.puzzle.hint}", style: Style { color: :cyan })
  }
}

fn win(game: Game, quotient: Group) {
  size = quotient.size().with_noun("element", "elements")
  ui.styled_text([
    headline("Solved!", :green),
    Run { text: "The lanes form a group of {size}, called a quotient group." },
  ])
  ui.styled_text([
    Run { text: "Its identity is " },
    lane_tag(game, game.puzzle.topic.group.identity),
    Run { text: ", a normal subgroup. The lanes are its cosets." },
  ])
}

// How many rows the rest of the screen has to leave for a rejection or the help.
pub fn reserved_rows(game: Game, columns: Size, room: Int, most_rows: Int) -> Int {
  if game.help is some(help) {
    return rows_of(help_lines(game, help, columns, room), columns)
  }

  some(:rejected(clash)) = game.verdict else return 0
  rows_of(rejection(game, clash, columns, most_rows), columns)
}

fn rows_of(lines: [List<Run>], columns: Size) -> Int {
  lines.sum(line => tui.wrap(line, columns).size)
}

// With its names cut as on the board, any rejection fits in the smallest window.
fn rejection(game: Game, clash: Clash, columns: Size, most_rows: Int) -> List<List<Run>> {
  whole = rejection_lines(game, clash, columns, cuts_names: false)
  if rows_of(whole, columns) <= most_rows { return whole }
  rejection_lines(game, clash, columns, cuts_names: true)
}

fn rejection_lines(game: Game, clash: Clash, columns: Size, cuts_names: Bool) -> List<List<Run>> {
  summary: List<Run> = [
    headline("No:", :red),
    lane_tag(game, clash.first.left),
    Run { text: " times " },
    lane_tag(game, clash.first.right),
    Run { text: " lands in two different lanes." },
  ]

  // The indent mustn't cost a row, which the smallest window can't spare.
  products = [clash.first, clash.second].map(product => product_line(game, product, cuts_names))
  indented = products.map(line => [Run { text: "  " }] + line)
  [summary]
    + if rows_of(indented, columns) > rows_of(products, columns) { products } else { indented }
}

fn product_line(game: Game, product: Product, cuts_names: Bool) -> List<Run> {
  [
    Run { text: "!", style: tile.flag_style },
    Run { text: " " },
    name_tag(game, product.left, cuts_names),
    Run { text: " · " },
    name_tag(game, product.right, cuts_names),
    Run { text: " = " },
    name_tag(game, product.answer, cuts_names),
    Run { text: " in " },
    lane_tag(game, product.answer),
    Run { text: "." },
  ]
}

fn help_lines(game: Game, help: Help, columns: Size, room: Int) -> List<List<Run>> {
  match help {
    :too_large => [
      [headline("Sorry,", :cyan), Run { text: "help stops at {max_elements} elements." }],
    ]
    :wins => [[headline("Help:", :cyan), Run { text: "This wins as it is, so press Enter." }]]
    :step(step) => step_lines(game, step)
    :take_out(taken, none) => [take_out_line(game, taken)]
    :take_out(taken, some(fault)) => {
      lines: List<List<Run>> = [take_out_line(game, taken), fault_line(game, fault)]
      if rows_of(lines, columns) <= room { lines } else { lines[..1] }
    }
  }
}

fn step_lines(game: Game, step: Step) -> List<List<Run>> {
  [
    [headline("Help:", :cyan), Run { text: "This can still be won." }],
    [
      name_in_color(game, step.element),
      Run { text: if step.is_forced { " must go in " } else { " can go in " } },
      lane_in_color("lane", step.lane),
      Run { text: "." },
    ],
    [Run { text: "Press ? again to put it there." }],
  ]
}

// The names come last, since an instructor's puzzle may have more than the screen can hold.
fn take_out_line(game: Game, taken: [Bool]) -> List<Run> {
  var line: List<Run> = [
    headline("Help:", :cyan),
    Run { text: "This can't be won. Press ? again to take out " },
  ]

  var left = taken.count(is_taken => is_taken)
  for element, is_taken in taken {
    if not is_taken { continue }
    left -= 1
    after = match left {
      0 => " (starred)."
      1 => " and "
      else => ", "
    }

    line += [name_in_color(game, element), Run { text: after }]
  }

  line
}

fn fault_line(game: Game, fault: Fault) -> List<Run> {
  topic = game.puzzle.topic.value
  lane = lane_in_color("Lane", game.sorting.lanes[topic.group.identity])
  match fault {
    :not_subgroup(product) => {
      (a, b) = (topic.name(product.left), topic.name(product.right))
      members = if product.left == product.right { "{a} is" } else { "{a} and {b} are" }
      equation = "{a}·{b} = {topic.name(product.answer)}"
      [lane, Run { text: " isn't a subgroup: {members} in it, but {equation} isn't." }]
    }
    :not_normal(member, by, conjugate) => {
      (h, g) = (topic.name(member), topic.name(by))

      // Without brackets, the inverse of rf would read as r times the inverse of f.
      inverse = if g.char_count() == 1 { "{g}⁻¹" } else { "({g})⁻¹" }
      equation = "{g}·{h}·{inverse} = {topic.name(conjugate)}"
      [lane, Run { text: " is a subgroup that isn't normal: {h} is in it, but {equation} isn't." }]
    }
  }
}

// On a crowded screen, layout takes rows from every paragraph that wraps. This one keeps them all.
fn whole_text(columns: Size, runs: [Run]) {
  ui.column(height: :fixed(tui.wrap(runs, columns).size), () => ui.styled_text(runs))
}

fn unfinished(game: Game, reason: Str, columns: Size, room: Int) {
  message: List<Run> = [
    headline("Not finished:", :yellow),
    Run { text: "nothing clashes so far, but {reason}." },
  ]
  selected_element(game, room - tui.wrap(message, columns).size)
  ui.styled_text(message)
}

fn headline(text: Str, color: tui.Color) -> Run {
  Run { text: "{text} ", style: Style { color, bold: true } }
}

fn selected_element(game: Game, room: Int) {
  topic = game.puzzle.topic.value
  element = topic.elements[game.selected]
  ui.row(gap: 2, () => {
    if 0 < element.picture.size <= room {
      picture(topic.elements[topic.group.identity].picture, muted)
      picture(["", "→"], muted)
      picture(element.picture, Style { bold: true })
    }

    // On a narrow screen, this would otherwise wrap until it left no room for the board.
    most_rows = if may_repeat_colors(game) { 4 } else { 3 }
    ui.column(width: :fill, height: :at_most(room.clamp(0, most_rows)), () => {
      ui.styled_text([name_tag(game, game.selected), Run { text: " {element.meaning}" }])
      ui.text(instructions(game), style: muted)
    })
  })
}

fn may_repeat_colors(game: Game) -> Bool { game.puzzle.lane_count > tile.distinct_hues }

// The warning comes first, so that it isn't the part that a narrow screen cuts off.
fn instructions(game: Game) -> Text {
  goal = "Any two lanes must multiply into a single lane: use every lane, and make each block of the table one color."
  if may_repeat_colors(game) { "Colors may repeat: n tells the lanes apart. {goal}" } else { goal }
}

fn picture(lines: [Text], style: Style) {
  ui.column(width: :fit, () => for line in lines { ui.label(line, style: style) })
}

fn name_tag(game: Game, element: Size, is_cut: Bool = false) -> Run {
  name = game.puzzle.topic.name(element)
  Run {
    text: if is_cut { " {tui.truncate(name, tile.max_name_width)} " } else { " {name} " },
    style: tile.lane_style(game.sorting.lanes[element]),
  }
}

// Unlike a tag, this has no padding, so a list of them reads as a sentence.
fn name_in_color(game: Game, element: Size) -> Run {
  Run { ..name_tag(game, element), text: game.puzzle.topic.name(element) }
}

fn lane_in_color(word: Str, place: Size?) -> Run {
  Run { text: "{word} {Tile.of_lane(place).text}", style: tile.lane_style(place) }
}

// Names the lane that this element is in.
fn lane_tag(game: Game, element: Size) -> Run {
  place = game.sorting.lanes[element]
  Run { text: " lane {Tile.of_lane(place).text} ", style: tile.lane_style(place) }
}
