// Draws the multiplication table in the order of the lanes, with each product in its lane's color.
import extra/tui { Frame, Style }
import ./app { Collapse, Display, collapse_steps }
import ./game { Game }
import ./grid { Corner, Scale }
import ./group { Group }
import ./looks
import ./sorting { Product }
import ./tile { Tile }

const caption_rows = 1

// The blocks rest at full size for the collapse's other steps, so that they can be seen first.
const shrinking_steps = 8

pub fn least_width(game: Game, display: Display) -> Size {
  grid.least_width(game.sorting.lanes.size, label_width(game, display))
}

fn label_width(game: Game, display: Display) -> Size {
  if display.shows_lane_numbers { return number_width(game) }
  tile.name_width(game.puzzle.topic.value)
}

fn number_width(game: Game) -> Size { "{game.puzzle.lane_count}".size }

data Layout { room: (Size, Size), scale: Scale, corner: Corner, last_corner: Corner }

fn Layout.new(game: Game, display: Display, size: (Size, Size)) -> Layout {
  room = (size.0, Size(max(size.1 - caption_rows, 0)))
  var count = game.sorting.lanes.size
  var scale = Scale.fit(room, count, game.puzzle.lane_count, label_width(game, display))
  if shown_quotient(game, display) is some(quotient) {
    small = Scale.fit(room, quotient.size(), quotient.size(), number_width(game))
    last_width = scale.width.clamp(number_width(game), small.width)
    scale = collapsing(scale, last_width, count / quotient.size(), display.collapse)
    count = quotient.size()
  }

  last_corner = scale.last_corner(room, count)
  Layout { room, scale, corner: display.scroll.corner(last_corner, count), last_corner }
}

fn shown_quotient(game: Game, display: Display) -> read Group? {
  if display.collapse > 0 and game.verdict is some(:won(quotient)) { quotient } else { none }
}

// A cell of the small table starts as a whole block of the large one, and shrinks to a single cell.
// That only holds a lane's number, so it may end up narrower than a cell that holds a name.
fn collapsing(cell: Scale, last_width: Size, lane_size: Size, collapse: Collapse) -> Scale {
  Scale {
    heading_width: shrinking(cell.width, last_width, collapse),
    width: shrinking(lane_size * (cell.width + 1) - 1, last_width, collapse),
    height: shrinking(lane_size * cell.height, cell.height, collapse),
    has_row_gaps: cell.has_row_gaps,
  }
}

// A length on its way down from `first` to `last`, and never below `last`.
fn shrinking(first: Int, last: Size, collapse: Collapse) -> Size {
  steps_left = min(collapse_steps - collapse, shrinking_steps)
  last + (max(first - last, 0) * steps_left).ceil_div(shrinking_steps)
}

// Scrolls a table that's drawn at this size, by some rows and columns.
pub fn scroll(game: Game, edit display: Display, size: (Size, Size), by: (Int, Int)) {
  layout = Layout.new(game, display, size)
  display.scroll = :at(layout.corner.moved(by, layout.last_corner))
}

pub fn draw(edit frame: Frame, game: Game, display: Display) {
  layout = Layout.new(game, display, (frame.columns, frame.rows))
  if is_too_narrow(game, display, layout) {
    return frame.put(0, 0, "Widen the window", Style { color: :yellow, bold: true })
  }

  var inner = Frame.new(layout.room)
  if shown_quotient(game, display) is some(quotient) {
    draw_lanes(edit inner, quotient, layout.scale, layout.corner)
  } else {
    draw_elements(edit inner, game, display, layout.scale, layout.corner)
  }

  frame.put(0, 0, tui.truncate(caption(game, display, layout), frame.columns), Style { dim: true })
  frame.put_frame(0, caption_rows, inner)
}

// Whether two elements would be drawn alike in the table, wherever it's scrolled to.
fn is_too_narrow(game: Game, display: Display, layout: Layout) -> Bool {
  if display.shows_lane_numbers or shown_quotient(game, display) is not none { return false }

  // If no name is cut shorter than in the lanes, they all differ, or the file would be refused.
  width = layout.scale.shown_width(layout.room.0)
  if width >= label_width(game, display) { return false }

  drawn = game.puzzle.topic.elements.map(element => looks.drawn(element.name, width))
  Set.of(drawn).size < drawn.size
}

fn caption(game: Game, display: Display, layout: Layout) -> Text {
  scrolling = if layout.last_corner == Corner {} { "" } else { "   w a s d scroll" }
  if shown_quotient(game, display) is not none { return "Lane · lane{scrolling}" }

  labels = if display.shows_lane_numbers { "names" } else { "lanes" }
  short = "Row · column{scrolling}"
  long = "{short}   n shows {labels}"
  if tui.display_width(long) <= layout.room.0 { long } else { short }
}

fn draw_lanes(edit frame: Frame, quotient: Group, scale: Scale, corner: Corner) {
  headings = List.filled_by(quotient.size(), lane => Tile.of_lane(lane))
  grid.draw(
    edit frame,
    headings,
    scale,
    corner,
    (row, column) => Tile.of_lane(quotient.times(row, column)),
  )
}

fn draw_elements(edit frame: Frame, game: Game, display: Display, scale: Scale, corner: Corner) {
  order = game.sorting.in_lane_order()
  headings = order.map(element => {
    Tile { ..element_tile(game, display, element), is_selected: element == game.selected }
  })

  grid.draw(edit frame, headings, scale, corner, (row, column) => {
    (left, right) = (order[row], order[column])
    answer = game.puzzle.topic.group.times(left, right)
    is_flagged = is_in_clash(game, Product { left, right, answer })
    Tile { ..element_tile(game, display, answer), is_flagged }
  })
}

fn is_in_clash(game: Game, product: Product) -> Bool {
  game.verdict is some(:rejected(clash)) and (product == clash.first or product == clash.second)
}

fn element_tile(game: Game, display: Display, element: Size) -> Tile {
  lane = game.sorting.lanes[element]
  if display.shows_lane_numbers { return Tile.of_lane(lane) }
  Tile { text: game.puzzle.topic.name(element), lane }
}
