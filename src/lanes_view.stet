// Draws the lanes side by side. Each element has a row of its own, and slides along it.
import extra/tui { Frame, Style }
import ./game { Game }
import ./tile { Area, Tile }

const pointer_width = 2
const heading_rows = 2

pub fn least_width(game: Game) -> Size {
  pointer_width + column_count(game) * column_width(game, 0)
}

// How wide to make the lanes, if `room` columns can be spared for them.
pub fn width(game: Game, room: Size) -> Size {
  min(pointer_width + column_count(game) * column_width(game, room), room)
}

// The first column is for unsorted elements.
fn column_count(game: Game) -> Size { game.puzzle.lane_count + 1 }

fn column_of(game: Game, element: Size) -> Size {
  if game.sorting.lanes[element] is some(lane) { lane + 1 } else { 0 }
}

fn column_width(game: Game, room: Size) -> Size {
  // Past the ninth lane, the headings need a space between them, or they'd read as 101112.
  heading_width = if game.puzzle.lane_count <= 9 { 1 } else { "{game.puzzle.lane_count} ".size }
  narrowest = max(tile.name_width(game.puzzle.topic.value), heading_width)
  ((room - pointer_width) / column_count(game)).clamp(narrowest, max(narrowest + 2, 5))
}

// Where to begin showing `count` items, so that `selected` is among the `room` that fit.
fn first_shown(count: Size, room: Int, selected: Size) -> Size {
  shown = room.clamp(1, count)
  (selected - shown / 2).clamp(0, count - shown)
}

pub fn draw(edit frame: Frame, game: Game) {
  lane_width = column_width(game, frame.columns)
  element_count = game.sorting.lanes.size
  first_element = first_shown(element_count, frame.rows - heading_rows, game.selected)
  shown_columns = ((frame.columns - pointer_width) / lane_width).clamp(1, column_count(game))
  first_column = first_shown(column_count(game), shown_columns, column_of(game, game.selected))

  is_partial = shown_columns < column_count(game) or frame.rows - heading_rows < element_count
  caption = if is_partial { "Lanes   arrows show more" } else { "Lanes" }
  caption_room = max(frame.columns - pointer_width, 0)
  frame.put(pointer_width, 0, tui.truncate(caption, caption_room), Style { dim: true })

  selected_row = heading_rows + game.selected - first_element
  frame.put(0, selected_row, "> {"─".repeat(frame.columns)}", Style { bold: true })
  for column in first_column..first_column + shown_columns {
    place = Size.of(column - 1)
    left = pointer_width + (column - first_column) * lane_width
    Tile.of_lane(place).as_heading().draw(edit frame, Area { left, top: 1, width: lane_width })

    for element in first_element..min(element_count, first_element + frame.rows) {
      top = heading_rows + element - first_element
      if column_of(game, element) == column {
        is_marked = game.help is some(:take_out(taken, _)) and taken[element]
        token = Tile { text: game.puzzle.topic.name(element), lane: place, is_marked }
        token.draw(edit frame, Area { left, top, width: lane_width })
      } else if place is some(lane) {
        frame.put(left + (lane_width - 1) / 2, top, "┊", Style { color: tile.lane_color(lane) })
      }
    }
  }
}
