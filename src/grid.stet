// Lays out and draws a square table of tiles, with a gap wherever the headings change lanes.
import extra/tui { Frame }
import ./tile { Area, Tile }

// The size of a cell. Each takes one more column than `width`, which is its gap or its padding.
pub data Scale { heading_width: Size, width: Size, height: Size, has_row_gaps: Bool }
  where height >= 1

// The first row and column that are shown, in a table that's too large to show whole.
pub data Corner { row: Size = 0, column: Size = 0 }

pub data Cell { row: Size, column: Size }

const max_cell_height = 3

// A cell's flag goes in the gap to its right, so the last cell needs that gap too.
const flag_width = 1

// Picks the largest cells with which `count` rows and columns fit in `room`, or else the smallest
// that hold a label.
pub fn Scale.fit(room: (Size, Size), count: Size, gaps: Size, label_width: Size) -> Scale {
  (columns, rows) = room
  widest = (columns - flag_width - count) / (count + 1)
  tallest = (rows - 1 - gaps) / count
  height = min(tallest, widest / 2).clamp(1, max_cell_height)
  width = widest.clamp(label_width, max(label_width + 2, 2 * height + 1))
  Scale { heading_width: width, width, height, has_row_gaps: tallest >= 1 }
}

pub fn least_width(count: Size, label_width: Size) -> Size {
  label_width + count * (label_width + 1) + flag_width
}

// Goes no further than `last`, which brings the table's edge into view.
pub fn Corner.within(self, last: Corner) -> Corner { @moved((0, 0), last) }

pub fn Corner.moved(self, by: (Int, Int), last: Corner) -> Corner {
  Corner { row: (@row + by.0).clamp(0, last.row), column: (@column + by.1).clamp(0, last.column) }
}

// Whether a cell is in view, in a table of `count` rows and columns that scrolls as far as `last`.
pub fn Corner.shows(self, cell: Cell, last: Corner, count: Size) -> Bool {
  0 <= cell.row - @row < count - last.row and 0 <= cell.column - @column < count - last.column
}

// The corner when the table is scrolled all the way down and to the right.
pub fn Scale.last_corner(self, room: (Size, Size), count: Size) -> Corner {
  (columns, rows) = room
  Corner {
    row: count - ((rows - 1) / @height).clamp(1, count),
    column: count - ((columns - flag_width - @heading_width) / (@width + 1)).clamp(1, count),
  }
}

// The first column is shown even if it doesn't fit, so it may have fewer columns than `width`.
pub fn Scale.shown_width(self, columns: Size) -> Size {
  (columns - @heading_width - 1).clamp(0, @width)
}

// The rows and the columns have the same headings. `cell` takes a row and a column.
pub fn draw(
  edit frame: Frame,
  headings: [Tile],
  scale: Scale,
  corner: Corner,
  cell: fn(Size, Size) -> Tile,
) {
  draw_row(
    edit frame,
    headings,
    scale,
    corner.column,
    Band { top: 0 },
    column => headings[column].as_heading(),
  )

  var top = 1
  for row in corner.row..min(headings.size, corner.row + frame.rows) {
    // Where there's no room for a gap between lanes, a line stands in for it.
    is_ruled = ends_lane(headings, row) and not scale.has_row_gaps
    band = Band { top, height: scale.height, is_ruled }
    headings[row].as_heading().draw(edit frame, band.area(0, scale.heading_width))
    draw_row(edit frame, headings, scale, corner.column, band, column => cell(row, column))
    top += scale.height
    if ends_lane(headings, row) and scale.has_row_gaps { top += 1 }
  }
}

data Band { top: Int, height: Size = 1, is_ruled: Bool = false }

fn Band.area(self, left: Int, width: Size) -> Area {
  Area { left, top: @top, width, height: @height, is_ruled: @is_ruled }
}

fn draw_row(
  edit frame: Frame,
  headings: [Tile],
  scale: Scale,
  first: Size,
  band: Band,
  cell: fn(Size) -> Tile,
) {
  for column in first..headings.size {
    left = scale.heading_width + 1 + (column - first) * (scale.width + 1)

    // Half of a name could be read as another element's.
    if left + scale.width + flag_width > frame.columns and column > first { return }

    width = if ends_lane(headings, column) { scale.width } else { scale.width + 1 }
    shown = cell(column)
    shown.draw(edit frame, band.area(left, width))
    if shown.is_flagged {
      // If the frame has no room after the cell, its flag goes in the gap before it.
      flag_column = if left + scale.width < frame.columns { left + scale.width } else { left - 1 }
      frame.put(flag_column, band.top + (band.height - 1) / 2, "!", tile.flag_style)
    }
  }
}

fn ends_lane(headings: [Tile], index: Size) -> Bool {
  index + 1 == headings.size or headings[index + 1].lane != headings[index].lane
}
