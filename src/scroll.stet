// Where a table that doesn't fit is scrolled to, and why.
import ./game { Game }
import ./grid { Cell, Corner }
import ./sorting { Product }

pub type Scroll =
  // The top left, until the player scrolls somewhere else.
  | at(Corner)
  // A rejection's two cells. This lasts until the player scrolls, even if the rejection goes, so
  // that the table doesn't jump as they mend their sorting.
  | to_cells(Cell, Cell)

// Goes to the cells that the game's rejection names. Without one, the table stays where it is.
pub fn Scroll.seek_rejection(edit self, game: Game) {
  some(:rejected(clash)) = game.verdict else return
  order = game.sorting.in_lane_order()
  self = :to_cells(cell_of(clash.first, order), cell_of(clash.second, order))
}

fn cell_of(product: Product, order: [Size]) -> Cell {
  Cell {
    row: order.find(product.left) else panic("every element has a row"),
    column: order.find(product.right) else panic("every element has a column"),
  }
}

// The first row and column to show, of `count` of each. This is worked out for each frame, since
// `last`, the furthest that the table can scroll, changes with the window.
pub fn Scroll.corner(self, last: Corner, count: Size) -> Corner {
  match self {
    :at(corner) => corner.within(last)
    :to_cells(first, second) => {
      // This shows both cells if any corner does. If it shows neither, the first is shown alone.
      (row, column) = (min(first.row, second.row), min(first.column, second.column))
      both = Corner { row, column }.within(last)
      if both.shows(first, last, count) or both.shows(second, last, count) { return both }
      Corner { row: first.row, column: first.column }.within(last)
    }
  }
}
