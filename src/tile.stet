// A colored patch with a label. The color stands for a lane, everywhere on the screen.
import extra/tui { Frame, Style }
import ./topic { Topic }

// Light colors from the 256-color palette. The first few differ in brightness as well as hue. A
// terminal with 16 colors has six bright hues, and the first six lanes each get one.
const lane_colors: [u8; 12] = [75, 214, 157, 211, 44, 171, 228, 203, 153, 106, 224, 173]
pub const distinct_hues = 6
const black = 16
const white = 231

pub const flag_style = Style { color: :numbered(white), background: :numbered(160), bold: true }

// A longer name is cut short on a tile, and in a rejection that wouldn't fit otherwise.
pub const max_name_width = 14

// A heading has colored text on black, so that it isn't taken for one of the cells beside it.
pub data Tile {
  text: Text,
  lane: Size?,
  is_heading: Bool = false,
  is_selected: Bool = false,
  is_flagged: Bool = false,
  is_marked: Bool = false,  // with a star, which needs no color
}

// A ruled area has a line along its bottom.
pub data Area { left: Int, top: Int, width: Size, height: Size = 1, is_ruled: Bool = false }

pub fn lane_color(lane: Size) -> tui.Color { :numbered(lane_colors[lane % lane_colors.size]) }

pub fn lane_style(place: Size?) -> Style {
  lane = place else return Style { color: :numbered(250), background: :numbered(237) }
  Style { color: :numbered(black), background: lane_color(lane) }
}

pub fn Tile.of_lane(place: Size?) -> Tile {
  Tile { text: if place is some(lane) { "{lane + 1}" } else { "?" }, lane: place }
}

pub fn Tile.as_heading(self) -> Tile { Tile { ..self, is_heading: true } }

// How wide a tile has to be for any of this group's names.
pub fn name_width(topic: Topic) -> Size {
  var width: Size = 1
  for element in topic.elements { width = max(width, tui.display_width(element.name)) }
  min(width, max_name_width)
}

fn Tile.style(self) -> Style {
  // Reverse video shows on a terminal with no colors too.
  heading = Style { ..lane_style(none), background: :numbered(black), bold: true }
  if @is_selected {
    return Style { ..heading, color: :numbered(white), reverse: true }
  }

  if not @is_heading { return lane_style(@lane) }
  if @lane is some(lane) { Style { ..heading, color: lane_color(lane) } } else { heading }
}

pub fn Tile.draw(self, edit frame: Frame, area: Area) {
  // The frame's edge would cut a name with no ellipsis, and leave what could be another element's.
  width = (frame.columns - area.left).clamp(0, area.width)
  label = tui.truncate(@text, min(width, max_name_width))
  indent = (width - tui.display_width(label)) / 2

  // A tall tile may run past the bottom of the frame, so its label goes in the part that shows.
  label_row = (min(area.height, frame.rows - area.top) - 1) / 2
  for row in 0..area.height {
    style = Style { ..@style(), underline: area.is_ruled and row == area.height - 1 }
    frame.put(area.left, area.top + row, " ".repeat(width), style)
    if row == label_row { frame.put(area.left + indent, area.top + row, label, style) }
  }

  // A name may fill its tile, and then the mark goes just outside.
  if @is_marked {
    frame.put(area.left + indent - 1, area.top + label_row, "*", flag_style)
  }
}
