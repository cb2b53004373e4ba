// A colored patch with a label. The color stands for a lane, everywhere on the screen.
import extra/tui { Frame, Style }
import ./topic { Topic }

// Light colors from the 256-color palette. The first few differ in brightness as well as hue.
const lane_colors: [u8; 12] = [75, 214, 157, 211, 228, 141, 44, 203, 153, 106, 224, 173]
const black = 16

// A longer name is cut short on a tile, and shown whole in messages.
const max_name_width = 14

pub data Tile { text: Text, lane: Size?, is_marked: Bool = false }

pub data Area { left: Int, top: Int, width: Size, height: Size = 1 }

pub fn lane_color(lane: Size) -> tui.Color { :numbered(lane_colors[lane % lane_colors.size]) }

pub fn lane_style(place: Size?) -> Style {
  lane = place else return Style { color: :numbered(250), background: :numbered(237) }
  Style { color: :numbered(black), background: lane_color(lane) }
}

pub fn Tile.of_lane(place: Size?) -> Tile {
  Tile { text: if place is some(lane) { "{lane + 1}" } else { "?" }, lane: place }
}

// How wide a tile has to be for any of this group's names.
pub fn name_width(topic: Topic) -> Size {
  var width: Size = 1
  for element in topic.elements { width = max(width, tui.display_width(element.name)) }
  min(width, max_name_width)
}

pub fn Tile.draw(self, edit frame: Frame, area: Area) {
  // A mark is in reverse video, so that it shows on a terminal with no colors too.
  style = Style { ..lane_style(@lane), reverse: @is_marked, bold: @is_marked }
  for row in 0..area.height {
    frame.put(area.left, area.top + row, " ".repeat(area.width), style)
  }

  label = tui.truncate(@text, area.width)
  indent = (area.width - tui.display_width(label)) / 2
  frame.put(area.left + indent, area.top + (area.height - 1) / 2, label, style)
}
