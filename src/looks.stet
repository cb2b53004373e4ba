// Whether two names look alike. A name has three looks, and two names are alike if they share any
// one. Each look catches a pair that the other two miss, which looks.tests tries.
//
// - Its *whole* look is all of it that's visible. Only this catches a name of 14 columns and the
//   same with a blank Braille cell after it, since the board cuts just the second.
// - Its *cut* look is what's visible once it's cut to the board's 14 columns. Only this catches two
//   long names that begin alike, where a zero-width space keeps one's accent from being drawn.
// - Its *drawn* look is what a tile really shows. Only this catches a, and a followed by U+0600,
//   which isn't known to be invisible but is never drawn there.
import unicode
import extra/tui { Frame }
import ./tile { Area, Tile, max_name_width }

const blank_braille = '\u{2800}'

// Leaves out the characters that are known to be invisible. An accent looks the same however it
// was typed, and isn't visible if there's nothing before it.
pub fn whole(name: Str) -> Text {
  kept = unicode
    .split_where(name, char => unicode.is_default_ignorable(char) or char == blank_braille)
    .join("")
  (_, visible) = unicode.split_prefix_where(kept, char => tui.display_width("{char}") == 0)
  unicode.nfc(visible)
}

fn cut(name: Str) -> Text { whole(tui.truncate(name, max_name_width)) }

// A frame leaves some characters out, depending on what's beside them, so this draws a tile of
// this width to find out.
pub fn drawn(name: Str, width: Size) -> Text {
  var frame = Frame.new((width, 1))
  Tile { text: name, lane: none }.draw(edit frame, Area { left: 0, top: 0, width })
  whole(frame.text().trim())
}

// **I can tell the elements apart.** No two of these names share a look.
pub spec fn all_differ(names: [Text]) -> Bool {
  every later, name in names {
    every earlier in 0..later {
      whole(names[earlier]) != whole(name)
        and cut_to_14(names[earlier]) != cut_to_14(name)
        and drawn(names[earlier], 14) != drawn(name, 14)
    }
  }
}

spec fn cut_to_14(name: Text) -> Text { whole(tui.truncate(name, 14)) }

// How a name looks like an earlier one. Shorter names would only help in the second case.
pub type Likeness = at_any_length | once_cut(earlier: Text)

// Names that all look different, in the order that they were added.
pub type DistinctNames {
  pub readonly names: List<Text> = [],
  whole_looks: Set<Text> = Set(),
  by_cut_look: Map<Text, Text> = Map(),
  by_drawn_look: Map<Text, Text> = Map(),
}
  claim all_differ(@names)
  claim every name in @names {
    @whole_looks.has(whole(name))
      and @by_cut_look.has(cut_to_14(name))
      and @by_drawn_look.has(drawn(name, 14))
  }

pub fn DistinctNames.new() -> DistinctNames { DistinctNames {} }

// Fails with a Likeness if the name looks like one that's here already.
pub fn DistinctNames.add(edit self, name: Str) {
  whole_look = whole(name)
  if @whole_looks.has(whole_look) { fail Likeness.at_any_length }

  (cut_look, drawn_look) = (cut(name), drawn(name, max_name_width))
  if (@by_cut_look.get(cut_look) else @by_drawn_look.get(drawn_look)) is some(earlier) {
    is_either_cut = max(tui.display_width(earlier), tui.display_width(name)) > max_name_width
    fail if is_either_cut { Likeness.once_cut(earlier) } else { Likeness.at_any_length }
  }

  @names.push(name)
  @whole_looks.add(whole_look)
  @by_cut_look[cut_look] = name
  @by_drawn_look[drawn_look] = name
}
