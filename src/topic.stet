// A group as the player meets it, with a title and a name for each element.
import ./group { Group }

pub data Element {
  name: Text,
  meaning: Text = "",
  picture: List<Text> = [],  // the shape after this move, a line at a time
}

pub data Topic {
  title: Text,
  group: Group,
  elements: List<Element>,
  hint: Text? = none,  // an instructor's, which is for any number of lanes
} where elements.size == group.size()

pub fn Topic.name(self, element: Size) -> Str { @elements[element].name }
