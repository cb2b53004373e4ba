// Reads an instructor's table, in the format that README.md describes. It needn't be a group yet.
import unicode
import ./group { Table }
import ./looks { DistinctNames, Likeness }
import ./tile

pub type LaneCounts = List<Size> where it.size > 0

pub data Settings { title: Text? = none, hint: Text? = none, lane_counts: LaneCounts? = none }

pub data TableFile { settings: Settings, names: List<Text>, table: Table }
  where names.size == table.size()

// Why a file can't be played, worded for the instructor.
pub data Refusal { reason: Text }

data Line { number: Size, text: Str, first: Str, rest: List<Str> }

fn Line.refusal(self, reason: Str) -> Refusal { Refusal { reason: "line {@number}: {reason}" } }

fn Line.is_known_setting(self) -> Bool {
  (before, after) = @text.cut(':')
  after is not none and unicode.trim(before) is "title" | "lanes" | "hint"
}

pub fn parse(text: Str) -> TableFile {
  claim if succeeds { looks.all_differ(result.names) }

  lines = content_lines(text)
  top = lines.find_where(line => not line.first.contains(":") and not line.is_known_setting())
    else fail Refusal { reason: "there's no table in it" }

  settings = read_settings(lines[..top])
  names = read_heading(lines[top])
  TableFile { settings, names, table: read_rows(lines[top], lines[top + 1..], names) }
}

// Leaves out blank lines, comments and a byte-order mark.
fn content_lines(text: Str) -> List<Line> {
  var lines = List<Line>()
  for index, line in text.trim_prefix("\u{feff}").lines() {
    words = unicode.words(line)
    if words.is_empty() or words[0].starts_with("#") { continue }
    lines.push(Line { number: index + 1, text: line, first: words[0], rest: copy words[1..] })
  }

  lines
}

fn read_settings(lines: [Line]) -> Settings {
  var settings = Settings {}, seen = Set<Text>()
  for line in lines {
    (before, after) = line.text.cut(':')
    key = unicode.trim(before)
    value = unicode.trim(after else panic("a setting has a colon"))
    match key {
      "title" => settings.title = value
      "hint" => settings.hint = value
      "lanes" => settings.lane_counts = read_lane_counts(line, value)
      else => fail line.refusal("the settings are title, hint and lanes, and not {key}")
    }

    if value.is_empty() { fail line.refusal("{key} is blank") }
    if seen.has(key) { fail line.refusal("{key} is set twice") }
    seen.add(key)
  }

  settings
}

fn read_lane_counts(line: Line, value: Str) -> LaneCounts {
  var counts = List<Size>()
  for word in unicode.words(value) {
    if word.to_int() is some(number) and Size.of(number) is some(count) and count >= 1 {
      counts.push(count)
    } else {
      fail line.refusal("{word} isn't a number of lanes")
    }
  }

  LaneCounts.of(counts) else fail line.refusal("lanes is blank")
}

// Returns the elements' names. The heading's first word is just the table's corner.
fn read_heading(line: Line) -> List<Text> {
  claim if succeeds { looks.all_differ(result) }

  if line.rest.is_empty() {
    fail line.refusal("expected a corner such as *, and then the elements")
  }

  var distinct = DistinctNames.new()
  for name in line.rest {
    if not is_name(name) { fail line.refusal("{name} can't be an element's name") }
    distinct.add(name) catch likeness { fail line.refusal(why_alike(name, likeness)) }
  }

  distinct.names
}

fn why_alike(name: Str, likeness: Likeness) -> Text {
  match likeness {
    :at_any_length => "{name} heads two columns"
    :once_cut(earlier) =>
      "{earlier} and {name} need shortening, since they look the same once they're cut to the "
        + "board's {tile.max_name_width} columns"
  }
}

// A name has to be visible, and its row mustn't look like a comment.
fn is_name(word: Str) -> Bool {
  not looks.whole(word).is_empty()
    and not word.starts_with("#")
    and not word.char_list().any(char => char.is_unsafe_to_print())
}

fn read_rows(heading: Line, lines: [Line], names: [Text]) -> Table {
  var elements = Map<Text, Size>()
  for element, name in names { elements[name] = element }

  var found = Map<Size, List<Size>>()
  for line in lines {
    if not elements.has(line.first) and line.is_known_setting() {
      fail line.refusal("settings come before the table")
    }

    if line.rest.size != elements.size {
      fail line.refusal(
        "this row has {line.rest.size.with_noun("product", "products")} after its name, but the "
          + "heading has {elements.size.with_noun("element", "elements")} after its corner"
      )
    }

    left = look_up(line, line.first, elements)
    if found.has(left) { fail line.refusal("{line.first} already has a row") }
    found[left] = line.rest.map(name => look_up(line, name, elements))
  }

  var rows = List<List<Size>>()
  for name, element in elements {
    rows.push(found.swap_remove(element) else fail missing_row(heading, name))
  }

  Table.new(rows)
}

// In a file with no heading, the first row is taken for it, and that row's name for the corner.
fn missing_row(heading: Line, name: Str) -> Refusal {
  if name != heading.first { return Refusal { reason: "{name} has no row" } }

  Refusal {
    reason: "line {heading.number} was read as the heading, but it looks like a row. The heading may "
      + "be missing, and # can't be a corner because it begins a comment",
  }
}

fn look_up(line: Line, name: Str, elements: Map<Text, Size>) -> Size {
  elements.get(name) else fail line.refusal("{name} isn't one of the elements in the heading")
}
