import random
import extra/tui
import ./helpers { cyclic_table }
import ./tile { Area, Tile }

const pair = "* e a\ne e a\na a e\n"

fn refusal(text: Str) -> Text {
  _ = parse(text) catch e { return e.reason }
  "accepted"
}

test "a row's name is on the left of its products, and rows can come in any order" {
  file = parse("* x y\ny x x\nx y x")
  expect file.names == ["x", "y"] and file.table.rows == [[1, 0], [0, 0]]
  expect parse("* x y\nx x y\ny x y").table.rows == [[0, 1], [0, 1]]
}

test "settings come before the table, and are optional" {
  expect parse(pair).settings == Settings {}
  expect parse("title: Week 3: signs \nlanes:1 2\nhint: Look.\n{pair}").settings
    == Settings { title: "Week 3: signs", hint: "Look.", lane_counts: [1, 2] }
}

test "comments, tabs, no-break spaces, CR LF and a byte-order mark make no difference" {
  expect parse("\u{feff}# Two\r\n\r\n*\te\u{a0}a\r\n e e a\r\n # Next\r\n a a e") == parse(pair)
}

test "a faulty setting is refused" {
  expect refusal("lane: 2\n{pair}")
    == "line 1: the settings are title, hint and lanes, and not lane"
  expect refusal("lanes:\n{pair}") == "line 1: lanes is blank"
  expect refusal("title: A\n\ntitle: B\n{pair}") == "line 3: title is set twice"

  count = each("0", "-2", "two", "9223372036854775807", "99999999999999999999")
  expect refusal("lanes: {count}\n{pair}") == "line 1: {count} isn't a number of lanes"
}

test "a faulty heading is refused" {
  expect refusal("") == "there's no table in it"
  expect refusal("*") == "line 1: expected a corner such as *, and then the elements"
  expect refusal("* e e") == "line 1: e heads two columns"

  name = each("#1", "\x1b[2J", "\u{200b}")
  expect refusal("* {name}") == "line 1: {name} can't be an element's name"
}

test "a faulty row is refused" {
  expect refusal("* e a\ne e a") == "a has no row"
  expect refusal("{pair}a a e") == "line 4: a already has a row"
  expect refusal("* e a\ne e a\na a b") == "line 3: b isn't one of the elements in the heading"
  expect refusal("e a\ne e a\na a e")
    == "line 2: this row has 2 products after its name, but the heading has 1 element after its corner"
}

test "any table reads back as it was written" (entries: [[u8; 4]; 4]) {
  rows = entries.map(row => row.map(entry => Size(entry % 4)))
  var text = "* 0 1 2 3\n"
  for left, row in rows { text.add("{left} {row.map(entry => "{entry}").join(" ")}\n") }
  expect parse(text).table.rows == rows
}

test "no damage makes it panic" (at: u8, damage: Text) {
  text = "lanes: 2\n{pair}"
  cut = at % text.size
  _ = refusal("{text[..cut]}{damage}{text[cut..]}")
  _ = refusal("{text[..cut]}{damage}")
}

test "a name can't be another name with a zero-width space after it" {
  expect refusal("* a a\u{200b}\na a a\u{200b}\na\u{200b} a\u{200b} a")
    == "line 1: a\u{200b} heads two columns"
}

test "a name can't be a blank that takes up room" {
  expect refusal("* \u{3164}\n\u{3164} \u{3164}") == "line 1: \u{3164} can't be an element's name"
}

// Parts of names, and what a reader sees of each.
table Piece          | text: Str  | seen: Str {
  small              | "e"        | "e"
  capital            | "E"        | "E"
  digit              | "2"        | "2"
  superscript        | "²"        | "²"
  barred             | "e\u{305}" | "e bar"
  composed           | "\u{e9}"   | "e acute"
  decomposed         | "e\u{301}" | "e acute"
  zero_width_space   | "\u{200b}" | ""
  joiner             | "\u{200d}" | ""
  soft_hyphen        | "\u{ad}"   | ""
  variation_selector | "\u{fe0f}" | ""
  hangul_filler      | "\u{3164}" | ""
  blank_braille      | "\u{2800}" | ""
}

test "two names are accepted exactly when both show, and differently" (names: [[Piece; 2]; 2]) {
  typed = names.map(pieces => "{pieces[0].text}{pieces[1].text}")
  (a, b) = (typed[0], typed[1])
  seen = names.map(pieces => "{pieces[0].seen}{pieces[1].seen}")
  is_accepted = refusal("* {a} {b}\n{a} {a} {b}\n{b} {b} {a}") == "accepted"
  expect is_accepted == (not seen.has("") and seen[0] != seen[1])
}

test "an accent with no letter before it isn't drawn, so it doesn't make a new name" {
  expect refusal("* a \u{301}a") == "line 1: \u{301}a heads two columns"
}

// The very characters that are drawn for a name, on a tile that has room to spare.
fn drawn_on_tile(name: Str) -> Text {
  var frame = tui.Frame.new((30, 1))
  Tile { text: name, lane: none }.draw(edit frame, Area { left: 0, top: 0, width: 30 })
  frame.text().trim()
}

fn seen_on_tile(name: Str) -> Text { looks.whole(drawn_on_tile(name)) }

// After twelve columns of a name, these fall on either side of where it's cut.
table Ending | text: Str {
  nothing    | ""
  letter     | "a"
  composed   | "\u{e9}"
  decomposed | "e\u{301}"
  wide       | "回"
  ellipsis   | "…"
  zero_width | "\u{200b}"
  blank      | "\u{2800}"
}

test "long names are accepted exactly when they differ, whole and on their tiles" (
  endings: [[Ending; 3]; 3],
) {
  names: List<Text> = endings.map(parts => "quarter_turn{parts.map(part => part.text).join("")}")
  whole = Set.of(names.map(name => looks.whole(name)))
  on_tiles = Set.of(names.map(name => seen_on_tile(name)))
  expect (refusal(cyclic_table(names)) == "accepted") == (whole.size == 3 and on_tiles.size == 3)
}

test "names of just 14 columns are accepted, and so are longer ones that begin differently" {
  expect refusal(cyclic_table(["quarter_turn_0", "quarter_turn_2"])) == "accepted"
  expect refusal(cyclic_table(["leave_it_as_it_is", "turn_it_half_way"])) == "accepted"
  expect refusal(cyclic_table(["quarter_turn_00", "quarter_turn_20"]))
    .starts_with("line 1: quarter_turn_00 and quarter_turn_20 need shortening")
}

test "the first name that looks like an earlier one is reported, at the heading's line" {
  heading = "* rotate_clockwise_0 mirror_in_the_x_axis e mirror_in_the_y_axis rotate_clockwise_90"
  expect refusal("title: Long\n\n{heading}")
    .starts_with("line 3: mirror_in_the_x_axis and mirror_in_the_y_axis need shortening")
}

test "however it's spaced, a setting is read before the heading, and refused anywhere after it" {
  (key, value) = each(("title", "Week 3: signs"), ("lanes", "1 2"), ("hint", "Look."))
  setting = "{each("", " ")}{key}{each("", " ", "\t", " \t ")}:{each("", " ")}{value}"
  expect parse("{setting}\n{pair}") == parse("{key}: {value}\n{pair}")

  for position in 1..=3 {
    var lines = pair.lines()
    lines.insert(position, setting)
    expect refusal(lines.join("\n")) == "line {position + 1}: settings come before the table"
  }
}

test "a line that begins with an element is a row, however much it looks like a setting" {
  names: List<Text> = [
    each(":", ":2", "e"),
    "{each("title", "lanes", "hint")}{each("", ":", ":2")}",
  ]
  for order in [names, names.reversed()] { expect parse(cyclic_table(order)).names == order }

  (colon, key) = (names[0], names[1])
  expect parse("* {key} {colon}\n{key} {colon} {key}\n{colon} {key} {colon}").table.rows
    == [[1, 0], [0, 1]]
}

test "an accent, a Cyrillic letter or a Korean vowel that's drawn makes a new name" {
  expect refusal(cyclic_table(["e", "a", "b", each("a\u{304}", "\u{430}")])) == "accepted"
  expect refusal(cyclic_table(["\u{1100}\u{1161}", "\u{1100}\u{1165}"])) == "accepted"
}

test "a character that isn't drawn never makes a new name, and any other mark does" {
  for code in 0..0xe1000 {
    char = Char.of(u32(code)) else continue
    if unicode.char_width(char) > 0 or char.is_space() { continue }

    name = "a{char}"
    is_new = drawn_on_tile(name) != "a" and not unicode.is_default_ignorable(char)
    expect (refusal(cyclic_table(["a", name])) == "accepted")
      == (is_new and not char.is_unsafe_to_print())
  }
}

const heap: Text = "\u{304}".repeat(15)

// Whether one of these is drawn can depend on what comes before it.
table Mark         | text: Str {
  no_mark          | ""
  accent           | "\u{304}"
  heap_of_accents  | heap
  zero_width_space | "\u{200b}"
  annotation       | "\u{fff9}"
  number_sign      | "\u{600}"
  korean_consonant | "\u{1100}"
  korean_vowel     | "\u{1161}"
}

test "no two names that are accepted are drawn alike, whether or not they're cut" (
  marks: [[Mark; 3]; 2],
  is_long: Bool,
) {
  (start, ends) = if is_long {
    ("quarter", ["_turns_left", "_turns_right"])
  } else {
    ("a", ["", ""])
  }

  names = [0, 1].map(at => "{start}{marks[at].map(mark => mark.text).join("")}{ends[at]}")
  if refusal(cyclic_table(names)) == "accepted" {
    expect drawn_on_tile(names[0]) != drawn_on_tile(names[1])
  }
}

test "an element can be the corner, and a comment can look like a heading" {
  expect parse(each("e e a\ne e a\na a e", "# e a\n{pair}")) == parse(pair)
}

test "whichever line is lost, and whatever the order, the refusal is true of the file" (seed: u64) {
  var rng = random.new(seed)
  names = List.filled_by(rng.between(2, 6), number => "g{number}")
  var lines = cyclic_table(names).lines().map(text => "{text}")
  rng.shuffle(edit lines[1..])

  // The line is left blank or made a comment, so the others keep their numbers.
  lost = rng.below(lines.size)
  line = copy lines[lost]
  (name, products) = line.cut(' ')
  lines[lost] = ["", "# {products else ""}"][rng.below(2)]
  notes = rng.below(3)
  reason = refusal("# A note\n".repeat(notes) + lines.join("\n"))
  if lost == 0 {
    expect reason.starts_with("line {notes + 2} was read as the heading")
  } else {
    expect reason == "{name} has no row"
  }
}
