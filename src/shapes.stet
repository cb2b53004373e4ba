// The groups that come with the game. A product a·b means "do a, and then b".
import ./group { Group, Table }
import ./topic { Element, Topic }

// In an outline, the letters mark the corners, clockwise from A.
pub table Polygon | corners: Size | outline: Str {
  triangle        | 3             | "  A\n / \\\nC───B"
  square          | 4             | "A───B\n│   │\nD───C"
  hexagon         | 6             | " A───B\nF     C\n E───D"
}

// `corners` spells out what lies at A's place after the move, then at B's, and so on.
data Move { name: Text, corners: Text, meaning: Text }

pub fn turns(polygon: Polygon) -> Topic {
  moves = List.filled_by(polygon.corners, steps => turn(polygon, steps))
  of_moves("Turns of a {polygon.name}", polygon.outline, moves)
}

pub fn turns_and_flips(polygon: Polygon) -> Topic {
  moves = List.filled_by(polygon.corners, steps => turn(polygon, steps))
    + List.filled_by(polygon.corners, steps => turn_and_flip(polygon, steps))
  of_moves("Turns and flips of a {polygon.name}", polygon.outline, moves)
}

pub fn rectangle() -> Topic {
  of_moves("Turns and flips of a rectangle", "A──────B\n│      │\nD──────C", [
    Move { name: "e", corners: "ABCD", meaning: "do nothing" },
    Move { name: "r", corners: "CDAB", meaning: "turn 180°" },
    Move { name: "f", corners: "BADC", meaning: "flip left to right" },
    Move { name: "rf", corners: "DCBA", meaning: "flip top to bottom" },
  ])
}

pub fn tetrahedron() -> Topic {
  of_moves("Turns of a tetrahedron", "  A\n /D\\\nC───B", [
    Move { name: "e", corners: "ABCD", meaning: "do nothing" },
    Move { name: "a", corners: "ACDB", meaning: "turn 120° about the top corner" },
    Move { name: "a²", corners: "ADBC", meaning: "turn 240° about the top corner" },
    Move { name: "b", corners: "DBAC", meaning: "turn 120° about the right corner" },
    Move { name: "b²", corners: "CBDA", meaning: "turn 240° about the right corner" },
    Move { name: "c", corners: "BDCA", meaning: "turn 120° about the left corner" },
    Move { name: "c²", corners: "DACB", meaning: "turn 240° about the left corner" },
    Move { name: "d", corners: "CABD", meaning: "turn 120° about the near corner" },
    Move { name: "d²", corners: "BCAD", meaning: "turn 240° about the near corner" },
    Move { name: "x", corners: "BADC", meaning: "turn 180°, swapping the top and right corners" },
    Move { name: "y", corners: "CDAB", meaning: "turn 180°, swapping the top and left corners" },
    Move { name: "z", corners: "DCBA", meaning: "turn 180°, swapping the top and near corners" },
  ])
}

pub fn clock() -> Topic {
  elements = List.filled_by(12, hours => Element {
    name: "{hours}h",
    meaning: "move the clock on by {hours.with_noun("hour", "hours")}",
    picture: ["╭─────╮", "│{((hours + 11) % 12 + 1).zero_pad(2)}:00│", "╰─────╯"],
  })

  of_rule("Hours of a clock", elements, (a, b) => (a + b) % 12)
}

pub fn quaternions() -> Topic {
  elements: List<Element> = ["1", "i", "j", "k", "-1", "-i", "-j", "-k"].map(name => Element {
    name,
    meaning: "a quaternion, where i·i = j·j = k·k = i·j·k = -1",
  })

  // These are the products of 1, i, j and k. An element's negative is four places after it.
  units: [[Size; 4]; 4] = [[0, 1, 2, 3], [1, 4, 3, 6], [2, 7, 4, 1], [3, 2, 5, 4]]
  of_rule("The quaternions", elements, (a, b) => (units[a % 4][b % 4] + 4 * (a / 4 + b / 4)) % 8)
}

fn turn(polygon: Polygon, steps: Size) -> Move {
  Move {
    name: ["e", "r", "r²", "r³", "r⁴", "r⁵"][steps],
    corners: spell_corners(polygon, place => place - steps),
    meaning: if steps == 0 {
      "do nothing"
    } else {
      "turn {360 * steps / polygon.corners}° clockwise"
    },
  }
}

fn turn_and_flip(polygon: Polygon, steps: Size) -> Move {
  // A flip leaves A alone at the top of a triangle, and swaps it with B where the top is flat.
  mirror = 1 - polygon.corners % 2
  corners = spell_corners(polygon, place => mirror - place - steps)
  if steps == 0 {
    return Move { name: "f", corners, meaning: "flip left to right" }
  }

  first = turn(polygon, steps)
  Move { name: "{first.name}f", corners, meaning: "{first.meaning}, then flip left to right" }
}

fn spell_corners(polygon: Polygon, corner_at: fn(Int) -> Int) -> Text {
  var corners = ""
  for place in 0..polygon.corners {
    corners.push("ABCDEF"[corner_at(place).floor_mod(polygon.corners)])
  }

  corners
}

// Replaces each corner's letter in `text` with the one that this move brings there.
fn Move.relabel(self, text: Str) -> Text {
  var moved = ""
  for char in text.chars {
    moved.push_char(if char is 'A'..='Z' { Char(@corners[Int(char) - Int('A')]) } else { char })
  }

  moved
}

fn of_moves(title: Str, outline: Str, moves: [Move]) -> Topic {
  elements = moves.map(move => Element {
    name: move.name,
    meaning: move.meaning,
    picture: outline.lines().map(line => move.relabel(line)),
  })

  of_rule(title, elements, (a, b) => {
    corners = moves[a].relabel(moves[b].corners)
    moves.find_where(move => move.corners == corners) else panic("{title} lacks a move")
  })
}

fn of_rule(title: Str, take elements: List<Element>, times: fn(Size, Size) -> Size) -> Topic {
  rows = List.filled_by(elements.size, a => List.filled_by(elements.size, b => times(a, b)))
  group = Group.check(Table.new(rows)) catch _ { panic("{title} isn't a group") }
  Topic { title, group, elements }
}
