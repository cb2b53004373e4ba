import ./helpers { element_named, product_of }

fn picture_of(topic: Topic, name: Str) -> List<Text> {
  topic.elements[element_named(topic, name)].picture
}

test "a square's pictures show what the moves say" {
  square = turns_and_flips(:square)
  expect picture_of(square, "e") == ["A───B", "│   │", "D───C"]
  expect picture_of(square, "r") == ["D───A", "│   │", "C───B"]
  expect picture_of(square, "f") == ["B───A", "│   │", "C───D"]
  expect picture_of(square, "rf") == ["A───D", "│   │", "B───C"]
}

test "a flip mirrors a triangle and a hexagon from left to right" {
  expect picture_of(turns_and_flips(:triangle), "f") == ["  A", " / \\", "B───C"]
  expect picture_of(turns_and_flips(:hexagon), "f") == [" B───A", "C     F", " D───E"]
}

test "a polygon's moves are named for the products that they are" {
  polygon = each(Polygon.all)
  moves = turns_and_flips(polygon)
  expect moves.group.size() == 2 * turns(polygon).group.size()
  expect product_of(moves, "r", "r") == "r²" and product_of(moves, "f", "f") == "e"
  expect product_of(moves, "r", "f") == "rf" and product_of(moves, "r²", "f") == "r²f"
  expect product_of(moves, "f", "r") != "rf"
}

test "a rectangle's moves commute" {
  expect product_of(rectangle(), "r", "f") == "rf" and product_of(rectangle(), "f", "r") == "rf"
}

test "a tetrahedron's turns about a corner come back after three" {
  corner = each("a", "b", "c", "d")
  expect product_of(tetrahedron(), corner, corner) == "{corner}²"
  expect product_of(tetrahedron(), corner, "{corner}²") == "e"
}

test "the clock wraps around" {
  expect product_of(clock(), "9h", "5h") == "2h"
  expect picture_of(clock(), "0h")[1] == "│12:00│" and picture_of(clock(), "2h")[1] == "│02:00│"
}

test "the quaternions follow Hamilton's rules" {
  units = quaternions()
  expect ["i", "j", "k", "-k"].all(unit => product_of(units, unit, unit) == "-1")
  expect product_of(units, "i", "j") == "k" and product_of(units, "j", "i") == "-k"
}
