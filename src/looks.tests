// The looks that two names share.
fn shared_looks(a: Str, b: Str) -> List<Text> {
  var shared = List<Text>()
  if whole(a) == whole(b) { shared.push("whole") }
  if cut(a) == cut(b) { shared.push("cut") }
  if drawn(a, 14) == drawn(b, 14) { shared.push("drawn") }
  shared
}

fn add_both(earlier: Str, name: Str) {
  var distinct = DistinctNames.new()
  distinct.add(earlier)
  distinct.add(name)
}

test "only the whole look catches a blank that makes a name too long for the board" {
  (earlier, name) = ("quarter_turn_0", "quarter_turn_0\u{2800}")
  expect shared_looks(earlier, name) == ["whole"]
  expect add_both(earlier, name) fails :at_any_length
}

test "only the cut look catches long names that differ in whether an accent is drawn" {
  (earlier, name) = ("quarter\u{304}_turns_left", "quarter\u{200b}\u{304}_turns_right")
  expect shared_looks(earlier, name) == ["cut"]
  expect add_both(earlier, name) fails :once_cut("quarter\u{304}_turns_left")
}

test "only the drawn look catches a character that a tile leaves out" {
  expect shared_looks("a", "a\u{600}") == ["drawn"]
  expect add_both("a", "a\u{600}") fails :at_any_length
}
