import ./helpers { cyclic_table, integers }

fn lane_counts(text: Str) -> List<Size> { puzzles(text, "").map(puzzle => puzzle.lane_count) }

fn refusal(text: Str) -> Text {
  _ = puzzles(text, "") catch e { return e.reason }
  "accepted"
}

test "there's a puzzle for each number of lanes that the file lists" {
  expect lane_counts("lanes: 3 1 6\n{cyclic_table(integers(6))}") == [3, 1, 6]
}

test "with none listed, there's one for each quotient that takes some thought" {
  expect lane_counts(cyclic_table(integers(12))) == [2, 3, 4, 6]
  expect lane_counts(cyclic_table(integers(5))) == [5]
    and lane_counts(cyclic_table(integers(1))) == [1]
}

test "the file's title and hint replace the defaults" {
  plain = puzzles(cyclic_table(integers(4)), "four.txt")[0]
  expect plain.topic.title == "four.txt" and plain.hint.contains("the one with 0 multiplies")

  worded = puzzles("title: Four\nhint: Parity.\n{cyclic_table(integers(4))}", "four.txt")[0]
  expect worded.topic.title == "Four" and worded.hint == "Parity."
}

test "a number of lanes that can't be won is refused" {
  count = each(4, 7, 1 << 56)
  expect refusal("lanes: 2 {count}\n{cyclic_table(integers(6))}")
    == "no sorting into {count} lanes can win. These numbers of lanes can: 1, 2, 3, 6"
}

test "a table that isn't a group is refused with the reason" {
  expect refusal("* a b\na a b\nb a b").starts_with("this isn't a group: no element is an identity")
  expect refusal("* 1 0\n1 1 0\n0 0 0")
    == "this isn't a group: 0 has no inverse, which would give 1 from both sides"
  expect refusal("* e a b\ne e a b\na a e a\nb b a e")
    == "this isn't a group: (a·a)·b = b, but a·(a·b) = e"
}

// The shuffles of three cards. The identity is listed last, and the rows are in another order.
const shuffles = """
  *   bac bca cba cab acb abc
  abc bac bca cba cab acb abc
  acb cab cba bca bac abc acb
  bac abc acb cab cba bca bac
  bca cba cab acb abc bac bca
  cab acb abc bac bca cba cab
  cba bca bac abc acb cab cba
  """

test "a group that doesn't commute gets the right puzzles, wherever its identity is" {
  expect lane_counts(shuffles) == [2]
  expect puzzles(shuffles, "")[0].hint.contains("the one with abc multiplies")
  expect refusal("lanes: 3\n{shuffles}")
    == "no sorting into 3 lanes can win. These numbers of lanes can: 1, 2, 6"
}

test "whichever cell has a typo, the reason that's given is true of the file" {
  var cells = shuffles.lines().map(line => line.words().map(word => "{word}"))
  names = copy cells[0][1..]
  (row, column, typo) = (each(1..=6), each(1..=6), each(names))
  if cells[row][column] == typo { return }

  cells[row][column] = typo
  var times = Map<(Text, Text), Text>()
  for line in cells[1..] {
    for index, name in names { times[(line[0], name)] = line[index + 1] }
  }

  reason = refusal(cells.map(line => line.join(" ")).join("\n")).trim_prefix("this isn't a group: ")
  named = reason.replace("·", " ").words().map(word => "{word.trim_chars(ascii_set("(),"))}")
  match named.filter(word => names.has(word)) {
    [] => {
      expect reason.starts_with("no element is an identity")
      expect cells[row][0] == "abc" or cells[0][column] == "abc"
    }
    [a, _] => {
      expect reason == "{a} has no inverse, which would give abc from both sides"
      expect not names.any(b => times[(a, b)] == "abc" and times[(b, a)] == "abc")
    }
    [a, b, c, ..] => {
      (left_first, right_first) = (times[(times[(a, b)], c)], times[(a, times[(b, c)])])
      expect reason == "({a}·{b})·{c} = {left_first}, but {a}·({b}·{c}) = {right_first}"
      expect left_first != right_first
    }
    else => panic("an unknown reason: {reason}")
  }
}

test "a number of lanes that can't be won is refused, however often it's listed" {
  expect refusal("lanes: 4 4\n{cyclic_table(integers(6))}")
    == "no sorting into 4 lanes can win. These numbers of lanes can: 1, 2, 3, 6"
}
