// What help says is wrong with the identity's lane.
import random
import ../helpers { names_of, product_of }
import ../puzzle { Puzzle }
import ../view { in_puzzle, playable_size }
import ./attempt { Attempt }
import ./puzzles { built_in, renamed }

// Puts the identity and some others in one lane, until that's as large as a winning lane.
fn Attempt.with_full_lane(listed: Puzzle, edit rng: random.Rng) -> Attempt {
  puzzle = Attempt.winning(listed, edit rng).puzzle
  (group, digit) = (puzzle.topic.group, Size(rng.between(1, listed.lane_count)))
  var digits = List.filled_by(group.size(), _ => Size(rng.between(0, listed.lane_count)))
  for edit other in digits {
    if other == digit { other = 0 }
  }

  digits[group.identity] = digit
  while digits.count(other => other == digit) < group.size() / listed.lane_count {
    digits[rng.below(group.size())] = digit
  }

  Attempt { puzzle, digits }
}

// Every true thing that help might say is wrong with the identity's lane.
fn Attempt.faults(self) -> List<Text> {
  topic = @puzzle.topic.value
  (identity, digit) = (topic.name(topic.group.identity), @digits[topic.group.identity])
  names = names_of(@puzzle)
  lane = names.filter(name => @digit_of(name) == digit)
  var products = List<Text>(), conjugates = List<Text>()
  for a in lane {
    for b in names {
      answer = product_of(topic, a, b)
      if lane.has(b) and not lane.has(answer) {
        members = if a == b { "{a} is" } else { "{a} and {b} are" }
        products.push("isn't a subgroup: {members} in it, but {a}·{b} = {answer}")
      }

      inverse = names.first_where(name => product_of(topic, b, name) == identity) else panic("none")
      moved = product_of(topic, product_of(topic, b, a), inverse)
      if not lane.has(moved) {
        conjugates.push(
          "is a subgroup that isn't normal: {a} is in it, but {b}·{a}·{b}⁻¹ = {moved}"
        )
      }
    }
  }

  faults = if products.is_empty() { conjugates } else { products }
  faults.map(fault => "Lane {digit} {fault} isn't.")
}

test "help shows that the identity's lane is a subgroup that isn't normal" {
  var player = in_puzzle(7, each("10001", "12341234"))
  expect player.read_after("?")
    .contains("\nLane 1 is a subgroup that isn't normal: f is in it, but r·f·r⁻¹ = r²f isn't.\n")
}

test "help shows that the identity's lane isn't a subgroup" {
  var player = in_puzzle(4, "1101")
  expect player.read_after("?").contains("""
    Help: This can't be won. Press ? again to take out f (starred).
    Lane 1 isn't a subgroup: r is in it, but r·r = r² isn't.
    """)
}

test "help finds no fault with a lane that's the wrong size, is right, or isn't the identity's" {
  (number, keys) = each((2, "1111"), (4, "11011"), (7, "10122"), (7, "0111"))
  var player = in_puzzle(number, keys)
  screen = player.read_after("?")
  expect screen.contains("can't be won") and not screen.contains("subgroup")
}

test "a longer name's inverse has brackets" {
  puzzle = renamed(built_in(7), ["e", "ab", "c", "d", "f", "g", "h", "i"])
  var player = in_puzzle(1, size: (100, 24), of: [puzzle])
  expect player.read_after("10001?").contains("ab·f·(ab)⁻¹ = h isn't.")
}

test "a lane's fault is true, shows on 80 by 24, and is whole or left out below that" (seed: u64) {
  var rng = random.new(seed)
  attempt = Attempt.with_full_lane(built_in(rng.between(1, 11)), edit rng)
  var player = attempt.play("?")
  (faults, promise) = (attempt.faults(), attempt.promise())
  for size in [(80, 24), (40, 10), playable_size(edit rng)] {
    player.session.resize(size)
    attempt.expect_board_in_view(0, player.press(""))
    for _ in 0..2 {
      screen = player.prose_after("h")
      is_whole = faults.any(fault => screen.replace("(", "").replace(")", "").contains(fault))
      expect is_whole
        == screen.contains("Lane {attempt.digits[attempt.puzzle.topic.group.identity]} ")
      if size == (80, 24) {
        expect is_whole != faults.is_empty() and not screen.contains("scroll")
      }

      if not faults.is_empty() { expect screen.contains(promise) }
    }
  }
}

test "a lane's fault shows as soon as it fits" {
  var player = in_puzzle(7, "10001?")
  player.session.resize((40, 10))
  expect not player.read_after("").contains("Lane 1")
  player.session.resize((40, 11))
  expect player.prose_after("").contains("f is in it, but r·f·r⁻¹ = r²f isn't.")
}
