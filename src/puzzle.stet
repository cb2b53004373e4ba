// A group, and the number of lanes to sort it into.
import ./solver
import ./sorting { Sorting, can_be_won }
import ./topic { Topic }

pub type Puzzle {
  pub readonly topic: Frozen<Topic>,
  pub readonly lane_count: Size,
  pub readonly hint: Text,
  solution: Sorting,  // This only shows that a win exists. The player's needn't match it.
}
  // **Every puzzle can be won.**
  claim @solution.lane_count == @lane_count and @solution.is_winning(@topic.group)

pub type Direction = more | fewer

pub fn Puzzle.new(topic: Frozen<Topic>, lane_count: Size, hint: Str) -> Puzzle? {
  claim (result is not none) == can_be_won(topic.group, lane_count)
  claim if result is some(puzzle) { puzzle.topic == topic and puzzle.lane_count == lane_count }

  solution = try solver.solve(topic.group, lane_count)
  Puzzle { topic, lane_count, hint, solution }
}

// A puzzle with no hint of its own gets the instructor's, or else one that's true of any group.
pub fn Puzzle.of(topic: Frozen<Topic>, lane_count: Size) -> Puzzle? {
  identity = topic.name(topic.group.identity)
  general = "Lanes are all the same size, and the one with {identity} multiplies into itself."
  Puzzle.new(topic, lane_count, topic.hint else general)
}

// The same group with the next number of lanes, skipping any that can't be won.
pub fn Puzzle.neighbor(self, direction: Direction) -> Puzzle? {
  step = match direction {
    :more => 1
    :fewer => -1
  }

  var lane_count = @lane_count + step
  while 1 <= lane_count <= @topic.group.size() {
    if Puzzle.of(@topic, lane_count) is some(puzzle) { return puzzle }
    lane_count += step
  }

  none
}

// The hints may differ.
pub fn Puzzle.is_same_as(self, other: Puzzle) -> Bool {
  @lane_count == other.lane_count and @topic == other.topic
}
