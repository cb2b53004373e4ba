// A group, and the number of lanes to sort it into.
import ./cosets
import ./solver
import ./sorting { Sorting, can_be_won }
import ./topic { Topic }

pub type Puzzle {
  pub readonly topic: Frozen<Topic>,
  pub readonly lane_count: Size,
  pub readonly hint: Text,
  solution: Sorting,  // This only shows that a win exists. The player's needn't match it.
}
  // **Every puzzle can be won.**
  claim @solution.lane_count == @lane_count and @solution.is_winning(@topic.group)

pub type Direction = more | fewer

pub spec fn Direction.leads(self, from: Int, to: Int) -> Bool {
  match self {
    :more => from < to
    :fewer => to < from
  }
}

pub fn Puzzle.new(topic: Frozen<Topic>, lane_count: Size, hint: Str) -> Puzzle? {
  claim (result is not none) == can_be_won(topic.group, lane_count)
  claim if result is some(puzzle) {
    puzzle.topic == topic and puzzle.lane_count == lane_count and puzzle.hint == hint
  }

  solution = try solver.solve(topic.group, lane_count)
  Puzzle { topic, lane_count, hint, solution }
}

// A puzzle with no hint of its own gets the instructor's, or else one that's true of any group.
pub fn Puzzle.of(topic: Frozen<Topic>, lane_count: Size) -> Puzzle? {
  identity = topic.name(topic.group.identity)
  general = "Lanes are all the same size, and the one with {identity} multiplies into itself."
  Puzzle.new(topic, lane_count, topic.hint else general)
}

// No other number of lanes can be won in this direction.
pub spec fn Puzzle.is_last(self, direction: Direction) -> Bool {
  every count: Size {
    if direction.leads(@lane_count, count) { not can_be_won(@topic.group, count) }
  }
}

// `next` has the same group, and the nearest number of lanes in this direction that can be won.
pub spec fn Puzzle.is_followed_by(self, next: Puzzle, direction: Direction) -> Bool {
  next.topic == @topic and direction.leads(@lane_count, next.lane_count) and every count: Size {
    if direction.leads(@lane_count, count) and direction.leads(count, next.lane_count) {
      not can_be_won(@topic.group, count)
    }
  }
}

// The same group with the next number of lanes, skipping any that can't be won.
pub fn Puzzle.neighbor(self, direction: Direction) -> Puzzle? {
  claim (result is none) == @is_last(direction)
  claim if result is some(next) { @is_followed_by(next, direction) }
  claim if result is some(next) and @topic.hint is some(hint) { next.hint == hint }

  proof cosets.fewest_and_most_lanes(@topic.group)
  step = match direction {
    :more => 1
    :fewer => -1
  }

  var lane_count = @lane_count + step
  while 1 <= lane_count <= @topic.group.size() {
    invariant every count: Size {
      if direction.leads(@lane_count, count) and direction.leads(count, lane_count) {
        not can_be_won(@topic.group, count)
      }
    }

    if Puzzle.of(@topic, lane_count) is some(puzzle) { return puzzle }
    lane_count += step
  }

  none
}

// **No puzzle twice.** It's written without `is_same_as`, so that a slip there can't go unnoticed.
pub fn has_no_repeats(puzzles: [Puzzle]) -> Bool {
  every later, puzzle in puzzles {
    every earlier in 0..later {
      puzzles[earlier].lane_count != puzzle.lane_count or puzzles[earlier].topic != puzzle.topic
    }
  }
}

// The hints may differ.
pub fn Puzzle.is_same_as(self, other: Puzzle) -> Bool {
  @lane_count == other.lane_count and @topic == other.topic
}
