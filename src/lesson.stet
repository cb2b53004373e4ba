// Turns an instructor's file into puzzles, or says why it can't be played.
import ./cosets
import ./group { Flaw, Group }
import ./puzzle { Puzzle, has_no_repeats }
import ./sorting { can_be_won }
import ./table_file { Refusal, Settings, TableFile }
import ./topic { Element, Topic }

pub fn puzzles(text: Str, default_title: Str) -> List<Puzzle> {
  // A file's puzzles are all of one group, and no two have the same number of lanes. So they meet
  // what `App.new` requires.
  claim if succeeds {
    result.size > 0 and are_all_of(result, result[0].topic) and has_no_repeats(result)
  }

  from_file(table_file.parse(text), default_title)
}

spec fn are_all_of(puzzles: [Puzzle], topic: Frozen<Topic>) -> Bool {
  every puzzle in puzzles { puzzle.topic == topic }
}

fn from_file(file: TableFile, default_title: Str) -> List<Puzzle> {
  // **No good file is refused,** and no bad one is played.
  claim succeeds
    == any group: Group { group.table == file.table and can_pose(group, file.settings) }

  // The table that's played is the instructor's own, under the instructor's names.
  claim if succeeds {
    every puzzle in result {
      puzzle.topic.group.table == file.table
        and every element, name in file.names { puzzle.topic.elements[element].name == name }
    }
  }

  claim if succeeds {
    result.size > 0 and are_asked_for(result, result[0].topic.group, file.settings)
  }

  claim if succeeds {
    are_all_of(result, result[0].topic) and has_no_repeats(result)
  }

  group = Group.check(file.table) catch flaw {
    fail Refusal { reason: "this isn't a group: {explain(file, flaw)}" }
  }

  topic = Frozen.of(Topic {
    title: file.settings.title else default_title,
    group,
    elements: file.names.map(name => Element { name }),
    hint: file.settings.hint,
  })

  from_settings(topic, file.settings)
}

spec fn can_pose(group: Group, settings: Settings) -> Bool {
  if settings.lane_counts is some(counts) {
    every count in counts { can_be_won(group, count) }
  }
}

spec fn offers(puzzles: [Puzzle], lane_count: Int) -> Bool {
  any puzzle in puzzles { puzzle.lane_count == lane_count }
}

// The puzzles have the listed numbers of lanes, or else all that take some thought and can be won.
spec fn are_asked_for(puzzles: [Puzzle], group: Group, settings: Settings) -> Bool {
  if settings.lane_counts is some(counts) {
    puzzles.map(puzzle => puzzle.lane_count) == first_appearances(counts)
  } else {
    every count in 2..group.size() { offers(puzzles, count) == can_be_won(group, count) }
  }
}

// Each number counts once, where it first appears.
spec fn first_appearances(counts: [Size]) -> [Size] {
  last = counts.last() else return []
  before = counts[..counts.size - 1]
  if before.has(last) { first_appearances(before) } else { first_appearances(before) + [last] }
}

fn from_settings(topic: Frozen<Topic>, settings: Settings) -> List<Puzzle> {
  claim succeeds == can_pose(topic.group, settings)
  claim if succeeds { result.size > 0 and are_all_of(result, topic) }
  claim if succeeds {
    are_asked_for(result, topic.group, settings) and has_no_repeats(result)
  }

  lane_counts = settings.lane_counts else return most_interesting(every_puzzle(topic))
  var posed = List<Puzzle>()
  for at, lane_count in lane_counts {
    invariant posed.map(puzzle => puzzle.lane_count) == first_appearances(lane_counts[..at])
    invariant every count: Size { offers(posed, count) == lane_counts[..at].has(count) }

    if posed.any(puzzle => puzzle.lane_count == lane_count) { continue }
    posed.push(Puzzle.of(topic, lane_count) else fail unwinnable(topic, lane_count))
  }

  posed
}

fn explain(file: TableFile, flaw: Flaw) -> Text {
  match flaw {
    :no_identity => "no element is an identity, which leaves every element alone from both sides"
    :no_inverse(element, identity) => {
      "{file.names[element]} has no inverse, which would give {file.names[identity]} from both sides"
    }
    :not_associative(a, b, c) => {
      (x, y, z) = (file.names[a], file.names[b], file.names[c])
      left_first = file.names[file.table.times(file.table.times(a, b), c)]
      right_first = file.names[file.table.times(a, file.table.times(b, c))]
      "({x}·{y})·{z} = {left_first}, but {x}·({y}·{z}) = {right_first}"
    }
  }
}

fn every_puzzle(topic: Frozen<Topic>) -> List<Puzzle> {
  claim every count: Size { offers(result, count) == can_be_won(topic.group, count) }
  claim are_all_of(result, topic) and has_no_repeats(result)

  // The first puzzle has one lane, and the last has a lane for each element.
  claim result.first()?.lane_count == 1 and result.last()?.lane_count == topic.group.size()

  proof cosets.fewest_and_most_lanes(topic.group)
  var posed = List<Puzzle>()
  for lane_count in 1..=topic.group.size() {
    invariant every count: Size {
      offers(posed, count) == (count < lane_count and can_be_won(topic.group, count))
    }

    if Puzzle.of(topic, lane_count) is some(puzzle) { posed.push(puzzle) }
  }

  posed
}

// The first and last puzzles take no thought, but a simple group has no others.
fn most_interesting(all: [Puzzle]) -> List<Puzzle> {
  if all.size > 2 { all[1..all.size - 1] } else { all.last_items(1) }
}

fn unwinnable(topic: Frozen<Topic>, lane_count: Size) -> Refusal {
  counts = every_puzzle(topic).map(puzzle => "{puzzle.lane_count}").join(", ")
  Refusal {
    reason: "no sorting into {lane_count} lanes can win. These numbers of lanes can: {counts}",
  }
}
