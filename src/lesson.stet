// Turns an instructor's file into puzzles, or says why it can't be played.
import ./group { Flaw, Group }
import ./puzzle { Puzzle }
import ./table_file { Refusal, TableFile }
import ./topic { Element, Topic }

pub fn puzzles(text: Str, default_title: Str) -> List<Puzzle> {
  file = table_file.parse(text)
  group = Group.check(file.table) catch flaw {
    fail Refusal { reason: "this isn't a group: {explain(file, flaw)}" }
  }

  topic = Frozen.of(Topic {
    title: file.settings.title else default_title,
    group,
    elements: file.names.map(name => Element { name }),
  })

  hint = file.settings.hint
  lane_counts = file.settings.lane_counts else return most_interesting(every_puzzle(topic, hint))
  var posed = List<Puzzle>()
  for lane_count in lane_counts {
    posed.push(pose(topic, lane_count, hint) else fail unwinnable(topic, lane_count))
  }

  posed
}

fn explain(file: TableFile, flaw: Flaw) -> Text {
  match flaw {
    :no_identity => "no element is an identity, which leaves every element alone from both sides"
    :no_inverse(element, identity) => {
      "{file.names[element]} has no inverse, which would give {file.names[identity]} from both sides"
    }
    :not_associative(a, b, c) => {
      (x, y, z) = (file.names[a], file.names[b], file.names[c])
      left_first = file.names[file.table.times(file.table.times(a, b), c)]
      right_first = file.names[file.table.times(a, file.table.times(b, c))]
      "({x}·{y})·{z} = {left_first}, but {x}·({y}·{z}) = {right_first}"
    }
  }
}

fn pose(topic: Frozen<Topic>, lane_count: Size, hint: Text?) -> Puzzle? {
  identity = topic.name(topic.group.identity)
  general = "Lanes are all the same size, and the one with {identity} multiplies into itself."
  Puzzle.new(topic, lane_count, hint else general)
}

// The first puzzle has one lane, and the last has a lane for each element.
fn every_puzzle(topic: Frozen<Topic>, hint: Text?) -> List<Puzzle> {
  var posed = List<Puzzle>()
  for lane_count in 1..=topic.group.size() {
    if pose(topic, lane_count, hint) is some(puzzle) { posed.push(puzzle) }
  }

  posed
}

// The first and last puzzles take no thought, but a simple group has no others.
fn most_interesting(all: [Puzzle]) -> List<Puzzle> {
  if all.size > 2 { all[1..all.size - 1] } else { all.last_items(1) }
}

fn unwinnable(topic: Frozen<Topic>, lane_count: Size) -> Refusal {
  counts = every_puzzle(topic, none).map(puzzle => "{puzzle.lane_count}").join(", ")
  Refusal {
    reason: "no sorting into {lane_count} lanes can win. These numbers of lanes can: {counts}",
  }
}
