import random
import ./catalog
import ./helpers { posed, reordered, shuffled_numbers, wins_by_trial }

type Lanes = List<Size?>

fn numberings(count: Size) -> List<List<Size>> {
  last = Size.of(count - 1) else return [[]]
  numberings(last).flat_map(rest => List.filled_by(count, at => rest[..at] + [last] + rest[at..]))
}

// What README.md and NOTES.md say of help, over a list of every winning sorting with every
// numbering of its lanes.
data PlainHelp { puzzle: Puzzle, wins: List<Lanes> }

fn PlainHelp.new(puzzle: Puzzle) -> PlainHelp {
  var wins = List<Lanes>()
  for win in wins_by_trial(puzzle.topic.group, puzzle.lane_count) {
    for numbers in numberings(puzzle.lane_count) {
      wins.push(win.map(place => place.map(lane => numbers[lane])))
    }
  }

  PlainHelp { puzzle, wins }
}

fn PlainHelp.expect_true(self, help: Help, lanes: Lanes, picked: Size) {
  elements = List.filled_by(lanes.size, element => Size(element))
  ways = @wins.map(win => elements.map(at => lanes[at] is not none and lanes[at] != win[at]))
  fewest = ways.map(way => way.count(is_out => is_out)).min() else panic("there's no win")
  match help {
    :too_large => panic("this group is small")
    :wins => expect @wins.has(lanes)
    :step(step) => {
      expect step.element == if lanes[picked] is none { some(picked) } else { lanes.find(none) }
      var open = Set<Size?>()
      for index, win in @wins {
        if not ways[index].has(true) { open.add(win[step.element]) }
      }

      expect open.has(step.lane) and open.all(place => (place else 0) >= step.lane)
      expect step.is_forced == (open.size == 1)
    }
    :take_out(taken, _) => {
      identity = @puzzle.topic.group.identity
      best = ways.filter(way => way.count(is_out => is_out) == fewest)
      expect fewest > 0 and best.has(taken)
      expect taken[identity] == best.all(way => way[identity])
    }
  }
}

// A built-in group with its elements shuffled, and any number of lanes up to six that can be won.
fn some_puzzle(edit rng: random.Rng) -> Puzzle {
  listed = catalog.puzzles()[rng.below(11)].topic.value
  topic = Frozen.of(reordered(listed, shuffled_numbers(listed.group.size(), edit rng)))
  loop {
    if Puzzle.new(topic, rng.between(1, 6), "") is some(puzzle) { return puzzle }
  }
}

test "help agrees with a list of every win, from a full sorting down to an empty one" (seed: u64) {
  var rng = random.new(seed)
  plain = PlainHelp.new(some_puzzle(edit rng))
  (size, lane_count) = (plain.puzzle.topic.group.size(), plain.puzzle.lane_count)
  var sorting = Sorting.new(size, lane_count)
  for element, place in plain.wins[rng.below(plain.wins.size)] { sorting.place(element, place) }
  for _ in 0..[0, 1, 3, 30][rng.below(4)] { sorting.place(rng.below(size), rng.below(lane_count)) }

  for element in shuffled_numbers(size, edit rng) {
    picked = rng.below(size)
    plain.expect_true(advise(plain.puzzle, sorting, picked), sorting.lanes, picked)
    sorting.place(element, none)
  }
}

test "help agrees with a list of every win, for every sorting of a group of four" {
  topic = catalog.puzzles()[each(0, 1)].topic.value
  plain = PlainHelp.new(posed(topic, each(1, 2, 4)))
  places = plain.puzzle.lane_count + 1
  var sorting = Sorting.new(4, plain.puzzle.lane_count)
  for code in 0..places.pow(4) {
    for element in 0..4 {
      sorting.place(element, Size.of(code / places.pow(element) % places - 1))
    }

    plain.expect_true(advise(plain.puzzle, sorting, 2), sorting.lanes, 2)
  }
}
