// What to tell a player who's stuck, starting from their own sorting.
import ./fault { Fault, diagnose, is_diagnosis }
import ./group { Group }
import ./nearest { are_misplaced, can_search, cost_of, is_win_for }
import ./puzzle { Puzzle }
import ./solver
import ./sorting { Sorting }
import ./subgroup { Subset, holds, size_of }

pub const max_elements = 64

pub data Step { element: Size, lane: Size, is_forced: Bool }

pub type Help = too_large | wins | step(Step) | take_out(Subset, Fault?)

// Some winning sorting has each of the sorted elements in the same numbered lane.
pub spec fn can_still_be_won(group: Group, lane_count: Int, lanes: [Size?]) -> Bool {
  any win: Sorting {
    win.lane_count == lane_count and win.is_winning(group) and is_start_of(lanes, win)
  }
}

spec fn is_start_of(lanes: [Size?], win: Sorting) -> Bool {
  lanes.size == win.lanes.size
    and every element, place in lanes { place is none or place == win.lanes[element] }
}

// The lanes once these elements have been taken out.
pub spec fn without(lanes: [Size?], taken: [Bool]) -> [Size?] {
  opaque

  claim result.size == lanes.size
  claim every element, place in lanes {
    result[element] == if holds(taken, element) { none } else { place }
  }

  range_list(0, lanes.size).map(at => if holds(taken, at) { none } else { lanes.get(at) else none })
}

pub spec fn Help.is_true(self, group: Group, sorting: Sorting, picked: Size) -> Bool {
  (self is :too_large) == (group.size() > 64) and match self {
    :too_large => true
    :wins => sorting.is_winning(group)
    :step(step) =>
      is_next(sorting.lanes, picked, step.element) and is_true_step(group, sorting, step)
    :take_out(taken, fault) => not can_still_be_won(group, sorting.lane_count, sorting.lanes)
      and are_fewest(group, sorting, taken)
      and is_diagnosis(group, sorting, fault)
  }
}

// The picked element if that's unsorted, or else the first that is.
spec fn is_next(lanes: [Size?], picked: Size, element: Size) -> Bool {
  picked < lanes.size
    and if lanes[picked] is none { element == picked } else { lanes.find(none) == some(element) }
}

spec fn can_go(group: Group, sorting: Sorting, element: Size, lane: Size) -> Bool {
  element < sorting.lanes.size
    and can_still_be_won(group, sorting.lane_count, sorting.lanes.with_item_at(element, some(lane)))
}

// Its lane is the lowest that can still win, and it's forced exactly when no other can.
spec fn is_true_step(group: Group, sorting: Sorting, step: Step) -> Bool {
  can_still_be_won(group, sorting.lane_count, sorting.lanes)
    and step.lane < sorting.lane_count
    and can_go(group, sorting, step.element, step.lane)
    and every lane in 0..step.lane { not can_go(group, sorting, step.element, lane) }
    and step.is_forced == every lane in step.lane + 1..sorting.lane_count {
      not can_go(group, sorting, step.element, lane)
    }
}

spec fn is_enough(group: Group, sorting: Sorting, taken: [Bool]) -> Bool {
  taken.size == sorting.lanes.size
    and can_still_be_won(group, sorting.lane_count, without(sorting.lanes, taken))
}

// No fewer would do, and the identity is only taken out if as few can't be found without it.
spec fn are_fewest(group: Group, sorting: Sorting, taken: [Bool]) -> Bool {
  is_enough(group, sorting, taken) and every other: Subset {
    if is_enough(group, sorting, other) {
      size_of(taken) <= size_of(other)
        and if size_of(taken) == size_of(other) and holds(taken, group.identity) {
          holds(other, group.identity)
        }
    }
  }
}

pub fn advise(puzzle: Puzzle, sorting: Sorting, picked: Size) -> Help {
  proved require sorting.lanes.size == puzzle.topic.group.size()
  proved require sorting.lane_count == puzzle.lane_count and picked < sorting.lanes.size
  claim result.is_true(puzzle.topic.group, sorting, picked)
  claim never panics except ["deep recursion"]
  claim terminates

  group = puzzle.topic.group
  if group.size() > max_elements { return :too_large }

  wins = solver.all_wins(group, puzzle.lane_count)
  taken = to_take_out(group, wins, sorting)
  if taken.has(true) { return :take_out(taken, diagnose(group, sorting)) }

  first_unsorted = sorting.lanes.find(none) else return :wins
  element = if sorting.lanes[picked] is none { picked } else { first_unsorted }
  :step(step_for(group, wins, sorting, element))
}

fn to_take_out(group: Group, wins: [Sorting], sorting: Sorting) -> Subset {
  proved require can_search(group, wins, sorting)
  claim are_fewest(group, sorting, result)
  claim result.has(true) != can_still_be_won(group, sorting.lane_count, sorting.lanes)

  taken = nearest.obstacles(group, wins, sorting)

  // Any other way to a win takes out at least what's misplaced for that win.
  prove every other: Subset, win: Sorting {
    if other.size == taken.size
        and is_win_for(group, sorting, win)
        and is_start_of(without(sorting.lanes, other), win) {
      cost_of(group, taken) <= cost_of(group, other)
    }
  } by {
    misplaced: Subset = range_list(0, taken.size).map(
      at => sorting.lanes.get(at) is some(some(_)) and sorting.lanes.get(at) != win.lanes.get(at)
    )
    prove are_misplaced(sorting, win, misplaced)
    subgroup.part_is_smaller(misplaced, other)
  }

  // A sorting can still be won exactly when it's enough to take out nothing.
  spec nothing = List.filled(taken.size, false)
  prove without(sorting.lanes, nothing) == sorting.lanes and size_of(nothing) == 0
  taken
}

fn step_for(group: Group, wins: [Sorting], sorting: Sorting, element: Size) -> Step {
  proved require can_search(group, wins, sorting) and element < sorting.lanes.size
  proved require can_still_be_won(group, sorting.lane_count, sorting.lanes)
  claim result.element == element and is_true_step(group, sorting, result)

  var lowest: Size? = none
  for lane in 0..sorting.lane_count {
    invariant if lowest is some(first) { first < lane and can_go(group, sorting, element, first) }
    invariant every earlier in 0..lane {
      can_go(group, sorting, element, earlier) == (lowest == some(earlier))
    }

    if to_take_out(group, wins, sorting.with_placed(element, lane)).has(true) { continue }
    if lowest is some(first) { return Step { element, lane: first, is_forced: false } }
    lowest = lane
  }

  proof some_lane_is_open(group, sorting, element)
  Step { element, lane: lowest else panic("a win has a lane for it"), is_forced: true }
}

proof fn some_lane_is_open(group: Group, sorting: Sorting, element: Size) {
  require can_still_be_won(group, sorting.lane_count, sorting.lanes)
    and element < sorting.lanes.size
  claim any lane in 0..sorting.lane_count { can_go(group, sorting, element, lane) }

  prove every win: Sorting {
    if is_win_for(group, sorting, win) and is_start_of(sorting.lanes, win) {
      win.lanes[element] is some(lane)
        and lane < sorting.lane_count
        and can_go(group, sorting, element, lane)
    }
  }
}
