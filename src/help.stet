// What to tell a player who's stuck, starting from their own sorting.
import ./fault { Fault, diagnose }
import ./group { Group }
import ./nearest
import ./puzzle { Puzzle }
import ./solver
import ./sorting { Sorting }
import ./subgroup { Subset }

pub const max_elements = 64

pub data Step { element: Size, lane: Size, is_forced: Bool }

pub type Help = too_large | wins | step(Step) | take_out(Subset, Fault?)

pub fn advise(puzzle: Puzzle, sorting: Sorting, picked: Size) -> Help {
  group = puzzle.topic.group
  if group.size() > max_elements { return :too_large }

  wins = solver.all_wins(group, puzzle.lane_count)
  obstacles = nearest.obstacles(group, wins, sorting)
  if obstacles.has(true) { return :take_out(obstacles, diagnose(group, sorting)) }

  first_unsorted = sorting.lanes.find(none) else return :wins
  element = if sorting.lanes[picked] is none { picked } else { first_unsorted }
  :step(step_for(group, wins, sorting, element))
}

fn step_for(group: Group, wins: [Sorting], sorting: Sorting, element: Size) -> Step {
  var lowest: Size? = none
  for lane in 0..sorting.lane_count {
    if nearest.obstacles(group, wins, sorting.with_placed(element, lane)).has(true) { continue }
    if lowest is some(first) { return Step { element, lane: first, is_forced: false } }
    lowest = lane
  }

  Step { element, lane: lowest else panic("a win has a lane for it"), is_forced: true }
}
