// One player's work on one puzzle. This module knows nothing about the screen.
import ./puzzle { Puzzle }
import ./sorting { Sorting, Verdict }

pub type Game {
  pub readonly puzzle: Puzzle,
  pub readonly sorting: Sorting,
  pub readonly selected: Size = 0,
  pub readonly verdict: Verdict? = none,  // none until this sorting is checked
  pub readonly was_solved: Bool = false,
}
  claim @selected < @sorting.lanes.size and @sorting.lanes.size == @puzzle.topic.group.size()
  claim @sorting.lane_count == @puzzle.lane_count

  // **A verdict is never stale.** It's true of the sorting as it stands.
  claim if @verdict is some(verdict) { @sorting.deserves(@puzzle.topic.group, verdict) }

  // **Only a win marks a puzzle as solved,** and nothing takes the mark away.
  claim every method {
    @puzzle == old @puzzle and @was_solved == (old @was_solved or @is_won())
  }
  claim if @verdict is some(:won(_)) { @was_solved }

pub fn Game.new(puzzle: Puzzle) -> Game {
  claim result.puzzle == puzzle and not result.was_solved

  Game { puzzle, sorting: nothing_sorted(puzzle) }
}

fn nothing_sorted(puzzle: Puzzle) -> Sorting {
  Sorting.new(puzzle.topic.group.size(), puzzle.lane_count)
}

pub fn Game.select_next(edit self) { @selected = (@selected + 1) % @sorting.lanes.size }

pub fn Game.select_previous(edit self) {
  @selected = (@selected - 1).floor_mod(@sorting.lanes.size)
}

// Moves the selected element to a lane, or back among the unsorted ones.
pub fn Game.move_to(edit self, place: Size?) {
  require if place is some(lane) { lane < @puzzle.lane_count }
  claim @sorting.lanes == (old @sorting.lanes).with_item_at(old @selected, place)

  if @sorting.lanes[@selected] == place { return }
  @verdict = none
  @sorting.place(@selected, place)
}

// The unsorted elements are to the left of the first lane.
pub fn Game.slide_left(edit self) {
  lane = @sorting.lanes[@selected] else return
  @move_to(Size.of(lane - 1))
}

pub fn Game.slide_right(edit self) {
  next = if @sorting.lanes[@selected] is some(lane) { lane + 1 } else { 0 }
  if next < @puzzle.lane_count { @move_to(next) }
}

pub fn Game.start_over(edit self) {
  @verdict = none
  @selected = 0
  @sorting = nothing_sorted(@puzzle)
}

pub fn Game.check(edit self) {
  claim @sorting == old @sorting and @verdict is not none
  claim @is_won() == @sorting.is_winning(@puzzle.topic.group)
  claim @was_solved == (old @was_solved or @is_won())

  @verdict = @sorting.judge(@puzzle.topic.group)
  if @verdict is some(:won(_)) { @was_solved = true }
}

pub fn Game.is_won(self) -> Bool { @verdict is some(:won(_)) }
