// One player's work on one puzzle. This module knows nothing about the screen.
import ./help { Help, advise, can_still_be_won, without }
import ./puzzle { Puzzle }
import ./sorting { Sorting, Verdict }

// What a change replaced. The screen copies the game at every key, so a history shares these.
data Position { sorting: Sorting, selected: Size }

pub type Game {
  pub readonly puzzle: Puzzle,
  pub readonly sorting: Sorting,
  pub readonly selected: Size = 0,
  pub readonly verdict: Verdict? = none,  // none until this sorting is checked
  pub readonly help: Help? = none,        // none unless it's open
  pub readonly was_solved: Bool = false,
  history: List<Frozen<Position>> = [],  // oldest first
}
  claim @selected < @sorting.lanes.size and @sorting.lanes.size == @puzzle.topic.group.size()
  claim @sorting.lane_count == @puzzle.lane_count
  claim every position in @history {
    position.selected < position.sorting.lanes.size and suits(position.sorting, @puzzle)
  }

  // **A verdict is never stale.** It's true of the sorting as it stands.
  claim if @verdict is some(verdict) { @sorting.deserves(@puzzle.topic.group, verdict) }

  // **Help tells the truth** about the sorting and the picked element, as they stand.
  claim if @help is some(help) {
    help.is_true(@puzzle.topic.group, @sorting, @selected) and @verdict is none
  }

  // **Only a win marks a puzzle as solved,** and nothing takes the mark away.
  claim every method {
    @puzzle == old @puzzle and @was_solved == (old @was_solved or @is_won())
  }
  claim if @verdict is some(:won(_)) { @was_solved }

spec fn suits(sorting: Sorting, puzzle: Puzzle) -> Bool {
  sorting.lanes.size == puzzle.topic.group.size() and sorting.lane_count == puzzle.lane_count
}

// **Each change is remembered once,** with the sorting and the picked element that came before it.
spec fn Game.remembers(self, before: Game) -> Bool {
  if @sorting == before.sorting { return @history == before.history }

  @history.size == before.history.size + 1
    and @history[..before.history.size] == before.history
    and @history[before.history.size].sorting == before.sorting
    and @history[before.history.size].selected == before.selected
}

// Nothing differs, unless it's the help.
pub spec fn Game.has_work_of(self, before: Game) -> Bool {
  @puzzle == before.puzzle
    and @sorting == before.sorting
    and @selected == before.selected
    and @verdict == before.verdict
    and @was_solved == before.was_solved
    and @history == before.history
}

pub spec fn Game.is_untouched(self) -> Bool {
  every place in @sorting.lanes { place is none }
    and @selected == 0
    and @verdict is none
    and @help is none
    and not @was_solved
    and @history.is_empty()
}

pub fn Game.new(puzzle: Puzzle) -> Game {
  claim result.puzzle == puzzle and result.is_untouched()

  Game { puzzle, sorting: nothing_sorted(puzzle) }
}

fn nothing_sorted(puzzle: Puzzle) -> Sorting {
  Sorting.new(puzzle.topic.group.size(), puzzle.lane_count)
}

pub fn Game.select_next(edit self) {
  claim @sorting == old @sorting and @remembers(old self)

  @select((@selected + 1) % @sorting.lanes.size)
}

pub fn Game.select_previous(edit self) {
  claim @sorting == old @sorting and @remembers(old self)

  @select((@selected - 1).floor_mod(@sorting.lanes.size))
}

fn Game.select(edit self, element: Size) {
  require element < @sorting.lanes.size

  if element != @selected { @help = none }
  @selected = element
}

// Moves the selected element to a lane, or back among the unsorted ones.
pub fn Game.move_to(edit self, place: Size?) {
  require if place is some(lane) { lane < @puzzle.lane_count }
  claim @sorting.lanes == (old @sorting.lanes).with_item_at(old @selected, place)
  claim @remembers(old self)

  @change_to(@sorting.with_placed(@selected, place))
}

// Every change that can be undone goes through here.
fn Game.change_to(edit self, take sorting: Sorting) {
  proved require suits(sorting, @puzzle)

  if sorting == @sorting { return }
  @verdict = none
  @help = none
  @history.push(Frozen.of(Position {
    sorting: replace(edit @sorting, sorting),
    selected: @selected,
  }))
}

pub fn Game.undo(edit self) {
  // **Undo gives back exactly the sorting that I had,** and the earlier ones are still to come.
  claim if (old @history).last() is some(last) {
    @sorting == last.sorting
      and @selected == last.selected
      and @verdict is none
      and @history == (old @history)[..(old @history).size - 1]
  } else {
    identical(self, old self)
  }

  last = @history.pop() else return
  @verdict = none
  @help = none
  @sorting = last.sorting
  @selected = last.selected
}

// The unsorted elements are to the left of the first lane.
pub fn Game.slide_left(edit self) {
  claim @remembers(old self)

  lane = @sorting.lanes[@selected] else return
  @move_to(Size.of(lane - 1))
}

pub fn Game.slide_right(edit self) {
  claim @remembers(old self)

  next = if @sorting.lanes[@selected] is some(lane) { lane + 1 } else { 0 }
  if next < @puzzle.lane_count { @move_to(next) }
}

pub fn Game.start_over(edit self) {
  claim @remembers(old self)

  @change_to(nothing_sorted(@puzzle))
  @verdict = none
  @select(0)
}

// Opens the help, or does what it says if it's open already.
pub fn Game.ask_for_help(edit self) {
  claim @remembers(old self)
  claim if (old self).is_won() { identical(self, old self) } else { @has_followed(old self) }

  // **Following the help leads to a win,** and takes nothing out of a sorting that can still be
  // won.
  claim if old @help is some(help) and help is not :too_large {
    @sorting.is_winning(@puzzle.topic.group) or @steps_to_win() < (old self).steps_to_win()
  }

  claim if (old self).is_winnable() {
    every element, place in old @sorting.lanes { place is none or @sorting.lanes[element] == place }
  }

  claim never panics except ["deep recursion"]
  claim terminates

  if @is_won() { return }
  match copy @help {
    none => {
      @verdict = none
      @help = advise(@puzzle, @sorting, @selected)
    }
    some(:step(step)) => {
      @change_to(@sorting.with_placed(step.element, step.lane))
      @select((step.element + 1) % @sorting.lanes.size)
    }
    some(:take_out(taken, _)) => {
      @change_to(@sorting.without(taken))
      prove @sorting.lanes == without(old @sorting.lanes, taken)
      @select(taken.find(true) else panic("help takes out at least one"))
    }
    some(:wins | :too_large) => {}
  }
}

spec fn Game.has_followed(self, before: Game) -> Bool {
  lanes = before.sorting.lanes
  match before.help {
    none => @help is not none and @sorting == before.sorting and @selected == before.selected
    some(:step(step)) => @sorting.lanes == lanes.with_item_at(step.element, some(step.lane))
      and @selected == (step.element + 1) % lanes.size
    some(:take_out(taken, _)) =>
      @sorting.lanes == without(lanes, taken) and taken.find(true) == some(@selected)
    some(:wins | :too_large) => identical(self, before)
  }
}

spec fn Game.is_winnable(self) -> Bool {
  can_still_be_won(@puzzle.topic.group, @sorting.lane_count, @sorting.lanes)
}

// At most how many more times the help has to be followed.
spec fn Game.steps_to_win(self) -> Int {
  if @is_winnable() {
    @sorting.lanes.count(place => place is none)
  } else {
    @sorting.lanes.size + 1
  }
}

pub fn Game.close_help(edit self) {
  claim @sorting == old @sorting and @remembers(old self)
  claim @has_work_of(old self) and @help is none

  @help = none
}

pub fn Game.check(edit self) {
  claim @sorting == old @sorting and @remembers(old self) and @verdict is not none
  claim @is_won() == @sorting.is_winning(@puzzle.topic.group)
  claim @was_solved == (old @was_solved or @is_won())

  @help = none
  @verdict = @sorting.judge(@puzzle.topic.group)
  if @verdict is some(:won(_)) { @was_solved = true }
}

pub fn Game.is_won(self) -> Bool { @verdict is some(:won(_)) }
