// All the games, and which one is open.
import ./game { Game }
import ./grid { Corner }
import ./puzzle { Direction, Puzzle, has_no_repeats }
import ./scroll { Scroll }
import ./sorting { can_be_won }

pub const collapse_steps = 12

// How far the table has collapsed since a win. At 0, it still shows every element.
pub type Collapse = Int where 0 <= it <= collapse_steps

// How the open game is shown. None of this affects who wins.
pub data Display {
  shows_hint: Bool = false,
  shows_lane_numbers: Bool = false,  // in place of names, for those who can't go by color
  scroll: Scroll = :at(Corner {}),
  collapse: Collapse = 0,
  collapse_goal: Collapse = collapse_steps,
}

pub fn Display.is_animating(self) -> Bool { @collapse != @collapse_goal }

pub fn Display.animate(edit self) { @collapse += (@collapse_goal - @collapse).sign() }

pub fn Display.reverse_collapse(edit self) { @collapse_goal = collapse_steps - @collapse_goal }

// Each game keeps its sorting while the player is elsewhere.
pub type App {
  pub readonly games: List<Game>,
  pub current: Size = 0,
  pub is_playing: Bool = false,
  pub display: Display = Display {},
} where current < games.size
  // **The list never has the same puzzle twice.** All code that changes an App has to keep this.
  claim has_no_repeats(@games.map(game => game.puzzle))

// `lesson.puzzles` is proved to give no repeats. The built-in list is only checked, as this runs.
pub fn App.new(puzzles: [Puzzle]) -> App {
  require not puzzles.is_empty() and has_no_repeats(puzzles)

  App { games: puzzles.map(puzzle => Game.new(puzzle)) }
}

pub fn App.game(self) -> edit Game { @games[@current] }

pub fn App.open(edit self) {
  @is_playing = true
  @reset_display()
  @display.scroll.seek_rejection(@game())
}

// Opens the same group with more lanes or fewer. Returns false if there's nowhere to go.
pub fn App.step_lanes(edit self, direction: Direction) -> Bool {
  spec games = old @games
  spec from = games[old @current].puzzle
  claim result != from.is_last(direction)
  claim if result {
    from.is_followed_by(@games[@current].puzzle, direction) and @games[old @current].help is none
  } else {
    identical(self, old self)
  }

  // **Going to another number of lanes loses nothing.**
  claim @games.size >= games.size and every at, game in games { @games[at].has_work_of(game) }

  // All that it adds is the puzzle that it opens.
  claim every at in games.size..@games.size {
    at == @current
      and @games[at].is_untouched()
      and if from.topic.hint is some(hint) { @games[at].puzzle.hint == hint }
  }

  puzzle = @game().puzzle.neighbor(direction) else return false
  @game().close_help()
  position = @games.find_where(game => game.puzzle.is_same_as(puzzle)) else @games.size
  if position == @games.size { @games.push(Game.new(puzzle)) }
  @current = position
  @open()
  true
}

// **Going to another number of lanes and back** opens the very game that was left, as it was left.
pub fn comes_back(take app: App, there: Direction, back: Direction) -> ProofOnly<Bool> {
  require there != back
  claim result

  spec (position, game) = (app.current, app.games[app.current])

  // Both puzzles can be won, so neither step skips the one that was left, or stops short of it.
  prove can_be_won(game.puzzle.topic.group, game.puzzle.lane_count)
  if app.step_lanes(there) {
    _ = app.step_lanes(back)
    spec reached = app.games[app.current].puzzle
    prove can_be_won(reached.topic.group, reached.lane_count)
  }

  proof_only(app.current == position and app.games[position].has_work_of(game))
}

fn App.reset_display(edit self) {
  @display = Display { shows_lane_numbers: @display.shows_lane_numbers }
}

// Does what comes next: checks the sorting, or finishes the collapse, or leaves a puzzle that's
// won.
pub fn App.proceed(edit self) {
  edit game = @game()
  if not game.is_won() {
    game.check()
    if game.is_won() { @reset_display() } else { @display.scroll.seek_rejection(game) }
  } else if @display.is_animating() {
    @display.collapse = @display.collapse_goal
  } else if @current + 1 < @games.size {
    @current += 1
    @open()
  } else {
    @is_playing = false
  }
}
