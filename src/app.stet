// All the games, and which one is open.
import ./game { Game }
import ./grid { Corner }
import ./puzzle { Direction, Puzzle }

pub const collapse_steps = 12

// How far the table has collapsed since a win. At 0, it still shows every element.
pub type Collapse = Int where 0 <= it <= collapse_steps

// How the open game is shown. None of this affects who wins.
pub data Display {
  shows_hint: Bool = false,
  shows_lane_numbers: Bool = false,  // in place of names, for those who can't go by color
  corner: Corner = Corner {},
  collapse: Collapse = 0,
  collapse_goal: Collapse = collapse_steps,
}

pub fn Display.is_animating(self) -> Bool { @collapse != @collapse_goal }

pub fn Display.animate(edit self) { @collapse += (@collapse_goal - @collapse).sign() }

pub fn Display.reverse_collapse(edit self) { @collapse_goal = collapse_steps - @collapse_goal }

// Each game keeps its sorting while the player is elsewhere.
pub data App {
  games: List<Game>,
  current: Size = 0,
  opened: List<Size> = [],  // the games that have been open, with the latest last
  is_playing: Bool = false,
  display: Display = Display {},
} where current < games.size

pub fn App.new(puzzles: [Puzzle]) -> App {
  require not puzzles.is_empty()

  App { games: puzzles.map(puzzle => Game.new(puzzle)) }
}

pub fn App.open(edit self) {
  @opened.retain(position => position != @current)
  @opened.push(@current)
  @is_playing = true
  @reset_display()
}

// Opens the same group with more lanes or fewer. Returns false if there's nowhere to go.
pub fn App.step_lanes(edit self, direction: Direction) -> Bool {
  puzzle = @games[@current].puzzle.neighbor(direction) else return false
  @games[@current].close_help()
  position = @position_of(puzzle) else @games.size
  if position == @games.size { @games.push(Game.new(puzzle)) }
  @current = position
  @open()
  true
}

// A file can list a number of lanes twice, and then the player's work is in the one open last.
fn App.position_of(self, puzzle: Puzzle) -> Size? {
  @opened.last_where(position => @games[position].puzzle.is_same_as(puzzle))
    else @games.find_where(game => game.puzzle.is_same_as(puzzle))
}

fn App.reset_display(edit self) {
  @display = Display { shows_lane_numbers: @display.shows_lane_numbers }
}

// Does what comes next: checks the sorting, or finishes the collapse, or leaves a puzzle that's
// won.
pub fn App.proceed(edit self) {
  edit game = @games[@current]
  if not game.is_won() {
    game.check()
    if game.is_won() { @reset_display() }
  } else if @display.is_animating() {
    @display.collapse = @display.collapse_goal
  } else if @current + 1 < @games.size {
    @current += 1
    @open()
  } else {
    @is_playing = false
  }
}
