// All the games, and which one is open.
import ./game { Game }
import ./grid { Corner }
import ./puzzle { Puzzle }

// How the open game is shown. None of this affects who wins.
pub data Display {
  shows_hint: Bool = false,
  shows_lane_numbers: Bool = false,  // in place of names, for those who can't go by color
  corner: Corner = Corner {},
}

// Each game keeps its sorting while the player is elsewhere.
pub data App {
  games: List<Game>,
  current: Size = 0,
  is_playing: Bool = false,
  display: Display = Display {},
} where current < games.size

pub fn App.new(puzzles: [Puzzle]) -> App {
  require not puzzles.is_empty()

  App { games: puzzles.map(puzzle => Game.new(puzzle)) }
}

pub fn App.open(edit self) {
  @is_playing = true
  @display = Display { shows_lane_numbers: @display.shows_lane_numbers }
}
